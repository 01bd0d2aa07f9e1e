// Examines a page's covers, and makes the page that can be published.
import ./areas { Area, BadLine }
import ./boxing { boxes_over, stacked }
import ./findings { Cover, Findings }
import ./flattening { flatten, paint, transparency_of }
import ./geometry { Rect, bounds_of }
import ./ink { Surroundings, surroundings_of }
import ./inspection { inspect }
import ./page { Page }
import ./png/reading { Picture }
import ./strokes { Thickness, default_thickness, find_strokes }
import ./tones { tones_of }
import ./widening { widen }

// A cover as it was given. `shape` is exactly its pixels, and `boxes` fit over them.
data Draft { line: Int?, shape: List<Rect>, boxes: List<Rect> }

// A stroke that overlaps a listed area becomes part of that cover, since people list areas roughly.
fn draft_covers(areas: [Area], strokes: [List<Rect>], thickness: Thickness) -> List<Draft> {
  listed = areas.filter(area => area.action == :hide)
  var drafts = listed.map(area => Draft { line: area.line, shape: [area.rect], boxes: [area.rect] })
  for runs in strokes {
    bounds = bounds_of(runs)
    if areas.any(area => area.action == :keep and area.rect.contains(bounds)) { continue }
    (shape, boxes) = (stacked(runs), boxes_over(runs, thickness))
    match listed.find_where(area => shape.any(part => part.overlaps(area.rect))) {
      some(at) => {
        drafts[at].shape.append(shape.filter(part => not listed[at].rect.contains(part)))
        drafts[at].boxes.append(boxes.filter(box => not listed[at].rect.contains(box)))
      }
      none => drafts.push(Draft { line: none, shape, boxes })
    }
  }

  drafts
}

// A cover that's safe keeps its outline, and any other is replaced by its widened boxes.
fn judge(page: Page, draft: Draft, around: Surroundings, thickness: Thickness) -> Cover {
  widened = widen(draft.boxes, around, page.bounds(), thickness)
  cover = Cover {
    line: draft.line,
    bounds: bounds_of(draft.shape),
    inspection: inspect(page, draft.shape),
    edge: widened.edge,
    boxes: widened.boxes,
  }

  if cover.is_safe() { Cover { ..cover, boxes: draft.shape } } else { cover }
}

// `areas` are the ones that are listed for this page.
pub fn examine(page_name: Str, picture: Picture, areas: [Area], chosen: Thickness?) -> Findings {
  page = picture.page

  // This isn't clipped, since it suggests that all of the areas were measured at another scale.
  if areas.first_where(area => not page.bounds().contains(area.rect)) is some(area) {
    fail BadLine { line: area.line, mistake: :off_page }
  }

  thickness = chosen else default_thickness(page.bounds())
  tones = tones_of(page)
  drafts = draft_covers(areas, find_strokes(tones, thickness), thickness)
  around = surroundings_of(tones, page.bounds(), drafts.map(draft => draft.shape), thickness)
  Findings {
    page_name,
    bounds: page.bounds(),
    covers: List.filled_by(drafts.size, at => judge(page, drafts[at], around[at], thickness)),
    kept: areas.filter(area => area.action == :keep).map(area => area.rect),
    transparency: transparency_of(page),
    has_extra_data: picture.has_extra_data,
  }
}

pub fn redact(take page: Page, covers: [Cover]) -> Page {
  var flat = flatten(page)
  paint(edit flat, covers.flat_map(cover => cover.boxes))
  flat
}
