// Examines a page's covers, and makes the page that can be published.
import ./areas { Area, BadLine }
import ./boxing { boxes_over, stacked }
import ./findings { Cover, Findings }
import ./flattening { flatten, paint, transparency_of }
import ./gaps { with_bites_filled }
import ./geometry { Rect, bounds_of, is_covered }
import ./ink { Outline, Surroundings, surroundings_of }
import ./inspection { Inspection, inspect, is_flat }
import ./page { Page, sample_at }
import ./png/reading { Picture }
import ./strokes { Thickness, default_thickness, find_strokes }
import ./tones { tones_of }
import ./widening { widen }

// A cover as it was given. `shape` is exactly its pixels, and `boxes` fit over them.
data Draft { line: Int?, shape: List<Rect>, boxes: List<Rect> }

spec fn starts_with_area(draft: Draft, area: Rect) -> Bool {
  draft.shape.first() == area and draft.boxes.first() == area
}

// A stroke that overlaps a listed area becomes part of that cover, since people list areas roughly.
fn draft_covers(areas: [Area], strokes: [List<Rect>], thickness: Thickness) -> List<Draft> {
  claim every area in areas {
    if area.action == :hide {
      any draft in result { starts_with_area(draft, area.rect) }
    }
  }

  listed = areas.filter(area => area.action == :hide)
  var drafts = listed.map(area => Draft { line: area.line, shape: [area.rect], boxes: [area.rect] })
  for runs in strokes {
    bounds = bounds_of(runs)
    if areas.any(area => area.action == :keep and area.rect.contains(bounds)) { continue }
    (shape, boxes) = (stacked(runs), boxes_over(runs, thickness))
    match listed.find_where(area => shape.any(part => part.overlaps(area.rect))) {
      some(at) => {
        drafts[at].shape.append(shape.filter(part => not listed[at].rect.contains(part)))
        drafts[at].boxes.append(boxes.filter(box => not listed[at].rect.contains(box)))
      }
      none => drafts.push(Draft { line: none, shape, boxes })
    }
  }

  drafts
}

// A cover that's safe keeps its outline, and any other is replaced by its widened boxes.
fn judge(
  page: Rect,
  draft: Draft,
  inspection: Inspection,
  around: Surroundings,
  thickness: Thickness,
) -> Cover {
  claim if result.is_safe() { inspection.is_solid() and result.boxes == draft.shape }

  claim every area: Rect {
    if starts_with_area(draft, area) { result.boxes.size > 0 and result.boxes[0].contains(area) }
  }

  widened = widen(draft.boxes, around, page, thickness)
  cover = Cover {
    line: draft.line,
    bounds: bounds_of(draft.shape),
    inspection,
    edge: widened.edge,
    boxes: with_bites_filled(widened.boxes, thickness),
  }

  if cover.is_safe() { Cover { ..cover, boxes: draft.shape } } else { cover }
}

// `areas` are the ones that are listed for this page.
pub fn examine(page_name: Str, picture: Picture, areas: [Area], chosen: Thickness?) -> Findings {
  // A cover that's passed as safe was already opaque and all of one color.
  claim if succeeds {
    every cover in result.covers {
      if cover.is_safe() {
        every plane in picture.page.planes { is_flat(plane, cover.boxes) }
      }
    }
  }

  // Every area that's listed to be hidden lies within a final cover.
  claim if succeeds {
    every area in areas {
      if area.action == :hide {
        any cover in result.covers { cover.boxes.size > 0 and cover.boxes[0].contains(area.rect) }
      }
    }
  }

  page = picture.page

  // This isn't clipped, since it suggests that all of the areas were measured at another scale.
  if areas.first_where(area => not page.bounds().contains(area.rect)) is some(area) {
    fail BadLine { line: area.line, mistake: :off_page }
  }

  thickness = chosen else default_thickness(page.bounds())
  tones = tones_of(page)
  kept = areas.filter(area => area.action == :keep).map(area => area.rect)
  drafts = draft_covers(areas, find_strokes(tones, thickness, kept), thickness)
  inspections = drafts.map(draft => inspect(page, draft.shape))
  outlines = List.filled_by(drafts.size, at => {
    Outline { shape: drafts[at].shape, is_solid: inspections[at].is_solid() }
  })

  around = surroundings_of(tones, page.bounds(), outlines, thickness)
  Findings {
    page_name,
    bounds: page.bounds(),
    covers: List.filled_by(drafts.size, at => {
      judge(page.bounds(), drafts[at], inspections[at], around[at], thickness)
    }),
    kept,
    transparency: transparency_of(page),
    has_extra_data: picture.has_extra_data,
  }
}

pub fn redact(take page: Page, covers: [Cover]) -> Page {
  // Every pixel in a final cover is black, whatever was beneath it.
  claim every plane in result.planes {
    every cover in covers {
      every x: Int, y: Int {
        if is_covered(cover.boxes, x, y) { sample_at(plane.rows, x, y) == 0 }
      }
    }
  }

  // On a page with nothing to flatten, every other pixel is unchanged.
  claim if (old page).planes.all(plane => plane.channel.is_color) {
    result.planes.size == (old page).planes.size and every i in 0..result.planes.size {
      every x: Int, y: Int {
        (any cover in covers { is_covered(cover.boxes, x, y) })
          or sample_at(result.planes[i].rows, x, y) == sample_at((old page).planes[i].rows, x, y)
      }
    }
  }

  var flat = flatten(page)
  paint(edit flat, covers.flat_map(cover => cover.boxes))
  flat
}
