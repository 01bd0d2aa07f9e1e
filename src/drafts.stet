// Works out which covers a page has, from its list of areas and the strokes that are found on it.
import ./areas { Area, hidden_rects, kept_rects }
import ./boxing { boxes_over }
import ./gaps { with_gaps_filled }
import ./geometry { Rect, bounds_of, clipped, holds_all }
import ./page { Rows }
import ./runs { stacked, without }
import ./shades { Shade }
import ./strokes { Thickness, find_strokes }

// A cover as it was given. `shape` is exactly its pixels, and `boxes` fit over them.
pub data Draft {
  listed: Area?,  // none if the cover is unlisted
  shape: List<Rect>,
  boxes: List<Rect>,
  strokes: List<List<Rect>> = [],  // as they were found, but for those that are only listed areas
  shade: Shade = :black,
}

// A listed area is the first part of its draft's shape, and is within the first box.
pub spec fn starts_with_area(draft: Draft, area: Rect) -> Bool {
  draft.listed?.rect == area
    and draft.shape.first() == area
    and draft.boxes.size > 0
    and draft.boxes[0].contains(area)
}

fn draft_listed(area: Area) -> Draft {
  shade: Shade = if area.action == :gray { :gray } else { :black }
  Draft { listed: area, shape: [area.rect], boxes: [area.rect], shade }
}

spec fn follows_list(drafts: [Draft], listed: [Area]) -> Bool {
  drafts.size >= listed.size and every at in 0..drafts.size {
    if at < listed.size {
      starts_with_area(drafts[at], listed[at].rect)
        and if listed[at].action == :gray {
          drafts[at].shade is :gray | :darkened
        } else {
          drafts[at].shade == :black
        }
    } else {
      drafts[at].shade == :black
    }
  }
}

// Listed areas that only touch each other are taken exactly as they were listed.
fn draft_stroke(stroke: [Rect], listed: [Rect], kept: [Rect], thickness: Thickness) -> Draft {
  claim holds_all(result.shape, stroke)

  bounds = bounds_of(stroke)
  if without(stroke, listed.filter(area => area.overlaps(bounds))).is_empty() {
    shape = stacked(stroke)
    return Draft { listed: none, shape, boxes: shape }
  }

  runs = with_gaps_filled(stroke, kept, thickness)
  Draft {
    listed: none,
    shape: stacked(runs),
    boxes: boxes_over(runs, thickness),
    strokes: [stroke.list()],
  }
}

// Adds a stroke to the cover of a listed area.
fn Draft.absorb(edit self, stroke: Draft) {
  claim every area: Rect {
    if starts_with_area(old self, area) { starts_with_area(self, area) }
  }

  claim @shade == old @shade
  claim holds_all(@shape, old @shape)
  claim every area: Rect {
    if starts_with_area(old self, area) { holds_all(@shape, stroke.shape) }
  }

  area = @listed?.rect else panic("only a listed cover takes in a stroke")
  @shape.append(stroke.shape.filter(part => not area.contains(part)))
  @strokes.append(stroke.strokes)
  for box in stroke.boxes {
    if box.contains(@boxes[0]) {
      @boxes[0] = box
    } else if not @boxes[0].contains(box) {
      @boxes.push(box)
    }
  }
}

// Whether any of the stroke is the thickness or more away from all of the areas.
fn sticks_out(stroke: [Rect], areas: [Rect], thickness: Thickness) -> Bool {
  near = clipped(areas.map(area => area.padded(thickness - 1)), bounds_of(stroke))
  not without(stroke, near).is_empty()
}

// A stroke that overlaps a listed area becomes part of that cover, since people list areas roughly.
pub fn draft_covers(areas: [Area], tones: Rows, thickness: Thickness) -> List<Draft> {
  claim every area in areas {
    if area.action != :keep {
      any draft in result { starts_with_area(draft, area.rect) }
    }
  }

  // The listed ones come first, in order, and only a `gray` area's is gray.
  claim follows_list(result, areas.filter(area => area.action != :keep))

  // A `gray` area's stays gray, unless it takes in a stroke that sticks out of the gray areas.
  claim every draft in result {
    if draft.shade == :darkened {
      any stroke in find_strokes(tones, thickness, hidden_rects(areas), kept_rects(areas)) {
        holds_all(draft.shape, stroke)
          and sticks_out(
            stroke,
            areas.filter(area => area.action == :gray).map(area => area.rect),
            thickness,
          )
      }
    }
  }

  (listed, kept) = (hidden_rects(areas), kept_rects(areas))
  grays = areas.filter(area => area.action == :gray).map(area => area.rect)
  var drafts = areas.filter(area => area.is_hidden()).map(draft_listed)
  strokes = find_strokes(tones, thickness, listed, kept)
  for runs in strokes {
    // With this step, the proof doesn't need the longer search.
    invariant follows_list(drafts, areas.filter(area => area.action != :keep))
    invariant every draft in drafts {
      if draft.shade == :darkened {
        any stroke in strokes {
          holds_all(draft.shape, stroke) and sticks_out(stroke, grays, thickness)
        }
      }
    }

    stroke = draft_stroke(runs, listed, kept, thickness)
    match listed.find_where(area => stroke.shape.any(part => part.overlaps(area))) {
      some(at) => {
        drafts[at].absorb(stroke)
        if drafts[at].shade == :gray and sticks_out(runs, grays, thickness) {
          drafts[at].shade = :darkened
        }
      }
      none => drafts.push(stroke)
    }
  }

  drafts
}
