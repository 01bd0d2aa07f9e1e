// Judges each of a page's covers, and gives it its final outline.
import ./areas { Area, hidden_rects, kept_rects }
import ./drafts { Draft, draft_covers, starts_with_area }
import ./findings { Cover }
import ./gaps { with_bites_filled }
import ./geometry { Rect, bounds_of }
import ./ink { Outline, Surroundings, surroundings_of }
import ./inspection { Inspection, inspect }
import ./openings { find_openings }
import ./page { Page, agree_outside }
import ./shades { Patch, settle_shades }
import ./strokes { Thickness }
import ./tones { tones_ignore_listed, tones_of }
import ./widening { widen }

part proofs/judging

// A cover that's sound keeps its outline, and any other is replaced by its widened boxes.
fn judge(
  page: Rect,
  draft: Draft,
  inspection: Inspection,
  around: Surroundings,
  thickness: Thickness,
) -> Cover {
  claim if result.is_sound() { inspection.is_solid() and result.boxes == draft.shape }
  claim result.shade == draft.shade

  // Each of the boxes is within the final cover, for an unlisted cover too.
  claim result.is_sound() or every at in 0..draft.boxes.size {
    at < result.boxes.size and result.boxes[at].contains(draft.boxes[at])
  }

  claim every area: Rect {
    if starts_with_area(draft, area) { result.boxes.size > 0 and result.boxes[0].contains(area) }
  }

  widened = widen(draft.shape, draft.boxes, around, page, thickness)
  cover = Cover {
    line: draft.listed?.line,
    bounds: bounds_of(draft.shape),
    inspection,
    edge: widened.edge,
    boxes: with_bites_filled(widened.boxes, thickness),
    shade: draft.shade,
  }

  if cover.is_sound() { Cover { ..cover, boxes: draft.shape } } else { cover }
}

fn outlines_of(drafts: [Draft], inspections: [Inspection]) -> List<Outline> {
  List.filled_by(drafts.size, at => {
    Outline { shape: drafts[at].shape, is_solid: inspections[at].is_solid() }
  })
}

fn inspect_each(page: Page, drafts: [Draft]) -> List<Inspection> {
  drafts.map(draft => inspect(page, draft.shape))
}

// Only the inspections see what's in the listed areas.
pub fn covers_on(page: Page, areas: [Area], thickness: Thickness) -> List<Cover> {
  tones = tones_of(page, hidden_rects(areas))
  drafts = draft_covers(areas, tones, thickness)
  inspections = inspect_each(page, drafts)
  outlines = outlines_of(drafts, inspections)
  kept = kept_rects(areas)
  openings = find_openings(drafts, outlines, tones, page.bounds(), kept, thickness)
  around = surroundings_of(tones, page.bounds(), outlines, thickness, kept)
  List.filled_by(drafts.size, at => {
    cover = judge(page.bounds(), drafts[at], inspections[at], around[at], thickness)
    if openings is some(found) { found.cut_out_of(cover, drafts[at], at) } else { cover }
  })
}

pub fn patches_of(covers: [Cover]) -> List<Patch> {
  covers.map(cover => Patch { boxes: cover.boxes, shade: cover.shade })
}
