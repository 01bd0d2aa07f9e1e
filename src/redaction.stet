// Examines a page's covers, and makes the page that can be published.
import ./areas { Area, BadLine, hidden_rects, kept_rects }
import ./drafts { Draft, draft_covers, starts_with_area }
import ./erasures { erased_outside, has_opaque_paper, is_erased_at }
import ./findings { Cover, Findings }
import ./flattening { fill, flatten, paint, transparency_of }
import ./gaps { with_bites_filled }
import ./geometry { Rect, bounds_of, is_beside, is_covered, is_inside, overlap }
import ./ink { Outline, Surroundings, final_threshold, is_touched, surroundings_of }
import ./inspection { Inspection, inspect, is_flat }
import ./openings { find_openings }
import ./page {
  Page, Rows, agree_outside, color_planes, has_only_colors_of, is_all_opaque, is_opaque_at,
  is_unseen_at, sample_at,
}
import ./picture { Picture }
import ./shades { Patch, gray_tone, settle_shades, spares_islands }
import ./strokes { Thickness, default_thickness }
import ./tones { covered, tones_ignore_listed, tones_of }
import ./widening { widen }

part proofs/redaction

// A cover that's sound keeps its outline, and any other is replaced by its widened boxes.
fn judge(
  page: Rect,
  draft: Draft,
  inspection: Inspection,
  around: Surroundings,
  thickness: Thickness,
) -> Cover {
  claim if result.is_sound() { inspection.is_solid() and result.boxes == draft.shape }
  claim result.shade == draft.shade

  // Each of the boxes is within the final cover, for an unlisted cover too.
  claim result.is_sound() or every at in 0..draft.boxes.size {
    at < result.boxes.size and result.boxes[at].contains(draft.boxes[at])
  }

  claim every area: Rect {
    if starts_with_area(draft, area) { result.boxes.size > 0 and result.boxes[0].contains(area) }
  }

  widened = widen(draft.shape, draft.boxes, around, page, thickness)
  cover = Cover {
    line: draft.listed?.line,
    bounds: bounds_of(draft.shape),
    inspection,
    edge: widened.edge,
    boxes: with_bites_filled(widened.boxes, thickness),
    shade: draft.shade,
  }

  if cover.is_sound() { Cover { ..cover, boxes: draft.shape } } else { cover }
}

fn outlines_of(drafts: [Draft], inspections: [Inspection]) -> List<Outline> {
  List.filled_by(drafts.size, at => {
    Outline { shape: drafts[at].shape, is_solid: inspections[at].is_solid() }
  })
}

fn inspect_each(page: Page, drafts: [Draft]) -> List<Inspection> {
  drafts.map(draft => inspect(page, draft.shape))
}

// Only the inspections see what's in the listed areas.
fn covers_on(page: Page, areas: [Area], thickness: Thickness) -> List<Cover> {
  tones = tones_of(page, hidden_rects(areas))
  drafts = draft_covers(areas, tones, thickness)
  inspections = inspect_each(page, drafts)
  outlines = outlines_of(drafts, inspections)
  kept = kept_rects(areas)
  openings = find_openings(drafts, outlines, tones, page.bounds(), kept, thickness)
  around = surroundings_of(tones, page.bounds(), outlines, thickness, kept)
  List.filled_by(drafts.size, at => {
    cover = judge(page.bounds(), drafts[at], inspections[at], around[at], thickness)
    if openings is some(found) { found.cut_out_of(cover, drafts[at], at) } else { cover }
  })
}

fn patches_of(covers: [Cover]) -> List<Patch> {
  covers.map(cover => Patch { boxes: cover.boxes, shade: cover.shade })
}

pub spec fn hides_listed(findings: Findings, areas: [Area]) -> Bool {
  every area in areas {
    if area.action != :keep {
      any cover in findings.covers { cover.boxes.size > 0 and cover.boxes[0].contains(area.rect) }
    }
  }
}

// Each `gray` area has a cover of its own that's gray, darkened or merged. Every other is black.
pub spec fn has_listed_shades(covers: [Cover], areas: [Area]) -> Bool {
  listed = areas.filter(area => area.action != :keep)
  covers.size >= listed.size and every at in 0..covers.size {
    cover = covers[at]
    if at < listed.size and listed[at].action == :gray {
      cover.shade != :black and cover.boxes.size > 0 and cover.boxes[0].contains(listed[at].rect)
    } else {
      cover.shade == :black
    }
  }
}

// No gray cover overlaps one that's painted black.
pub spec fn keeps_gray_from_black(covers: [Cover]) -> Bool {
  every cover in covers {
    every other in covers {
      if cover.shade == :gray and overlap(cover.boxes, other.boxes) { other.shade == :gray }
    }
  }
}

// `areas` are the ones that are listed for this page.
pub fn examine(page_name: Str, picture: Picture, areas: [Area], chosen: Thickness?) -> Findings {
  // A cover that's passed as safe was already opaque and all of one color.
  claim if succeeds {
    every cover in result.covers {
      if result.passes(cover) {
        every plane in picture.page.planes { is_flat(plane, cover.boxes) }
      }
    }
  }

  // A page that's passed as safe has no pixel that's less than opaque, and no extra data.
  claim if succeeds and result.is_safe() {
    is_all_opaque(picture.page) and not picture.has_extra_data
  }

  // Nor has it any cover with variation.
  claim if succeeds and result.is_safe() {
    every cover in result.covers {
      every plane in picture.page.planes { is_flat(plane, cover.boxes) }
    }
  }

  // A JPEG is never passed as safe, and nor is any cover on it.
  claim if succeeds and picture.is_jpeg {
    not result.is_safe() and every cover in result.covers { not result.passes(cover) }
  }

  // A page is refused just when it has an area that doesn't fit, or that depends on the viewer.
  claim fails == any area in areas {
    area.rect.right > picture.page.width
      or area.rect.bottom > picture.page.height
      or picture.asks_for_turn
  }

  // Every area that's listed to be hidden lies within a final cover.
  claim if succeeds { hides_listed(result, areas) }

  // On opaque paper, each erased pixel is in an area or a final cover, or else it's reported.
  claim if succeeds and has_opaque_paper(picture.page, hidden_rects(areas)) {
    every x: Int, y: Int {
      if is_erased_at(picture.page, x, y) {
        is_covered(hidden_rects(areas), x, y)
          or is_covered(kept_rects(areas), x, y)
          or (any cover in result.covers { is_covered(cover.boxes, x, y) })
          or is_inside(result.erased, x, y)
      }
    }
  }

  claim if succeeds { keeps_gray_from_black(result.covers) }
  claim if succeeds { has_listed_shades(result.covers, areas) }

  // Gray covers that overlap none but each other aren't darkened.
  claim if succeeds {
    asked = result.covers.map(cover => Patch {
      boxes: cover.boxes,
      shade: if cover.shade == :darkened { :gray } else { cover.shade },
    })

    spares_islands(asked, result.covers.map(cover => cover.shade))
  }

  page = picture.page

  // There's no telling whether the areas were measured on the turned page or the stored one.
  if picture.asks_for_turn and areas.first() is some(area) {
    fail BadLine { line: area.line, mistake: :turned_page }
  }

  // This isn't clipped, since it suggests that all of the areas were measured at another scale.
  if areas.first_where(area => not page.bounds().contains(area.rect)) is some(area) {
    fail BadLine { line: area.line, mistake: :off_page }
  }

  // The covers are shaped by the pixels alone, so a JPEG's are no wider than a PNG's would be.
  thickness = chosen else default_thickness(page.bounds())
  covers = covers_on(page, areas, thickness)
  shades = settle_shades(patches_of(covers))
  (kept, transparency) = (kept_rects(areas), transparency_of(page))
  erased = if transparency == :absent {
    none
  } else {
    erased_outside(page, hidden_rects(areas), covers.flat_map(cover => cover.boxes) + kept)
  }

  Findings {
    page_name,
    bounds: page.bounds(),
    thickness,
    covers: List.filled_by(covers.size, at => Cover { ..covers[at], shade: shades[at] }),
    kept,
    transparency,
    erased,
    has_extra_data: picture.has_extra_data,
    is_jpeg: picture.is_jpeg,
  }
}

fn boxes_of(covers: [Cover], are_gray: Bool) -> List<Rect> {
  claim every x: Int, y: Int {
    is_covered(result, x, y) == any cover in covers {
      (cover.shade == :gray) == are_gray and is_covered(cover.boxes, x, y)
    }
  }

  covers.filter(cover => (cover.shade == :gray) == are_gray).flat_map(cover => cover.boxes)
}

pub fn redact(take page: Page, covers: [Cover]) -> Page {
  proved require keeps_gray_from_black(covers)

  // Every pixel in a final cover has that cover's color, whatever was beneath it.
  claim every plane in result.planes {
    every cover in covers {
      every x: Int, y: Int {
        if is_covered(cover.boxes, x, y) {
          sample_at(plane.rows, x, y) == if cover.shade == :gray { 96 } else { 0 }
        }
      }
    }
  }

  // No alpha or palette index is kept, and no color is lost.
  claim has_only_colors_of(result, old page)

  // Outside the covers, an opaque pixel is unchanged and one that isn't visible is white.
  claim every i in 0..result.planes.size {
    every x: Int, y: Int {
      before = sample_at(color_planes(old page)[i].rows, x, y)
      after = sample_at(result.planes[i].rows, x, y)
      if not (any cover in covers { is_covered(cover.boxes, x, y) }) {
        (if is_opaque_at(old page, x, y) { after == before })
          and (if is_unseen_at(old page, x, y) and before >= 0 { after == 255 })
      }
    }
  }

  var flat = flatten(page)
  (blacks, grays) = (boxes_of(covers, are_gray: false), boxes_of(covers, are_gray: true))
  prove every x: Int, y: Int { not (is_covered(blacks, x, y) and is_covered(grays, x, y)) }
  paint(edit flat, blacks, 0)
  paint(edit flat, grays, gray_tone)
  flat
}

// The final covers are taken off the page, so that one isn't taken for ink that touches the next.
fn tones_outside(fixed: Page, covers: [Cover]) -> Rows {
  claim every x: Int, y: Int {
    (any cover in covers { is_covered(cover.boxes, x, y) })
      or sample_at(result, x, y) == sample_at(tones_of(fixed), x, y)
  }

  var tones = tones_of(fixed)
  fill(edit tones, covers.flat_map(cover => cover.boxes), covered)
  tones
}

// Whether they differ in nothing but which ones ink touches.
pub spec fn are_same_covers(a: [Cover], b: [Cover]) -> Bool {
  a.size == b.size
    and every at in 0..a.size { a[at] == Cover { ..b[at], is_touched: a[at].is_touched } }
}

// Marks the covers that ink touches on the page as it's written. Widening can bring a cover up to
// print that was clear of it, and flattening changes what looks like ink.
pub fn reexamine(findings: Findings, fixed: Page) -> Findings {
  claim are_same_covers(findings.covers, result.covers) and result.erased == findings.erased

  // Unless a cover is marked, each pixel beside it is in a final cover, or too light to be ink.
  claim every cover in result.covers {
    around = tones_outside(fixed, findings.covers)
    ink_below =
      final_threshold(around, fixed.bounds(), cover.boxes, findings.thickness, findings.kept)
    cover.is_touched or every x in 0..fixed.width {
      every y in 0..fixed.height {
        if is_beside(cover.boxes, x, y) { sample_at(around, x, y) >= ink_below }
      }
    }
  }

  if findings.covers.is_empty() { return findings }
  (tones, page) = (tones_outside(fixed, findings.covers), fixed.bounds())
  covers = findings.covers.map(cover => {
    ink_below = final_threshold(tones, page, cover.boxes, findings.thickness, findings.kept)
    Cover { ..cover, is_touched: is_touched(tones, page, cover.boxes, ink_below) }
  })

  Findings { ..findings, covers }
}
