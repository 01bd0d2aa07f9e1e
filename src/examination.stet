// Gathers a page's findings: first from the page as it was given, and then from the fixed one.
import ./areas { Area, BadLine, hidden_rects, kept_rects }
import ./drafts { draft_covers }
import ./erasures { erased_outside, has_opaque_paper, is_erased_at }
import ./findings { Cover, Findings }
import ./flattening { fill, transparency_of }
import ./geometry { is_beside, is_covered, is_inside }
import ./ink { final_threshold, is_touched }
import ./inspection { is_flat }
import ./judging { covers_on, patches_of }
import ./page { Page, Rows, is_all_opaque, sample_at }
import ./picture { Picture }
import ./redaction { keeps_gray_from_black }
import ./shades { Patch, settle_shades, spares_islands }
import ./strokes { Thickness, default_thickness }
import ./tones { covered, tones_of }

pub spec fn hides_listed(findings: Findings, areas: [Area]) -> Bool {
  every area in areas {
    if area.action != :keep {
      any cover in findings.covers { cover.boxes.size > 0 and cover.boxes[0].contains(area.rect) }
    }
  }
}

// Each `gray` area has a cover of its own that's gray or darkened. Every other is black.
pub spec fn has_listed_shades(covers: [Cover], areas: [Area]) -> Bool {
  listed = areas.filter(area => area.action != :keep)
  covers.size >= listed.size and every at in 0..covers.size {
    cover = covers[at]
    if at < listed.size and listed[at].action == :gray {
      cover.shade != :black and cover.boxes.size > 0 and cover.boxes[0].contains(listed[at].rect)
    } else {
      cover.shade == :black
    }
  }
}

// `areas` are the ones that are listed for this page.
pub fn examine(page_name: Str, picture: Picture, areas: [Area], chosen: Thickness?) -> Findings {
  // A cover that's passed as safe was already opaque and all of one color.
  claim if succeeds {
    every cover in result.covers {
      if result.passes(cover) {
        every plane in picture.page.planes { is_flat(plane, cover.boxes) }
      }
    }
  }

  // A page that's passed as safe has no pixel that's less than opaque, and no extra data.
  claim if succeeds and result.is_safe() {
    is_all_opaque(picture.page) and not picture.has_extra_data
  }

  // Nor has it any cover with variation.
  claim if succeeds and result.is_safe() {
    every cover in result.covers {
      every plane in picture.page.planes { is_flat(plane, cover.boxes) }
    }
  }

  // A JPEG is never passed as safe, and nor is any cover on it.
  claim if succeeds and picture.is_jpeg {
    not result.is_safe() and every cover in result.covers { not result.passes(cover) }
  }

  // A page is refused just when it has an area that doesn't fit, or that depends on the viewer.
  claim fails == any area in areas {
    area.rect.right > picture.page.width
      or area.rect.bottom > picture.page.height
      or picture.asks_for_turn
  }

  // Every area that's listed to be hidden lies within a final cover.
  claim if succeeds { hides_listed(result, areas) }

  // On opaque paper, each erased pixel is in an area or a final cover, or else it's reported.
  claim if succeeds and has_opaque_paper(picture.page, hidden_rects(areas)) {
    every x: Int, y: Int {
      if is_erased_at(picture.page, x, y) {
        is_covered(hidden_rects(areas), x, y)
          or is_covered(kept_rects(areas), x, y)
          or (any cover in result.covers { is_covered(cover.boxes, x, y) })
          or is_inside(result.erased, x, y)
      }
    }
  }

  claim if succeeds { keeps_gray_from_black(result.covers) }
  claim if succeeds { has_listed_shades(result.covers, areas) }

  // Covers that were drafted gray, and overlap none but each other, stay gray. `draft_covers`
  // claims which those are.
  claim if succeeds {
    drafts = draft_covers(areas, tones_of(picture.page, hidden_rects(areas)), result.thickness)
    asked = List.filled_by(result.covers.size, at => {
      Patch { boxes: result.covers[at].boxes, shade: drafts[at].shade }
    })

    spares_islands(asked, result.covers.map(cover => cover.shade))
  }

  page = picture.page

  // There's no telling whether the areas were measured on the turned page or the stored one.
  if picture.asks_for_turn and areas.first() is some(area) {
    fail BadLine { line: area.line, mistake: :turned_page }
  }

  // This isn't clipped, since it suggests that all of the areas were measured at another scale.
  if areas.first_where(area => not page.bounds().contains(area.rect)) is some(area) {
    fail BadLine { line: area.line, mistake: :off_page }
  }

  // The covers are shaped by the pixels alone, so a JPEG's are no wider than a PNG's would be.
  thickness = chosen else default_thickness(page.bounds())
  covers = covers_on(page, areas, thickness)
  shades = settle_shades(patches_of(covers))
  (kept, transparency) = (kept_rects(areas), transparency_of(page))
  erased = if transparency == :absent {
    none
  } else {
    erased_outside(page, hidden_rects(areas), covers.flat_map(cover => cover.boxes) + kept)
  }

  // With this step, the proof about erased pixels doesn't need the longer search.
  prove every x: Int, y: Int {
    if is_covered(covers.flat_map(cover => cover.boxes) + kept, x, y) {
      is_covered(kept, x, y) or any cover in covers { is_covered(cover.boxes, x, y) }
    }
  }

  Findings {
    page_name,
    bounds: page.bounds(),
    thickness,
    covers: List.filled_by(covers.size, at => Cover { ..covers[at], shade: shades[at] }),
    kept,
    transparency,
    erased,
    has_extra_data: picture.has_extra_data,
    is_jpeg: picture.is_jpeg,
  }
}

// The final covers are taken off the page, so that one isn't taken for ink that touches the next.
fn tones_outside(fixed: Page, covers: [Cover]) -> Rows {
  claim every x: Int, y: Int {
    (any cover in covers { is_covered(cover.boxes, x, y) })
      or sample_at(result, x, y) == sample_at(tones_of(fixed), x, y)
  }

  var tones = tones_of(fixed)
  fill(edit tones, covers.flat_map(cover => cover.boxes), covered)
  tones
}

// Whether they differ in nothing but which ones ink touches.
pub spec fn are_same_covers(a: [Cover], b: [Cover]) -> Bool {
  a.size == b.size
    and every at in 0..a.size { a[at] == Cover { ..b[at], is_touched: a[at].is_touched } }
}

// Marks the covers that ink touches on the page as it's written. Widening can bring a cover up to
// print that was clear of it, and flattening changes what looks like ink.
pub fn reexamine(findings: Findings, fixed: Page) -> Findings {
  claim are_same_covers(findings.covers, result.covers) and result.erased == findings.erased

  // Unless a cover is marked, each pixel beside it is in a final cover, or too light to be ink.
  claim every cover in result.covers {
    around = tones_outside(fixed, findings.covers)
    ink_below =
      final_threshold(around, fixed.bounds(), cover.boxes, findings.thickness, findings.kept)
    cover.is_touched or every x in 0..fixed.width {
      every y in 0..fixed.height {
        if is_beside(cover.boxes, x, y) { sample_at(around, x, y) >= ink_below }
      }
    }
  }

  if findings.covers.is_empty() { return findings }
  (tones, page) = (tones_outside(fixed, findings.covers), fixed.bounds())
  covers = findings.covers.map(cover => {
    ink_below = final_threshold(tones, page, cover.boxes, findings.thickness, findings.kept)
    Cover { ..cover, is_touched: is_touched(tones, page, cover.boxes, ink_below) }
  })

  Findings { ..findings, covers }
}
