// Makes the page that can be published, by flattening it and painting its final covers.
import ./findings { Cover }
import ./flattening { flatten, paint }
import ./geometry { Rect, is_covered, overlap }
import ./page { Page, color_planes, has_only_colors_of, is_opaque_at, is_unseen_at, sample_at }
import ./shades { gray_tone }

// No gray cover overlaps one that's painted black.
pub spec fn keeps_gray_from_black(covers: [Cover]) -> Bool {
  every cover in covers {
    every other in covers {
      if cover.shade == :gray and overlap(cover.boxes, other.boxes) { other.shade == :gray }
    }
  }
}

fn boxes_of(covers: [Cover], are_gray: Bool) -> List<Rect> {
  claim every x: Int, y: Int {
    is_covered(result, x, y) == any cover in covers {
      (cover.shade == :gray) == are_gray and is_covered(cover.boxes, x, y)
    }
  }

  covers.filter(cover => (cover.shade == :gray) == are_gray).flat_map(cover => cover.boxes)
}

pub fn redact(take page: Page, covers: [Cover]) -> Page {
  proved require keeps_gray_from_black(covers)

  // Every pixel in a final cover has that cover's color, whatever was beneath it.
  claim every plane in result.planes {
    every cover in covers {
      every x: Int, y: Int {
        if is_covered(cover.boxes, x, y) {
          sample_at(plane.rows, x, y) == if cover.shade == :gray { 96 } else { 0 }
        }
      }
    }
  }

  // No alpha or palette index is kept, and no color is lost.
  claim has_only_colors_of(result, old page)

  // Outside the covers, an opaque pixel is unchanged and one that isn't visible is white.
  claim every i in 0..result.planes.size {
    every x: Int, y: Int {
      before = sample_at(color_planes(old page)[i].rows, x, y)
      after = sample_at(result.planes[i].rows, x, y)
      if not (any cover in covers { is_covered(cover.boxes, x, y) }) {
        (if is_opaque_at(old page, x, y) { after == before })
          and (if is_unseen_at(old page, x, y) and before >= 0 { after == 255 })
      }
    }
  }

  var flat = flatten(page)
  (blacks, grays) = (boxes_of(covers, are_gray: false), boxes_of(covers, are_gray: true))
  prove every x: Int, y: Int { not (is_covered(blacks, x, y) and is_covered(grays, x, y)) }
  paint(edit flat, blacks, 0)
  paint(edit flat, grays, gray_tone)
  flat
}
