// Finds the pixels that were erased, which are those that are more than half transparent. Any that
// are left showing make `fix` exit with 1.
import ./flattening { fill }
import ./geometry { Rect, include, is_covered, is_inside }
import ./page { Page, Rows, channel_at, has_channel, high_bytes, opaque, sample_at }
import ./runs { runs_of }

pub const half_opaque: u8 = 128

simd fn count_erased(alphas: [u8]) -> Int { alphas.count(alpha => alpha < half_opaque) }

// The listed areas come out opaque, so that nothing in them is counted.
pub fn alphas_of(page: Page, listed: [Rect]) -> Rows? {
  claim (result is not none) == has_channel(page, :alpha)
  claim if result is some(alphas)
      and page.planes.find_where(plane => plane.channel == :alpha) is some(at) {
    alphas.size == page.planes[at].rows.size and every x: Int, y: Int {
      sample_at(alphas, x, y)
        == if is_covered(listed, x, y) { 255 } else { channel_at(page, :alpha, x, y) }
    }
  }

  var alphas = copy (try high_bytes(page, :alpha)).rows
  fill(edit alphas, listed, opaque)
  alphas
}

pub fn count_unlisted(page: Rect, listed: [Rect]) -> Int {
  page.area() - runs_of(listed).sum(run => run.area())
}

pub fn is_mostly_opaque(alphas: Rows, unlisted_pixels: Int) -> Bool {
  alphas.sum(row => count_erased(row)) < unlisted_pixels / 2
}

// Whether a pixel is more than half transparent.
pub spec fn is_erased_at(page: Page, x: Int, y: Int) -> Bool {
  0 <= channel_at(page, :alpha, x, y) <= 127
}

pub spec fn has_opaque_paper(page: Page, listed: [Rect]) -> Bool {
  alphas_of(page, listed) is some(alphas)
    and is_mostly_opaque(alphas, count_unlisted(page.bounds(), listed))
}

fn bounds_of_erased(alphas: Rows) -> Rect? {
  claim every x: Int, y: Int {
    if 0 <= sample_at(alphas, x, y) <= 127 { is_inside(result, x, y) }
  }

  var bounds: Rect? = none
  for y, row in alphas {
    if count_erased(row) == 0 { continue }
    left = row.find_where(alpha => alpha < half_opaque) else panic("one was counted")
    last = row.find_last_where(alpha => alpha < half_opaque) else panic("one was counted")
    include(edit bounds, Rect { left, top: y, right: last + 1, bottom: y + 1 })
  }

  bounds
}

// The rectangle around the erased pixels that are neither listed nor excused. They're written
// lighter than off-white paper, so they can spell out what was erased. A page whose paper is
// transparent has none.
pub fn erased_outside(page: Page, listed: [Rect], excused: [Rect]) -> Rect? {
  claim if has_opaque_paper(page, listed) {
    every x: Int, y: Int {
      if is_erased_at(page, x, y) {
        is_covered(listed, x, y) or is_covered(excused, x, y) or is_inside(result, x, y)
      }
    }
  }

  var alphas = try alphas_of(page, listed)
  if not is_mostly_opaque(alphas, count_unlisted(page.bounds(), listed)) { return none }
  fill(edit alphas, excused, opaque)
  bounds_of_erased(alphas)
}
