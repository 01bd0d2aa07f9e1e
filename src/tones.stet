// How light each pixel looks. This only guides the search for covers and letter tips. Whether a
// cover varies is always decided from the page's own samples.
import ./page { Channel, Page, Plane, Rows }

// No pixel has this tone, so it can mark those that are already part of a cover.
pub const covered: u8 = 255

const lightest: u8 = covered - 1
const half_opaque: u8 = 128

fn high_bytes(page: Page, channel: Channel) -> read Plane? {
  page.planes.first_where(plane => plane.channel == channel)
}

simd fn tones_of_gray(grays: [u8]) -> List<u8> { grays.map(gray => min(gray, lightest)) }

simd fn tones_of_color(reds: [u8], greens: [u8], blues: [u8]) -> List<u8> {
  require greens.size == reds.size, blues.size == reds.size

  List.filled_by(reds.size, x => {
    min(u8((77 * u16(reds[x]) + 150 * u16(greens[x]) + 29 * u16(blues[x])) >> 8), lightest)
  })
}

simd fn count_erased(alphas: [u8]) -> Int { alphas.count(alpha => alpha < half_opaque) }

simd fn apply_alphas(edit tones: [u8], alphas: [u8], erased_is_dark: Bool) {
  require alphas.size == tones.size

  for x in 0..tones.size {
    darkness = u8(u16(255 - tones[x]) * u16(alphas[x]) / 255)
    tones[x] = if erased_is_dark and alphas[x] < half_opaque {
      0
    } else {
      min(255 - darkness, lightest)
    }
  }
}

// Erasing a patch is a way to cover it, so an erased pixel counts as black. But if most of the page
// is transparent, that's just its paper.
pub fn tones_of(page: Page) -> Rows {
  var tones = match (high_bytes(page, :red), high_bytes(page, :green), high_bytes(page, :blue)) {
    (some(red), some(green), some(blue)) =>
      List.filled_by(page.height, y => { tones_of_color(red.rows[y], green.rows[y], blue.rows[y]) })
    else => page.planes[0].rows.map(row => tones_of_gray(row))
  }

  if high_bytes(page, :alpha) is some(alpha) {
    is_mostly_opaque = alpha.rows.sum(row => count_erased(row)) < page.width * page.height / 2
    for y in 0..page.height { apply_alphas(edit tones[y], alpha.rows[y], is_mostly_opaque) }
  }

  tones
}

// The commonest tone in the lighter half of the scale, judging by every eighth row.
pub fn paper_tone(tones: Rows) -> u8 {
  var counts = [0; 256]
  for y in 0..tones.size by 8 {
    for tone in tones[y] { counts[tone] += 1 }
  }

  u8(128 + (counts[128..].find_max_by(count => count) else panic("it isn't empty")))
}
