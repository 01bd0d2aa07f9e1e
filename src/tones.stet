// How light each pixel looks. Covers and the ink around them are found from these tones, but
// whether a cover varies is always decided from the page's own samples.
import ./erasures { alphas_of, count_unlisted, half_opaque, is_mostly_opaque }
import ./flattening { fill, is_visible }
import ./geometry { Rect, is_covered }
import ./page { Channel, Page, Rows, agree_outside, channel_at, has_channel, high_bytes, sample_at }

part proofs/tones

// No pixel has this tone, so it can mark those that are already part of a cover.
pub const covered: u8 = 255

const lightest: u8 = covered - 1
const mid_gray = 128

simd fn tones_of_gray(grays: [u8]) -> List<u8> { grays.map(gray => min(gray, lightest)) }

simd fn tones_of_color(reds: [u8], greens: [u8], blues: [u8]) -> List<u8> {
  require greens.size == reds.size, blues.size == reds.size

  List.filled_by(reds.size, x => {
    min(u8((77 * u16(reds[x]) + 150 * u16(greens[x]) + 29 * u16(blues[x])) >> 8), lightest)
  })
}

simd fn apply_alphas(edit tones: [u8], alphas: [u8], erased_is_dark: Bool) {
  require alphas.size == tones.size

  for x in 0..tones.size {
    alpha = if is_visible(alphas[x], 255) { alphas[x] } else { 0 }
    darkness = u8(u16(255 - tones[x]) * u16(alpha) / 255)
    tones[x] = if erased_is_dark and alphas[x] < half_opaque {
      0
    } else {
      min(255 - darkness, lightest)
    }
  }
}

spec fn is_rgb(page: Page) -> Bool {
  has_channel(page, :red) and has_channel(page, :green) and has_channel(page, :blue)
}

// A pixel's tone comes from its own samples alone.
spec fn tone_at(page: Page, x: Int, y: Int) -> Int {
  if not is_rgb(page) {
    return if page.planes.is_empty() { -1 } else { min(sample_at(page.planes[0].rows, x, y), 254) }
  }

  red = channel_at(page, :red, x, y)
  if red < 0 or y >= page.height { return -1 }
  min(
    (77 * red + 150 * channel_at(page, :green, x, y) + 29 * channel_at(page, :blue, x, y)) / 256,
    254,
  )
}

fn color_tones(page: Page, listed: [Rect]) -> Rows {
  claim result.size == if is_rgb(page) { page.height } else { page.planes[0].rows.size }
  claim every x: Int, y: Int {
    sample_at(result, x, y) == if is_covered(listed, x, y) { 0 } else { tone_at(page, x, y) }
  }

  var tones = match (high_bytes(page, :red), high_bytes(page, :green), high_bytes(page, :blue)) {
    (some(red), some(green), some(blue)) =>
      List.filled_by(page.height, y => { tones_of_color(red.rows[y], green.rows[y], blue.rows[y]) })
    else => page.planes[0].rows.map(row => tones_of_gray(row))
  }

  fill(edit tones, listed, 0)
  tones
}

// Erasing a patch is a way to cover it, so an erased pixel counts as black. But if most of the page
// is transparent, that's just its paper.
fn seen_through(take tones: Rows, alphas: Rows, unlisted_pixels: Int) -> Rows {
  erased_is_dark = is_mostly_opaque(alphas, unlisted_pixels)
  for y, row in alphas { apply_alphas(edit tones[y], row, erased_is_dark) }
  tones
}

// The listed areas come out black, so that nothing in them can steer the search or shape a cover.
pub fn tones_of(page: Page, listed: [Rect] = []) -> Rows {
  tones = color_tones(page, listed)
  alphas = alphas_of(page, listed) else return tones
  seen_through(tones, alphas, count_unlisted(page.bounds(), listed))
}

// The tone that a quarter of the light pixels reach, judging by every eighth row. The commonest
// tone won't do, since grain spreads the paper over many, and a small flat margin then outnumbers
// each.
pub fn paper_tone(tones: Rows) -> u8 {
  var counts = [0; 256]
  for y in 0..tones.size by 8 {
    for tone in tones[y] { counts[tone] += 1 }
  }

  light = counts[mid_gray..].sum()
  var lighter = 0
  for tone in reverse mid_gray..256 {
    lighter += counts[tone]
    if 4 * lighter > light { return u8(tone) }
  }

  mid_gray
}
