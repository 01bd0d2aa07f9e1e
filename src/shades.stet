// Chooses the one color that each final cover is painted.
import ./geometry { Rect }

// The tone is for every byte of a pixel, so gray is 24,672 on a 16-bit page.
pub table Shade | tone: u8 {
  black         | 0
  gray          | 96
  // It was listed as gray, but overlaps a black cover.
  darkened      | 0
}

// A final cover, and the shade that the list asks for.
pub data Patch { boxes: List<Rect>, shade: Shade }

pub fn share_a_pixel(first: [Rect], second: [Rect]) -> Bool {
  first.any(one => second.any(other => one.overlaps(other)))
}

// Returns the shade to paint each patch. If a gray one overlapped a black one, one of them would
// have two colors. So the gray one is darkened, and then so is any that overlaps it.
pub fn settle_shades(patches: [Patch]) -> List<Shade> {
  var shades = patches.map(patch => patch.shade), grays = List<Int>(), spreading = List<Int>()
  for at, shade in shades {
    if shade == :gray { grays.push(at) } else { spreading.push(at) }
  }

  while spreading.pop() is some(black) {
    for at in grays {
      if shades[at] == :gray and share_a_pixel(patches[at].boxes, patches[black].boxes) {
        shades[at] = :darkened
        spreading.push(at)
      }
    }
  }

  shades
}
