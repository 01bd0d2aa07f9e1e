// Chooses the one color that each final cover is painted.
import ./geometry { Rect, overlap, share_a_pixel }

// A darkened cover was listed as gray, but is painted black, since it takes in someone else's
// stroke or overlaps a black cover.
pub type Shade = black | gray | darkened

// It's for every byte of a pixel, which makes 24,672 on a 16-bit page.
pub const gray_tone: u8 = 96

// A final cover, and the shade that it would have by itself.
pub data Patch { boxes: List<Rect>, shade: Shade }

// Whether the patches at these indexes all ask for gray, and overlap none but each other.
spec fn is_gray_island(patches: [Patch], island: [Int]) -> Bool {
  every at in 0..patches.size {
    if island.has(at) {
      patches[at].shade == :gray and every other in 0..patches.size {
        if overlap(patches[at].boxes, patches[other].boxes) { island.has(other) }
      }
    }
  }
}

// No patch is darkened needlessly.
pub spec fn spares_islands(patches: [Patch], shades: [Shade]) -> Bool {
  every island: List<Int> {
    if is_gray_island(patches, island) {
      every at in 0..patches.size {
        if island.has(at) { shades.get(at) == :gray }
      }
    }
  }
}

spec fn only_darkens(patches: [Patch], shades: [Shade]) -> Bool {
  shades.size == patches.size and every at in 0..patches.size {
    shades[at] == patches[at].shade or (patches[at].shade == :gray and shades[at] == :darkened)
  }
}

spec fn overlaps_no_gray(patches: [Patch], shades: [Shade], black: Int) -> Bool {
  0 <= black < patches.size and every at in 0..patches.size {
    shades.get(at) != :gray or not overlap(patches[at].boxes, patches[black].boxes)
  }
}

// Returns the shade to paint each patch. If a gray one overlapped a black one, one of them would
// have two colors. So the gray one is darkened, and then so is any that overlaps it.
pub fn settle_shades(patches: [Patch]) -> List<Shade> {
  claim only_darkens(patches, result) and spares_islands(patches, result)
  claim every at in 0..patches.size { result[at] == :gray or overlaps_no_gray(patches, result, at) }

  var shades = patches.map(patch => patch.shade)
  indexes = List.filled_by(patches.size, at => at)
  grays = indexes.filter(at => patches[at].shade == :gray)
  var spreading = indexes.filter(at => patches[at].shade != :gray)
  while spreading.pop() is some(black) {
    invariant every at in spreading { 0 <= at < patches.size and shades[at] != :gray }
    invariant every at in 0..patches.size {
      shades[at] == :gray or spreading.has(at) or overlaps_no_gray(patches, shades, at)
    }

    for done, at in grays {
      invariant only_darkens(patches, shades) and spares_islands(patches, shades)
      invariant every other in 0..patches.size {
        other == black
          or shades[other] == :gray
          or spreading.has(other)
          or overlaps_no_gray(patches, shades, other)
      }

      invariant every other in grays[..done] {
        shades[other] != :gray or not overlap(patches[other].boxes, patches[black].boxes)
      }

      if shades[at] == :gray and share_a_pixel(patches[at].boxes, patches[black].boxes) {
        shades[at] = :darkened
        spreading.push(at)
      }
    }
  }

  shades
}
