// Tests every pixel of a cover for detail that survived. There's no tolerance: a difference of one
// level is enough to read letters by, once the contrast is turned up.
import ./geometry { Rect }
import ./page { Channel, Page, Plane, opaque, sample_at }

// The lowest and highest values that were met. It starts out empty, with `low` above `high`.
data Range { low: u8 = 255, high: u8 = 0 }

// `levels` is on a scale of 255, so it's 0 for a difference in the low byte of a 16-bit channel.
pub data Variation { channel: Channel, levels: u8 }

pub data Inspection { variations: List<Variation>, is_see_through: Bool }

pub fn Inspection.is_solid(self) -> Bool { @variations.is_empty() and not @is_see_through }

// Each sample of the plane that's in one of the rectangles is between `low` and `high`.
spec fn is_within(plane: Plane, shape: [Rect], low: Int, high: Int) -> Bool {
  every area in shape {
    every y in area.top..area.bottom {
      every x in area.left..area.right { low <= sample_at(plane.rows, x, y) <= high }
    }
  }
}

// Each sample in the shape equals the first one, and if they're alphas, that one is 255.
pub spec fn is_flat(plane: Plane, shape: [Rect]) -> Bool {
  corner = shape.first() else return true
  first = sample_at(plane.rows, corner.left, corner.top)
  is_within(plane, shape, first, first) and (plane.channel != :alpha or first == 255)
}

simd fn Range.including(self, samples: [u8]) -> Range {
  claim result.low <= @low and result.high >= @high
  claim every sample in samples { result.low <= sample <= result.high }

  var low = @low, high = @high
  for sample in samples {
    low = min(low, sample)
    high = max(high, sample)
  }

  Range { low, high }
}

fn range_of(plane: Plane, shape: [Rect]) -> Range {
  claim is_within(plane, shape, result.low, result.high)

  var range = Range {}
  for area in shape {
    for y in area.top..area.bottom {
      range = range.including(plane.rows[y][area.left..area.right])
    }
  }

  range
}

// Inspects the pixels that are in any rectangle of `shape`, which has to lie on the page.
pub fn inspect(page: Page, shape: [Rect]) -> Inspection {
  // A cover is only solid if each plane has a single value all over it, and it's fully opaque.
  claim if result.is_solid() {
    every plane in page.planes { is_flat(plane, shape) }
  }

  var variations = List<Variation>(), is_see_through = false
  for plane in page.planes {
    range = range_of(plane, shape)
    if plane.channel == :alpha and range.low != opaque { is_see_through = true }
    if range.low < range.high and not variations.any(known => known.channel == plane.channel) {
      levels = if plane.is_low_byte { 0 } else { range.high - range.low }
      variations.push(Variation { channel: plane.channel, levels })
    }
  }

  Inspection { variations, is_see_through }
}
