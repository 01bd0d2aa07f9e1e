// Makes a page's planes from a JPEG's coefficients.
import ../page { Rows }
import ./cosines { samples_of }
import ./frame { Frame }
import ./scans { Layer }
import ./segments { Problem }

// The samples that are stored past the page's edges go no further than this.
pub fn visible_samples(frame: Frame, layer: Layer) -> Rows {
  steps = layer.steps else fail Problem.cut_short
  (width, height) = frame.samples(layer.component)
  var rows = List.filled(height, List.filled(width, u8(0)))
  for top in 0..height by 8 {
    for left in 0..width by 8 {
      samples = samples_of(layer.blocks[top / 8][left / 8], steps)
      count = min(8, width - left)
      for y in top..min(top + 8, height) {
        rows[y][left..left + count].copy_from(samples[y - top][..count])
      }
    }
  }

  rows
}
