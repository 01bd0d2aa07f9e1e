// How large a page's sheet is in the PDF.

pub type Pixels = Int where 1 <= it <= 100_000
pub type PixelsPerMeter = Int where 0 <= it <= 400_000

// A sheet is measured in these parts of a point, so that the narrowest one still keeps its shape.
const parts_per_point = 100_000

const points_per_inch = 72
const usual_short_side = 612
const max_side = 14_400

pub data Sheet { width: Int, height: Int }

fn dots_per_inch(resolution: PixelsPerMeter) -> Int { (resolution * 254 + 5000) / 10_000 }

// `length` in points, when `span` of it measures `points`.
fn measured(length: Int, points: Int, span: Int) -> Int {
  (length * points * parts_per_point + span / 2) / span
}

// The resolutions are 0 if the page has none. A phone says 72 dpi whatever it has photographed.
pub fn sheet_for(
  width: Pixels,
  height: Pixels,
  across: PixelsPerMeter,
  down: PixelsPerMeter,
) -> Sheet {
  // No side vanishes, and none is over the 14,400 points that viewers can show.
  claim 0 < result.width <= 14_400 * 100_000 and 0 < result.height <= 14_400 * 100_000

  (x_dpi, y_dpi) = (dots_per_inch(across), dots_per_inch(down))
  if min(x_dpi, y_dpi) > 72 {
    fitted(width * y_dpi, height * x_dpi, points_per_inch, x_dpi * y_dpi)
  } else {
    fitted(width, height, usual_short_side, min(width, height))
  }
}

fn fitted(width: Int, height: Int, points: Int, span: Int) -> Sheet {
  longer = max(width, height)
  if longer * points > max_side * span {
    Sheet { width: measured(width, max_side, longer), height: measured(height, max_side, longer) }
  } else {
    Sheet { width: measured(width, points, span), height: measured(height, points, span) }
  }
}

pub fn points_text(parts: Int) -> Text {
  (whole, fraction) = (parts / parts_per_point, parts % parts_per_point)
  var text = "{whole}.{fraction.zero_pad(5)}"
  while text.ends_with("0") { _ = text.pop() }
  text.trim_suffix(".")
}
