fn size(width: Pixels, height: Pixels, across: PixelsPerMeter, down: PixelsPerMeter) -> Text {
  sheet = sheet_for(width, height, across, down)
  "{points_text(sheet.width)} {points_text(sheet.height)}"
}

test "a sheet follows the resolution, in whole dots per inch" {
  expect size(2550, 3300, each(11_792, 11_811, 11_830), 11_811) == "612 792"
  expect size(1728, 1100, 8031, 3937) == "609.88235 792"
  expect size(73, 146, 2855, 2874) == "72 144"
}

test "with 72 dpi or less either way, its pixels are square and its shorter side is 612" {
  (across, down) = each((0, 0), (2835, 2835), (2854, 11_811), (11_811, 2854))
  expect size(4032, 3024, across, down) == "816 612"
  expect size(1, 1, across, down) == "612 612"
}

test "one that's too long is scaled down" {
  expect size(1170, 36_000, 0, 0) == "468 14400"
  expect size(100_000, 1, 0, 0) == "14400 0.144"
  expect size(30_000, 3000, 3937, 7874) == "14400 720"
  expect size(20_000, 100, 3937, 3937) == "14400 72"
}

test "each side is what the rule gives in floating point" (
  width: Pixels,
  height: Pixels,
  across: PixelsPerMeter,
  down: PixelsPerMeter,
) {
  (x_dpi, y_dpi) = ((F64(across * 254) / 10_000.0).round(), (F64(down * 254) / 10_000.0).round())
  (x, y) = if x_dpi > 72.0 and y_dpi > 72.0 {
    (72.0 * F64(width) / x_dpi, 72.0 * F64(height) / y_dpi)
  } else {
    scale = 612.0 / F64(min(width, height))
    (scale * F64(width), scale * F64(height))
  }

  (sheet, shrink) = (sheet_for(width, height, across, down), min(1.0, 14_400.0 / max(x, y)))
  for (parts, exact) in [(sheet.width, x * shrink), (sheet.height, y * shrink)] {
    printed = points_text(parts).to_float() else panic("it's a number")
    expect (printed - exact).abs() < 0.000_006
  }
}
