import math { pi }

// Each coefficient's row and column. The standard walks the diagonals, up and down in turn.
fn plain_order() -> List<(Int, Int)> {
  List.filled_by(64, at => (at / 8, at % 8)).sorted_by(((row, column)) => {
    (row + column, if (row + column) % 2 == 1 { row } else { column })
  })
}

fn plain_wave(frequency: Int, place: Int) -> F64 {
  if frequency == 0 {
    F64(0.5).sqrt()
  } else {
    (F64((2 * place + 1) * frequency) * pi / 16.0).cos()
  }
}

type Small = i16 where -60 <= it <= 60
type Step = u16 where 1 <= it <= 4

test "each sample is within a level of the standard's formula" (
  coefficients: [Small; 64],
  step: Step,
) {
  var block = [i16(0); 64]
  for at in 0..64 { block[at] = coefficients[at] }
  (samples, order) = (samples_of(block, [step; 64]), plain_order())
  for y in 0..8 {
    for x in 0..8 {
      var exact = 128.0
      for at, (row, column) in order {
        exact += F64(Int(block[at]) * step) * plain_wave(row, y) * plain_wave(column, x) / 4.0
      }

      expect (F64(samples[y][x]) - exact.clamp(0.0, 255.0)).abs() < 1.0
    }
  }
}

test "the largest coefficients that a file can hold don't overflow" {
  (coefficient, level) = each((i16(32_767), u8(255)), (-32_768, 0))
  expect samples_of([coefficient; 64], [65_535; 64])[0][0] == level
}
