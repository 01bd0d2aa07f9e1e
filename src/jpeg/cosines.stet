// Turns a block's coefficients into its 8 by 8 samples. It rounds as libjpeg does, which most
// viewers use, so the page that's tested and published is the one that the reporter saw.
import ./tables { Steps }

// The coefficients are in the order that they're stored, from coarse to fine.
pub type Block = [i16; 64]

// Each coefficient's row times 8 plus its column.
const zigzag: [u8; 64] = [
  0, 1, 8, 16, 9, 2, 3, 10, 17, 24, 32, 25, 18, 11, 4, 5, 12, 19, 26, 33, 40, 48, 41, 34, 27, 20,
  13, 6, 7, 14, 21, 28, 35, 42, 49, 56, 57, 50, 43, 36, 29, 22, 15, 23, 30, 37, 44, 51, 58, 59, 52,
  45, 38, 31, 39, 46, 53, 60, 61, 54, 47, 55, 62, 63,
]

// Each frequency's cosine at each of the 8 places, in 8192ths. All but the first are times √2.
const waves: [[i16; 8]; 8] = [
  [8192, 8192, 8192, 8192, 8192, 8192, 8192, 8192],
  [11363, 9633, 6437, 2260, -2260, -6437, -9633, -11363],
  [10703, 4433, -4433, -10703, -10703, -4433, 4433, 10703],
  [9633, -2259, -11362, -6436, 6436, 11362, 2259, -9633],
  [8192, -8192, -8192, 8192, 8192, -8192, -8192, 8192],
  [6437, -11362, 2261, 9633, -9633, -2261, 11362, -6437],
  [4433, -10704, 10704, -4433, -4433, 10704, -10704, 4433],
  [2260, -6436, 9633, -11363, 11363, -9633, 6436, -2260],
]

inline fn rounded(sum: Int, places: Int) -> Int { (sum + (1 << (places - 1))) >> places }

// Adds the waves down each column, and then along each row. Most coefficients are zero.
pub fn samples_of(block: Block, steps: Steps) -> [[u8; 8]; 8] {
  var columns = [[0; 8]; 8], used_columns = 0
  for at in 0..64 {
    if block[at] == 0 { continue }
    (row, column) = (Int(zigzag[at] / 8), Int(zigzag[at] % 8))
    strength = Int(block[at]) * steps[at]
    for y in 0..8 { columns[column][y] += strength * waves[row][y] }
    used_columns = max(used_columns, column + 1)
  }

  var samples = [[u8(0); 8]; 8]
  for y in 0..8 {
    var sums = [0; 8]
    for column in 0..used_columns {
      strength = rounded(columns[column][y], 11)
      for x in 0..8 { sums[x] += strength * waves[column][x] }
    }

    for x in 0..8 {
      samples[y][x] = u8((rounded(sums[x], 18) + 128).clamp(0, 255))
    }
  }

  samples
}
