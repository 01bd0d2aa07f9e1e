// What reading a page's file gives, whatever its format.
import ./geometry { Coordinate }
import ./page { Page }
import ./png/hints { Hints }

// Extra data is anything else in the file: text, thumbnails, stray frames or bytes after the end.
pub data Picture {
  page: Page,
  hints: Hints,
  has_extra_data: Bool,
  asks_for_turn: Bool = false,  // some viewers will show it turned or mirrored
  is_jpeg: Bool = false,        // so the file can hold detail that these pixels don't show
}

pub const too_large_message =
  "the page is too large: it has over 150,000,000 pixels, or is over 100,000 wide or high"

// Each row costs memory too, so a narrow page can't be as long as its pixels alone would allow.
pub fn is_too_large(width: Coordinate, height: Coordinate) -> Bool {
  width * height > 150_000_000 or max(width, height) > 100_000
}
