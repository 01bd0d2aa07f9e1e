// Reads the reporter's list of areas, which has lines such as `hide 120 340 500 48 page-1.png`.
import ./geometry { Coordinate, Rect }

// `gray` hides an area just as `hide` does, but marks it as the reporter's own cut. A dark area
// that's marked `keep`, such as a photo, isn't taken for an unlisted cover.
pub type Action = hide | gray | keep

pub data Area { line: Int, action: Action, rect: Rect, page_name: Text }

pub fn Area.is_hidden(self) -> Bool { @action is :hide | :gray }

pub fn hidden_rects(areas: [Area]) -> List<Rect> {
  claim every area in areas { area.action == :keep or result.has(area.rect) }
  claim every found in result {
    any area in areas { area.action != :keep and area.rect == found }
  }

  areas.filter(area => area.is_hidden()).map(area => area.rect)
}

pub fn kept_rects(areas: [Area]) -> List<Rect> {
  claim every area in areas { area.action != :keep or result.has(area.rect) }
  claim every found in result {
    any area in areas { area.action == :keep and area.rect == found }
  }

  areas.filter(area => area.action == :keep).map(area => area.rect)
}

// No message quotes the line, which might name what's being hidden.
pub table Mistake | message: Str {
  bad_form        | "expected `hide`, `gray` or `keep`, then X Y WIDTH HEIGHT and the page's file name"
  bad_numbers     | "X, Y, WIDTH and HEIGHT must be whole numbers of pixels, and the last two can't be 0"
  unknown_page    | "its page isn't one of those that were given"
  off_page        | "the area doesn't fit on its page"
  turned_page     | "only some viewers turn its page as its EXIF data asks, so save the page upright first"
}

pub data BadLine { line: Int, mistake: Mistake }

fn parse_coordinate(word: [u8]) -> Coordinate? { Coordinate.of(try word.parse_digits(10)) }

fn parse_rect(words: [[u8]]) -> Rect? {
  [left, top, width, height] = words.filter_map(parse_coordinate) else return none
  if width == 0 or height == 0 { return none }
  Rect {
    left,
    top,
    right: try Coordinate.of(left + width),
    bottom: try Coordinate.of(top + height),
  }
}

fn parse_area(line: Int, text: Str) -> Area {
  [verb, x, y, width, height, page_name] = text.words_n(6)
    else fail BadLine { line, mistake: :bad_form }
  action = Action.from_name(verb) else fail BadLine { line, mistake: :bad_form }
  rect = parse_rect([x, y, width, height]) else fail BadLine { line, mistake: :bad_numbers }
  Area { line, action, rect, page_name }
}

// Whatever looks like a line break has to end a line, or a comment could swallow the areas after
// it. CR LF comes first, so that it counts as one.
const other_line_ends = ["\r\n", "\r", "\u{b}", "\u{c}", "\u{85}", "\u{2028}", "\u{2029}"]

// An area for a page that wasn't given is refused, since a misspelled name would leave it
// uncovered.
pub fn parse_areas(text: Str, page_names: [Text]) -> List<Area> {
  known = Set.of(page_names)
  var areas = List<Area>(), unix_text: Text = text.trim_prefix("\u{feff}")
  for line_end in other_line_ends { unix_text = unix_text.replace(line_end, "\n") }
  for index, whole_line in unix_text.lines() {
    line = whole_line.trim()
    if line.is_empty() or line.starts_with("#") { continue }
    area = parse_area(index + 1, line)
    if not known.has(area.page_name) { fail BadLine { line: area.line, mistake: :unknown_page } }
    areas.push(area)
  }

  areas
}
