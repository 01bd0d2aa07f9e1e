// Widens a cover's boxes over the parts of letters that stick out of it.
import ./geometry { Rect, bounds_of, clipped, minus }
import ./ink { Mark, Surroundings, reach, rim_width, with_margin }
import ./small_marks { Print, is_dot_sized, is_low, is_underscore, print_of }
import ./strokes { Thickness }

// What was found at a cover's edge. If several of these hold, it's the last of them.
pub type Edge =
  | clean           // no ink touches it, and no mark near it is a hidden word's
  | has_tips        // parts of hidden letters stick out, and the final cover takes them all in
  | has_stray_mark  // a mark that may be a hidden word's is left showing
  | runs_on         // ink goes too far to be a tip, or joins the next line, so some is left showing

pub data Widened { boxes: List<Rect>, edge: Edge }

// How many pixels `piece` sticks out of `box`, on its worst side.
fn overhang(box: Rect, piece: Rect) -> Int {
  sideways = max(box.left - piece.left, piece.right - box.right)
  max(sideways, max(box.top - piece.top, piece.bottom - box.bottom))
}

// Cuts a mark into short pieces, and groups them by the index of the nearest box.
fn pieces_by_box(mark: Mark, boxes: [Rect], thickness: Thickness) -> Map<Int, List<Rect>> {
  var pieces = Map<Int, List<Rect>>()
  for run in mark.runs {
    for left in run.left..run.right by thickness / 2 {
      piece = Rect { ..run, left, right: min(left + thickness / 2, run.right) }
      nearest = boxes.find_min_by(box => overhang(box, piece)) else panic("a cover has a box")
      pieces.get_or_insert(nearest, []).push(piece)
    }
  }

  pieces
}

// What a cover's boxes are widened against. The underscores and dots are those that don't touch it.
data Setting {
  page: Rect,
  thickness: Thickness,
  underscores: List<Mark>,
  dots: List<Rect>,
  print: Print,
}

// Underscores are left out of the print, or a descender or a dot would take one for the next line.
// A line that reaches past the cover's end is a rule or an underline.
fn setting_of(
  shape: [Rect],
  boxes: [Rect],
  marks: [Mark],
  page: Rect,
  thickness: Thickness,
) -> Setting {
  (cover, parts) = (bounds_of(boxes), boxes + shape)
  var underscores = List<Mark>(), others = List<Mark>()
  for mark in marks {
    if mark.is_touching { continue }
    bounds = bounds_of(mark.runs)
    if bounds.is_within_width_of(cover) and is_underscore(bounds, parts, thickness) {
      underscores.push(mark)
    } else {
      others.push(mark)
    }
  }

  dots = others.map(mark => bounds_of(mark.runs)).filter(mark => is_dot_sized(mark, thickness))
  Setting { page, thickness, underscores, dots, print: print_of(others, thickness) }
}

// A mark that's level with whole letters above or below the box belongs to the next line of print,
// which the marker only grazed. So the box stops at the body of that line.
fn Setting.short_of_next_line(self, box: Rect, mark: Rect) -> Rect {
  var top: Int? = none, bottom: Int? = none
  for letter in @print.letters {
    middle = (letter.top + letter.bottom) / 2
    is_beside_mark = mark.top <= middle < mark.bottom
      and max(letter.left - mark.right, mark.left - letter.right) <= 2 * reach(@thickness)
    if not is_beside_mark or not letter.shares_columns_with(box) { continue }
    if middle < box.top { top = min(top else box.top, letter.bottom) }
    if middle >= box.bottom { bottom = max(bottom else box.bottom, letter.top) }
  }

  Rect { ..@page, top: top else @page.top, bottom: bottom else @page.bottom }
}

// A box doesn't follow a ruled line along its length, which would take in the rows of a table.
fn Setting.within_reach(self, box: Rect, mark: Rect) -> Rect {
  limit = box.grown(reach(@thickness), @page)
  is_long = max(mark.width(), mark.height()) > reach(@thickness) - rim_width(@thickness)
  if not is_long or limit.contains(mark) { return limit }
  if 3 * mark.width() <= @thickness { return Rect { ..limit, top: box.top, bottom: box.bottom } }
  if 3 * mark.height() <= @thickness { return Rect { ..limit, left: box.left, right: box.right } }
  limit
}

// Returns the boxes grown over a mark that touches the cover, and whether they hold all of it.
fn Setting.follow(self, mark: Mark, boxes: [Rect]) -> (List<Rect>, Bool) {
  bounds = bounds_of(mark.runs)
  var wider = boxes.list(), is_whole = true
  for at, pieces in pieces_by_box(mark, boxes, @thickness) {
    limit = @within_reach(boxes[at], bounds).intersection(@short_of_next_line(boxes[at], bounds))
      else panic("both contain the box")
    for piece in pieces {
      if not limit.contains(piece) { is_whole = false }
      if piece.intersection(limit) is some(part) { wider[at] = wider[at].joined(part) }
    }
  }

  (wider, is_whole)
}

// Each box is joined with the one in the same place in `others`.
fn join_each(edit boxes: [Rect], others: [Rect]) {
  require others.size == boxes.size
  claim every at in 0..boxes.size {
    boxes[at].contains((old boxes)[at]) and boxes[at].contains(others[at])
  }

  for at in 0..boxes.size { boxes[at] = boxes[at].joined(others[at]) }
}

// A cover's boxes, grown over the ink that touches it. What runs on into other print is kept apart
// from the tips, since it's neither evened out nor a place to look for dots.
data Followed { over_tips: List<Rect>, over_other_print: List<Rect>, runs_on: Bool }

fn Setting.follow_touching(self, marks: [Mark], boxes: [Rect]) -> Followed {
  claim result.over_tips.size == boxes.size and result.over_other_print.size == boxes.size
  claim every at in 0..boxes.size { result.over_other_print[at].contains(boxes[at]) }

  var over_tips = boxes.list(), over_other_print = boxes.list(), runs_on = false
  for mark in marks {
    if not mark.is_touching { continue }
    (wider, is_whole) = @follow(mark, boxes)
    if is_whole {
      join_each(edit over_tips, wider)
    } else {
      runs_on = true
      join_each(edit over_other_print, wider)
    }
  }

  Followed { over_tips, over_other_print, runs_on }
}

// Each piece of a mark goes to the nearest box. One that's over the thickness from them all is
// left, since there's room for print between.
fn Setting.take_in(self, mark: Mark, boxes: [Rect], edit wider: [Rect]) {
  for at, pieces in pieces_by_box(mark, boxes, @thickness) {
    limit = boxes[at].grown(@thickness, @page)
    for part in clipped(pieces, limit) { wider[at] = wider[at].joined(part) }
  }
}

// Returns the boxes grown over the hidden words' small marks too, and the marks that may be theirs,
// whether or not they were taken in. A dot doesn't bring in further dots, or a cover would creep
// across a speckled page.
fn Setting.take_in_small_marks(self, boxes: [Rect], over_tips: [Rect]) -> (List<Rect>, List<Rect>) {
  cover = bounds_of(boxes)
  var wider = over_tips.list(), suspects = @underscores.flat_map(mark => mark.runs)
  for mark in @underscores { @take_in(mark, boxes, edit wider) }
  for dot in @dots {
    for at, box in boxes {
      match @print.owner_of(dot, box, with_tips: over_tips[at]) {
        :hidden_word => {
          wider[at] = wider[at].joined(dot)
          suspects.push(dot)
        }
        // Covering it could cut into the next line, so at most it's reported.
        :either => if is_low(dot, @thickness) and dot.is_within_width_of(cover) {
          suspects.push(dot)
        }
        :other_print => {}
      }
    }
  }

  (wider, suspects)
}

// All of a cover's boxes go up and down by the same amount for tips, or their steps would show
// where the tall letters are.
fn even_out(edit wider: [Rect], boxes: [Rect], page: Rect) {
  var rise = 0, drop = 0
  for at, box in boxes {
    rise = max(rise, box.top - wider[at].top)
    drop = max(drop, wider[at].bottom - box.bottom)
  }

  for at, box in boxes {
    (top, bottom) = (max(box.top - rise, page.top), min(box.bottom + drop, page.bottom))
    wider[at] = Rect { ..wider[at], top, bottom }
  }
}

// `suspects` are the small marks that may be a hidden word's, and `wider` are the widened boxes.
fn edge_of(around: Surroundings, runs_on: Bool, suspects: [Rect], wider: [Rect]) -> Edge {
  if runs_on { return :runs_on }
  if not minus(suspects.list(), wider).is_empty() { return :has_stray_mark }
  is_touched = around.has_ink_in_rim or around.marks.any(mark => mark.is_touching)
  if is_touched or not suspects.is_empty() { :has_tips } else { :clean }
}

// `shape` is exactly the cover's pixels, and `boxes` fit over them.
pub fn widen(
  shape: [Rect],
  boxes: [Rect],
  around: Surroundings,
  page: Rect,
  thickness: Thickness,
) -> Widened {
  // Widening never uncovers anything.
  claim result.boxes.size == boxes.size
  claim every at in 0..boxes.size { result.boxes[at].contains(boxes[at]) }

  setting = setting_of(shape, boxes, around.marks, page, thickness)
  followed = setting.follow_touching(around.marks, boxes)
  var (wider, suspects) = setting.take_in_small_marks(boxes, followed.over_tips)
  even_out(edit wider, boxes, page)
  join_each(edit wider, followed.over_other_print)
  Widened {
    boxes: with_margin(wider, page, thickness),
    edge: edge_of(around, followed.runs_on, suspects, wider),
  }
}
