// Widens a cover's boxes over the parts of letters that stick out of it.
import ./geometry { Rect, bounds_of, clipped }
import ./ink { Mark, Surroundings, reach, rim_width }
import ./runs { runs_of, without }
import ./small_marks { Print, is_dot_sized, is_low, is_underscore, print_of }
import ./strokes { Thickness }

// Ink that runs on goes too far to be a letter's tip, or joins the next line of print. Some of it
// is left showing, so a person has to look at what it is. So is a stray mark, which is near enough
// to be a hidden letter's, but could as well belong to the next line.
pub type Edge = clean | has_tips | has_stray_mark | runs_on

pub data Widened { boxes: List<Rect>, edge: Edge }

// How many pixels `piece` sticks out of `box`, on its worst side.
fn overhang(box: Rect, piece: Rect) -> Int {
  sideways = max(box.left - piece.left, piece.right - box.right)
  max(sideways, max(box.top - piece.top, piece.bottom - box.bottom))
}

// Cuts a mark into short pieces, and groups them by the index of the nearest box.
fn pieces_by_box(mark: Mark, boxes: [Rect], thickness: Thickness) -> Map<Int, List<Rect>> {
  var pieces = Map<Int, List<Rect>>()
  for run in mark.runs {
    for left in run.left..run.right by thickness / 2 {
      piece = Rect { ..run, left, right: min(left + thickness / 2, run.right) }
      nearest = boxes.find_min_by(box => overhang(box, piece)) else panic("a cover has a box")
      pieces.get_or_insert(nearest, []).push(piece)
    }
  }

  pieces
}

// What a cover's boxes are widened against.
data Setting { page: Rect, thickness: Thickness, print: Print }

// A mark that's level with whole letters above or below the box belongs to the next line of print,
// which the marker only grazed. So the box stops at the body of that line.
fn Setting.short_of_next_line(self, box: Rect, mark: Rect) -> Rect {
  var top: Int? = none, bottom: Int? = none
  for letter in @print.letters {
    middle = (letter.top + letter.bottom) / 2
    is_beside_mark = mark.top <= middle < mark.bottom
      and max(letter.left - mark.right, mark.left - letter.right) <= 2 * reach(@thickness)
    if not is_beside_mark or not letter.shares_columns_with(box) { continue }
    if middle < box.top { top = min(top else box.top, letter.bottom) }
    if middle >= box.bottom { bottom = max(bottom else box.bottom, letter.top) }
  }

  Rect { ..@page, top: top else @page.top, bottom: bottom else @page.bottom }
}

// A box doesn't follow a ruled line along its length, which would take in the rows of a table.
fn Setting.within_reach(self, box: Rect, mark: Rect) -> Rect {
  limit = box.grown(reach(@thickness), @page)
  is_long = max(mark.width(), mark.height()) > reach(@thickness) - rim_width(@thickness)
  if not is_long or limit.contains(mark) { return limit }
  if 3 * mark.width() <= @thickness { return Rect { ..limit, top: box.top, bottom: box.bottom } }
  if 3 * mark.height() <= @thickness { return Rect { ..limit, left: box.left, right: box.right } }
  limit
}

// Returns the boxes grown over a mark that touches the cover, and whether they hold all of it.
fn Setting.follow(self, mark: Mark, boxes: [Rect]) -> (List<Rect>, Bool) {
  bounds = bounds_of(mark.runs)
  var wider = boxes.list(), is_whole = true
  for at, pieces in pieces_by_box(mark, boxes, @thickness) {
    limit = @within_reach(boxes[at], bounds).intersection(@short_of_next_line(boxes[at], bounds))
      else panic("both contain the box")
    for piece in pieces {
      if not limit.contains(piece) { is_whole = false }
      if piece.intersection(limit) is some(part) { wider[at] = wider[at].joined(part) }
    }
  }

  (wider, is_whole)
}

// Each piece of a mark goes to the nearest box. One that's over the thickness from them all is
// left, since there's room for print between.
fn Setting.take_in(self, mark: Mark, boxes: [Rect], edit wider: [Rect]) {
  for at, pieces in pieces_by_box(mark, boxes, @thickness) {
    limit = boxes[at].grown(@thickness, @page)
    for part in clipped(pieces, limit) { wider[at] = wider[at].joined(part) }
  }
}

// Each box is joined with the one in the same place in `others`.
fn join_each(edit boxes: [Rect], others: [Rect]) {
  require others.size == boxes.size
  claim every at in 0..boxes.size {
    boxes[at].contains((old boxes)[at]) and boxes[at].contains(others[at])
  }

  for at in 0..boxes.size { boxes[at] = boxes[at].joined(others[at]) }
}

// All of a cover's boxes go up and down by the same amount for tips, or their steps would show
// where the tall letters are.
fn even_out(edit wider: [Rect], boxes: [Rect], page: Rect) {
  var rise = 0, drop = 0
  for at, box in boxes {
    rise = max(rise, box.top - wider[at].top)
    drop = max(drop, wider[at].bottom - box.bottom)
  }

  for at, box in boxes {
    (top, bottom) = (max(box.top - rise, page.top), min(box.bottom + drop, page.bottom))
    wider[at] = Rect { ..wider[at], top, bottom }
  }
}

// `shape` is exactly the cover's pixels, and `boxes` fit over them.
pub fn widen(
  shape: [Rect],
  boxes: [Rect],
  around: Surroundings,
  page: Rect,
  thickness: Thickness,
) -> Widened {
  // Widening never uncovers anything.
  claim result.boxes.size == boxes.size
  claim every at in 0..boxes.size { result.boxes[at].contains(boxes[at]) }

  (cover, parts) = (bounds_of(boxes), boxes + shape)
  var underscores = List<Mark>(), loose = List<Mark>()
  for mark in around.marks {
    if mark.is_touching { continue }
    bounds = bounds_of(mark.runs)
    if bounds.is_within_width_of(cover) and is_underscore(bounds, parts, thickness) {
      underscores.push(mark)
    } else {
      loose.push(mark)
    }
  }

  setting = Setting { page, thickness, print: print_of(loose, thickness) }
  var over_tips = boxes.list(), over_other_print = boxes.list()
  var has_tips = around.has_ink_in_rim, runs_on = false
  for mark in around.marks {
    invariant every at in 0..boxes.size { over_other_print[at].contains(boxes[at]) }

    if not mark.is_touching { continue }
    (wider, is_whole) = setting.follow(mark, boxes)
    if is_whole {
      has_tips = true
      join_each(edit over_tips, wider)
    } else {
      runs_on = true
      join_each(edit over_other_print, wider)
    }
  }

  // A dot doesn't bring in further dots, or a cover would creep across a speckled page.
  // A suspect may be a hidden letter's, so it's reported unless the boxes come to hold it.
  var over_dots = copy over_tips, suspects = underscores.flat_map(mark => mark.runs)
  for mark in underscores { setting.take_in(mark, boxes, edit over_dots) }
  for dot in loose.map(mark => bounds_of(mark.runs)).filter(mark => is_dot_sized(mark, thickness)) {
    for at, box in boxes {
      match setting.print.owner_of(dot, box, with_tips: over_tips[at]) {
        :hidden_word => {
          has_tips = true
          over_dots[at] = over_dots[at].joined(dot)
        }
        :either => if is_low(dot, thickness) and dot.is_within_width_of(cover) {
          suspects.push(dot)
        }
        :other_print => {}
      }
    }
  }

  even_out(edit over_dots, boxes, page)
  join_each(edit over_dots, over_other_print)
  Widened {
    // The margin is for ink that's too faint to have been found.
    boxes: over_dots.map(box => box.grown(rim_width(thickness), page)),
    edge: if runs_on {
      :runs_on
    } else if suspects.is_empty() {
      if has_tips { :has_tips } else { :clean }
    } else {
      if without(runs_of(suspects), over_dots).is_empty() { :has_tips } else { :has_stray_mark }
    },
  }
}
