import random
import ./areas { Action }
import ./drawing { any_offset, draw, inked_page, pixel }
import ./examination { examined }
import ./geometry { rect }
import ./inspection { inspect }
import ./judging { uncut_covers }
import ./page { Page }
import ./redaction { redact }
import ./strokes { find_strokes }
import ./tones { tones_of }

const bar = rect(20, 20, 120, 70)

// At this thickness a letter is 12 pixels each way.
fn openings(gaps: [Rect], kept: Rect) -> List<Opening> {
  kept_openings(without(runs_of([bar]), gaps), [kept], 6)
}

test "an opening is kept if a word would fit in it, and the area takes in all of it" {
  gap = rect(each(20, 50, 127), each(20, 40, 84), 13, 6)
  expect openings([gap], gap) == [[gap]]
  for smaller in [
    Rect { ..gap, left: gap.left + 1 },
    Rect { ..gap, top: gap.top + 1 },
    Rect { ..gap, right: gap.right - 1 },
    Rect { ..gap, bottom: gap.bottom - 1 },
  ] {
    expect openings([smaller], gap) == []
  }

  large = gap.grown(3, bar)
  expect openings([large], large) == [[large]]
  if large.left < gap.left {
    expect openings([large], Rect { ..large, left: gap.left }) == []
  }

  if large.top < gap.top {
    expect openings([large], Rect { ..large, top: gap.top }) == []
  }
}

test "a notch comes with the kept paper outside its mouth, and a window with none" {
  expect openings([rect(50, 40, 30, 10)], rect(45, 5, 40, 90)) == [[rect(50, 40, 30, 10)]]
  expect openings([rect(50, 20, 30, 10)], rect(45, 15, 40, 20)) == [[rect(50, 15, 30, 15)]]
  expect openings([rect(110, 80, 30, 10)], rect(105, 75, 40, 20)) == [[rect(110, 80, 35, 15)]]
}

test "a notch is kept though the edge beside it is ragged, or steps down" {
  (notch, kept) = (rect(50, 20, 30, 30), rect(45, 20, 40, 35))
  beside = each(rect(20, 20, 30, 2), rect(80, 20, 60, 15))
  expect openings([notch, beside], kept) == [[notch]]
}

test "a window of two lines is kept with its step, but not by an area around one line" {
  lines = [rect(50, 40, 30, 8), rect(50, 48, 40, 8)]
  expect openings(lines, rect(50, 40, 40, 16)) == [lines]
  expect openings(lines, lines[0]) == []
}

test "an opening is kept with its narrow end, and without a crack that leads out of the area" {
  (window, kept) = (rect(50, 40, 13, 6), rect(45, 35, 40, 20))
  narrowed = [rect(50, 40, 10, 2), rect(50, 42, 13, 4)]
  expect openings(narrowed, kept) == [narrowed]
  expect openings([window, each(rect(55, 20, 3, 20), rect(20, 42, 30, 2))], kept) == [[window]]
}

const block = rect(30, 30, 140, 100)

// A window, or a notch in any side or corner of the block, whose walls are thick enough to be
// found.
fn any_opening(thickness: Int, edit rng: random.Rng) -> Rect {
  (width, height) =
    (2 * thickness + 1 + any_offset(edit rng, 50), thickness + any_offset(edit rng, 40))
  [x, y] = [140 - width, 100 - height].map(room => {
    rng.choice([0, room, rng.between(thickness, room - thickness), room / 2])
      else panic("not empty")
  }) else panic("there are two")

  rect(30 + x, 30 + y, width, height)
}

// The block is doubtful, as a scanned one would be.
fn block_with(opening: Rect, inks: [Rect]) -> Page {
  var page = inked_page(200, 160, [block])
  draw(edit page.planes[0], rect(30, 30, 140, 1), 3)
  draw(edit page.planes[0], opening, 235)
  for ink in inks { draw(edit page.planes[0], ink, 40) }
  page
}

fn agree_on(a: Page, b: Page, runs: [Rect]) -> Bool {
  runs.all(run => {
    a.planes[0].rows[run.top][run.left..run.right] == b.planes[0].rows[run.top][run.left..run.right]
  })
}

fn is_black(page: Page, runs: [Rect]) -> Bool { agree_on(page, inked_page(200, 160, runs), runs) }

test "a kept opening stays but for the margin, or is named, and hides what sticks into it" (
  seed: u32,
) {
  var rng = random.new(seed)
  thickness = rng.between(8, 16)
  (opening, bounds) = (any_opening(thickness, edit rng), rect(0, 0, 200, 160))
  walls = without(runs_of([block]), [opening])
  letter =
    rect(opening.left + opening.width() / 2, opening.top + 4, 2, max(opening.height() - 8, 1))

  // Parts of hidden letters: a tip on any wall, and an accent or an underscore near one.
  var secrets = List<Rect>()
  for _ in 0..rng.below(30) {
    (x, y) = (rng.between(20, 170), rng.between(20, 130))
    mark = if rng.chance(0.5) { rect(x, y, 2, 7) } else { rect(x, y, rng.between(7, 20), 2) }
    near = Rect { ..mark, top: mark.top - thickness / 2, bottom: mark.bottom + thickness / 2 }
    is_apart =
      not mark.grown(1, bounds).touches(letter) and not secrets.any(other => other.touches(mark))
    if is_apart and walls.any(run => run.overlaps(if mark.height() == 2 { near } else { mark })) {
      secrets.push(mark)
    }
  }

  has_letter = opening.height() > 2 * thickness
  page = block_with(opening, if has_letter { secrets + [letter] } else { secrets })

  // The search can take a mark that's joined to a wall for part of it. That can deepen a notch, and
  // the margin follows it.
  joined = secrets.filter(mark => walls.any(run => run.touches(mark)))
  found = find_strokes(tones_of(page), thickness).flatten()
  stroke = walls + joined.flat_map(mark => clipped(found, mark))
  inside = without(runs_of([opening]), stroke.map(run => run.grown(thickness / 8 + 1, bounds)))
  slack = rng.between(if without(runs_of(stroke), [block]).is_empty() { 0 } else { 3 }, 8)
  kept = opening.grown(slack, bounds)
  findings = examined(page, [(:keep, kept)], thickness)
  (fixed, uncut) =
    (redact(page, findings.covers), redact(page, uncut_covers(page, kept, thickness)))
  is_named = findings.covers.any(cover => cover.needs_a_look())
  expect agree_on(page, fixed, inside) or (is_named and not secrets.is_empty())
  expect is_black(fixed, walls)
  for run in runs_of(secrets) {
    if is_black(uncut, [run]) { expect is_black(fixed, [run]) }
  }

  // With nothing that sticks into it, what's on the rest of the block makes no difference.
  if not secrets.any(mark => mark.overlaps(opening.grown(thickness, bounds))) {
    expect agree_on(page, fixed, inside)
  }
}

// The block with a kept window, at a thickness of 16. Its margin is 3.
fn kept_window(window: Rect, inks: [Rect], listed: [(Action, Rect)] = []) -> (List<Cover>, Page) {
  page = block_with(window, inks)
  covers = examined(page, listed + [(Action.keep, window)], 16).covers
  (covers, redact(page, covers))
}

test "a kept letter that's too near a wall isn't lost without a word" {
  gap = each(1..=5)
  (covers, fixed) = kept_window(rect(60, 60, 80, 40), [rect(60 + gap, 70, 3, 20)])
  expect covers[0].cuts_into_kept == (gap <= 3)
  expect pixel(fixed, 62 + gap, 80) == if gap <= 3 { [0] } else { [40] }
}

test "the smallest opening stays, though ink that's joined to its wall narrows it" {
  (_, fixed) = kept_window(rect(74, 72, 33, 16), [rect(74, 80, 7, 2)])
  expect pixel(fixed, 95, 80) == [235]
}

test "a kept opening doesn't show where the tip that sticks into it is" {
  window = rect(60, 60, 80, 40)
  (covers, fixed) = kept_window(window, [rect(80, 60, 2, 6)])
  expect covers[0].cuts_into_kept and fixed == kept_window(window, [rect(120, 60, 2, 6)]).1
  expect pixel(fixed, 100, 68) == [0] and pixel(fixed, 100, 69) == [235]
}

test "the dot of a kept i stays, though it's near the wall" {
  (covers, fixed) = kept_window(rect(60, 60, 80, 40), [rect(90, 66, 3, 3), rect(90, 72, 3, 18)])
  expect not covers[0].needs_a_look() and pixel(fixed, 90, 66) == [40]
}

test "an area that's listed in a kept opening is covered in full, and the rest stays" {
  (window, area) = (rect(60, 60, 80, 40), rect(each(50, 60, 61, 70), 70, 20, 20))
  (covers, fixed) = kept_window(window, [], [(each(Action.hide, :gray), area)])
  expect inspect(fixed, [area]).is_solid() and pixel(fixed, area.right - 1, 70)[0] <= 96
  expect pixel(fixed, 120, 80) == [235] and not covers.any(cover => cover.needs_a_look())
}

test "a listed area is named if it's widened over a kept letter" {
  (covers, _) =
    kept_window(rect(60, 60, 80, 40), [rect(90, 72, 8, 16)], [(:hide, rect(70, 70, 20, 20))])
  expect covers.map(cover => cover.cuts_into_kept) == [true, false]
}
