// These tests examine whole pages, and then paint them.
import random
import ./areas { Action }
import ./drawing {
  any_offset, any_rect, deepened, draw, filled_page, inked_page, patched_page, pixel,
}
import ./examination { examine, examined, listed_as, reexamine }
import ./geometry { rect }
import ./inspection { inspect }
import ./picture { Picture }
import ./png/hints { Hints }
import ./strokes { Thickness, find_strokes }
import ./tones { tones_of }

const bar = rect(20, 20, 60, 12)

test "an unlisted solid bar is safe, and stays as it is" {
  page = inked_page(100, 60, [bar])
  findings = examined(page)
  expect findings.covers.map(cover => (cover.line, cover.bounds)) == [(none, bar)]
  expect findings.is_safe() and redact(page, findings.covers) == page
}

test "one odd pixel anywhere in an unlisted bar makes it doubtful" {
  var page = inked_page(60, 30, [rect(10, 10, 20, 9)])
  page.planes[0].rows[each(10..19)][each(10..30)] = each(1, 235)
  expect not examined(page).is_safe()
}

const wide_bar = rect(20, 20, 120, 30)

fn expect_replaced_in_full(patches: [(Rect, u8)], thickness: Thickness) {
  page = patched_page([(wide_bar, u8(0))] + patches)
  findings = examined(page, [], thickness)
  expect not findings.is_safe()
  expect inspect(redact(page, findings.covers), [wide_bar]).is_solid()
}

test "a faint corner, or a faint stroke in a window, is part of the bar" {
  expect_replaced_in_full([(rect(20, 20, 1, 1), 235)], 6)
  expect_replaced_in_full([(rect(50, 28, 40, 14), 240), (rect(60, 31, 2, 8), 235)], 6)
}

test "a bar with a letter-sized patch anywhere in it is replaced in full" (seed: u32, level: u8) {
  var rng = random.new(seed)
  thickness = rng.between(4, 12)
  (width, height) = (rng.between(1, 2 * thickness), rng.between(1, 2 * thickness))
  (x, y) = (any_offset(edit rng, 120 - width), any_offset(edit rng, 30 - height))
  expect_replaced_in_full(
    [(rect(20 + x, 20 + y, width, height), each(max(level, 1), 240))],
    thickness,
  )
}

// Walls that are thinner than a cover can't be told from a table's rules, so they're only ink.
test "a bar with a window is replaced in full, or if a wall is thin, is reported" (seed: u32) {
  var rng = random.new(seed)
  (width, height) = (rng.between(1, 100), rng.between(1, 28))
  (x, y) = (any_offset(edit rng, 118 - width), any_offset(edit rng, 28 - height))
  window = rect(21 + x, 21 + y, width, height)
  page = patched_page([(wide_bar, 0), (window, each(u8(rng.between(1, 255)), 240))])
  findings = examined(page, [], 6)
  has_thin_wall = not wide_bar.contains(window.grown(6, page.bounds()))
  expect not findings.is_safe()
  expect inspect(redact(page, findings.covers), [wide_bar]).is_solid()
    or (has_thin_wall and findings.covers.any(cover => cover.needs_a_look()))
}

test "a solid border, a step and a kept window are safe, and stay as they are" {
  window = rect(50, 28, 40, 14)
  page = patched_page(
    each(
      [(rect(0, 0, 200, 100), u8(0)), (rect(10, 10, 180, 80), u8(240))],
      [(wide_bar, u8(0)), (rect(20, 20, 40, 15), u8(240))],
      [(wide_bar, u8(0)), (window, u8(240))],
    )
  )
  findings = examined(page, [(:keep, window)], 6)
  expect findings.covers.size == 1 and findings.is_safe() and redact(page, findings.covers) == page
}

test "an erased patch is an unlisted cover" {
  var page = filled_page(100, 60, [(:gray, 235), (:alpha, 255)])
  draw(edit page.planes[1], bar, each(0, 1))
  findings = examined(page)
  expect findings.covers.map(cover => (cover.bounds, findings.passes(cover))) == [(bar, false)]
}

test "a stroke that's listed too small is one cover, and is covered in full" {
  var page = inked_page(100, 60, [])
  draw(edit page.planes[0], bar, 30)
  page.planes[0].rows[25][75] = 31
  findings = examined(page, [(:hide, rect(22, 22, 30, 8))])
  expect findings.covers.map(cover => (cover.line, cover.bounds)) == [(1, bar)]
  expect not findings.is_safe()
  expect inspect(redact(page, findings.covers), [bar]).is_solid()
}

test "keep spares a stroke that's wholly inside it, but never a listed area" {
  page = inked_page(100, 60, [bar])
  expect examined(page, [(:keep, bar)]).covers.is_empty()
  expect examined(page, [(:keep, rect(20, 20, 59, 12))]).covers.size == 1
  expect examined(page, [(:keep, page.bounds()), (:hide, bar)]).covers.size == 1
}

test "a kept photo is spared though a listed area sticks out of it" {
  photo = rect(10, 10, 60, 80)
  findings = examined(patched_page([(photo, 40)]), [(:keep, photo), (:hide, rect(60, 40, 60, 12))])
  expect findings.covers.map(cover => cover.bounds) == [rect(60, 40, 60, 12)]
}

test "listed areas that touch are inspected together, and what they surround is left alone" {
  ring = [rect(20, 20, 120, 14), rect(20, 34, 50, 14), rect(90, 34, 50, 14), rect(20, 48, 120, 14)]
  page = patched_page([(ring[0], 0), (ring[1], 0), (ring[2], 1), (ring[3], 0)])
  findings = examined(page, listed_as(:hide, ring))
  expect not findings.is_safe()
  expect findings.covers.all(
    cover => not cover.boxes.any(box => box.overlaps(rect(72, 36, 16, 10)))
  )
}

// Paper with strokes, specks and lines of any color on it, in 8 or 16 bits.
fn messy_page(edit rng: random.Rng) -> Page {
  var page = filled_page(70, 50, [(:red, 240), (:green, 235), (:blue, 220), (:alpha, 255)])
  if rng.chance(0.3) { page = deepened(page) }
  for _ in 0..rng.below(9) {
    area = any_rect(edit rng, page.bounds(), 40, 16)
    for edit plane in page.planes {
      if plane.channel != :alpha or rng.chance(0.1) {
        draw(edit plane, area, u8(rng.below(3) * 60))
      }
    }
  }

  page
}

test "the rules hold at every pixel of a messy page" (seed: u32) {
  var rng = random.new(seed)
  page = messy_page(edit rng)
  listed = List.filled_by(rng.below(3), _ => any_rect(edit rng, page.bounds(), 40, 16))
  findings = examined(page, listed_as(:hide, listed))
  covers = findings.covers
  fixed = redact(page, covers)
  colors = page.planes.count(plane => plane.channel != :alpha)
  expect fixed.planes.size == colors
  for y in 0..50 {
    for x in 0..70 {
      (here, before) = (rect(x, y, 1, 1), pixel(page, x, y))
      over = covers.filter(cover => cover.boxes.any(box => box.contains(here)))
      is_opaque = before[colors..].all(alpha => alpha == 255)
      if listed.any(area => area.contains(here)) { expect not over.is_empty() }
      if not over.is_empty() { expect pixel(fixed, x, y).all(sample => sample == 0) }
      if over.is_empty() and is_opaque { expect pixel(fixed, x, y) == before[..colors] }
      for cover in over.filter(cover => findings.passes(cover)) {
        expect is_opaque and before == pixel(page, cover.boxes[0].left, cover.boxes[0].top)
      }
    }
  }
}

// Paper that's up to `grain` levels lighter or darker than `tone` at each pixel.
fn grainy_page(tone: Int, grain: Int, edit rng: random.Rng) -> Page {
  var page = filled_page(200, 100, [(:gray, 0)])
  for edit row in page.planes[0].rows {
    for edit sample in row { sample = u8(tone + rng.between(-grain, grain)) }
  }

  page
}

test "a gray margin beside grainy paper doesn't stop a stroke from being found" {
  var rng = random.new(1), page = grainy_page(240, 8, edit rng)
  draw(edit page.planes[0], rect(180, 0, 20, 100), 150)
  draw(edit page.planes[0], bar, 96)
  draw(edit page.planes[0], rect(30, 22, 2, 8), 10)
  findings = examined(page)
  expect findings.covers.map(cover => (cover.bounds, findings.passes(cover))) == [(bar, false)]
}

// The margin is a scanner's lid, a desk or a shaded panel. A darker one can be most of the page.
test "a stroke is told from the paper, whatever its grain and the margin beside it" (seed: u32) {
  var rng = random.new(seed)
  (paper, grain) = (rng.between(140, 245), rng.between(0, 10))
  var page = grainy_page(paper, grain, edit rng)
  margin_tone = rng.choice([128, rng.between(128, 255), 255]) else panic("not empty")
  margin_width = rng.between(1, if margin_tone < paper { 130 } else { 40 })
  draw(edit page.planes[0], rect(200 - margin_width, 0, margin_width, 100), u8(margin_tone))
  stroke = rect(10, 20, 30, 12)
  draw(edit page.planes[0], stroke, u8((paper - grain) * 3 / 5 - rng.between(1, 20)))
  draw(edit page.planes[0], rect(30, 22, 2, 8), 10)
  findings = examined(page)
  fixed = redact(page, findings.covers)
  expect not findings.is_safe() and inspect(fixed, [stroke]).is_solid()
  expect pixel(fixed, 20, 80) == pixel(page, 20, 80)
}

test "tips stick out of a caption's cover, though there are dark photos above and below it" {
  (caption, tip) = (rect(40, 44, 120, 10), rect(60, 41, 2, 3))
  photos = [rect(0, 0, 200, 38), rect(0, 60, 200, 40)]
  page = patched_page([(photos[0], 40), (photos[1], 40), (caption, 0), (tip, 50)])
  findings = examined(page, [(:keep, photos[0]), (:keep, photos[1])])
  expect not findings.is_safe()
    and inspect(redact(page, findings.covers), [caption, tip]).is_solid()
}

test "no kept area that's clear of a cover changes how it's widened over a tip" (seed: u32) {
  var rng = random.new(seed), page = patched_page([])
  (caption, tip) = (rect(70, 44, 60, 10), rect(rng.between(70, 128), each(41, 54), 2, 3))
  draw(edit page.planes[0], caption, 0)
  draw(edit page.planes[0], tip, u8(rng.between(0, 190)))
  var listed: List<(Action, Rect)> = if rng.chance(0.5) { [(:hide, caption)] } else { [] }
  alone = examined(page, listed).covers
  sides = [rect(0, 0, 200, 37), rect(0, 61, 200, 39), rect(0, 41, 65, 16), rect(135, 41, 65, 16)]
  for photo in rng.sample(sides, rng.between(1, 4)) {
    draw(edit page.planes[0], photo, u8(rng.below(256)))
    listed.push((:keep, photo))
  }

  expect examined(page, listed).covers == alone
  expect alone.map(cover => cover.edge) == [:has_tips]
}

test "tips are seen though all the paper around a listed area is kept" {
  split = each(10, 60, 100)
  (caption, tip) = (rect(70, 44, 60, 10), rect(90, 41, 2, 3))
  kept = [rect(0, 0, split, 100), rect(split, 0, 200 - split, 100)]
  listed = listed_as(:keep, kept) + [(Action.hide, caption)]
  findings = examined(patched_page([(caption, 0), (tip, 50)]), listed)
  expect findings.covers.map(cover => cover.edge) == [:has_tips]
}

test "a marker stroke that's scanned as black with a quarter of white dots is replaced" {
  var page = patched_page([(wide_bar, 0)])
  for y in wide_bar.top..wide_bar.bottom by 2 {
    for x in wide_bar.left..wide_bar.right by 2 { page.planes[0].rows[y][x] = 240 }
  }

  draw(edit page.planes[0], rect(60, 26, 3, 18), 0)
  findings = examined(page, [], 12)
  expect not findings.is_safe() and inspect(redact(page, findings.covers), [wide_bar]).is_solid()
}

// For each cover, whether ink touches it on the fixed page.
fn touches(page: Page, listed: [(Action, Rect)] = []) -> List<Bool> {
  findings = examined(page, listed, 6)
  reexamine(findings, redact(page, findings.covers)).covers.map(cover => cover.is_touched)
}

// The tip widens the bar to 19 14 62 19.
const tipped_bar: List<(Rect, u8)> = [(bar, 0), (rect(30, 15, 2, 5), 0)]

test "ink touches a final cover along a side or at a corner, but not from a pixel away" {
  expect touches(patched_page(tipped_bar + [(each(rect(60, 2, 2, 12), rect(81, 2, 2, 12)), 0)]))
    == [true]
  expect touches(patched_page(tipped_bar + [(each(rect(60, 1, 2, 12), rect(82, 2, 2, 12)), 0)]))
    == [false]
}

test "another final cover isn't ink" {
  expect touches(patched_page(tipped_bar + [(rect(50, 2, 30, each(12, 14)), 0)])) == [false, false]
}

test "an erased line that's written white isn't ink" {
  var page = filled_page(200, 100, [(:gray, 240), (:alpha, 255)])
  for (area, level) in tipped_bar { draw(edit page.planes[0], area, level) }
  draw(edit page.planes[1], rect(60, 2, 2, 13), 0)
  expect touches(page) == [false]
}

test "a dark kept photo is ink for a cover that reaches it, and paper for one that's inside it" {
  photo = rect(0, 0, 200, 14)
  expect touches(patched_page(tipped_bar + [(photo, 40)]), [(:keep, photo)]) == [true]
  whole = rect(0, 0, 200, 100)
  expect touches(patched_page([(whole, 40)]), [(:keep, whole), (:hide, bar)]) == [false]
}

test "ink is seen in the only row that a final cover leaves" {
  height = each(98, 99)
  (tip, letter) = (rect(20, height - 5, 2, 3), rect(50, height - 1, 9, 1))
  page = inked_page(200, height, [tip, letter])
  expect touches(page, [(:hide, rect(0, 0, 200, height - 5))]) == [true]
}

// Lays a wash over the transparent paper and scribbles on it, all too faintly to be seen. Then it
// draws a bar with a tip that's only just dark enough to be ink, and a patch that's only just dark
// enough to be a cover.
fn unseen_scribbles(is_deep: Bool, edit rng: random.Rng) -> Page {
  var page = filled_page(70, 50, [(:red, 0), (:green, 0), (:blue, 0), (:alpha, 0)])
  for area in [page.bounds()]
      + List.filled_by(rng.below(6), _ => any_rect(edit rng, page.bounds(), 40, 16)) {
    for edit plane in page.planes {
      draw(edit plane, area, u8(rng.below(if plane.channel == :alpha { 13 } else { 256 })))
    }
  }

  visible: [(Rect, u8)] = [
    (rect(5, 10, 40, 9), 0),
    (rect(9, 6, 2, 4), 202),
    (rect(5, 35, 40, 9), 151),
  ]
  for (area, level) in visible {
    for edit plane in page.planes {
      draw(edit plane, area, if plane.channel == :alpha { 255 } else { level })
    }
  }

  if is_deep { deepened(page) } else { page }
}

test "pixels that can't be seen change neither the covers nor the fixed page" (
  seed: u32,
  is_deep: Bool,
) {
  var rng = random.new(seed)
  results = List.filled_by(2, _ => {
    page = unseen_scribbles(is_deep, edit rng)
    findings = examined(page)
    fixed = redact(page, findings.covers)
    (reexamine(findings, fixed).covers, fixed)
  })

  expect results[0].0 == results[1].0
  expect results[0].1 == results[1].1
}

test "nothing on a JPEG is safe, though it's fixed just as a PNG of its pixels is" {
  page = inked_page(100, 60, each(List<Rect>(), [bar], [bar, rect(30, 16, 2, 4)]))
  picture = Picture { page, hints: Hints(), has_extra_data: false, is_jpeg: true }
  findings = examine("a.jpg", picture, [], 8)
  expect not findings.is_safe() and not findings.covers.any(cover => findings.passes(cover))
  expect not findings.covers.any(cover => cover.needs_a_look())
  expect redact(page, findings.covers) == redact(page, examined(page).covers)
}

// The tone that each final cover is painted, which has to be the same all over it.
fn painted_tones(page: Page, listed: [(Action, Rect)]) -> List<u8> {
  covers = examined(page, listed).covers
  fixed = redact(page, covers)
  covers.map(cover => {
    expect inspect(fixed, cover.boxes).is_solid()
    pixel(fixed, cover.boxes[0].left, cover.boxes[0].top)[0]
  })
}

test "a gray area's cover takes in the tips and the stroke that touch it, all in one tone" {
  page = patched_page(tipped_bar)
  (area, tone) = each(
    (bar, u8(96)),
    (rect(22, 22, 51, 8), u8(96)),
    (rect(22, 22, 30, 8), u8(0)),
    (rect(80, 20, 30, 12), u8(0)),
  )
  listed = [(Action.gray, area)]
  expect painted_tones(page, listed) == [tone]
  expect pixel(redact(page, examined(page, listed).covers), 30, 15) == [tone]
}

test "a stroke that sticks out blackens every gray area on it, and any that overlaps those" {
  areas = [rect(20, 20, 20, 12), rect(60, 20, 20, 12), rect(70, 28, 40, 6), rect(20, 70, 20, 12)]
  listed = listed_as(:gray, areas)
  expect painted_tones(patched_page([(bar, 0)]), listed) == [0, 0, 0, 96]
}

test "a gray area stays gray, though the agency's bar is elsewhere on the page" {
  listed = [(Action.gray, rect(20, 70, 40, 12))]
  expect painted_tones(patched_page([(bar, 0)]), listed) == [96, 0]
}

test "a gray area that overlaps a hide area is black, whichever is listed first" {
  other = each(bar, rect(70, 24, 40, 12), rect(30, 22, 9, 4), wide_bar)
  listed: List<(Action, Rect)> = [(:gray, bar), (:hide, other)]
  expect painted_tones(patched_page([]), each(listed, listed.reversed())) == [0, 0]
}

test "a gray cover is black if its margin overlaps an unlisted one's, and not if they only meet" {
  (top, tone) = each((35, u8(0)), (36, 96))
  page =
    patched_page([(rect(20, top, 60, 12), 0), (rect(30, 40, 1, 1), 1), (rect(30, 22, 2, 8), 0)])
  expect painted_tones(page, [(:gray, bar)]) == [tone, 0]
}

// A pixel at a time, black floods each cover that it reaches, from the black covers and from the
// strokes that stick out of the gray areas. The listed covers come first.
fn model_tones(page: Page, covers: [Cover], listed: [(Action, Rect)]) -> List<u8> {
  var tones = List.filled(covers.size, u8(0)), meetings = Set<List<Int>>()
  areas = listed.map(((_, area)) => area)
  grays = listed.filter(((action, _)) => action == :gray).map(((_, area)) => area)
  stroke_runs = find_strokes(tones_of(page, areas), 8, areas).flatten()
  for at, (action, _) in listed {
    if action != :gray { continue }
    held = stroke_runs.filter(run => covers[at].boxes.any(box => box.overlaps(run)))
    if held.all(run => sticks_out_by(run, grays) < 8) { tones[at] = 96 }
  }

  for y in 0..50 {
    for x in 0..70 {
      over = List
        .filled_by(covers.size, at => at)
        .filter(at => covers[at].boxes.any(box => box.contains(rect(x, y, 1, 1))))
      if over.size > 1 { meetings.add(over) }
    }
  }

  for _ in covers {
    for over in meetings {
      if over.any(at => tones[at] == 0) {
        for at in over { tones[at] = 0 }
      }
    }
  }

  tones
}

test "on a messy page, gray lines change nothing but the tone of whole covers" (seed: u32) {
  var rng = random.new(seed)
  page = messy_page(edit rng)
  listed = List.filled_by(rng.below(5), _ => {
    (
      if rng.chance(0.7) { Action.gray } else { Action.hide },
      any_rect(edit rng, page.bounds(), 40, 16),
    )
  })

  plain = examined(page, listed.map(((_, area)) => (Action.hide, area))).covers
  covers = examined(page, listed).covers
  expect covers.map(cover => Cover { ..cover, shade: :black }) == plain

  var expected = redact(page, plain)
  tones = model_tones(page, plain, listed)
  for at, cover in plain {
    for edit plane in expected.planes {
      for box in cover.boxes { draw(edit plane, box, tones[at]) }
    }
  }

  expect redact(page, covers) == expected and painted_tones(page, listed) == tones
}

// How far a pixel is from the nearest of the areas, along the axis where it's farther.
fn distance_to(areas: [Rect], x: Int, y: Int) -> Int {
  areas
      .map(area => {
        max(max(area.left - x, x + 1 - area.right), max(area.top - y, y + 1 - area.bottom))
      })
      .min()
    else panic("there's an area")
}

fn sticks_out_by(stroke: Rect, areas: [Rect]) -> Int {
  var farthest = 0
  for y in stroke.top..stroke.bottom {
    for x in stroke.left..stroke.right { farthest = max(farthest, distance_to(areas, x, y)) }
  }

  farthest
}

// An area that's about where the stroke is, or anywhere near it.
fn area_near(stroke: Rect, edit rng: random.Rng) -> Rect {
  if rng.chance(0.4) {
    return rect(rng.between(20, 130), rng.between(10, 70), rng.between(1, 40), rng.between(1, 20))
  }

  (left, top) = (stroke.left + rng.between(-2, 9), stroke.top + rng.between(-2, 9))
  (right, bottom) = (stroke.right - rng.between(-2, 9), stroke.bottom - rng.between(-2, 9))
  Rect { left, top, right: max(right, left + 1), bottom: max(bottom, top + 1) }
}

test "a stroke that sticks out of the gray areas by the thickness is black, and else it's gray" (
  seed: u32,
) {
  var rng = random.new(seed)
  stroke = rect(50, 30, rng.between(12, 80), rng.between(8, 40))
  page = patched_page([(stroke, 0), (rect(51, 31, 1, 1), u8(rng.below(2)))])
  grays = List.filled_by(rng.between(1, 3), _ => area_near(stroke, edit rng))
  fixed = redact(page, examined(page, listed_as(:gray, grays)).covers)
  expect inspect(fixed, [stroke]).is_solid()
  if sticks_out_by(stroke, grays) >= 8 {
    expect pixel(fixed, 50, 30) == [0]
  } else if grays.any(area => area.overlaps(stroke)) {
    expect pixel(fixed, 50, 30) == [96]
  }
}

// A stem or a wide letter that's close to the mark, on its far side from the cover.
fn letter_beyond(mark: Rect, is_above: Bool, thickness: Int, edit rng: random.Rng) -> Rect {
  width = if rng.chance(0.5) { 2 } else { thickness - 2 }
  height = rng.between(thickness, 2 * thickness)
  (left, gap) = (mark.left + rng.between(-width - 4, 4), rng.between(-mark.height(), 4))
  rect(left, if is_above { mark.top - gap - height } else { mark.bottom + gap }, width, height)
}

test "a low mark near a cover is covered, or if other print is by it, may be named" (seed: u32) {
  var rng = random.new(seed)
  for _ in 0..20 {
    (thickness, cover) = (rng.between(8, 24), rect(40, 85, 120, 30))
    (height, gap) = (rng.between(1, thickness / 2), rng.between(1, thickness / 2))
    width = rng.between(1, if rng.chance(0.7) { thickness + 2 } else { 120 })
    is_above = rng.chance(0.5)
    top = if is_above { cover.top - gap - height } else { cover.bottom + gap }
    mark = rect(40 + any_offset(edit rng, 120 - width), top, width, height)
    letter = letter_beyond(mark, is_above, thickness, edit rng)
    is_i = not is_above
      and letter.width() <= 2 * width
      and width <= min(2 * height + 1, 2 * thickness / 3)
    is_alone = is_i or letter.touches(mark) or letter.touches(cover) or rng.chance(0.2)
    var page = inked_page(200, 200, if is_alone { [cover, mark] } else { [cover, mark, letter] })
    page.planes[0].rows[100][100] = u8(rng.below(2))
    findings = examined(page, if rng.chance(0.5) { [(:hide, cover)] } else { [] }, thickness)
    [found] = findings.covers else panic("there's one cover")
    is_hidden = found.boxes.any(box => box.contains(mark))

    // The search can take a mark that's very close for part of the stroke.
    expect not findings.is_safe() and (found.edge != :clean or found.bounds.overlaps(mark))
    expect if is_alone {
      is_hidden and not found.needs_a_look()
    } else {
      is_hidden or found.needs_a_look()
    }
  }
}
