import random
import ./areas { Action }
import ./drawing { deepened, draw, filled_page, inked_page }
import ./geometry { rect }

fn examined(page: Page, marks: [(Action, Rect)] = []) -> Findings {
  areas = marks.map(((action, area)) => Area { line: 1, action, rect: area, page_name: "a.png" })
  examine("a.png", Picture { page, hints: Map(), has_extra_data: false }, areas, 8)
}

const bar = rect(20, 20, 60, 12)

test "an unlisted solid bar is safe, and stays as it is" {
  page = inked_page(100, 60, [bar])
  findings = examined(page)
  expect findings.covers.map(cover => (cover.line, cover.bounds)) == [(none, bar)]
  expect findings.is_safe() and redact(page, findings.covers) == page
}

test "one odd pixel anywhere in an unlisted bar makes it doubtful" {
  var page = inked_page(60, 30, [rect(10, 10, 20, 9)])
  page.planes[0].rows[each(10..19)][each(11..29)] = each(1, 235)
  expect not examined(page).is_safe()
}

test "an erased patch is an unlisted cover" {
  var page = filled_page(100, 60, [(:gray, 235), (:alpha, 255)])
  draw(edit page.planes[1], bar, each(0, 1))
  findings = examined(page)
  expect findings.covers.map(cover => (cover.bounds, cover.is_safe())) == [(bar, false)]
}

test "a stroke that's listed too small is one cover, and is covered in full" {
  var page = inked_page(100, 60, [])
  draw(edit page.planes[0], bar, 30)
  page.planes[0].rows[25][75] = 31
  findings = examined(page, [(:hide, rect(22, 22, 30, 8))])
  expect findings.covers.map(cover => (cover.line, cover.bounds)) == [(1, bar)]
  expect not findings.is_safe()
  expect inspect(redact(page, findings.covers), [bar]).is_solid()
}

test "keep spares a stroke that's wholly inside it, but never a listed area" {
  page = inked_page(100, 60, [bar])
  expect examined(page, [(:keep, bar)]).covers.is_empty()
  expect examined(page, [(:keep, rect(20, 20, 59, 12))]).covers.size == 1
  expect examined(page, [(:keep, page.bounds()), (:hide, bar)]).covers.size == 1
}

// Paper with strokes, specks and lines of any color on it, in 8 or 16 bits.
fn messy_page(edit rng: random.Rng) -> Page {
  var page = filled_page(70, 50, [(:red, 240), (:green, 235), (:blue, 220), (:alpha, 255)])
  if rng.chance(0.3) { page = deepened(page) }
  for _ in 0..rng.below(9) {
    area = any_rect(edit rng)
    for edit plane in page.planes {
      if plane.channel != :alpha or rng.chance(0.1) {
        draw(edit plane, area, u8(rng.below(3) * 60))
      }
    }
  }

  page
}

fn any_rect(edit rng: random.Rng) -> Rect {
  (left, top) = (rng.below(70), rng.below(50))
  rect(left, top, 1 + rng.below(min(70 - left, 40)), 1 + rng.below(min(50 - top, 16)))
}

fn pixel(page: Page, x: Int, y: Int) -> List<u8> { page.planes.map(plane => plane.rows[y][x]) }

test "the rules hold at every pixel of a messy page" (seed: u32) {
  var rng = random.new(seed)
  page = messy_page(edit rng)
  listed = List.filled_by(rng.below(3), _ => any_rect(edit rng))
  covers = examined(page, listed.map(area => (Action.hide, area))).covers
  fixed = redact(page, covers)
  colors = page.planes.count(plane => plane.channel != :alpha)
  expect fixed.planes.size == colors
  for y in 0..50 {
    for x in 0..70 {
      (here, before) = (rect(x, y, 1, 1), pixel(page, x, y))
      over = covers.filter(cover => cover.boxes.any(box => box.contains(here)))
      is_opaque = before[colors..].all(alpha => alpha == 255)
      if listed.any(area => area.contains(here)) { expect not over.is_empty() }
      if not over.is_empty() { expect pixel(fixed, x, y).all(sample => sample == 0) }
      if over.is_empty() and is_opaque { expect pixel(fixed, x, y) == before[..colors] }
      for cover in over.filter(cover => cover.is_safe()) {
        expect is_opaque and before == pixel(page, cover.boxes[0].left, cover.boxes[0].top)
      }
    }
  }
}
