import ./areas { Action }
import ./drawing { draw, filled_page, inked_page }
import ./geometry { rect }

fn examined(page: Page, marks: [(Action, Rect)] = []) -> Findings {
  areas = marks.map(((action, area)) => Area { line: 1, action, rect: area, page_name: "a.png" })
  examine("a.png", Picture { page, hints: Map(), has_extra_data: false }, areas, 8)
}

const bar = rect(20, 20, 60, 12)

test "an unlisted solid bar is safe, and stays as it is" {
  page = inked_page(100, 60, [bar])
  findings = examined(page)
  expect findings.covers.map(cover => (cover.line, cover.bounds)) == [(none, bar)]
  expect findings.is_safe() and redact(page, findings.covers) == page
}

test "one odd pixel anywhere in an unlisted bar makes it doubtful" {
  var page = inked_page(60, 30, [rect(10, 10, 20, 9)])
  page.planes[0].rows[each(10..19)][each(11..29)] = each(1, 235)
  expect not examined(page).is_safe()
}

test "an erased patch is an unlisted cover" {
  var page = filled_page(100, 60, [(:gray, 235), (:alpha, 255)])
  draw(edit page.planes[1], bar, each(0, 1))
  findings = examined(page)
  expect findings.covers.map(cover => (cover.bounds, cover.is_safe())) == [(bar, false)]
}

test "a stroke that's listed too small is one cover, and is covered in full" {
  var page = inked_page(100, 60, [])
  draw(edit page.planes[0], bar, 30)
  page.planes[0].rows[25][75] = 31
  findings = examined(page, [(:hide, rect(22, 22, 30, 8))])
  expect findings.covers.map(cover => (cover.line, cover.bounds)) == [(1, bar)]
  expect not findings.is_safe()
  expect inspect(redact(page, findings.covers), [bar]).is_solid()
}

test "keep spares a stroke that's wholly inside it, but never a listed area" {
  page = inked_page(100, 60, [bar])
  expect examined(page, [(:keep, bar)]).covers.is_empty()
  expect examined(page, [(:keep, rect(20, 20, 59, 12))]).covers.size == 1
  expect examined(page, [(:keep, page.bounds()), (:hide, bar)]).covers.size == 1
}
