// Each test changes what's hidden on a page, and expects the same sheet and the same fixed page.
import random
import ./drawing { any_rect, deepened, draw, filled_page }
import ./examination { examined, listed_as, reexamine }
import ./geometry { rect }
import ./page { Channel, Page }
import ./redaction { redact }

// The first `grays` of the areas are listed as gray.
fn published(page: Page, listed: [Rect], grays: Int = 0) -> (Text, Page) {
  findings =
    examined(page, listed_as(:gray, listed[..grays]) + listed_as(:hide, listed[grays..]), none)
  fixed = redact(page, findings.covers)
  (review_sheet([reexamine(findings, fixed)]), fixed)
}

fn paint_over(edit page: Page, area: Rect, level: u8, alpha: u8 = 255) {
  for edit plane in page.planes {
    draw(edit plane, area, if plane.channel == :alpha { alpha } else { level })
  }
}

test "a mark that runs out of a listed area doesn't show where it began" {
  var page = filled_page(200, 100, [(:gray, 240)])
  paint_over(edit page, rect(30, 30, 1, 1), 9)
  paint_over(edit page, rect(100, 30, 4, 12), 0)
  listed = [rect(20, 20, 80, 30)]
  before = published(page, listed)
  paint_over(edit page, rect(70, 30, 30, 12), 0)
  expect published(page, listed) == before
  expect before.0.count("<rect") == 1 and before.0.contains(`x="19" y="19" width="86" height="32"`)
}

// Most of this page is listed. Whether the rest has a cover turns on what's taken for its paper.
test "what's in a listed area isn't taken for the paper" {
  var page = filled_page(200, 100, [(:gray, 240), (:alpha, 255)])
  listed = [rect(0, 0, 200, 60)]
  paint_over(edit page, rect(20, 70, 50, 12), 120)
  paint_over(edit page, rect(100, 70, 50, 12), 240, alpha: 1)
  paint_over(edit page, rect(0, 0, 1, 1), 9, alpha: 9)
  before = published(page, listed)
  paint_over(edit page, rect(1, 0, 199, 60), 150, alpha: each(1, 255))
  expect published(page, listed) == before
}

fn any_level(edit rng: random.Rng) -> u8 {
  if rng.chance(0.5) { 0 } else { u8(rng.below(256)) }
}

table Format | channels: List<Channel> {
  gray       | [:gray]
  rgb        | [:red, :green, :blue]
  rgba       | [:red, :green, :blue, :alpha]
}

fn blank_page(format: Format, is_deep: Bool) -> Page {
  page = filled_page(120, 70, format.channels.map(channel => {
    (channel, if channel == :alpha { u8(255) } else { 240 })
  }))

  if is_deep { deepened(page) } else { page }
}

// Redraws the listed areas, each with the same faults: it varies in every channel, and isn't
// opaque.
fn with_new_secrets(take page: Page, listed: [Rect], edit rng: random.Rng) -> Page {
  for area in listed {
    paint_over(edit page, area, any_level(edit rng))
    for _ in 0..rng.below(6) {
      alpha = if rng.chance(0.8) { 255 } else { max(any_level(edit rng), 1) }
      paint_over(edit page, any_rect(edit rng, area, 70, 30), any_level(edit rng), alpha)
    }
  }

  for area in listed {
    for x in area.left..area.left + 2 {
      level = u8(1 + rng.below(100) * 2 + x % 2)
      paint_over(edit page, rect(x, area.top, 1, 1), level, alpha: level)
    }
  }

  page
}

test "nothing in a listed area changes the sheet or the page, but for its kinds of fault" (
  seed: u32,
  format: Format,
  is_deep: Bool,
) {
  var rng = random.new(seed), page = blank_page(format, is_deep)
  for _ in 0..rng.below(16) {
    alpha = if rng.chance(0.9) { 255 } else { max(any_level(edit rng), 1) }
    paint_over(edit page, any_rect(edit rng, page.bounds(), 70, 30), any_level(edit rng), alpha)
  }

  listed = List
    .filled_by(rng.between(1, 3), _ => any_rect(edit rng, page.bounds(), 70, 30))
    .map(area => area.grown(2, page.bounds()))
  for grays in [0, rng.between(1, listed.size)] {
    expect published(with_new_secrets(page, listed, edit rng), listed, grays)
      == published(with_new_secrets(page, listed, edit rng), listed, grays)
  }
}

test "no dark detail in an unlisted cover changes the sheet or the page" (
  seed: u32,
  format: Format,
  is_deep: Bool,
) {
  var rng = random.new(seed), page = blank_page(format, is_deep)
  for _ in 0..rng.below(10) {
    paint_over(edit page, any_rect(edit rng, page.bounds(), 70, 30), 0)
  }

  bar = any_rect(edit rng, page.bounds(), 70, 30).grown(12, page.bounds())
  results = List.filled_by(2, _ => {
    paint_over(edit page, bar, u8(rng.below(100)))
    for _ in 0..6 {
      paint_over(edit page, any_rect(edit rng, bar, 70, 30), u8(rng.below(100)))
    }

    paint_over(edit page, rect(bar.left, bar.top, 1, 1), u8(100 + rng.below(28)))
    published(page, [])
  })

  expect results[0] == results[1]
}
