// Puts findings into words.
import ./findings { Concern, Cover, Findings }
import ./geometry { Rect }
import ./inspection { Variation }

// In the order that the list of areas uses.
pub fn position(area: Rect) -> Text { "{area.left} {area.top} {area.width()} {area.height()}" }

pub fn origin(cover: Cover) -> Text {
  if cover.line is some(line) { "listed on line {line}" } else { "unlisted" }
}

fn variation_text(variation: Variation, with_levels: Bool) -> Text {
  if variation.channel == :palette_index { return "the palette index varies" }
  if not with_levels { return "{variation.channel.name} varies" }
  amount = if variation.levels == 0 { "less than 1" } else { "{variation.levels}" }
  "{variation.channel.name} varies by {amount}/255"
}

// The levels are a measurement of what's hidden, so they're only for the reporter's terminal.
pub fn cover_faults(findings: Findings, cover: Cover, with_levels: Bool) -> List<Text> {
  var faults = cover.inspection.variations.map(variation => variation_text(variation, with_levels))
  if cover.inspection.is_see_through { faults.push("it isn't opaque") }
  match cover.edge {
    :clean => {}
    :has_tips => faults.push("ink sticks out of it")
    :has_stray_mark => faults.push("a mark near it may belong to what's hidden")
    :runs_on => faults.push("ink runs on from it into other print")
  }

  if findings.is_jpeg { faults.push("it's stored as JPEG") }
  faults
}

// Nothing is said of a cover that's black as usual.
pub fn painting(cover: Cover) -> Str? {
  match cover.shade {
    :black => none
    :gray => "painted gray"
    :darkened => "painted black, since it overlaps a black cover"
  }
}

pub fn page_faults(findings: Findings) -> List<Text> {
  var faults: List<Text> = match findings.transparency {
    :absent => []
    :present => ["some pixels are transparent"]
    :over_stored_color => ["color is stored under transparent pixels"]
  }

  if findings.has_extra_data {
    faults.push("the file holds extra data, such as text or a thumbnail")
  }

  if findings.is_jpeg {
    faults.push("the page is stored as JPEG, which can hold detail that decoding doesn't show")
  }

  faults
}

pub fn erasure(area: Rect) -> Text {
  "erased pixels within {position(area)} may show what was there, so look at them"
}

pub fn headline(findings: Findings) -> Text {
  if findings.covers.is_empty() { return "no covers" }
  doubtful = findings.covers.count(cover => not findings.passes(cover))
  "{findings.covers.size.with_noun("cover", "covers")}, {doubtful} doubtful"
}

// A cover's faults already say if ink runs on or a mark is near, so some of these aren't needed.
pub data Wording {
  on_terminal: Str?,  // in the cover's line
  on_sheet: Str?,     // in the cover's note
  total: Str,         // in the last line, before the number of covers
  noun: Str = "cover",
  place: Int,  // of the total, in the last line
}

pub fn wording(concern: Concern) -> Wording {
  match concern {
    :runs_on => Wording { on_terminal: none, on_sheet: none, total: "Ink runs on from", place: 1 }
    :stray_mark => Wording {
      on_terminal: "the mark may still show",
      on_sheet: none,
      total: "A mark may be left near",
      place: 3,
    }
    :cuts_into_kept => Wording {
      on_terminal: "it's widened into a kept opening",
      on_sheet: "It's widened into a kept opening.",
      total: "A kept opening is cut into by",
      place: 4,
    }
    :touched => Wording {
      on_terminal: "ink touches the final cover",
      on_sheet: "Ink touches the final cover.",
      total: "Ink touches",
      noun: "final cover",
      place: 2,
    }
  }
}

// Why to look at a cover on the fixed page.
fn advice(cover: Cover) -> Text {
  reasons = cover.concerns().filter_map(concern => wording(concern).on_terminal)
  if reasons.is_empty() { "" } else { "; {reasons.join(" and ")}, so look at it" }
}

pub fn terminal_lines(findings: Findings, is_painted: Bool) -> List<Text> {
  var lines: List<Text> = ["{findings.page_name}: {headline(findings)}"]
  for index, cover in findings.covers {
    faults = cover_faults(findings, cover, with_levels: true).join(", ")
    verdict = if findings.passes(cover) { "safe" } else { "DOUBTFUL: {faults}" }
    paint = if is_painted and painting(cover) is some(how) { "; {how}" } else { "" }
    look = if is_painted { advice(cover) } else { "" }
    lines.push(
      "  {index + 1}. at {position(cover.bounds)}, {origin(cover)}: {verdict}{paint}{look}"
    )
  }

  for area in findings.kept {
    lines.push("  kept at {position(area)}: not searched for covers")
  }

  for fault in page_faults(findings) { lines.push("  DOUBTFUL: {fault}") }
  if is_painted and findings.erased is some(area) { lines.push("  {erasure(area)}") }
  lines
}

fn total_sentence(start: Str, count: Int, noun: Str) -> Text? {
  if count == 0 { none } else { "{start} {count.with_noun(noun, "{noun}s")}." }
}

// A sentence for each reason that someone has to look at the fixed pages.
pub fn reasons_to_look(pages: [Findings]) -> List<Text> {
  covers = pages.flat_map(findings => findings.covers)
  var sentences = Concern.all.sorted_by(concern => wording(concern).place).filter_map(concern => {
    words = wording(concern)
    total_sentence(words.total, covers.count(cover => cover.has(concern)), words.noun)
  })

  erased = pages.count(findings => findings.erased is not none)
  if total_sentence("There are erased pixels on", erased, "page") is some(sentence) {
    sentences.push(sentence)
  }

  sentences
}
