// The review sheet. It's made from findings, which hold no pixels, and its pictures are links to
// the fixed pages. So it can't show anything that those pages don't.
import markup
import ./findings { Cover, Findings }
import ./geometry { Rect }
import ./pdf/writing { pdf_name }
import ./report

const style: Html = embed "review_style.html"

fn outline(area: Rect) -> Html {
  """
    <rect x="{area.left}" y="{area.top}" width="{area.width()}" height="{area.height()}"/>
    """
}

fn outcome(findings: Findings, cover: Cover) -> Str {
  if cover.needs_a_look() { "look" } else if findings.passes(cover) { "safe" } else { "replaced" }
}

// The number goes inside the cover, where it can't hide anything that the reader should see.
fn marker(findings: Findings, number: Int, cover: Cover) -> Html {
  text_size = findings.bounds.width().ceil_div(60)
  box = cover.boxes.max_by(box => box.area()) else panic("a cover has a box")
  (x, y) = (box.left + box.width() / 2, box.top + box.height() / 2)
  """
    <g class="{outcome(findings, cover)}">{cover.boxes.map(outline)}
    <text x="{x}" y="{y}" dy="0.35em" font-size="{text_size}">{number}</text></g>
    """
}

fn note(findings: Findings, cover: Cover) -> Html {
  faults = report.cover_faults(findings, cover, with_levels: false).join(", ")
  verdict = if findings.passes(cover) { "Already solid." } else { "Replaced: {faults}." }
  paint = if report.painting(cover) is some(how) { " It's {how}." } else { "" }
  reasons = cover.concerns().filter_map(concern => report.wording(concern).on_sheet)
  why = reasons.map(reason => " {reason}").join("")
  advice = if cover.needs_a_look() { "{why} Look at what's left beside it." } else { "" }
  """
    <li><b class="{outcome(findings, cover)}">{verdict}{paint}{advice}</b><br>
    At {report.position(cover.bounds)}, {report.origin(cover)}.</li>
    """
}

fn section(findings: Findings) -> Html {
  (width, height) = (findings.bounds.width(), findings.bounds.height())
  covers = findings.covers
  var markers = List.filled_by(covers.size, at => marker(findings, at + 1, covers[at]))
  cover_notes = covers.map(cover => note(findings, cover))
  var page_notes = List<Html>()
  for area in findings.kept {
    page_notes.push("<p class='kept'>Kept at {report.position(area)}: not searched for covers.</p>")
  }

  for fault in report.page_faults(findings) { page_notes.push("<p>Removed: {fault}.</p>") }
  if findings.erased is some(area) {
    markers.push("<g class='look'>{outline(area)}</g>")
    page_notes.push("<p><b class='look'>The {report.erasure(area)}.</b></p>")
  }

  """
    <section>
    <h2>{findings.page_name} <small>{report.headline(findings)}</small></h2>
    <div class="columns">
    <div class="page">
    <img src="pages/{findings.written_name()}" width="{width}" height="{height}" loading="lazy" alt="The fixed page">
    <svg viewBox="0 0 {width} {height}" aria-hidden="true">
    <g class="kept">{findings.kept.map(outline)}</g>{markers}</svg>
    </div>
    <div class="notes"><ol>{cover_notes}</ol>{page_notes}</div>
    </div>
    </section>
    """
}

pub fn review_sheet(pages: [Findings], with_pdf: Bool = false) -> Text {
  pdf_link: Html = if with_pdf {
    "<p>The same pages are in <a href='{pdf_name}'>{pdf_name}</a>, in this order.</p>"
  } else {
    ""
  }

  sheet: Html = """
    <!doctype html>
    <html lang="en">
    <meta charset="utf-8">
    <meta name="viewport" content="width=device-width">
    <title>Redaction review</title>
    {style}
    <h1>Redaction review</h1>
    <p>These are the fixed pages, with their final covers outlined. Whatever you can read here will be
    published, so read each page before you let it go. The outlines and numbers aren't in the pages.</p>
    {pdf_link}{pages.map(section)}
    </html>

    """
  sheet.into_text()
}
