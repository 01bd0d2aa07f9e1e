import ./geometry { rect }
import ./inspection { Inspection }
import ./review { review_sheet }

// A page with a cover that has no fault but those that come with these concerns.
fn findings_with(concerns: [Concern]) -> Findings {
  bar = rect(20, 20, 60, 12)
  inspection = Inspection { variations: [], is_see_through: false }
  var cover = Cover {
    line: none,
    bounds: bar,
    inspection,
    edge: :has_tips,
    boxes: [bar],
    shade: :black,
  }

  for concern in concerns {
    match concern {
      :runs_on => cover.edge = :runs_on
      :stray_mark => cover.edge = :has_stray_mark
      :cuts_into_kept => cover.cuts_into_kept = true
      :touched => cover.is_touched = true
    }
  }

  Findings {
    page_name: "a.png",
    bounds: rect(0, 0, 100, 60),
    thickness: 8,
    covers: [cover],
    kept: [],
    transparency: :absent,
    erased: none,
    has_extra_data: false,
    is_jpeg: false,
  }
}

test "each concern reaches the exit code, the cover's line, the last line and the sheet" {
  (plain, findings) = (findings_with([]), findings_with([each(Concern.all)]))
  expect findings.needs_a_look() and not plain.needs_a_look()
  expect terminal_lines(findings, is_painted: true) != terminal_lines(plain, is_painted: true)
  expect reasons_to_look([findings]).size == 1 and reasons_to_look([plain]) == []

  // The sheet has to say why, as well as to look.
  (sheet, advice) = (review_sheet([findings]), " Look at what")
  expect sheet.contains(advice) and not sheet.contains("ink sticks out of it.{advice}")
}

test "several concerns are given in a set order" {
  findings = findings_with([:touched, :cuts_into_kept, :stray_mark])
  expect advice(findings.covers[0])
    == "; the mark may still show and it's widened into a kept opening and ink touches the final cover, so look at it"
  expect review_sheet([findings]).contains("kept opening. Ink touches the final cover. Look at")
  expect reasons_to_look([
    findings,
    Findings { ..findings_with([:runs_on]), erased: rect(0, 0, 1, 1) },
  ])
    == [
      "Ink runs on from 1 cover.",
      "Ink touches 1 final cover.",
      "A mark may be left near 1 cover.",
      "A kept opening is cut into by 1 cover.",
      "There are erased pixels on 1 page.",
    ]
}
