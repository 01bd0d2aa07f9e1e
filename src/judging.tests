// The final covers as they are before any opening is cut out of them.
pub fn uncut_covers(page: Page, kept: Rect, thickness: Thickness) -> List<Cover> {
  area = Area { line: 1, action: :keep, rect: kept, page_name: "a.png" }
  drafts = draft_covers([area], tones_of(page), thickness)
  inspections = inspect_each(page, drafts)
  around = surroundings_of(
    tones_of(page),
    page.bounds(),
    outlines_of(drafts, inspections),
    thickness,
    [kept],
  )
  List.filled_by(
    drafts.size,
    at => judge(page.bounds(), drafts[at], inspections[at], around[at], thickness),
  )
}
