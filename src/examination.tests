import ./areas { Action }
import ./geometry { Rect }
import ./png/hints { Hints }

// Examines a PNG's page, with these lines in the list of areas.
pub fn examined(page: Page, listed: [(Action, Rect)] = [], thickness: Thickness? = 8) -> Findings {
  areas = listed.map(((action, area)) => Area { line: 1, action, rect: area, page_name: "a.png" })
  examine("a.png", Picture { page, hints: Hints(), has_extra_data: false }, areas, thickness)
}

pub fn listed_as(action: Action, areas: [Rect]) -> List<(Action, Rect)> {
  areas.map(area => (action, area))
}
