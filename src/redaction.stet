// Examines a page's covers, and makes the page that can be published.
import ./areas { Area, BadLine }
import ./findings { Cover, Findings }
import ./flattening { flatten, paint, transparency_of }
import ./page { Page }
import ./inspection { inspect }
import ./png/reading { Picture }

// `areas` are the ones that are listed for this page.
pub fn examine(page_name: Str, picture: Picture, areas: [Area]) -> Findings {
  page = picture.page

  // This isn't clipped, since it suggests that all of the areas were measured at another scale.
  if areas.first_where(area => not page.bounds().contains(area.rect)) is some(area) {
    fail BadLine { line: area.line, mistake: :off_page }
  }

  covers = areas.filter(area => area.action == :hide).map(area => {
    Cover {
      line: area.line,
      bounds: area.rect,
      inspection: inspect(page, [area.rect]),
      boxes: [area.rect],
    }
  })

  Findings {
    page_name,
    bounds: page.bounds(),
    covers,
    transparency: transparency_of(page),
    has_extra_data: picture.has_extra_data,
  }
}

pub fn redact(take page: Page, covers: [Cover]) -> Page {
  var flat = flatten(page)
  paint(edit flat, covers.flat_map(cover => cover.boxes))
  flat
}
