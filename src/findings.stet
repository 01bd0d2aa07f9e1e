// What was learned about a page. It holds no pixels, and it's all that the reports get to see.
import ./flattening { Transparency }
import ./geometry { Rect }
import ./inspection { Inspection }
import ./shades { Shade }
import ./strokes { Thickness }
import ./widening { Edge }

pub data Cover {
  line: Int?,  // in the list of areas, or none if it's unlisted
  bounds: Rect,
  inspection: Inspection,
  edge: Edge,
  boxes: List<Rect>,  // the final cover, which is painted
  shade: Shade,
  cuts_into_kept: Bool = false,  // it takes more of a kept opening than its margin
  is_touched: Bool = false,      // by ink on the fixed page, so only `fix` finds this out
}

// Whether its pixels show nothing wrong, so that it keeps its outline. `Findings.passes` says
// whether it's safe.
pub fn Cover.is_sound(self) -> Bool {
  claim if result { @inspection.is_solid() }

  @inspection.is_solid() and @edge == :clean
}

// A reason to look at a final cover: something may still show beside it, or it may have cut into
// other print. The exit code of `fix`, its output and the review sheet all follow from these.
pub type Concern = runs_on | stray_mark | cuts_into_kept | touched

pub fn Cover.has(self, concern: Concern) -> Bool {
  match concern {
    :runs_on => @edge == :runs_on
    :stray_mark => @edge == :has_stray_mark
    :cuts_into_kept => @cuts_into_kept
    :touched => @is_touched
  }
}

pub fn Cover.concerns(self) -> List<Concern> { Concern.all.filter(concern => @has(concern)) }

pub fn Cover.needs_a_look(self) -> Bool { Concern.all.any(concern => @has(concern)) }

pub data Findings {
  page_name: Text,
  bounds: Rect,
  thickness: Thickness,
  covers: List<Cover>,
  kept: List<Rect>,
  transparency: Transparency,
  erased: Rect?,  // around the erased pixels that are neither in a final cover nor kept
  has_extra_data: Bool,
  is_jpeg: Bool,
}

// Whether one of the page's covers is safe. A JPEG can hold detail that its pixels don't show.
pub fn Findings.passes(self, cover: Cover) -> Bool {
  claim if result { cover.inspection.is_solid() and not @is_jpeg }

  cover.is_sound() and not @is_jpeg
}

// Whether the page could be published as it was given.
pub fn Findings.is_safe(self) -> Bool {
  claim result
    == (@transparency == :absent
      and not @has_extra_data
      and not @is_jpeg
      and every cover in @covers { cover.inspection.is_solid() and cover.edge == :clean })

  @covers.all(cover => @passes(cover))
    and @transparency == :absent
    and not @has_extra_data
    and not @is_jpeg
}

// Whether the fixed page can't be published until someone has looked at it.
pub fn Findings.needs_a_look(self) -> Bool {
  @erased is not none or @covers.any(cover => cover.needs_a_look())
}

// The fixed page's file name. A dot that begins a name doesn't begin an extension.
pub fn Findings.written_name(self) -> Text {
  if not @is_jpeg { return @page_name }
  (stem, extension) = @page_name.cut_last('.')
  if extension is none or stem.is_empty() { "{@page_name}.png" } else { "{stem}.png" }
}
