// A JPEG's header, which gives its size and how finely each of its components is sampled.
import ../picture { is_too_large }
import ./segments { Problem }

pub type Side = Int where 1 <= it <= 65_535
pub type Factor = Int where 1 <= it <= 4

// The page is stored in tiles, each of which has `across` by `down` blocks of this component.
pub data Component { id: u8, across: Factor, down: Factor, quantization_table: u8 }

pub type Frame {
  pub readonly width: Side,
  pub readonly height: Side,
  pub readonly is_progressive: Bool,
  pub readonly components: List<Component>,
  most_across: Factor,
  most_down: Factor,
}
  // The memory for a page is sized by its header, so none is spent on one that's too large.
  claim @width * @height <= 150_000_000 and @width <= 100_000 and @height <= 100_000

fn read_component(entry: [u8]) -> Component {
  across = Factor.of(entry[1] >> 4) else fail Problem.bad_segment
  down = Factor.of(entry[1] & 15) else fail Problem.bad_segment
  Component { id: entry[0], across, down, quantization_table: entry[2] }
}

pub fn read_frame(body: [u8], is_progressive: Bool) -> Frame {
  count = body.get(5) else fail Problem.bad_segment
  if count == 0 or body.size != 6 + 3 * Int(count) { fail Problem.bad_segment }
  if body[0] != 8 { fail Problem.other_depth }
  if count is not 1 | 3 { fail Problem.other_colors }
  width = Side.of(body.load_be16(3)) else fail Problem.bad_segment
  height = Side.of(body.load_be16(1)) else fail Problem.late_height
  if is_too_large(width, height) { fail Problem.too_large }

  components = body[6..].chunks(3).list().map(read_component)
  var most_across: Factor = 1, most_down: Factor = 1
  for component in components {
    (most_across, most_down) = (max(most_across, component.across), max(most_down, component.down))
  }

  for component in components {
    is_usual = [component.across, 2 * component.across].has(most_across)
      and [component.down, 2 * component.down].has(most_down)
    if not is_usual { fail Problem.other_sampling }
  }

  Frame { width, height, is_progressive, components, most_across, most_down }
}

// How many of the page's pixels share one of the component's samples, across and down.
pub fn Frame.scale(self, component: Component) -> (Int, Int) {
  (@most_across / component.across, @most_down / component.down)
}

// How many of the component's samples are on the page, across and down.
pub fn Frame.samples(self, component: Component) -> (Int, Int) {
  (across, down) = @scale(component)
  (@width.ceil_div(across), @height.ceil_div(down))
}

// The last tiles can reach past the page's edges.
pub fn Frame.tiles(self) -> (Int, Int) {
  (@width.ceil_div(8 * @most_across), @height.ceil_div(8 * @most_down))
}
