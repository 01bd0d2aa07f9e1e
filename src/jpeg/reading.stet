// Reads a JPEG file, as the upright page that a viewer shows.
import ../page { Page }
import ../picture { Picture }
import ../png/hints { Hints }
import ../turning { upright }
import ./frame { Frame, read_frame }
import ./notes { Notes }
import ./pixels { planes_of }
import ./scans { Layer, read_scan }
import ./segments { Input, Problem, signature }
import ./tables { Tables }

// What has been read so far.
type Contents {
  frame: Frame? = none,
  layers: List<Layer> = [],
  tables: Tables,
  notes: Notes,
  restart_interval: u16 = 0,
  has_extra_data: Bool = false,
}

fn Contents.add_frame(edit self, body: [u8], is_progressive: Bool) {
  if @frame is not none { fail Problem.bad_segment }
  frame = read_frame(body, is_progressive)
  @layers = frame.components.map(component => Layer { component })
  @frame = frame
}

fn Contents.add_scan(edit self, edit input: Input) {
  frame = @frame else fail Problem.bad_segment
  if read_scan(frame, edit @tables, @restart_interval, edit @layers, edit input) {
    @has_extra_data = true
  }
}

// Viewers take no notice of a header that comes after the first scan.
fn Contents.add_note(edit self, code: u8, body: [u8]) {
  is_late = @layers.any(layer => layer.steps is not none)
  if is_late or not @notes.add(code, body) { @has_extra_data = true }
}

fn read_contents(file: [u8]) -> Contents {
  var input = Input { rest: file.strip_prefix(signature) else fail Problem.bad_segment }
  var contents = Contents { tables: Tables(), notes: Notes() }
  loop {
    match input.marker() {
      :sequential_frame => contents.add_frame(input.body(), is_progressive: false)
      :progressive_frame => contents.add_frame(input.body(), is_progressive: true)
      :other_coding => fail Problem.other_coding
      :huffman_tables => contents.tables.add_huffman(input.body())
      :quantization_tables => contents.tables.add_quantization(input.body())
      :restart_interval => {
        [high, low] = input.body() else fail Problem.bad_segment
        contents.restart_interval = 256 * u16(high) + low
      }
      :scan => contents.add_scan(edit input)
      :restart(_) => {}  // Some cameras write one after a scan's last tile.
      :note(code) => contents.add_note(code, input.body())
      :end => break
    }
  }

  if not input.rest.is_empty() { contents.has_extra_data = true }
  contents
}

pub fn read_jpeg(file: [u8]) -> Picture {
  claim if succeeds { result.is_jpeg }

  // No hint is passed on but the resolution.
  claim if succeeds {
    every hint, _ in result.hints.bodies { hint == :resolution }
  }

  contents = read_contents(file)
  frame = contents.frame else fail Problem.cut_short
  is_rgb = contents.notes.says_rgb(frame.components.map(component => component.id))
  planes = planes_of(frame, contents.layers, is_rgb)
  stored = Page { width: frame.width, height: frame.height, planes }
  var hints = Hints()
  has_odd_resolution = not contents.notes.add_resolution(edit hints)
  Picture {
    page: upright(stored, contents.notes.orientation()),
    hints,
    has_extra_data: contents.has_extra_data
      or contents.tables.has_extra_data()
      or has_odd_resolution,
    is_jpeg: true,
  }
}
