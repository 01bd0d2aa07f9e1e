// A scan holds the coefficients of one component, or of several in turn.
import cursor
import cursor/bits
import ./blocks { read_ac, read_dc }
import ./cosines { Block }
import ./frame { Component, Frame }
import ./huffman { Code }
import ./segments { Input, Problem }
import ./tables { Steps, Tables }

// What the scans have given of one component. Its blocks and its steps come with the first one.
pub data Layer { component: Component, blocks: List<List<Block>> = [], steps: Steps? = none }

// A component's part in a scan: `across` by `down` blocks of each tile.
type Share { layer: Int, across: Int, down: Int, dc: Code, ac: Code }

// A scan of one component has a tile for each block that's on the page.
type Scan { shares: List<Share>, tiles_across: Int, tiles: Int }

fn Layer.begin(edit self, frame: Frame, tables: Tables, bytes_left: Size) {
  if @steps is not none { fail Problem.bad_segment }
  @steps = tables.steps(@component.quantization_table)

  // A block takes at least a bit, so a file that only pretends to be large gets no memory.
  (width, height) = frame.samples(@component)
  if width * height / 64 > 8 * bytes_left { fail Problem.cut_short }
  (across, down) = frame.tiles()
  row = List.filled(across * @component.across, [i16(0); 64])
  @blocks = List.filled(down * @component.down, row)
}

fn begin_scan(frame: Frame, tables: Tables, edit layers: [Layer], edit input: Input) -> Scan {
  header = input.body()
  count = header.first() else fail Problem.bad_segment
  if count == 0 or header.size != 4 + 2 * Int(count) { fail Problem.bad_segment }
  var shares = List<Share>()
  for entry in header[1..header.size - 3].chunks(2) {
    at = layers.find_where(layer => layer.component.id == entry[0]) else fail Problem.bad_segment
    layers[at].begin(frame, tables, input.rest.size)
    component = layers[at].component
    shares.push(Share {
      layer: at,
      across: if count == 1 { 1 } else { component.across },
      down: if count == 1 { 1 } else { component.down },
      dc: tables.code(:dc, entry[1] >> 4),
      ac: tables.code(:ac, entry[1] & 15),
    })
  }

  (width, height) = frame.samples(layers[shares[0].layer].component)
  (across, down) = if count == 1 { (width.ceil_div(8), height.ceil_div(8)) } else { frame.tiles() }
  Scan { shares, tiles_across: across, tiles: across * down }
}

// Reads the tiles between two restarts, and returns whether `coded` has bytes to spare.
fn Scan.read_tiles(self, coded: [u8], first: Int, end: Int, edit layers: [Layer]) -> Bool {
  var reader = bits.reader(coded), averages = [0; 3]
  for tile in first..end {
    (column, row) = (tile % @tiles_across, tile / @tiles_across)
    for share in @shares {
      for y in row * share.down..(row + 1) * share.down {
        for x in column * share.across..(column + 1) * share.across {
          edit block = layers[share.layer].blocks[y][x]
          read_dc(edit reader, share.dc, edit averages[share.layer], edit block)
          read_ac(edit reader, share.ac, edit block)
        }
      }
    }
  }

  // Damage can make the tiles end early too, but seldom at the ones that pad a scan's last byte.
  if reader.remaining() < 8 { return false }
  padding = reader.remaining() % 8
  if end < @tiles or reader.unsigned(padding) != (1 << padding) - 1 { fail Problem.bad_pixels }
  true
}

// `interval` is the number of tiles between restarts, or 0 if there are none. Returns whether any
// bytes follow the last tile.
pub fn read_scan(
  frame: Frame,
  tables: Tables,
  interval: u16,
  edit layers: [Layer],
  edit input: Input,
) -> Bool {
  scan = begin_scan(frame, tables, edit layers, edit input)
  step = if interval == 0 { scan.tiles } else { Int(interval) }
  var has_spare_bytes = false
  for run in 0..scan.tiles.ceil_div(step) {
    if run > 0 and input.marker() != :restart(u8((run - 1) % 8)) { fail Problem.bad_pixels }
    end = min((run + 1) * step, scan.tiles)
    has_spare_bytes = scan.read_tiles(
      input.coded_bytes(),
      run * step,
      end,
      edit layers,
    ) catch cursor.Error(_) {
      fail Problem.bad_pixels
    }
  }

  has_spare_bytes
}
