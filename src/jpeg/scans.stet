// A scan holds the coefficients of one component, or of several in turn.
import cursor
import cursor/bits
import ./blocks { Band, Shift }
import ./cosines { Block }
import ./frame { Component, Frame }
import ./huffman { Code }
import ./segments { Input, Problem }
import ./tables { Steps, Tables }

// What the scans have given of one component. Its blocks and its steps come with the first one.
pub data Layer {
  component: Component,
  blocks: List<List<Block>> = [],
  steps: Steps? = none,
  missing_bits: [Shift?; 64] = [none; 64],  // of each coefficient that has been sent
}

// A component's part in a scan: `across` by `down` blocks of each tile. It only has the codes that
// the band needs.
type Share { layer: Int, across: Int, down: Int, dc: Code?, ac: Code? }

// A scan of one component has a tile for each block that's on the page.
type Scan { band: Band, shares: List<Share>, tiles_across: Int, tiles: Int }

fn Layer.begin(edit self, frame: Frame, edit tables: Tables, bytes_left: Size) {
  @steps = tables.steps(@component.quantization_table)

  // A block takes at least a bit, so a file that only pretends to be large gets no memory.
  (width, height) = frame.samples(@component)
  if width * height / 64 > 8 * bytes_left { fail Problem.cut_short }
  (across, down) = frame.tiles()
  row = List.filled(across * @component.across, [i16(0); 64])
  @blocks = List.filled(down * @component.down, row)
}

// No bit is sent twice or out of turn, so no scan can hold a picture that a later one replaces.
fn Layer.count_sent(edit self, band: Band) {
  if band.first > 0 and @missing_bits[0] is none { fail Problem.bad_segment }
  for edit missing in @missing_bits[band.first..band.last + 1] {
    is_next = if missing is some(count) {
      band.is_refinement and count == band.shift + 1
    } else {
      not band.is_refinement
    }

    if not is_next { fail Problem.bad_segment }
    missing = band.shift
  }
}

fn read_band(fields: [u8], components: Int) -> Band {
  (first, last, old_shift) = (Int(fields[0]), Int(fields[1]), fields[2] >> 4)
  shift = Shift.of(fields[2] & 15) else fail Problem.bad_segment
  is_valid = if first == 0 { last == 0 } else { first <= last <= 63 and components == 1 }
  if not is_valid or (old_shift != 0 and old_shift != shift + 1) { fail Problem.bad_segment }
  Band { first, last, shift, is_refinement: old_shift != 0 }
}

fn begin_scan(frame: Frame, edit tables: Tables, edit layers: [Layer], edit input: Input) -> Scan {
  header = input.body()
  count = header.first() else fail Problem.bad_segment
  if count == 0 or header.size != 4 + 2 * Int(count) { fail Problem.bad_segment }

  // Some phones write nonsense for a sequential scan's band, and viewers ignore it.
  band = if frame.is_progressive { read_band(header.last_items(3), count) } else { Band {} }
  has_dc_code = band.first == 0 and not band.is_refinement
  var shares = List<Share>()
  for entry in header[1..header.size - 3].chunks(2) {
    at = layers.find_where(layer => layer.component.id == entry[0]) else fail Problem.bad_segment
    layers[at].count_sent(band)
    if has_dc_code { layers[at].begin(frame, edit tables, input.rest.size) }
    component = layers[at].component
    shares.push(Share {
      layer: at,
      across: if count == 1 { 1 } else { component.across },
      down: if count == 1 { 1 } else { component.down },
      dc: if has_dc_code { tables.code(:dc, entry[1] >> 4) } else { none },
      ac: if band.last > 0 { tables.code(:ac, entry[1] & 15) } else { none },
    })
  }

  (width, height) = frame.samples(layers[shares[0].layer].component)
  (across, down) = if count == 1 { (width.ceil_div(8), height.ceil_div(8)) } else { frame.tiles() }
  Scan { band, shares, tiles_across: across, tiles: across * down }
}

inline fn Scan.read_block(
  self,
  edit reader: bits.Reader,
  share: Share,
  edit average: Int,
  edit ended: Int,
  edit block: Block,
) {
  if @band.is_refinement {
    match share.ac {
      some(code) => @band.refine_ac(edit reader, code, edit ended, edit block)
      none => @band.refine_dc(edit reader, edit block)
    }
  } else {
    if share.dc is some(code) { block[0] = @band.read_dc(edit reader, code, edit average) }
    if share.ac is some(code) { @band.read_ac(edit reader, code, edit ended, edit block) }
  }
}

// Reads the tiles between two restarts, and returns whether `coded` has bytes to spare.
fn Scan.read_tiles(self, coded: [u8], first: Int, end: Int, edit layers: [Layer]) -> Bool {
  var reader = bits.reader(coded), averages = [0; 3], ended = 0
  for tile in first..end {
    (column, row) = (tile % @tiles_across, tile / @tiles_across)
    for share in @shares {
      for y in row * share.down..(row + 1) * share.down {
        for x in column * share.across..(column + 1) * share.across {
          edit block = layers[share.layer].blocks[y][x]
          @read_block(edit reader, share, edit averages[share.layer], edit ended, edit block)
        }
      }
    }
  }

  if ended > 0 { fail Problem.bad_pixels }

  // Damage can make the tiles end early too, but seldom at the ones that pad a scan's last byte.
  if reader.remaining() < 8 { return false }
  padding = reader.remaining() % 8
  if end < @tiles or reader.unsigned(padding) != (1 << padding) - 1 { fail Problem.bad_pixels }
  true
}

// `interval` is the number of tiles between restarts, or 0 if there are none. Returns whether any
// bytes follow the last tile.
pub fn read_scan(
  frame: Frame,
  edit tables: Tables,
  interval: u16,
  edit layers: [Layer],
  edit input: Input,
) -> Bool {
  scan = begin_scan(frame, edit tables, edit layers, edit input)
  step = if interval == 0 { scan.tiles } else { Int(interval) }
  var has_spare_bytes = false
  for run in 0..scan.tiles.ceil_div(step) {
    if run > 0 and input.marker() != :restart(u8((run - 1) % 8)) { fail Problem.bad_pixels }
    end = min((run + 1) * step, scan.tiles)
    has_spare_bytes = scan.read_tiles(
      input.coded_bytes(),
      run * step,
      end,
      edit layers,
    ) catch cursor.Error(_) {
      fail Problem.bad_pixels
    }
  }

  has_spare_bytes
}
