// A window is the cells of a few bands, over a few glyphs' width, so that they stay in the
// processor's nearest cache. It moves along a slab from left to right.
//
// As in a Band, a cell holds how much more of its pixel is covered than of the pixel to its left.
// Here that area is multiplied by 255, so that a running sum only has to be shifted to give ink.

import masks
import ./band { band_rows }
import ./flatten { lanes }
import ./grid { Length, subpixel_bits, subpixels }
import ./spans {
  Cut, Shape, Spans, Start, Upright, Width, max_columns, max_width, row_bits, tile_bits, tile_width,
  width_bits,
}

const tile_cells = tile_width * band_rows
const area_bits = 2 * subpixel_bits + 1
const full_ink = 255

// A running sum starts at half a level of ink, so that it rounds to the nearest.
const half_level = 1 << (area_bits - 1)

// A distance from the window's left side, in grid steps.
pub type Inset = i32 where 0 <= it < max_columns * subpixels

// The bands' cells are end to end, and each band's are in columns. `touched` has a bit for each
// tile that anything was deposited in.
pub data Window { tiles_across: Size, cells: List<i32>, touched: u64 = 0 }

pub fn Window.new(tiles_across: Size, bands: Size) -> Window {
  require tiles_across * bands * tile_width <= max_columns

  // A lane whose span has ended deposits zeros for as long as any other goes on.
  spare = (1 << (width_bits - subpixel_bits)) + 2
  Window {
    tiles_across,
    cells: List.filled(tiles_across * bands * tile_cells + spare * band_rows, 0),
  }
}

// Deposits a copy of a glyph, whose pen is this far into the window.
pub simd fn Window.deposit(edit self, spans: Spans, glyph: Cut, pen: Inset) {
  edit cells = @cells[..]
  for upright in spans.uprights[glyph.uprights.start..glyph.uprights.end] {
    deposit_upright(edit cells, upright, pen)
  }

  starts = spans.starts[glyph.spans.start..glyph.spans.end]
  shapes = spans.shapes[glyph.spans.start..glyph.spans.end]
  var at: Size = 0
  while at + lanes <= starts.size {
    deposit_spans(edit cells, unpacked(starts[at..at + lanes], shapes[at..at + lanes], pen))
    at += lanes
  }

  // The glyph's tiles allow for a pen that's anywhere in a tile's first pixel.
  tiles = glyph.tiles << Int(pen >> (subpixel_bits + tile_bits))
  @touched |= if (pen >> subpixel_bits) % tile_width == 0 { tiles } else { tiles | (tiles <<% 1) }
}

inline fn deposit_upright(edit cells: [i32], upright: Upright, pen: Inset) {
  x = upright.x + pen
  beyond = 2 * full_ink * (x & (subpixels - 1))
  inside = 2 * full_ink * subpixels - beyond

  edit own = cells[Int(x >> subpixel_bits) * band_rows..][..2 * band_rows]
  for row in 0..band_rows { own[row] = own[row] +% i32(upright.heights[row]) * inside }
  for row in 0..band_rows {
    own[band_rows + row] = own[band_rows + row] +% i32(upright.heights[row]) * beyond
  }
}

type Fraction = i32 where 0 <= it < subpixels
type Rise = i32 where 0 <= it <= subpixels
type Weight = i32 where -full_ink <= it <= full_ink

// Sixteen spans. Each begins at `left` in the pixel of its `cell`.
data Lanes {
  cell: [Start; lanes] = [0; lanes],
  left: [Fraction; lanes] = [0; lanes],
  width: [Width; lanes] = [0; lanes],
  height: [Rise; lanes] = [0; lanes],
  weight: [Weight; lanes] = [0; lanes],
}

inline fn unpacked(starts: [Start], shapes: [Shape], pen: Inset) -> Lanes {
  var spans = Lanes {}
  for k in 0..lanes {
    start = starts[k] + (pen << row_bits)
    signed_height = shapes[k] >> width_bits
    spans.cell[k] = (start >> (subpixel_bits + row_bits)) * band_rows + (start & (band_rows - 1))
    spans.left[k] = (start >> row_bits) & (subpixels - 1)
    spans.width[k] = shapes[k] & max_width
    spans.height[k] = max(signed_height, -signed_height)
    spans.weight[k] = if signed_height < 0 { -full_ink } else { full_ink }
  }

  spans
}

// Every lane deposits in as many cells as the widest needs, so that there's no branch for each.
inline fn deposit_spans(edit cells: [i32], spans: Lanes) {
  if spans.all_within(2) {
    deposit_in<3>(edit cells, spans)
  } else if spans.all_within(3) {
    deposit_in<4>(edit cells, spans)
  } else if spans.all_within(5) {
    deposit_in<6>(edit cells, spans)
  } else if spans.all_within(8) {
    deposit_in<9>(edit cells, spans)
  } else {
    deposit_in<18>(edit cells, spans)
  }
}

inline fn Lanes.all_within(self, columns: i32) -> Bool {
  masks.bitmask_x16(k => @left[k] + @width[k] > columns * subpixels) == 0
}

type Area = i32 where -(1 << 29) <= it <= 1 << 29

// Deposits spans that cross at most n - 1 pixels. Each pixel gains the trapezoid to the right of
// the span's piece in it, and the next cell makes that up to the piece's whole height.
inline fn deposit_in<n>(edit cells: [i32], spans: Lanes) {
  var areas = [[i32(0); lanes]; n], done = [Rise(0); lanes], spill = [Area(0); lanes]
  for column in 0..n - 1 {
    border = i32((column + 1) * subpixels)
    for k in 0..lanes {
      (left, width, height) = (spans.left[k], spans.width[k], spans.height[k])
      reached = if column == n - 2 {
        height
      } else {
        min(height * (border - left) / max(width, 1), height)
      }

      weighted = (reached - done[k]) * spans.weight[k]
      from = if column == 0 { left } else { 0 }
      beyond = weighted * (from + (left + width - border + subpixels).clamp(0, subpixels))
      areas[column][k] = spill[k] + weighted * (2 * subpixels) - beyond
      (spill[k], done[k]) = (beyond, reached)
    }
  }

  for k in 0..lanes { areas[n - 1][k] = spill[k] }
  for k in 0..lanes {
    edit own = cells[spans.cell[k]..][..(n - 1) * band_rows + 1]
    for column in 0..n {
      own[column * band_rows] = own[column * band_rows] +% areas[column][k]
    }
  }
}

// Takes what the glyphs so far have left in `column` and the two after it, with all that's to the
// left summed into the first. A closed outline's cells add up to zero, so that sum isn't read.
pub simd fn Window.carry_from(self, band: Size, column: Size) -> [i32; 48] {
  cells = @cells[(band * @tiles_across * tile_width + column) * band_rows..][..48]
  var carried = [i32(0); 48]
  for k in 0..16 { carried[k] = 0 -% cells[16 + k] -% cells[32 + k] }
  for k in 16..48 { carried[k] = cells[k] }
  carried
}

pub simd fn Window.put_first(edit self, band: Size, carried: [i32; 48]) {
  var any: i32 = 0
  for k in 0..48 { any |= carried[k] }
  @cells[band * @tiles_across * tile_cells..][..48].copy_from(carried)
  @touched |= u64(any != 0) << (band * @tiles_across)
}

// Writes the ink of one band, whose first column is at `left` in the `pixels` of its scanlines, and
// empties it. It runs along all the scanlines at once, with one in each lane.
pub simd fn Window.sweep(
  edit self,
  band: Size,
  edit pixels: [u8],
  width: Length,
  rows: Size,
  left: Int,
) {
  first = band * @tiles_across
  var touched = (@touched >> first) & (u64.max_value() >> (64 - @tiles_across))
  @touched ^= touched << first

  var sums = [i32(half_level); band_rows], tile = 0
  while touched != 0 {
    // Until the next edge, a tile is only drawn if some scanline is in ink.
    if masks.bitmask_x16(row => sums[row] != half_level) == 0 { tile = touched.trailing_zeros() }
    touched &= ~(u64(1) << tile)

    edit cells = @cells[(first + tile) * tile_cells..][..tile_cells]
    var quarters = [[u8(0); 64]; 4]
    for quarter in 0..4 {
      var levels = [i32(0); 64], inks = [u8(0); 64]
      for x in 0..4 {
        for row in 0..band_rows { sums[row] = sums[row] +% cells[64 * quarter + 16 * x + row] }
        for row in 0..band_rows { levels[16 * x + row] = sums[row] }
        for row in 0..band_rows { cells[64 * quarter + 16 * x + row] = 0 }
      }

      for k in 0..64 { inks[k] = ink(levels[k]) }
      for k in 0..64 { quarters[quarter][k] = inks[k % 4 * 16 + k / 4] }
    }

    lines = interleaved(interleaved(quarters))
    x = left + tile * tile_width
    if x >= 0 and x + tile_width <= width {
      for row in 0..rows {
        pixels[row * width + x..][..tile_width].copy_from(lines[row / 4][row % 4 * 16..][..16])
      }
    } else if x > -tile_width and x < width {
      (from, to) = (max(x, 0), min(x + tile_width, width))
      for row in 0..rows {
        pixels[row * width + from..row * width + to].copy_from(
          lines[row / 4][row % 4 * 16 + from - x..][..to - from]
        )
      }
    }

    tile += 1
  }
}

inline fn interleaved(tile: [[u8; 64]; 4]) -> [[u8; 64]; 4] {
  var out = [[u8(0); 64]; 4]
  for i in 0..4 {
    for k in 0..64 {
      from = i % 2 * 32 + k / 8 * 4 + k % 4
      out[i][k] = if k / 4 % 2 == 0 { tile[i / 2][from] } else { tile[i / 2 + 2][from] }
    }
  }

  out
}

inline fn ink(sum: i32) -> u8 { u8((sum >> area_bits).clamp(0, full_ink)) }
