// A window is the cells of a few bands, over a few glyphs' width, so that they stay in the
// processor's nearest cache. It moves along a slab from left to right.
//
// As in a Band, a cell holds how much more of its pixel is covered than of the pixel to its left.
// Here that area is multiplied by 255, so that a running sum only has to be shifted to give ink.

import hint
import masks
import ./band { band_rows }
import ./grid { Coordinate, Length, subpixel_bits, subpixels }
import ./spans {
  Extent, Spans, Start, Upright, Width, max_columns, max_width, row_bits, tile_bits, tile_width,
  width_bits,
}
import ./vectors { keep, lanes }

const tile_cells = tile_width * band_rows
const area_bits = 2 * subpixel_bits + 1
const full_ink = 255

// A running sum starts at half a level of ink, so that it rounds to the nearest.
const half_level = 1 << (area_bits - 1)

// A distance from the window's left side, in grid steps.
pub type Inset = i32 where 0 <= it < max_columns * subpixels

// The bands' cells are end to end, and each band's are in columns. `touched` has a bit for each
// tile that anything was deposited in.
pub data Window { tiles_across: Size, cells: List<i32>, touched: u64 = 0, queue: Queue = Queue {} }

pub fn Window.new(tiles_across: Size, bands: Size) -> Window {
  require tiles_across * bands * tile_width <= max_columns

  Window { tiles_across, cells: List.filled(tiles_across * bands * tile_cells + 2 * band_rows, 0) }
}

// A glyph, and where the pen is as it begins.
pub data Stamp { shape: u8, x: Coordinate }

// Deposits as many of the stamps as fit, when the window's first column is `left`, and returns how
// many that is.
pub simd fn Window.deposit(edit self, stamps: [Stamp], spans: Spans, left: Int) -> Size {
  edit cells = @cells[..]
  edit queue = @queue
  var count: Size = 0, queued: Size = 0, touched = @touched
  for stamp in stamps {
    glyph = spans.cuts[stamp.shape]
    inset = stamp.x - left * subpixels
    if (inset >> subpixel_bits) + glyph.columns > @tiles_across * tile_width { break }

    // A wide glyph has fewer tiles to sweep if it begins a window.
    if count > 0 and glyph.columns > 4 * tile_width { break }
    pen = Inset(inset)
    count += 1

    for upright in spans.uprights[glyph.uprights.start..glyph.uprights.end] {
      deposit_upright(edit cells, upright, pen)
    }

    var at = glyph.spans.start
    while at < glyph.spans.end {
      if queued > queue_size - 9 * lanes {
        queue.drain(edit cells, queued)
        queued = 0
      }

      found = unpacked(spans.starts[at..at + lanes], spans.extents[at..at + lanes], pen)
      queued = queue.add(queued, found, min(glyph.spans.end - at, lanes))
      at += lanes
    }

    // The glyph's tiles allow for a pen that's anywhere in a tile's first pixel.
    tiles = glyph.tiles << Int(pen >> (subpixel_bits + tile_bits))
    touched |= if (pen >> subpixel_bits) % tile_width == 0 { tiles } else { tiles | (tiles <<% 1) }
  }

  queue.drain(edit cells, queued)
  @touched = touched
  count
}

inline fn deposit_upright(edit cells: [i32], upright: Upright, pen: Inset) {
  x = upright.x + pen
  beyond = 2 * full_ink * (x & (subpixels - 1))
  inside = 2 * full_ink * subpixels - beyond

  edit own = cells[Int(x >> subpixel_bits) * band_rows..][..2 * band_rows]
  for row in 0..band_rows { own[row] = own[row] +% i32(upright.heights[row]) * inside }
  for row in 0..band_rows {
    own[band_rows + row] = own[band_rows + row] +% i32(upright.heights[row]) * beyond
  }
}

type Cell = i32 where 0 <= it < 1 << 20
type Fraction = i32 where 0 <= it < subpixels
type Rise = i32 where 0 <= it <= subpixels
type Weight = i32 where -full_ink <= it <= full_ink

// Sixteen spans. Each begins at `left` in the pixel of its `cell`.
data Lanes {
  cell: [Cell; lanes] = [0; lanes],
  left: [Fraction; lanes] = [0; lanes],
  width: [Width; lanes] = [0; lanes],
  height: [Rise; lanes] = [0; lanes],
  weight: [Weight; lanes] = [0; lanes],
}

inline fn unpacked(starts: [Start], extents: [Extent], pen: Inset) -> Lanes {
  var spans = Lanes {}
  for k in 0..lanes {
    start = starts[k] + (pen << row_bits)
    signed_height = extents[k] >> width_bits
    spans.cell[k] =
      max(start >> (subpixel_bits + row_bits), 0) * band_rows + (start & (band_rows - 1))
    spans.left[k] = (start >> row_bits) & (subpixels - 1)
    spans.width[k] = extents[k] & max_width
    spans.height[k] = max(signed_height, -signed_height)
    spans.weight[k] = if signed_height < 0 { -full_ink } else { full_ink }
  }

  spans
}

const queue_size = 384

// Areas that are waiting to be added to a cell, and to those in the next two columns.
data Queue {
  cells: [u32; queue_size] = [0; queue_size],
  areas: [[i32; queue_size]; 3] = [[0; queue_size]; 3],
}

data Entries { cells: [u32; lanes] = [0; lanes], areas: [[i32; lanes]; 3] = [[0; lanes]; 3] }

inline fn Queue.add(edit self, first: Size, spans: Lanes, count: Size) -> Size {
  var done = [Rise(0); lanes], rest = spans.past(2 * subpixels)
  entries = spans.pair(0, edit done, rest != 0)
  @cells[first..first + lanes].copy_from(entries.cells)
  for i in 0..3 { @areas[i][first..first + lanes].copy_from(entries.areas[i]) }

  var queued = first + count
  for column in 2..=16 by 2 {
    if rest == 0 { break }
    later = spans.past(i32((column + 2) * subpixels))
    more = spans.pair(i32(column), edit done, later != 0)
    keep(edit @cells[queued..queued + lanes], more.cells, rest)
    for i in 0..3 {
      keep(edit @areas[i][queued..queued + lanes], more.areas[i], rest)
    }

    (queued, rest) = (queued + rest.count_ones(), later)
  }

  queued
}

inline fn Lanes.past(self, x: i32) -> u16 { masks.bitmask_x16(k => @left[k] + @width[k] > x) }

// How much of a span's height is to the left of `border`.
inline fn Lanes.reached(self, k: Int, border: i32) -> Rise {
  share = F32(@height[k]) * F32(border - @left[k]) / F32(max(@width[k], 1))
  min(i32(share.to_int_clamped(0, subpixels)), @height[k])
}

// Each pixel gains the trapezoid to the right of the span's piece in it, and the next cell makes
// that up to the piece's whole height.
inline fn Lanes.pair(self, column: i32, edit done: [Rise; lanes], has_more: Bool) -> Entries {
  side = column * subpixels
  var entries = Entries {}, end = [Rise(0); lanes]
  for k in 0..lanes { end[k] = @height[k] }
  if has_more {
    for k in 0..lanes { end[k] = @reached(k, side + 2 * subpixels) }
  }

  for k in 0..lanes {
    middle = @reached(k, side + subpixels)
    right = @left[k] + @width[k] - side
    (first, second) = ((middle - done[k]) * @weight[k], (end[k] - middle) * @weight[k])
    beyond_first = first * (max(@left[k] - side, 0) + right.clamp(0, subpixels))
    beyond_second = second * (right - subpixels).clamp(0, subpixels)
    entries.cells[k] = u32(@cell[k] + column * band_rows)
    entries.areas[0][k] = first * (2 * subpixels) - beyond_first
    entries.areas[1][k] = second * (2 * subpixels) - beyond_second + beyond_first
    entries.areas[2][k] = beyond_second
    done[k] = end[k]
  }

  entries
}

inline fn Queue.drain(self, edit cells: [i32], count: Size) {
  require count <= queue_size

  for i in 0..count {
    cell = Int(@cells[i])
    for column in reverse 0..3 {
      cells[cell + column * band_rows] = cells[cell + column * band_rows] +% @areas[column][i]
    }
  }
}

// Writes the window's ink to a slab's `pixels`, in which its first column is `left`. It then moves
// on by `step` columns, to the pen of the next glyph.
pub simd fn Window.sweep(
  edit self,
  edit pixels: [u8],
  width: Length,
  rows: Size,
  left: Int,
  step: Size?,
) {
  all_touched = replace(edit @touched, 0)
  for band in 0..rows.ceil_div(band_rows) {
    first_tile = band * @tiles_across
    edit cells = @cells[first_tile * tile_cells..]
    carried = if step is some(column) {
      carried_from(cells[column * band_rows..])
    } else {
      [[i32(0); band_rows]; 3]
    }

    count = min(rows - band * band_rows, band_rows)
    touched = (all_touched >> first_tile) & (u64.max_value() >> (64 - @tiles_across))
    sweep_band(
      edit cells,
      touched,
      edit pixels[band * band_rows * width..][..count * width],
      width,
      count,
      left,
    )

    if masks.bitmask_x16(row => carried[1][row] | carried[2][row] != 0) != 0 {
      for column in 0..3 {
        cells[column * band_rows..][..band_rows].copy_from(carried[column])
      }

      @touched |= u64(1) << first_tile
    }
  }
}

// The glyphs so far can reach the next one's first two pixels. This returns the three columns that
// begin there, with all that's to their left summed into the first. A closed outline's cells add up
// to zero, so that sum doesn't have to be read.
inline fn carried_from(cells: [i32]) -> [[i32; band_rows]; 3] {
  own = cells[..3 * band_rows]
  var carried = [[i32(0); band_rows]; 3]
  for row in 0..band_rows {
    (second, third) = (own[band_rows + row], own[2 * band_rows + row])
    (carried[0][row], carried[1][row], carried[2][row]) = (0 -% second -% third, second, third)
  }

  carried
}

// Four scanlines of a tile's pixels are in each vector.
type Tile = [[u8; 64]; 4]

// Runs along all the band's scanlines at once, with one in each lane, and empties its cells.
inline fn sweep_band(
  edit cells: [i32],
  touched: u64,
  edit pixels: [u8],
  width: Length,
  rows: Int,
  left: Int,
) {
  require 0 < rows <= band_rows, pixels.size == rows * width

  var sums = [i32(half_level); band_rows], rest = touched
  while rest != 0 {
    tile = rest.trailing_zeros()
    rest &= rest - 1
    x = left + tile * tile_width
    write(
      accumulated(edit cells[tile * tile_cells..][..tile_cells], edit sums),
      edit pixels,
      width,
      rows,
      x,
    )

    // Up to the next edge each scanline stays as it is, and the pixels are already clear.
    next = if rest == 0 { 0 } else { rest.trailing_zeros() }
    if (next > tile + 1) & (masks.bitmask_x16(row => sums[row] != half_level) != 0) {
      level = unchanged(sums)
      for gap in 1..next - tile { write(level, edit pixels, width, rows, x + gap * tile_width) }
    }
  }
}

inline fn accumulated(edit cells: [i32], edit sums: [i32; band_rows]) -> Tile {
  require cells.size == tile_cells

  var quarters = [[u8(0); 64]; 4]
  for quarter in 0..4 {
    var levels = [i32(0); 64], inks = [u8(0); 64]
    for x in 0..4 {
      for row in 0..band_rows { sums[row] = sums[row] +% cells[64 * quarter + 16 * x + row] }
      for row in 0..band_rows { levels[16 * x + row] = sums[row] }
      for row in 0..band_rows { cells[64 * quarter + 16 * x + row] = 0 }
    }

    for k in 0..64 { inks[k] = ink(levels[k]) }
    for k in 0..64 { quarters[quarter][k] = inks[k % 4 * 16 + k / 4] }
  }

  interleaved(interleaved(quarters))
}

inline fn unchanged(sums: [i32; band_rows]) -> Tile {
  var inks = [u8(0); band_rows], tile = [[u8(0); 64]; 4]
  for row in 0..band_rows { inks[row] = ink(sums[row]) }
  for i in 0..4 {
    for k in 0..64 { tile[i][k] = inks[4 * i + k / 16] }
  }

  tile
}

inline fn write(tile: Tile, edit pixels: [u8], width: Length, rows: Int, x: Int) {
  require 0 < rows <= band_rows, pixels.size == rows * width

  if 0 <= x <= width - tile_width {
    // A whole band gets its own copy of the code, with no test for each row.
    if rows == band_rows {
      write_rows(tile, edit pixels, width, band_rows, x)
    } else {
      write_rows(tile, edit pixels, width, rows, x)
    }
  } else if -tile_width < x < width {
    var flat = [u8(0); 256]
    for i in 0..4 {
      for k in 0..64 { flat[64 * i + k] = tile[i][k] }
    }

    write_clipped(flat, edit pixels, width, rows, x)
  }
}

inline fn write_rows(tile: Tile, edit pixels: [u8], width: Length, rows: Int, x: Int) {
  for i in 0..4 {
    for j in 0..4 {
      if 4 * i + j < rows {
        edit to = pixels[(4 * i + j) * width + x..][..tile_width]
        for k in 0..tile_width { to[k] = tile[i][16 * j + k] }
      }
    }
  }
}

fn write_clipped(tile: [u8; 256], edit pixels: [u8], width: Length, rows: Int, x: Int) {
  hint.no_inline()
  (from, to) = (max(x, 0), min(x + tile_width, width))
  for row in 0..rows {
    pixels[row * width + from..row * width + to].copy_from(
      tile[row * tile_width + from - x..][..to - from]
    )
  }
}

inline fn interleaved(tile: [[u8; 64]; 4]) -> [[u8; 64]; 4] {
  var out = [[u8(0); 64]; 4]
  for i in 0..4 {
    for k in 0..64 {
      from = i % 2 * 32 + k / 8 * 4 + k % 4
      out[i][k] = if k / 4 % 2 == 0 { tile[i / 2][from] } else { tile[i / 2 + 2][from] }
    }
  }

  out
}

inline fn ink(sum: i32) -> u8 { u8((sum >> area_bits).clamp(0, full_ink)) }
