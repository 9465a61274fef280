// A window is the cells of a few bands, over a few glyphs' width, so that they stay in the
// processor's nearest cache. It moves along a slab from left to right.
//
// As in a Band, a cell holds how much more of its pixel is covered than of the pixel to its left.
// Here that area is multiplied by 255, so that a running sum only has to be shifted to give ink.

import hint
import masks
import ./band { band_rows }
import ./grid { Coordinate, Length, subpixel_bits, subpixels }
import ./queue { Inset, Queue, drain, drain_at, enqueue, full_ink }
import ./spans { Spans, Upright, max_columns, tile_bits, tile_width }
import ./vectors { lanes }

const tile_cells = tile_width * band_rows
const area_bits = 2 * subpixel_bits + 1

// A running sum starts at half a level of ink, so that it rounds to the nearest.
const half_level = 1 << (area_bits - 1)

// The bands' cells are end to end, and each band's are in columns. `touched` has a bit for each
// tile that anything was deposited in.
pub data Window { tiles_across: Size, cells: List<i32>, touched: u64 = 0, queue: Queue = Queue {} }

pub fn Window.new(tiles_across: Size, bands: Size) -> Window {
  require tiles_across * bands * tile_width <= max_columns

  Window { tiles_across, cells: List.filled(tiles_across * bands * tile_cells + 2 * band_rows, 0) }
}

// A glyph, and where the pen is as it begins.
pub data Stamp { shape: u8, x: Coordinate }

// Deposits as many of the stamps as fit, when the window's first column is `left`, and returns how
// many that is.
pub simd fn Window.deposit(edit self, stamps: [Stamp], spans: Spans, left: Int) -> Size {
  edit cells = @cells[..]
  var count: Size = 0, queued: Size = 0, touched = @touched
  for stamp in stamps {
    glyph = spans.cuts[stamp.shape]
    inset = stamp.x - left * subpixels
    if (inset >> subpixel_bits) + glyph.columns > @tiles_across * tile_width { break }

    // A wide glyph has fewer tiles to sweep if it begins a window.
    if count > 0 and glyph.columns > 4 * tile_width { break }
    pen = Inset(inset)
    count += 1

    for upright in spans.uprights[glyph.uprights.start..glyph.uprights.end] {
      deposit_upright(edit cells, upright, pen)
    }

    var at = glyph.spans.start
    while at < glyph.spans.end {
      if queued > drain_at {
        drain(@queue, queued, edit cells)
        queued = 0
      }

      (starts, extents) = (spans.starts[at..at + lanes], spans.extents[at..at + lanes])
      queued = enqueue(edit @queue, queued, starts, extents, min(glyph.spans.end - at, lanes), pen)
      at += lanes
    }

    // The glyph's tiles allow for a pen that's anywhere in a tile's first pixel.
    tiles = glyph.tiles << Int(pen >> (subpixel_bits + tile_bits))
    touched |= if (pen >> subpixel_bits) % tile_width == 0 { tiles } else { tiles | (tiles <<% 1) }
  }

  drain(@queue, queued, edit cells)
  @touched = touched
  count
}

inline fn deposit_upright(edit cells: [i32], upright: Upright, pen: Inset) {
  x = upright.x + pen
  beyond = 2 * full_ink * (x & (subpixels - 1))
  inside = 2 * full_ink * subpixels - beyond

  edit own = cells[Int(x >> subpixel_bits) * band_rows..][..2 * band_rows]
  for row in 0..band_rows { own[row] = own[row] +% i32(upright.heights[row]) * inside }
  for row in 0..band_rows {
    own[band_rows + row] = own[band_rows + row] +% i32(upright.heights[row]) * beyond
  }
}

// Writes the window's ink to a slab's `pixels`, in which its first column is `left`. It then moves
// on by `step` columns, to the pen of the next glyph.
pub simd fn Window.sweep(
  edit self,
  edit pixels: [u8],
  width: Length,
  rows: Size,
  left: Int,
  step: Size?,
) {
  all_touched = replace(edit @touched, 0)
  for band in 0..rows.ceil_div(band_rows) {
    first_tile = band * @tiles_across
    edit cells = @cells[first_tile * tile_cells..]
    carried = if step is some(column) {
      carried_from(cells[column * band_rows..])
    } else {
      [[i32(0); band_rows]; 3]
    }

    count = min(rows - band * band_rows, band_rows)
    touched = (all_touched >> first_tile) & (u64.max_value() >> (64 - @tiles_across))
    sweep_band(
      edit cells,
      touched,
      edit pixels[band * band_rows * width..][..count * width],
      width,
      count,
      left,
    )

    if masks.bitmask_x16(row => carried[1][row] | carried[2][row] != 0) != 0 {
      for column in 0..3 {
        cells[column * band_rows..][..band_rows].copy_from(carried[column])
      }

      @touched |= u64(1) << first_tile
    }
  }
}

// The glyphs so far can reach the next one's first two pixels. This returns the three columns that
// begin there, with all that's to their left summed into the first. A closed outline's cells add up
// to zero, so that sum doesn't have to be read.
inline fn carried_from(cells: [i32]) -> [[i32; band_rows]; 3] {
  own = cells[..3 * band_rows]
  var carried = [[i32(0); band_rows]; 3]
  for row in 0..band_rows {
    (second, third) = (own[band_rows + row], own[2 * band_rows + row])
    (carried[0][row], carried[1][row], carried[2][row]) = (0 -% second -% third, second, third)
  }

  carried
}

// Four scanlines of a tile's pixels are in each vector.
type Tile = [[u8; 64]; 4]

// Runs along all the band's scanlines at once, with one in each lane, and empties its cells.
inline fn sweep_band(
  edit cells: [i32],
  touched: u64,
  edit pixels: [u8],
  width: Length,
  rows: Int,
  left: Int,
) {
  require 0 < rows <= band_rows, pixels.size == rows * width

  var sums = [i32(half_level); band_rows], rest = touched
  while rest != 0 {
    tile = rest.trailing_zeros()
    rest &= rest - 1
    x = left + tile * tile_width
    write(
      accumulated(edit cells[tile * tile_cells..][..tile_cells], edit sums),
      edit pixels,
      width,
      rows,
      x,
    )

    // Up to the next edge each scanline stays as it is, and the pixels are already clear.
    next = if rest == 0 { 0 } else { rest.trailing_zeros() }
    if (next > tile + 1) & (masks.bitmask_x16(row => sums[row] != half_level) != 0) {
      level = unchanged(sums)
      for gap in 1..next - tile { write(level, edit pixels, width, rows, x + gap * tile_width) }
    }
  }
}

inline fn accumulated(edit cells: [i32], edit sums: [i32; band_rows]) -> Tile {
  require cells.size == tile_cells

  var quarters = [[u8(0); 64]; 4]
  for quarter in 0..4 {
    var levels = [i32(0); 64], inks = [u8(0); 64]
    for x in 0..4 {
      for row in 0..band_rows { sums[row] = sums[row] +% cells[64 * quarter + 16 * x + row] }
      for row in 0..band_rows { levels[16 * x + row] = sums[row] }
      for row in 0..band_rows { cells[64 * quarter + 16 * x + row] = 0 }
    }

    for k in 0..64 { inks[k] = ink(levels[k]) }
    for k in 0..64 { quarters[quarter][k] = inks[k % 4 * 16 + k / 4] }
  }

  interleaved(interleaved(quarters))
}

inline fn unchanged(sums: [i32; band_rows]) -> Tile {
  var inks = [u8(0); band_rows], tile = [[u8(0); 64]; 4]
  for row in 0..band_rows { inks[row] = ink(sums[row]) }
  for i in 0..4 {
    for k in 0..64 { tile[i][k] = inks[4 * i + k / 16] }
  }

  tile
}

inline fn write(tile: Tile, edit pixels: [u8], width: Length, rows: Int, x: Int) {
  require 0 < rows <= band_rows, pixels.size == rows * width

  if 0 <= x <= width - tile_width {
    // A whole band gets its own copy of the code, with no test for each row.
    if rows == band_rows {
      write_rows(tile, edit pixels, width, band_rows, x)
    } else {
      write_rows(tile, edit pixels, width, rows, x)
    }
  } else if -tile_width < x < width {
    var flat = [u8(0); 256]
    for i in 0..4 {
      for k in 0..64 { flat[64 * i + k] = tile[i][k] }
    }

    write_clipped(flat, edit pixels, width, rows, x)
  }
}

inline fn write_rows(tile: Tile, edit pixels: [u8], width: Length, rows: Int, x: Int) {
  for i in 0..4 {
    for j in 0..4 {
      if 4 * i + j < rows {
        edit to = pixels[(4 * i + j) * width + x..][..tile_width]
        for k in 0..tile_width { to[k] = tile[i][16 * j + k] }
      }
    }
  }
}

fn write_clipped(tile: [u8; 256], edit pixels: [u8], width: Length, rows: Int, x: Int) {
  hint.no_inline()
  (from, to) = (max(x, 0), min(x + tile_width, width))
  for row in 0..rows {
    pixels[row * width + from..row * width + to].copy_from(
      tile[row * tile_width + from - x..][..to - from]
    )
  }
}

inline fn interleaved(tile: [[u8; 64]; 4]) -> [[u8; 64]; 4] {
  var out = [[u8(0); 64]; 4]
  for i in 0..4 {
    for k in 0..64 {
      from = i % 2 * 32 + k / 8 * 4 + k % 4
      out[i][k] = if k / 4 % 2 == 0 { tile[i / 2][from] } else { tile[i / 2 + 2][from] }
    }
  }

  out
}

inline fn ink(sum: i32) -> u8 { u8((sum >> area_bits).clamp(0, full_ink)) }
