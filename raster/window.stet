// A window is the cells of a few bands, over a few glyphs' width, so that they stay in the
// processor's nearest cache. It moves along a slab from left to right.
//
// As in a Band, a cell holds how much more of its pixel is covered than of the pixel to its left.
// Here that area is multiplied by 255, so that a running sum only has to be shifted to give ink.

import masks
import ./band { band_rows }
import ./flatten { lanes }
import ./grid { Length, subpixel_bits, subpixels }
import ./spans { Shape, Start, Upright, max_columns, row_bits, width_bits }

pub const tile_width = 16

const tile_cells = tile_width * band_rows
const area_bits = 2 * subpixel_bits + 1
const full_ink = 255

// A running sum starts at half a level of ink, so that it rounds to the nearest.
const half_level = 1 << (area_bits - 1)

// A distance from the window's left side, in grid steps.
pub type Inset = i32 where 0 <= it < max_columns * subpixels

// The bands' cells are end to end, and each band's are in columns. `touched` has a bit for each
// tile that anything was deposited in.
pub data Window { tiles_across: Size, cells: List<i32>, touched: u64 = 0 }

pub fn Window.new(tiles_across: Size, bands: Size) -> Window {
  require tiles_across * bands * tile_width <= max_columns

  // A lane whose span has ended deposits zeros for as long as any other goes on.
  spare = (1 << (width_bits - subpixel_bits)) + 2
  Window {
    tiles_across,
    cells: List.filled(tiles_across * bands * tile_cells + spare * band_rows, 0),
  }
}

pub simd fn Window.deposit_uprights(edit self, uprights: [Upright], pen: Inset) {
  var touched = @touched
  for upright in uprights {
    x = upright.x + pen
    column = Int(x >> subpixel_bits)
    beyond = 2 * full_ink * (x & (subpixels - 1))
    inside = 2 * full_ink * subpixels - beyond

    edit cells = @cells[column * band_rows..][..2 * band_rows]
    for row in 0..band_rows {
      cells[row] = cells[row] +% i32(upright.heights[row]) * inside
    }

    for row in 0..band_rows {
      cells[band_rows + row] = cells[band_rows + row] +% i32(upright.heights[row]) * beyond
    }

    touched |= (u64(1) << (column >> 4)) | (u64(1) << ((column + 1) >> 4))
  }

  @touched = touched
}

// Deposits sixteen spans at a time, moving them all a column to the right in each pass.
pub simd fn Window.deposit_spans(edit self, starts: [Start], shapes: [Shape], pen: Inset) {
  require starts.size == shapes.size

  var touched = [u64(0); lanes]
  for at in 0..starts.size - lanes + 1 by lanes {
    var index = [i32(0); lanes], left = [i32(0); lanes], right = [i32(0); lanes]
    var height = [i32(0); lanes], weight = [i32(0); lanes], width = [i32(0); lanes]
    for k in 0..lanes {
      start = starts[at + k] + (pen << row_bits)
      column = start >> (subpixel_bits + row_bits)
      index[k] = column * band_rows + (start & (band_rows - 1))
      left[k] = (start >> row_bits) & (subpixels - 1)
      width[k] = shapes[at + k] & ((1 << width_bits) - 1)
      right[k] = left[k] + width[k]
      signed = shapes[at + k] >> width_bits
      height[k] = max(signed, -signed)
      weight[k] = if signed < 0 { -full_ink } else { full_ink }
      last = (column + (right[k] >> subpixel_bits) + 1) >> 4
      bits = (u64(2) <<% Int(last & 63)) -% (u64(1) << Int((column >> 4) & 63))
      touched[k] |= if signed == 0 { 0 } else { bits }
    }

    var done = [i32(0); lanes], spill = [i32(0); lanes], column: Int = 0
    loop {
      border = i32(column + 1) * subpixels
      var areas = [i32(0); lanes]
      for k in 0..lanes {
        run = (border - left[k]).clamp(0, 16383)
        reached = if right[k] <= border { height[k] } else { height[k] * run / max(width[k], 1) }
        weighted = (reached -% done[k]) *% weight[k]
        offsets = max(left[k] - border + subpixels, 0) + min(right[k] - border, 0) + subpixels
        beyond = weighted *% offsets
        areas[k] = spill[k] +% (weighted *% (2 * subpixels)) -% beyond
        (done[k], spill[k]) = (reached, beyond)
      }

      scatter(edit @cells[column * band_rows..], index, areas)
      column += 1
      if masks.bitmask_x16(k => right[k] > border) == 0 { break }
    }

    scatter(edit @cells[column * band_rows..], index, spill)
  }

  var all = @touched
  for k in 0..lanes { all |= touched[k] }
  @touched = all
}

inline fn scatter(edit cells: [i32], index: [i32; lanes], areas: [i32; lanes]) {
  for k in 0..lanes { cells[index[k]] = cells[index[k]] +% areas[k] }
}

// Takes what the glyphs so far have left in `column` and the two after it, with all that's to the
// left summed into the first. A closed outline's cells add up to zero, so that sum isn't read.
pub simd fn Window.carry_from(self, band: Size, column: Size) -> [i32; 48] {
  cells = @cells[(band * @tiles_across * tile_width + column) * band_rows..][..48]
  var carried = [i32(0); 48]
  for k in 0..16 { carried[k] = 0 -% cells[16 + k] -% cells[32 + k] }
  for k in 16..48 { carried[k] = cells[k] }
  carried
}

pub simd fn Window.put_first(edit self, band: Size, carried: [i32; 48]) {
  var any: i32 = 0
  for k in 0..48 { any |= carried[k] }
  @cells[band * @tiles_across * tile_cells..][..48].copy_from(carried)
  @touched |= u64(any != 0) << (band * @tiles_across)
}

// Writes the ink of one band, whose first column is at `left` in the `pixels` of its scanlines, and
// empties it. It runs along all the scanlines at once, with one in each lane.
pub simd fn Window.sweep(
  edit self,
  band: Size,
  edit pixels: [u8],
  width: Length,
  rows: Size,
  left: Int,
) {
  first = band * @tiles_across
  var touched = (@touched >> first) & (u64.max_value() >> (64 - @tiles_across))
  @touched ^= touched << first

  var sums = [i32(half_level); band_rows], tile = 0
  while touched != 0 {
    // Until the next edge, a tile is only drawn if some scanline is in ink.
    if masks.bitmask_x16(row => sums[row] != half_level) == 0 { tile = touched.trailing_zeros() }
    touched &= ~(u64(1) << tile)

    edit cells = @cells[(first + tile) * tile_cells..][..tile_cells]
    var quarters = [[u8(0); 64]; 4]
    for quarter in 0..4 {
      var levels = [i32(0); 64], inks = [u8(0); 64]
      for x in 0..4 {
        for row in 0..band_rows { sums[row] = sums[row] +% cells[64 * quarter + 16 * x + row] }
        for row in 0..band_rows { levels[16 * x + row] = sums[row] }
        for row in 0..band_rows { cells[64 * quarter + 16 * x + row] = 0 }
      }

      for k in 0..64 { inks[k] = ink(levels[k]) }
      for k in 0..64 { quarters[quarter][k] = inks[k % 4 * 16 + k / 4] }
    }

    lines = interleaved(interleaved(quarters))
    x = left + tile * tile_width
    if x >= 0 and x + tile_width <= width {
      for row in 0..rows {
        pixels[row * width + x..][..tile_width].copy_from(lines[row / 4][row % 4 * 16..][..16])
      }
    } else if x > -tile_width and x < width {
      (from, to) = (max(x, 0), min(x + tile_width, width))
      for row in 0..rows {
        pixels[row * width + from..row * width + to].copy_from(
          lines[row / 4][row % 4 * 16 + from - x..][..to - from]
        )
      }
    }

    tile += 1
  }
}

inline fn interleaved(tile: [[u8; 64]; 4]) -> [[u8; 64]; 4] {
  var out = [[u8(0); 64]; 4]
  for i in 0..4 {
    for k in 0..64 {
      from = i % 2 * 32 + k / 8 * 4 + k % 4
      out[i][k] = if k / 4 % 2 == 0 { tile[i / 2][from] } else { tile[i / 2 + 2][from] }
    }
  }

  out
}

inline fn ink(sum: i32) -> u8 { u8((sum >> area_bits).clamp(0, full_ink)) }
