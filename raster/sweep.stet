// Accumulates a band of a window's cells into ink, a tile of 16 by 16 pixels at a time.

import masks
import ./band { band_rows }
import ./grid { Length, subpixel_bits }
import ./queue { full_ink }
import ./spans { tile_width }

pub const tile_cells = tile_width * band_rows

const area_bits = 2 * subpixel_bits + 1
const full_area = 1 << area_bits

// A running sum starts at half a level of ink, so that it rounds to the nearest.
const half_level = full_area / 2

// Four scanlines of a tile's pixels are in each vector.
type Tile = [[u8; 64]; 4]

// Says that the touched tiles are among a band's cells, and that all its other cells are empty.
pub spec fn is_all_touched(cells: [i32], touched: u64) -> Bool {
  (every tile in 0..64 {
    if has_bit(touched, tile) { (tile + 1) * tile_cells <= cells.size }
  }) and (every at, cell in cells { cell == 0 or has_bit(touched, at / tile_cells) })
}

// Runs along all the band's scanlines at once, with one in each lane, and empties its cells. Only
// the tiles whose bits are set in `touched` are read, and the first begins at `left` in `pixels`.
pub inline fn sweep_band(
  edit cells: [i32],
  touched: u64,
  edit pixels: [u8],
  width: Length,
  rows: Int,
  left: Int,
) {
  require 0 < rows <= band_rows, pixels.size == rows * width, -(1 << 40) <= left <= 1 << 40
  proved require is_all_touched(cells, touched)
  claim every cell in cells { cell == 0 }
  claim never panics

  var sums = [i32(half_level); band_rows], rest = touched
  spec var done = 0
  while rest != 0 {
    invariant 0 <= done <= 64
    invariant every tile in 0..64 {
      has_bit(rest, tile) == (tile >= done and has_bit(touched, tile))
    }

    invariant every at, cell in cells {
      cell == if at < done * tile_cells { 0 } else { (old cells)[at] }
    }

    decreases 64 - done

    proof lowest_bit(rest)
    spec done = rest.trailing_zeros() + 1
    tile = rest.trailing_zeros()
    rest &= rest - 1
    x = left + tile * tile_width
    inks = accumulated(edit cells[tile * tile_cells..][..tile_cells], edit sums)
    write(inks, edit pixels, width, rows, x)

    // Up to the next edge each scanline stays as it is, and the pixels are already clear.
    next = if rest == 0 { 0 } else { rest.trailing_zeros() }
    if (next > tile + 1) & (masks.bitmask_x16(row => sums[row] != half_level) != 0) {
      level = unchanged(sums)
      for gap in 1..next - tile { write(level, edit pixels, width, rows, x + gap * tile_width) }
    }
  }
}

// A sum has room for a pixel that's covered four times over, and glyphs don't overlap.
inline fn accumulated(edit cells: [i32], edit sums: [i32; band_rows]) -> Tile {
  require cells.size == tile_cells
  claim every cell in cells { cell == 0 }

  var quarters = [[u8(0); 64]; 4]
  for quarter in 0..4 {
    invariant every at in 0..64 * quarter { cells[at] == 0 }

    var levels = [i32(0); 64], inks = [u8(0); 64]
    for x in 0..4 {
      invariant every at in 0..64 * quarter + 16 * x { cells[at] == 0 }

      for row in 0..band_rows { sums[row] = sums[row] +% cells[64 * quarter + 16 * x + row] }
      for row in 0..band_rows { levels[16 * x + row] = sums[row] }
      for row in 0..band_rows { cells[64 * quarter + 16 * x + row] = 0 }
    }

    for k in 0..64 { inks[k] = ink(levels[k]) }

    // This swaps the rows and columns within four columns, and interleaving finishes the job.
    for k in 0..64 { quarters[quarter][k] = inks[k % 4 * 16 + k / 4] }
  }

  interleaved(interleaved(quarters))
}

// A tile that has no edge in it.
inline fn unchanged(sums: [i32; band_rows]) -> Tile {
  var inks = [u8(0); band_rows], tile = [[u8(0); 64]; 4]
  for row in 0..band_rows { inks[row] = ink(sums[row]) }
  for i in 0..4 {
    for k in 0..64 { tile[i][k] = inks[4 * i + k / 16] }
  }

  tile
}

// Writes what's on the label of a tile whose left side is at `x`.
inline fn write(tile: Tile, edit pixels: [u8], width: Length, rows: Int, x: Int) {
  require 0 < rows <= band_rows, pixels.size == rows * width

  if 0 <= x <= width - tile_width {
    // A whole band gets its own copy of the code, with no test for each row.
    if rows == band_rows {
      write_rows(tile, edit pixels, width, band_rows, x)
    } else {
      write_rows(tile, edit pixels, width, rows, x)
    }
  } else if -tile_width < x < width {
    var flat = [u8(0); 256]
    for i in 0..4 {
      for k in 0..64 { flat[64 * i + k] = tile[i][k] }
    }

    write_clipped(flat, edit pixels, width, rows, x)
  }
}

inline fn write_rows(tile: Tile, edit pixels: [u8], width: Length, rows: Int, x: Int) {
  for i in 0..4 {
    for j in 0..4 {
      if 4 * i + j < rows {
        edit to = pixels[(4 * i + j) * width + x..][..tile_width]
        for k in 0..tile_width { to[k] = tile[i][16 * j + k] }
      }
    }
  }
}

fn write_clipped(tile: [u8; 256], edit pixels: [u8], width: Length, rows: Int, x: Int) {
  require 0 < rows <= band_rows, pixels.size == rows * width, -tile_width < x < width

  (from, to) = (max(x, 0), min(x + tile_width, width))
  for row in 0..rows {
    pixels[row * width + from..row * width + to].copy_from(
      tile[row * tile_width + from - x..][..to - from]
    )
  }
}

// Interleaves the first half of a tile with the second, four bytes at a time.
inline fn interleaved(tile: [[u8; 64]; 4]) -> [[u8; 64]; 4] {
  var out = [[u8(0); 64]; 4]
  for i in 0..4 {
    for k in 0..64 {
      from = i % 2 * 32 + k / 8 * 4 + k % 4
      out[i][k] = if k / 4 % 2 == 0 { tile[i / 2][from] } else { tile[i / 2 + 2][from] }
    }
  }

  out
}

// Turns a running sum, which is half a level more than 255 times the covered area of a pixel, into
// the nearest level of ink.
inline fn ink(sum: i32) -> u8 {
  spec scaled_area = Int(sum) - half_level

  claim if scaled_area <= 0 { result == 0 }
  claim if scaled_area >= 255 * full_area { result == 255 }
  claim if 0 <= scaled_area <= 255 * full_area {
    (result * full_area - scaled_area).abs() <= full_area / 2
  }

  u8((sum >> area_bits).clamp(0, full_ink))
}

proof fn lowest_bit(mask: u64) {
  spec first = mask.trailing_zeros()

  require mask != 0

  claim has_bit(mask, first) and every k in 0..first { not has_bit(mask, k) }
  claim every k in 0..64 {
    has_bit(mask & (mask - 1), k) == (has_bit(mask, k) and k != first)
  }
}
