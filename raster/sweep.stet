// Accumulates a band of a window's cells into ink, a tile of 16 by 16 pixels at a time.

part proofs/sweep

import masks
import ./band { band_rows }
import ./grid { Length, subpixel_bits }
import ./queue { full_ink }
import ./spans { tile_width }

pub const tile_cells = tile_width * band_rows

const area_bits = 2 * subpixel_bits + 1
const full_area = 1 << area_bits

// A running sum starts at half a level of ink, so that it rounds to the nearest.
const half_level = full_area / 2

// Four scanlines of a tile's pixels are in each vector.
type Tile = [[u8; 64]; 4]

// Says that the touched tiles are among a band's cells, and that all its other cells are empty.
pub spec fn is_all_touched(cells: [i32], touched: u64) -> Bool {
  (every tile in 0..64 {
    if has_bit(touched, tile) { (tile + 1) * tile_cells <= cells.size }
  }) and (every at, cell in cells { cell == 0 or has_bit(touched, at / tile_cells) })
}

// The plain way to accumulate: one scanline's first cells, from left to right.
pub spec fn running_sum(cells: [i32], row: Int, columns: Int) -> i32 {
  at = (columns - 1) * band_rows + row
  if columns <= 0 or not (0 <= at < cells.size) { return half_level }
  running_sum(cells, row, columns - 1) +% cells[at]
}

// Says that a scanline is clear again after some columns, as it is past closed outlines.
pub spec fn is_closed(cells: [i32], row: Int, columns: Int) -> Bool {
  running_sum(cells, row, columns) == half_level
}

// Says that a pixel has the ink of its running sum. One with no ink may just be left as it was.
spec fn has_ink(pixel: u8, before: u8, sum: i32) -> Bool {
  pixel == ink(sum) or (ink(sum) == 0 and pixel == before)
}

// Says that each closed scanline has its ink in the columns of the cells, which begin at `left`,
// and that no pixel outside those has changed.
pub spec fn is_swept(
  pixels: [u8],
  before: [u8],
  cells: [i32],
  width: Length,
  rows: Int,
  left: Int,
) -> Bool {
  opaque
  pixels.size == rows * width
    and before.size == pixels.size
    and every row in 0..rows, x in 0..width {
      if not (0 <= x - left < cells.size / band_rows) {
        pixels[row * width + x] == before[row * width + x]
      } else if is_closed(cells, row, cells.size / band_rows) {
        has_ink(
          pixels[row * width + x],
          before[row * width + x],
          running_sum(cells, row, x - left + 1),
        )
      } else {
        true
      }
    }
}

// Runs along all the band's scanlines at once, with one in each lane, and empties its cells. Only
// the tiles whose bits are set in `touched` are read, and the first begins at `left` in `pixels`.
pub inline fn sweep_band(
  edit cells: [i32],
  touched: u64,
  edit pixels: [u8],
  width: Length,
  rows: Int,
  left: Int,
) {
  require 0 < rows <= band_rows, pixels.size == rows * width, -(1 << 40) <= left <= 1 << 40
  proved require is_all_touched(cells, touched)
  claim is_swept(pixels, old pixels, old cells, width, rows, left)
  claim every cell in cells { cell == 0 }
  claim never panics

  var sums = [i32(half_level); band_rows], rest = touched
  spec var done = if touched == 0 { 0 } else { touched.trailing_zeros() }
  proof stays_level(cells, 0, done * tile_width)
  while rest != 0 {
    invariant 0 <= done <= 64
      and done * tile_cells <= cells.size
      and (rest == 0 or done == rest.trailing_zeros())
    invariant every tile in 0..64 {
      has_bit(rest, tile) == (tile >= done and has_bit(touched, tile))
    }

    invariant every at, cell in cells {
      cell == if at < done * tile_cells { 0 } else { (old cells)[at] }
    }

    invariant every row in 0..band_rows {
      sums[row] == running_sum(old cells, row, done * tile_width)
    }

    invariant is_swept_to(done, pixels, old pixels, old cells, width, rows, left)
    decreases 64 - done

    proof lowest_bit(rest)
    tile = rest.trailing_zeros()
    rest &= rest - 1
    x = left + tile * tile_width
    inks = accumulated(
      edit cells[tile * tile_cells..][..tile_cells],
      edit sums,
      proof_only(old cells),
      proof_only(tile),
    )
    spec unwritten = pixels
    write(inks, edit pixels, width, rows, x)
    proof tile_is_swept(tile, inks, pixels, unwritten, old pixels, old cells, width, rows, left)

    // Up to the next edge each scanline stays as it is, and the pixels are already clear.
    next = if rest == 0 { 0 } else { rest.trailing_zeros() }
    spec done = max(next, tile + 1)
    proof if rest != 0 { lowest_bit(rest) }
    proof stays_level(old cells, (tile + 1) * tile_width, done * tile_width)
    if (next > tile + 1) & (masks.bitmask_x16(row => sums[row] != half_level) != 0) {
      level = unchanged(sums)
      for gap in 1..next - tile {
        invariant is_swept_to(tile + gap, pixels, old pixels, old cells, width, rows, left)

        spec unfilled = pixels
        write(level, edit pixels, width, rows, x + gap * tile_width)
        proof tile_is_swept(
          tile + gap,
          level,
          pixels,
          unfilled,
          old pixels,
          old cells,
          width,
          rows,
          left,
        )
      }
    }
  }

  proof all_is_swept(done, pixels, old pixels, old cells, width, rows, left)
}

// Returns the ink of one tile of a `band`, given its cells. A sum has room for a pixel that's
// covered four times over, and glyphs don't overlap.
inline fn accumulated(
  edit cells: [i32],
  edit sums: [i32; band_rows],
  band: ProofOnly<[i32]>,
  tile: ProofOnly<Size>,
) -> Tile {
  spec first = tile * tile_width

  require cells.size == tile_cells
  proved require (tile + 1) * tile_cells <= band.size,
    every at, cell in cells { cell == band[tile * tile_cells + at] }
  proved require every row in 0..band_rows { sums[row] == running_sum(band, row, first) }
  claim every row in 0..band_rows { sums[row] == running_sum(band, row, first + tile_width) }
  claim shows(result, band, tile)
  claim every cell in cells { cell == 0 }

  var quarters = [[u8(0); 64]; 4]
  for quarter in 0..4 {
    invariant every q in 0..quarter, k in 0..64 {
      quarters[q][k] == ink(running_sum(band, k / 4, first + 4 * q + k % 4 + 1))
    }

    var levels = [i32(0); 64], inks = [u8(0); 64]
    for x in 0..4 {
      invariant every at, cell in cells {
        cell == if at < 64 * quarter + 16 * x { 0 } else { band[tile * tile_cells + at] }
      }

      invariant every row in 0..band_rows {
        sums[row] == running_sum(band, row, first + 4 * quarter + x)
      }

      invariant every k in 0..16 * x {
        levels[k] == running_sum(band, k % 16, first + 4 * quarter + k / 16 + 1)
      }

      for row in 0..band_rows { sums[row] = sums[row] +% cells[64 * quarter + 16 * x + row] }

      for row in 0..band_rows { levels[16 * x + row] = sums[row] }
      for row in 0..band_rows { cells[64 * quarter + 16 * x + row] = 0 }
    }

    for k in 0..64 { inks[k] = ink(levels[k]) }

    // This swaps the rows and columns within four columns, and interleaving finishes the job.
    for k in 0..64 { quarters[quarter][k] = inks[k % 4 * 16 + k / 4] }
  }

  interleaved(interleaved(quarters))
}

// A tile that has no edge in it.
inline fn unchanged(sums: [i32; band_rows]) -> Tile {
  claim every row in 0..band_rows, x in 0..tile_width { pixel_of(result, row, x) == ink(sums[row]) }

  var inks = [u8(0); band_rows], tile = [[u8(0); 64]; 4]
  for row in 0..band_rows { inks[row] = ink(sums[row]) }
  for i in 0..4 {
    for k in 0..64 { tile[i][k] = inks[4 * i + k / 16] }
  }

  tile
}

// Writes what's on the label of a tile whose left side is at `x`.
inline fn write(tile: Tile, edit pixels: [u8], width: Length, rows: Int, x: Int) {
  require 0 < rows <= band_rows, pixels.size == rows * width
  claim is_written(tile, rows, pixels, old pixels, width, rows, x)
  claim never panics

  if 0 <= x <= width - tile_width {
    // A whole band gets its own copy of the code, with no test for each row.
    if rows == band_rows {
      write_rows(tile, edit pixels, width, band_rows, x)
    } else {
      write_rows(tile, edit pixels, width, rows, x)
    }
  } else if -tile_width < x < width {
    var flat = [u8(0); 256]
    for i in 0..4 {
      for k in 0..64 { flat[64 * i + k] = tile[i][k] }
    }

    write_clipped(flat, edit pixels, width, rows, x, proof_only(tile))
  }
}

inline fn write_rows(tile: Tile, edit pixels: [u8], width: Length, rows: Int, x: Int) {
  proved require 0 < rows <= band_rows, pixels.size == rows * width, 0 <= x <= width - tile_width
  claim is_written(tile, rows, pixels, old pixels, width, rows, x)
  claim never panics

  for i in 0..4 {
    for j in 0..4 {
      invariant is_written(tile, 4 * i + j, pixels, old pixels, width, rows, x)

      if 4 * i + j < rows {
        edit to = pixels[(4 * i + j) * width + x..][..tile_width]
        for k in 0..tile_width { to[k] = tile[i][16 * j + k] }
      }
    }
  }
}

fn write_clipped(
  flat: [u8; 256],
  edit pixels: [u8],
  width: Length,
  rows: Int,
  x: Int,
  tile: ProofOnly<Tile>,
) {
  require 0 < rows <= band_rows, pixels.size == rows * width, -tile_width < x < width
  proved require every row in 0..band_rows, k in 0..tile_width {
    flat[row * tile_width + k] == pixel_of(tile, row, k)
  }

  claim is_written(tile, rows, pixels, old pixels, width, rows, x)
  claim never panics

  (from, to) = (max(x, 0), min(x + tile_width, width))
  for row in 0..rows {
    pixels[row * width + from..row * width + to].copy_from(
      flat[row * tile_width + from - x..][..to - from]
    )
  }
}

// Interleaves the first half of a tile with the second, four bytes at a time.
inline fn interleaved(tile: [[u8; 64]; 4]) -> [[u8; 64]; 4] {
  claim every i in 0..4, k in 0..64 {
    result[i][k] == tile[i / 2 + k / 4 % 2 * 2][i % 2 * 32 + k / 8 * 4 + k % 4]
  }

  var out = [[u8(0); 64]; 4]
  for i in 0..4 {
    for k in 0..64 {
      from = i % 2 * 32 + k / 8 * 4 + k % 4
      out[i][k] = if k / 4 % 2 == 0 { tile[i / 2][from] } else { tile[i / 2 + 2][from] }
    }
  }

  out
}

// Turns a running sum, which is half a level more than 255 times the covered area of a pixel, into
// the nearest level of ink.
inline fn ink(sum: i32) -> u8 {
  spec scaled_area = Int(sum) - half_level

  claim if scaled_area <= 0 { result == 0 }
  claim if scaled_area >= 255 * full_area { result == 255 }
  claim if 0 <= scaled_area <= 255 * full_area {
    (result * full_area - scaled_area).abs() <= full_area / 2
  }

  u8((sum >> area_bits).clamp(0, full_ink))
}
