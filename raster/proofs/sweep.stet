// Why sweeping the touched tiles, sixteen scanlines at a time, gives each pixel its running sum.

part of sweep

spec fn pixel_of(tile: Tile, row: Int, x: Int) -> u8 {
  if 0 <= row < band_rows and 0 <= x < tile_width {
    tile[row / 4][row % 4 * tile_width + x]
  } else {
    0
  }
}

// Says that `inks` is right for one tile of a band's cells.
spec fn shows(inks: Tile, cells: [i32], tile: Int) -> Bool {
  every row in 0..band_rows, x in 0..tile_width {
    pixel_of(inks, row, x) == ink(running_sum(cells, row, tile * tile_width + x + 1))
  }
}

// Says that a tile's first `done` rows have been written at `left`, and nothing else has changed.
spec fn is_written(
  tile: Tile,
  done: Int,
  pixels: [u8],
  before: [u8],
  width: Length,
  rows: Int,
  left: Int,
) -> Bool {
  pixels.size == rows * width
    and before.size == pixels.size
    and every row in 0..rows, x in 0..width {
      pixels[row * width + x]
        == if row < done and 0 <= x - left < tile_width {
          pixel_of(tile, row, x - left)
        } else {
          before[row * width + x]
        }
    }
}

// Says that the first `done` tiles have their ink, and nothing else has changed.
spec fn is_swept_to(
  done: Int,
  pixels: [u8],
  before: [u8],
  cells: [i32],
  width: Length,
  rows: Int,
  left: Int,
) -> Bool {
  pixels.size == rows * width
    and before.size == pixels.size
    and every row in 0..rows, x in 0..width {
      if 0 <= x - left < done * tile_width {
        has_ink(
          pixels[row * width + x],
          before[row * width + x],
          running_sum(cells, row, x - left + 1),
        )
      } else {
        pixels[row * width + x] == before[row * width + x]
      }
    }
}

proof fn lowest_bit(mask: u64) {
  spec first = mask.trailing_zeros()

  require mask != 0

  claim has_bit(mask, first) and every k in 0..first { not has_bit(mask, k) }
  claim every k in 0..64 {
    has_bit(mask & (mask - 1), k) == (has_bit(mask, k) and k != first)
  }
}

// A running sum doesn't change over empty columns.
proof fn stays_level(cells: [i32], first: Int, end: Int) {
  require 0 <= first <= end, end * band_rows <= cells.size
  require every at in first * band_rows..end * band_rows { cells[at] == 0 }
  claim every row in 0..band_rows, count in first..end + 1 {
    running_sum(cells, row, count) == running_sum(cells, row, first)
  }

  decreases end - first

  if first < end { stays_level(cells, first, end - 1) }
}

proof fn tile_is_swept(
  tile: Int,
  inks: Tile,
  pixels: [u8],
  last: [u8],
  before: [u8],
  cells: [i32],
  width: Length,
  rows: Int,
  left: Int,
) {
  require tile >= 0, rows <= band_rows, shows(inks, cells, tile)
  require is_swept_to(tile, last, before, cells, width, rows, left)
  require is_written(inks, rows, pixels, last, width, rows, left + tile * tile_width)
  claim is_swept_to(tile + 1, pixels, before, cells, width, rows, left)
}

// Past the last tile that was touched, a closed scanline has no ink.
proof fn all_is_swept(
  done: Int,
  pixels: [u8],
  before: [u8],
  cells: [i32],
  width: Length,
  rows: Int,
  left: Int,
) {
  require 0 <= done,
    done * tile_cells <= cells.size,
    rows <= band_rows,
    is_swept_to(done, pixels, before, cells, width, rows, left)
  require every at in done * tile_cells..cells.size { cells[at] == 0 }
  claim is_swept(pixels, before, cells, width, rows, left)

  // Its sum there is the one that it ends with.
  stays_level(cells, done * tile_width, cells.size / band_rows)
}
