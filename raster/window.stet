// A window is the cells of a few bands, over a few glyphs' width, so that they stay in the
// processor's nearest cache. It moves along a slab from left to right.
//
// As in a Band, a cell holds how much more of its pixel is covered than of the pixel to its left.
// Here that area is multiplied by 255, so that a running sum only has to be shifted to give ink.
// Cells are meant to wrap: one can overflow before the edges that cancel it have been deposited.

part proofs/window

import masks
import ./band { band_rows }
import ./grid { Length, Origin, subpixel_bits, subpixels }
import ./queue { Inset, Marks, Queue, drain, drain_at, enqueue, full_ink }
import ./spans {
  Cut, Slab, Spans, Upright, covers, left_of, max_columns, padded, right_of, tile_bits, tile_width,
}
import ./sweep { is_all_touched, is_closed, is_swept, running_sum, sweep_band, tile_cells }
import ./vectors { Range, lanes }

// The bands' cells are end to end, and each band's are in columns. `touched` has a bit for each
// tile that anything was deposited in.
pub type Window {
  pub readonly tiles_across: Int where 0 < it <= 64,
  pub readonly cells: List<i32>,
  touched: u64 = 0,
  queue: Queue = Queue {},
}

// Says that the window has this many bands, and that any area in it is in a touched tile of those.
pub spec fn Window.is_marked(self, bands: Int) -> Bool {
  0 < bands
    and bands * @tiles_across <= 64
    and Marks { touched: @touched, end: bands * @tiles_across * tile_cells }.cover(@cells)
}

pub spec fn Window.is_empty(self) -> Bool {
  every cell in @cells { cell == 0 }
}

pub fn Window.new(tiles_across: Size, bands: Size) -> Window {
  require 0 < tiles_across <= 64, tiles_across * bands * tile_width <= max_columns
  claim result.tiles_across == tiles_across and result.is_empty()
  claim result.cells.size == tiles_across * bands * tile_cells

  Window { tiles_across, cells: List.filled(tiles_across * bands * tile_cells, 0) }
}

// A copy of a glyph, and where the pen is as it begins. In a stamp that's given to `Line.new`,
// `shape` is the glyph's id in the font. That rewrites it in place, so in a Line's stamps, which
// are all that a window sees, it's an index into the line's `glyphs`.
pub data Stamp { shape: u8, x: Origin }

pub spec fn are_in_order(stamps: [Stamp]) -> Bool {
  every j in 0..stamps.size {
    every i in 0..j { stamps[i].x <= stamps[j].x }
  }
}

// Deposits as many of the stamps as fit, when the window's first column is `left`, and returns how
// many that is. The first always fits, if its pen is in that column.
pub simd fn Window.deposit(
  edit self,
  stamps: [Stamp],
  spans: Spans,
  left: Int,
  slab: ProofOnly<Slab>,
) -> Size {
  proved require stamps.size > 0, left == stamps[0].x >> subpixel_bits, are_in_order(stamps)
  proved require every stamp in stamps { stamp.shape < spans.cuts.size }
  proved require spans.are_in(slab),
    slab.columns == @tiles_across * tile_width,
    @is_marked(slab.bands())
  claim 0 < result <= stamps.size

  // No area is left where a sweep would miss it.
  claim @is_marked(slab.bands())
  claim @tiles_across == old @tiles_across and @cells.size == old @cells.size
  claim never panics
  claim terminates

  spec end = slab.bands() * @tiles_across * tile_cells
  edit cells = @cells[..]
  var count: Size = 0, queued: Size = 0, touched = @touched
  for stamp in stamps {
    glyph = spans.cuts[stamp.shape]
    inset = stamp.x - left * subpixels
    if (inset >> subpixel_bits) + glyph.columns > @tiles_across * tile_width { break }

    // A wide glyph has fewer tiles to sweep if it begins a window.
    if count > 0 and glyph.columns > 4 * tile_width { break }
    pen = Inset(inset)
    count += 1

    tiles = tiles_at(glyph.tiles, pen)
    proof marks_grow(touched, tiles, end)
    touched |= tiles
    spec marks = Marks { touched, end }
    proof glyph_is_allowed(spans, slab, glyph, pen, marks)

    for at in glyph.uprights.start..glyph.uprights.end {
      deposit_upright(edit cells, spans.uprights[at], pen, proof_only(marks))
    }

    queued =
      queue_spans(edit @queue, queued, edit cells, spans, glyph.spans, pen, proof_only(marks))
  }

  drain(@queue, queued, edit cells, proof_only(Marks { touched, end }))
  @touched = touched
  count
}

// Queues a glyph's spans after the `first` entries, and returns the new number of those.
inline fn queue_spans(
  edit queue: Queue,
  first: Size,
  edit cells: [i32],
  spans: Spans,
  own: Range,
  pen: Inset,
  marks: ProofOnly<Marks>,
) -> Size {
  proved require marks.cover(cells),
    queue.are_allowed(first, marks),
    are_allowed(spans, own, pen, marks)
  claim marks.cover(cells) and queue.are_allowed(result, marks)
  claim never panics

  var at = own.start, queued = first
  while at < own.end {
    invariant at >= own.start and at % lanes == 0

    if queued > drain_at {
      drain(queue, queued, edit cells, marks)
      queued = 0
    }

    (starts, deltas) = (spans.starts[at..at + lanes], spans.deltas[at..at + lanes])
    queued = enqueue(edit queue, queued, starts, deltas, min(own.end - at, lanes), pen, marks)
    at += lanes
  }

  queued
}

// The tiles that a glyph can touch from `pen`. Its own allow for a pen that's anywhere in a tile's
// first pixel.
inline fn tiles_at(own: u64, pen: Inset) -> u64 {
  tiles = own <<% Int(pen >> (subpixel_bits + tile_bits))
  if (pen >> subpixel_bits) % tile_width == 0 { tiles } else { tiles | (tiles <<% 1) }
}

inline fn deposit_upright(
  edit cells: [i32],
  upright: Upright,
  pen: Inset,
  marks: ProofOnly<Marks>,
) {
  proved require marks.cover(cells), marks.allow(pen + upright.x, pen + upright.x, false)
  claim marks.cover(cells)
  claim never panics

  proof upright_is_marked(marks, pen + upright.x)
  x = upright.x + pen
  beyond = 2 * full_ink * (x & (subpixels - 1))
  inside = 2 * full_ink * subpixels - beyond

  edit own = cells[Int(x >> subpixel_bits) * band_rows..][..2 * band_rows]
  for row in 0..band_rows { own[row] = own[row] +% i32(upright.heights[row]) * inside }
  for row in 0..band_rows {
    own[band_rows + row] = own[band_rows + row] +% i32(upright.heights[row]) * beyond
  }
}

// One band's part of a window's cells or a slab's pixels, given how many items a whole band has.
spec fn band_of<T: Exact>(items: [T], band: Size, size: Size) -> [T] {
  items[min(band * size, items.size)..min(band * size + size, items.size)]
}

// Says that the next window's first three columns have the running sums that the last one had from
// `step` on, in each scanline whose outlines had closed by then.
spec fn is_carried(cells: [i32], before: [i32], step: Size?) -> Bool {
  opaque
  column = step else return true
  every row in 0..band_rows, count in 1..4 {
    if (column + 3) * band_rows <= before.size and is_closed(before, row, column + 3) {
      running_sum(cells, row, count) == running_sum(before, row, column + count)
    }
  }
}

// Says that one band's pixels have the ink of the cells that it had `before`, and its carry is
// right.
spec fn Window.has_drawn(
  self,
  band: Size,
  before: [i32],
  pixels: [u8],
  old_pixels: [u8],
  width: Length,
  rows: Size,
  left: Int,
  step: Size?,
) -> Bool {
  (cell_count, pixel_count) = (@tiles_across * tile_cells, band_rows * width)
  cells = band_of(before, band, cell_count)
  count = min(rows - band * band_rows, band_rows)
  is_swept(
    band_of(pixels, band, pixel_count),
    band_of(old_pixels, band, pixel_count),
    cells,
    width,
    count,
    left,
  ) and is_carried(band_of(@cells, band, cell_count), cells, step)
}

// Writes the window's ink to a slab's `pixels`, in which its first column is `left`. That empties
// it, unless there's a next glyph, whose pen is `step` columns on and begins the next window.
pub simd fn Window.sweep(
  edit self,
  edit pixels: [u8],
  width: Length,
  rows: Size,
  left: Int,
  step: Size?,
) {
  spec bands = (rows + band_rows - 1) / band_rows

  require pixels.size == rows * width, -(1 << 40) <= left <= 1 << 40
  proved require @is_marked(bands)

  claim every band in 0..bands {
    @has_drawn(band, old @cells, pixels, old pixels, width, rows, left, step)
  }

  // Nothing is left behind to show up in a later window or slab, apart from what's carried.
  claim @is_marked(bands) and (step is not none or @is_empty())
  claim @tiles_across == old @tiles_across and @cells.size == old @cells.size
  claim never panics
  claim terminates

  all_touched = replace(edit @touched, 0)
  band_cells = @tiles_across * tile_cells
  for band in 0..rows.ceil_div(band_rows) {
    invariant every at, cell in @cells {
      if at < band * band_cells {
        cell == 0 or (step is not none and has_bit(@touched, at / tile_cells))
      } else {
        cell == (old @cells)[at]
      }
    }

    invariant every at in band * band_rows * width..pixels.size { pixels[at] == (old pixels)[at] }
    invariant every done in 0..band {
      @has_drawn(done, old @cells, pixels, old pixels, width, rows, left, step)
    }

    spec last_pixels = pixels
    first_tile = band * @tiles_across
    edit cells = @cells[first_tile * tile_cells..][..band_cells]
    count = min(rows - band * band_rows, band_rows)
    touched = band_tiles(all_touched, first_tile, @tiles_across)
    edit band_pixels = pixels[band * band_rows * width..][..count * width]
    if sweep_and_carry(edit cells, touched, edit band_pixels, width, count, left, step) {
      @touched |= u64(1) << first_tile
    }

    prove band_of(old pixels, band, band_rows * width)
      == last_pixels[band * band_rows * width..][..count * width]
  }
}

inline fn band_tiles(all: u64, first: Int, count: Int) -> u64 {
  require first >= 0, count > 0, first + count <= 64
  claim every tile in 0..64 {
    has_bit(result, tile) == (tile < count and has_bit(all, first + tile))
  }

  (all >> first) & (u64.max_value() >> (64 - count))
}

// Sweeps one band, and says whether it carried anything to the next window's first columns.
inline fn sweep_and_carry(
  edit cells: [i32],
  touched: u64,
  edit pixels: [u8],
  width: Length,
  rows: Int,
  left: Int,
  step: Size?,
) -> Bool {
  require 0 < rows <= band_rows, pixels.size == rows * width, -(1 << 40) <= left <= 1 << 40
  proved require cells.size >= tile_cells, is_all_touched(cells, touched)
  claim every at, cell in cells { cell == 0 or (result and at < 3 * band_rows) }
  claim if result { step is not none }
  claim is_swept(pixels, old pixels, old cells, width, rows, left)
    and is_carried(cells, old cells, step)
  claim never panics

  // A glyph that begins past the window would have nothing to take over.
  carried = if step is some(column) and column <= cells.size / band_rows - 3 {
    carried_from(cells[column * band_rows..])
  } else {
    [[i32(0); band_rows]; 3]
  }

  sweep_band(edit cells, touched, edit pixels, width, rows, left)
  has_carry = masks.bitmask_x16(row => carried[1][row] | carried[2][row] != 0) != 0
  if has_carry {
    for column in 0..3 {
      cells[column * band_rows..][..band_rows].copy_from(carried[column])
    }
  }

  prove has_carry or every row in 0..band_rows { carried[1][row] == 0 and carried[2][row] == 0 }
  prove every column in 0..3, row in 0..band_rows {
    cells[column * band_rows + row] == carried[column][row]
  }

  proof carry_goes_on(cells, old cells, step)
  has_carry
}

// The glyphs so far can reach the next one's first two pixels. This returns the three columns that
// begin there, with all that's to their left summed into the first. A closed outline's cells add up
// to zero, so that sum doesn't have to be read.
inline fn carried_from(cells: [i32]) -> [[i32; band_rows]; 3] {
  require cells.size >= 3 * band_rows
  claim every row in 0..band_rows {
    result[1][row] == cells[band_rows + row]
      and result[2][row] == cells[2 * band_rows + row]
      and result[0][row] == 0 -% result[1][row] -% result[2][row]
  }

  own = cells[..3 * band_rows]
  var carried = [[i32(0); band_rows]; 3]
  for row in 0..band_rows {
    (second, third) = (own[band_rows + row], own[2 * band_rows + row])
    (carried[0][row], carried[1][row], carried[2][row]) = (0 -% second -% third, second, third)
  }

  carried
}
