// A window is the cells of a few bands, over a few glyphs' width, so that they stay in the
// processor's nearest cache. It moves along a slab from left to right.
//
// As in a Band, a cell holds how much more of its pixel is covered than of the pixel to its left.
// Here that area is multiplied by 255, so that a running sum only has to be shifted to give ink.
// Cells are meant to wrap: one can overflow before the edges that cancel it have been deposited.

import masks
import ./band { band_rows }
import ./grid { Length, Origin, subpixel_bits, subpixels }
import ./queue { Inset, Queue, drain, drain_at, enqueue, full_ink }
import ./spans { Spans, Upright, max_columns, tile_bits, tile_width }
import ./sweep { sweep_band, tile_cells }
import ./vectors { lanes }

// The bands' cells are end to end, and each band's are in columns. `touched` has a bit for each
// tile that anything was deposited in.
pub type Window { tiles_across: Size, cells: List<i32>, touched: u64 = 0, queue: Queue = Queue {} }

pub fn Window.new(tiles_across: Size, bands: Size) -> Window {
  require tiles_across * bands * tile_width <= max_columns

  // An entry in the queue always has three columns, even if the last is past the window.
  Window { tiles_across, cells: List.filled(tiles_across * bands * tile_cells + 2 * band_rows, 0) }
}

// A copy of one of the line's shapes, and where the pen is as it begins.
pub data Stamp { shape: u8, x: Origin }

pub spec fn are_in_order(stamps: [Stamp]) -> Bool {
  every j in 0..stamps.size {
    every i in 0..j { stamps[i].x <= stamps[j].x }
  }
}

// Deposits as many of the stamps as fit, when the window's first column is `left`, and returns how
// many that is. The first always fits, if its pen is in that column.
pub simd fn Window.deposit(edit self, stamps: [Stamp], spans: Spans, left: Int) -> Size {
  edit cells = @cells[..]
  var count: Size = 0, queued: Size = 0, touched = @touched
  for stamp in stamps {
    glyph = spans.cuts[stamp.shape]
    inset = stamp.x - left * subpixels
    if (inset >> subpixel_bits) + glyph.columns > @tiles_across * tile_width { break }

    // A wide glyph has fewer tiles to sweep if it begins a window.
    if count > 0 and glyph.columns > 4 * tile_width { break }
    pen = Inset(inset)
    count += 1

    for upright in spans.uprights[glyph.uprights.start..glyph.uprights.end] {
      deposit_upright(edit cells, upright, pen)
    }

    var at = glyph.spans.start
    while at < glyph.spans.end {
      if queued > drain_at {
        drain(@queue, queued, edit cells)
        queued = 0
      }

      (starts, extents) = (spans.starts[at..at + lanes], spans.extents[at..at + lanes])
      queued = enqueue(edit @queue, queued, starts, extents, min(glyph.spans.end - at, lanes), pen)
      at += lanes
    }

    // The glyph's tiles allow for a pen that's anywhere in a tile's first pixel.
    tiles = glyph.tiles << Int(pen >> (subpixel_bits + tile_bits))
    touched |= if (pen >> subpixel_bits) % tile_width == 0 { tiles } else { tiles | (tiles <<% 1) }
  }

  drain(@queue, queued, edit cells)
  @touched = touched
  count
}

inline fn deposit_upright(edit cells: [i32], upright: Upright, pen: Inset) {
  x = upright.x + pen
  beyond = 2 * full_ink * (x & (subpixels - 1))
  inside = 2 * full_ink * subpixels - beyond

  edit own = cells[Int(x >> subpixel_bits) * band_rows..][..2 * band_rows]
  for row in 0..band_rows { own[row] = own[row] +% i32(upright.heights[row]) * inside }
  for row in 0..band_rows {
    own[band_rows + row] = own[band_rows + row] +% i32(upright.heights[row]) * beyond
  }
}

// Writes the window's ink to a slab's `pixels`, in which its first column is `left`. That empties
// it, unless there's a next glyph, whose pen is `step` columns on and begins the next window.
pub simd fn Window.sweep(
  edit self,
  edit pixels: [u8],
  width: Length,
  rows: Size,
  left: Int,
  step: Size?,
) {
  all_touched = replace(edit @touched, 0)
  for band in 0..rows.ceil_div(band_rows) {
    first_tile = band * @tiles_across
    edit cells = @cells[first_tile * tile_cells..]
    carried = if step is some(column) {
      carried_from(cells[column * band_rows..])
    } else {
      [[i32(0); band_rows]; 3]
    }

    count = min(rows - band * band_rows, band_rows)
    touched = (all_touched >> first_tile) & (u64.max_value() >> (64 - @tiles_across))
    edit band_pixels = pixels[band * band_rows * width..][..count * width]
    sweep_band(edit cells, touched, edit band_pixels, width, count, left)

    if masks.bitmask_x16(row => carried[1][row] | carried[2][row] != 0) != 0 {
      for column in 0..3 {
        cells[column * band_rows..][..band_rows].copy_from(carried[column])
      }

      @touched |= u64(1) << first_tile
    }
  }
}

// The glyphs so far can reach the next one's first two pixels. This returns the three columns that
// begin there, with all that's to their left summed into the first. A closed outline's cells add up
// to zero, so that sum doesn't have to be read.
inline fn carried_from(cells: [i32]) -> [[i32; band_rows]; 3] {
  own = cells[..3 * band_rows]
  var carried = [[i32(0); band_rows]; 3]
  for row in 0..band_rows {
    (second, third) = (own[band_rows + row], own[2 * band_rows + row])
    (carried[0][row], carried[1][row], carried[2][row]) = (0 -% second -% third, second, third)
  }

  carried
}
