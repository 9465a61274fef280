// Cuts a glyph's edges at the borders between scanlines, once for all its copies on a line. Every
// copy has the same baseline, so they only differ in where the borders between columns fall.
//
// The cuts are exactly those that Band.deposit makes, so keep the arithmetic on floats in the same
// order as it is there.

import masks
import /font/parts { Straight }
import ./band { band_height, band_rows }
import ./flatten { Offset, Points, Position, Sizing, lanes, offset }
import ./grid { subpixel_bits, subpixels }

// The most columns of cells that a slab's bands can have between them.
pub const max_columns = 1024
pub const max_bands = 64

// The bands that are drawn together, from `top` to `bottom`, which are measured from the line's
// top. Their cells are laid end to end, with `columns` for each.
pub data Slab { top: Offset, bottom: Offset, columns: i32 where 0 <= it <= max_columns }

// A span is the piece of an edge that's in one scanline. It's packed into two numbers:
// - Its start is where its left end is, along the bands' cells, times 16, plus its row in its band.
// - Its shape is its height, which is negative if its edge runs up, times 2^14, plus its width.
pub type Start = i32 where -(1 << 29) <= it <= 3 << 29
pub type Shape = i32 where -(subpixels << width_bits) <= it < (subpixels + 1) << width_bits

pub const row_bits = 4
pub const width_bits = 14

// The font's tests check that no line is so shallow that it's any wider within one scanline.
type Width = i32 where 0 <= it < 1 << width_bits

pub type Height = i16 where -subpixels <= it <= subpixels

// The lists are longer than `count`, so that a whole vector can be read or written at any span.
pub data Spans { starts: List<Start> = [], shapes: List<Shape> = [], count: Size = 0 }

// The part of an upright edge that's in one band. It stays in one column, so it needn't be cut.
pub data Upright { heights: [Height; band_rows], x: Position }

inline fn Spans.make_room(edit self) {
  if @count + lanes > @starts.size {
    @starts.grow_by(256, 0)
    @shapes.grow_by(256, 0)
  }
}

// Fills the last vector with spans that have no height. Each has its own row, so that none has to
// wait for another's cell.
pub simd fn Spans.pad(edit self) {
  @make_room()
  for k in 0..lanes { (@starts[@count + k], @shapes[@count + k]) = (i32(k), 0) }
  @count = @count.round_up(lanes)
}

// Where a span is stored, given its left end and its top.
inline fn Slab.start(self, left: i32, y: i32) -> Start {
  // A lane that's outside the slab is dropped later, so any row will do for it.
  row = ((y - @top) >> subpixel_bits).clamp(0, max_bands * band_rows - 1)
  band = row >> row_bits
  ((left + ((band * @columns) << subpixel_bits)) << row_bits) + (row & (band_rows - 1))
}

inline fn shape(width: Width, signed_height: i32) -> Shape { (signed_height << width_bits) + width }

// Cuts the edges between the points from `first` up to `end`, with one edge in each lane.
pub simd fn Spans.add_edges(edit self, points: Points, first: Size, end: Size, slab: Slab) {
  for at in first..end - 1 by lanes {
    xs = points.xs[at..at + lanes + 1]
    ys = points.ys[at..at + lanes + 1]
    count = i32(min(end - 1 - at, lanes))

    var top_x = no_positions, top_y = no_positions, bottom_x = no_positions, bottom_y = no_positions
    var y = no_positions, stop = no_positions, direction = [i32(0); lanes]
    for k in 0..lanes {
      is_edge = (xs[k + 1] & 1 == 0) & (i32(k) < count) & (ys[k] != ys[k + 1])
      (x0, y0) = (xs[k] >> 1, ys[k])
      (x1, y1) = (if is_edge { xs[k + 1] >> 1 } else { x0 }, if is_edge { ys[k + 1] } else { y0 })
      top_x[k] = if y0 < y1 { x0 } else { x1 }
      bottom_x[k] = if y0 < y1 { x1 } else { x0 }
      (top_y[k], bottom_y[k]) = (min(y0, y1), max(y0, y1))
      direction[k] = if y0 < y1 { 0 } else { -1 }
      y[k] = min(max(slab.top, top_y[k]), bottom_y[k])
      stop[k] = min(max(slab.bottom, top_y[k]), bottom_y[k])
    }

    var left = masks.bitmask_x16(k => y[k] < stop[k])
    if left == 0 { continue }

    var slope = [0.0; lanes], x = [i32(0); lanes]
    for k in 0..lanes {
      slope[k] = F64(bottom_x[k] - top_x[k]) / F64(max(bottom_y[k] - top_y[k], 1))
      x[k] = top_x[k] + offset(F64(y[k] - top_y[k]) * slope[k])
    }

    while left != 0 {
      var starts = [Start(0); lanes], shapes = [Shape(0); lanes]
      for k in 0..lanes {
        next_y = min((y[k] | (subpixels - 1)) + 1, stop[k])
        cut = top_x[k] + offset(F64(next_y - top_y[k]) * slope[k])
        next_x = if next_y == bottom_y[k] { bottom_x[k] } else { cut }
        height = next_y - y[k]
        starts[k] = slab.start(min(x[k], next_x), y[k])
        shapes[k] =
          shape(max(x[k], next_x) - min(x[k], next_x), (height ^ direction[k]) - direction[k])
        (x[k], y[k]) = (next_x, next_y)
      }

      @keep(starts, shapes, left)
      left = masks.bitmask_x16(k => y[k] < stop[k])
    }
  }
}

const no_positions = [Position(0); lanes]

// For each mask of eight lanes, the lanes whose bits are set.
const set_lanes: List<[u8; 8]> = List.filled_by(256, lanes_in)

fn lanes_in(mask: Int) -> [u8; 8] {
  var found = [u8(0); 8], count = 0
  for lane in 0..8 {
    if (mask >> lane) & 1 == 1 {
      found[count] = u8(lane)
      count += 1
    }
  }

  found
}

// Adds the spans in the lanes whose bits are set.
inline fn Spans.keep(edit self, starts: [Start; lanes], shapes: [Shape; lanes], mask: u16) {
  @make_room()
  edit to_starts = @starts[@count..@count + lanes]
  edit to_shapes = @shapes[@count..@count + lanes]
  var at = 0
  for half in 0..2 {
    bits = Int(mask >> (8 * half)) & 255
    var half_starts = [Start(0); 8], half_shapes = [Shape(0); 8]
    for k in 0..8 {
      (half_starts[k], half_shapes[k]) = (starts[8 * half + k], shapes[8 * half + k])
    }

    for k in 0..8 { to_starts[at + k] = half_starts[Int(set_lanes[bits][k] & 7)] }
    for k in 0..8 { to_shapes[at + k] = half_shapes[Int(set_lanes[bits][k] & 7)] }
    at += bits.count_ones()
  }

  @count += at
}

// A straight edge, from its top to its bottom.
data Ends {
  top_x: Offset,
  top_y: Position,
  bottom_x: Offset,
  bottom_y: Position,
  direction: i32 where -1 <= it <= 1,
}

inline fn ends_of(line: Straight, sizing: Sizing) -> Ends {
  var steps = [Offset(0); 4]
  for k in 0..4 { steps[k] = offset(sizing.steps(line[k])) }
  (y0, y1) = (sizing.baseline - steps[1], sizing.baseline - steps[3])
  Ends {
    top_x: if y0 < y1 { steps[0] } else { steps[2] },
    top_y: min(y0, y1),
    bottom_x: if y0 < y1 { steps[2] } else { steps[0] },
    bottom_y: max(y0, y1),
    direction: if y0 < y1 { 1 } else { -1 },
  }
}

// Cuts long edges, with one scanline in each lane.
pub simd fn Spans.add_slants(edit self, lines: [Straight], sizing: Sizing, slab: Slab) {
  for line in lines {
    edge = ends_of(line, sizing)
    (top, bottom) = (max(edge.top_y, slab.top), min(edge.bottom_y, slab.bottom))
    if top >= bottom { continue }

    slope = F64(edge.bottom_x - edge.top_x) / F64(edge.bottom_y - edge.top_y)
    for first in Int(top & -subpixels)..Int(bottom) by band_height {
      var starts = [Start(0); lanes], shapes = [Shape(0); lanes]
      for k in 0..lanes {
        row_top = Position(first) + i32(k * subpixels)
        y = min(max(row_top, top), bottom)
        next_y = min(row_top + subpixels, bottom)
        cut = edge.top_x + offset(F64(y - edge.top_y) * slope)
        next_cut = edge.top_x + offset(F64(next_y - edge.top_y) * slope)
        next_x = if next_y == edge.bottom_y { edge.bottom_x } else { next_cut }
        starts[k] = slab.start(min(cut, next_x), y)
        shapes[k] = shape(max(cut, next_x) - min(cut, next_x), (next_y - y) * edge.direction)
      }

      @make_room()
      @starts[@count..@count + lanes].copy_from(starts)
      @shapes[@count..@count + lanes].copy_from(shapes)
      @count += min((bottom - first + subpixels - 1) >> subpixel_bits, lanes)
    }
  }
}

pub simd fn add_uprights(
  edit uprights: List<Upright>,
  lines: [Straight],
  sizing: Sizing,
  slab: Slab,
) {
  for line in lines {
    edge = ends_of(line, sizing)
    (top, bottom) =
      (max(edge.top_y, slab.top) - slab.top, min(edge.bottom_y, slab.bottom) - slab.top)
    if top >= bottom { continue }

    for band in Int(top) / band_height..=Int(bottom - 1) / band_height {
      var heights = [Height(0); band_rows]
      for row in 0..band_rows {
        row_top = Position(band * band_height) + i32(row * subpixels)
        height = (bottom - row_top).clamp(0, subpixels) - (top - row_top).clamp(0, subpixels)
        heights[row] = i16(height * edge.direction)
      }

      uprights.push(Upright { heights, x: i32(edge.top_x + band * slab.columns * subpixels) })
    }
  }
}
