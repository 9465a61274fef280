// Cuts a glyph's edges at the borders between scanlines, once for all its copies on a line. Every
// copy has the same baseline, so they only differ in where the borders between columns fall.
//
// The cuts are exactly those that Band.deposit makes, so keep the arithmetic on floats in the same
// order as it is there.

import masks
import /font/parts { Direction, Parts, Straight }
import ./band { band_height, band_rows }
import ./flatten { Offset, Points, Position, Sizing, offset }
import ./grid { subpixel_bits, subpixels }
import ./vectors { keep, lanes }

// Cells are swept in square tiles, and a slab has few enough that a u64 has a bit for each.
pub const tile_bits = 4
pub const tile_width = 1 << tile_bits
pub const max_columns = 64 * tile_width
pub const max_bands = 16

// A distance down from the top of a slab, in grid steps.
type Depth = i32 where 0 <= it <= max_bands * band_height

// The bands that are drawn together, whose `top` is measured from the line's. Their cells are laid
// end to end, with `columns` for each.
pub data Slab { top: Offset, height: Depth, columns: i32 where 0 <= it <= max_columns }

inline fn Slab.depth(self, y: Position) -> Depth { min(max(y - @top, 0), @height) }

// A span is the piece of an edge that's in one scanline. It's packed into two numbers:
// - Its start is where its left end is, along the bands' cells, times 16, plus its row in its band.
// - Its shape is its height, which is negative if its edge runs up, times 2^14, plus its width.
pub type Start = i32 where -(1 << 29) <= it <= 1 << 29
pub type Shape = i32 where -(subpixels << width_bits) <= it < (subpixels + 1) << width_bits

pub const row_bits = 4
pub const width_bits = 14
pub const max_width = (1 << width_bits) - 1

pub type Width = i32 where 0 <= it <= max_width
pub type Height = i16 where -subpixels <= it <= subpixels

// The part of an upright edge that's in one band. It stays in one column, so it needn't be cut.
pub data Upright { heights: [Height; band_rows], x: Start }

// The spans of a line's glyphs in one slab. `starts` and `shapes` are longer than `count`, so that
// a whole vector can be written at any span.
pub data Spans {
  starts: List<Start> = [],
  shapes: List<Shape> = [],
  count: Size = 0,
  uprights: List<Upright> = [],
}

pub data Range { start: Size = 0, end: Size = 0 }

// One glyph's part of the Spans, which is a whole number of vectors. `tiles` has a bit for each
// tile that it can touch when its pen is in the first pixel.
pub data Cut {
  spans: Range = Range {},
  uprights: Range = Range {},
  tiles: u64 = 0,
  columns: Size = 0,
}

// A glyph can begin anywhere in a pixel, and spills into the columns after its last.
pub inline fn columns_for(advance: u8, sizing: Sizing) -> Size {
  (Int(max(offset(F64(advance) * sizing.scale), 0)) >> subpixel_bits) + 5
}

pub fn Spans.clear(edit self) {
  @count = 0
  @uprights.clear()
}

// Cuts a glyph, whose curves were flattened to the points in `own`.
pub simd fn Spans.add_glyph(
  edit self,
  glyph: Parts,
  points: Points,
  own: Range,
  sizing: Sizing,
  slab: Slab,
) -> Cut {
  // A curve crosses each scanline at most twice, and a line once.
  rows = Int(slab.height >> subpixel_bits)
  curves = glyph.curves.sum(curves => curves.count)
  needed = @count + 2 * (own.end - own.start) + rows * (2 * curves + glyph.slants.size) + 2 * lanes
  if needed > @starts.size {
    @starts.grow_to(needed + 256, 0)
    @shapes.grow_to(needed + 256, 0)
  }

  (first, first_upright) = (@count, @uprights.size)
  edit starts = @starts[..]
  edit shapes = @shapes[..starts.size]
  var count = cut_edges(edit starts, edit shapes, first, points, own, slab)
  for line in glyph.slants {
    count = cut_slant(edit starts, edit shapes, count, line, sizing, slab)
  }

  // The last vector is filled with spans that have no height. Each has its own row, so that none
  // has to wait for another's cell.
  edit spare_starts = starts[count..count + lanes]
  edit spare_shapes = shapes[count..count + lanes]
  for k in 0..lanes { (spare_starts[k], spare_shapes[k]) = (i32(k), 0) }

  var tiles: u64 = 0
  for line in glyph.uprights { tiles |= cut_upright(edit @uprights, line, sizing, slab) }
  tiles |= tiles_under(@starts[first..count + lanes - 1], @shapes[first..count + lanes - 1])
  @count = count.round_up(lanes)
  Cut {
    spans: Range { start: first, end: count },
    uprights: Range { start: first_upright, end: @uprights.size },
    tiles,
    columns: columns_for(glyph.advance, sizing),
  }
}

// Packs a span's start, given its left end and the depth of its top.
inline fn Slab.start(self, left: i32, depth: i32) -> Start {
  row = depth >> subpixel_bits
  ((left + (((row >> row_bits) * @columns) << subpixel_bits)) << row_bits) + (row & (band_rows - 1))
}

// Only a lane that's outside the slab, and is about to be dropped, can be too wide here.
inline fn shape(x: i32, next_x: i32, height: i32, direction: Direction) -> Shape {
  ((height * direction) << width_bits) + min(max(x - next_x, next_x - x), max_width)
}

// The font's tests look for these, at every size.
const too_wide = "no edge of the font crosses more than 15 pixels of a scanline"

const no_positions = [Position(0); lanes]

// Cuts the edges between some points, with one edge in each lane. Returns the new count.
inline fn cut_edges(
  edit starts: [Start],
  edit shapes: [Shape],
  first: Size,
  points: Points,
  own: Range,
  slab: Slab,
) -> Size {
  var count = first, at = own.start
  while at + 1 < own.end {
    xs = points.xs[at..at + lanes + 1]
    ys = points.ys[at..at + lanes + 1]
    edges = i32(min(own.end - 1 - at, lanes))
    at += lanes

    // `rest` is how much of each edge is still to be cut, down to the depth `stop`.
    var top_x = no_positions, top_y = no_positions, bottom_x = no_positions, bottom_y = no_positions
    var rest = [Depth(0); lanes], stop = [Depth(0); lanes], direction = [Direction(0); lanes]
    for k in 0..lanes {
      (x0, y0, x1, y1) = (xs[k] >> 1, ys[k], xs[k + 1] >> 1, ys[k + 1])
      (top_x[k], bottom_x[k]) = (if y0 < y1 { x0 } else { x1 }, if y0 < y1 { x1 } else { x0 })
      (top_y[k], bottom_y[k]) = (min(y0, y1), max(y0, y1))
      direction[k] = if y0 < y1 { 1 } else { -1 }
      stop[k] = slab.depth(max(y0, y1))
      is_edge = (xs[k + 1] & 1 == 0) & (i32(k) < edges)
      rest[k] = if is_edge { max(stop[k] - slab.depth(min(y0, y1)), 0) } else { 0 }
    }

    var active = masks.bitmask_x16(k => rest[k] > 0)
    if active == 0 { continue }

    var run = [i32(0); lanes], rise = [i32(0); lanes], x = [Reach(0); lanes], slope = [0.0; lanes]
    for k in 0..lanes {
      (run[k], rise[k]) = (bottom_x[k] - top_x[k], max(bottom_y[k] - top_y[k], 1))
      x[k] = top_x[k]
    }

    if masks.bitmask_x16(k => run[k].abs() > max_width) & active != 0 { panic(too_wide) }
    for k in 0..lanes { slope[k] = F64(run[k]) / F64(rise[k]) }

    if masks.bitmask_x16(k => top_y[k] < slab.top) != 0 {
      for k in 0..lanes {
        x[k] = top_x[k] + offset(F64(max(slab.top - top_y[k], 0)) * slope[k])
      }
    }

    while active != 0 {
      var height = [Rise(0); lanes], depth = no_positions, next_x = [Reach(0); lanes]
      for k in 0..lanes {
        depth[k] = stop[k] - rest[k]
        step = min(subpixels - (depth[k] & (subpixels - 1)), rest[k])
        (height[k], rest[k], next_x[k]) = (step, rest[k] - step, bottom_x[k])
      }

      if masks.bitmask_x16(k => slab.top + stop[k] - rest[k] < bottom_y[k]) != 0 {
        for k in 0..lanes {
          y = slab.top + stop[k] - rest[k]
          cut = top_x[k] + offset(F64(y - top_y[k]) * slope[k])
          next_x[k] = if y < bottom_y[k] { cut } else { bottom_x[k] }
        }
      }

      var new_starts = [Start(0); lanes], new_shapes = [Shape(0); lanes]
      for k in 0..lanes {
        new_starts[k] = slab.start(min(x[k], next_x[k]), (stop[k] - rest[k]) - height[k])
        new_shapes[k] = shape(x[k], next_x[k], height[k], direction[k])
        x[k] = next_x[k]
      }

      keep(edit starts[count..count + lanes], new_starts, active)
      keep(edit shapes[count..count + lanes], new_shapes, active)
      count += active.count_ones()
      active = masks.bitmask_x16(k => rest[k] > 0)
    }
  }

  count
}

type Rise = i32 where 0 <= it <= subpixels
type Reach = i32 where -(3 << 22) <= it <= 3 << 22

data Ends { top_x: Offset, top_y: Position, bottom_x: Offset, bottom_y: Position }

inline fn ends_of(line: Straight, sizing: Sizing) -> Ends {
  var steps = [Offset(0); 4]
  for k in 0..4 { steps[k] = offset(sizing.steps(line.ends[k])) }
  Ends {
    top_x: steps[0],
    top_y: sizing.baseline - steps[1],
    bottom_x: steps[2],
    bottom_y: sizing.baseline - steps[3],
  }
}

// Cuts a long edge, with one scanline in each lane. Returns the new count.
inline fn cut_slant(
  edit starts: [Start],
  edit shapes: [Shape],
  first: Size,
  line: Straight,
  sizing: Sizing,
  slab: Slab,
) -> Size {
  edge = ends_of(line, sizing)
  (top, bottom) = (slab.depth(edge.top_y), slab.depth(edge.bottom_y))
  if top >= bottom { return first }

  (run, rise) = (edge.bottom_x - edge.top_x, edge.bottom_y - edge.top_y)
  if run.abs() > max_width and Int(run.abs()) > 15 * Int(rise) { panic(too_wide) }

  slope = F64(run) / F64(rise)
  var count = first, row_top: Depth = top - top % subpixels
  loop {
    edit new_starts = starts[count..count + lanes]
    edit new_shapes = shapes[count..count + lanes]
    var found_starts = [Start(0); lanes], found_shapes = [Shape(0); lanes]
    for k in 0..lanes {
      border = row_top + i32(k * subpixels)
      depth = min(max(border, top), bottom)
      next_depth = min(border + subpixels, bottom)
      x = edge.top_x + offset(F64(slab.top + depth - edge.top_y) * slope)
      cut = edge.top_x + offset(F64(slab.top + next_depth - edge.top_y) * slope)
      next_x = if slab.top + next_depth == edge.bottom_y { edge.bottom_x } else { cut }
      found_starts[k] = slab.start(min(x, next_x), depth)
      found_shapes[k] = shape(x, next_x, next_depth - depth, line.direction)
    }

    new_starts.copy_from(found_starts)
    new_shapes.copy_from(found_shapes)
    if bottom - row_top <= band_height {
      return count + ((bottom - row_top + subpixels - 1) >> subpixel_bits)
    }

    (count, row_top) = (count + lanes, row_top + band_height)
  }
}

// Returns the tiles that it can touch.
inline fn cut_upright(
  edit uprights: List<Upright>,
  line: Straight,
  sizing: Sizing,
  slab: Slab,
) -> u64 {
  edge = ends_of(line, sizing)
  (top, bottom) = (slab.depth(edge.top_y), slab.depth(edge.bottom_y))
  if top >= bottom { return 0 }

  var tiles: u64 = 0
  for band in top / band_height..=(bottom - 1) / band_height {
    var heights = [Height(0); band_rows]
    (upper, lower) = (top - band * band_height, bottom - band * band_height)
    for row in 0..band_rows {
      row_top = i32(row * subpixels)
      height = (lower - row_top).clamp(0, subpixels) - (upper - row_top).clamp(0, subpixels)
      heights[row] = i16(height * line.direction)
    }

    x = edge.top_x + band * slab.columns * subpixels
    uprights.push(Upright { heights, x })
    tiles |= tiles_between(x, x)
  }

  tiles
}

// The tiles that an edge can touch. The pen can add a column, and so can what spills out of the
// last.
inline fn tiles_between(left: i32, right: i32) -> u64 {
  first = (left >> (subpixel_bits + tile_bits)) & 63
  last = ((right + 2 * subpixels) >> (subpixel_bits + tile_bits)) & 63
  (u64(2) <<% Int(last)) -% (u64(1) << Int(first))
}

inline fn tiles_under(starts: [Start], shapes: [Shape]) -> u64 {
  require starts.size == shapes.size

  var tiles = [u64(0); lanes], at: Size = 0
  while at + lanes <= starts.size {
    for k in 0..lanes {
      left = starts[at + k] >> row_bits
      under = tiles_between(left, left + (shapes[at + k] & max_width))
      tiles[k] |= if shapes[at + k] == 0 { 0 } else { under }
    }

    at += lanes
  }

  var all: u64 = 0
  for k in 0..lanes { all |= tiles[k] }
  all
}
