// Cuts a glyph's edges at the borders between scanlines, once for all its copies on a line. Every
// copy has the same baseline, so they only differ in where the borders between columns fall.
//
// The cuts are exactly those that Band.deposit makes, so keep the arithmetic on floats in the same
// order as it is there.

import masks
import ../font/parts { Direction }
import ./band { band_height, band_rows }
import ./flatten { Offset, Outlines, Position, Shape, Stroke, offset_if }
import ./grid { subpixel_bits, subpixels }
import ./vectors { Range, keep, lanes }

// Cells are swept in square tiles, and a slab has few enough that a u64 has a bit for each.
pub const tile_bits = 4
pub const tile_width = 1 << tile_bits
pub const max_columns = 64 * tile_width
pub const max_bands = 16

// A distance down from the top of a slab, in grid steps.
type Depth = i32 where 0 <= it <= max_bands * band_height

// The bands that are drawn together, whose `top` is measured from the line's. Their cells are laid
// end to end, with `columns` for each, and `first_tiles` has a bit for the first tile of each.
pub type Slab {
  top: Offset,
  height: Depth,
  columns: i32 where 0 <= it <= max_columns,
  first_tiles: u64,
}

pub fn Slab.new(first_row: Int, rows: Int, tiles_across: Int) -> Slab {
  var first_tiles: u64 = 0
  for band in 0..rows.ceil_div(band_rows) { first_tiles |= u64(1) << (band * tiles_across) }

  Slab {
    top: i32(first_row * subpixels),
    height: i32(rows * subpixels),
    columns: i32(tiles_across * tile_width),
    first_tiles,
  }
}

inline fn Slab.depth(self, y: Position) -> Depth { min(max(y - @top, 0), @height) }

// A span is the piece of an edge that's in one scanline. It's packed into two numbers:
// - Its start is where its left end is, along the bands' cells, times 16, plus its row in its band.
// - Its extent is its height, which is negative if its edge runs up, times 2^14, plus its width.
pub type Start = i32 where -(1 << 29) <= it <= 1 << 29
pub type Extent = i32 where -(subpixels << width_bits) <= it < (subpixels + 1) << width_bits

pub const row_bits = 4
pub const width_bits = 14
pub const max_width = (1 << width_bits) - 1

pub type Width = i32 where 0 <= it <= max_width
pub type Height = i16 where -subpixels <= it <= subpixels

// The part of an upright edge that's in one band. It stays in one column, so it needn't be cut.
pub data Upright { heights: [Height; band_rows], x: Start }

// One glyph's part of the Spans. `tiles` has a bit for each tile that it can touch when its pen is
// in the first pixel, and `columns` is its Shape's.
pub data Cut { spans: Range, uprights: Range, tiles: u64, columns: Size }

// The spans of a line's glyphs in one slab, with a Cut for each glyph. A glyph's spans begin a
// vector, and there's room at the end, so that a whole vector can be written at any span.
pub type Spans {
  pub readonly starts: List<Start> = [],
  pub readonly extents: List<Extent> = [],
  pub readonly uprights: List<Upright> = [],
  pub readonly cuts: List<Cut> = [],
}

// Reserves what's usually enough for a slab that has `bands` of the line's `all_bands`.
pub fn Spans.new(outlines: Outlines, bands: Int, all_bands: Int) -> Spans {
  var spans = Spans {}
  expected = 2 * outlines.xs.size * bands / all_bands + 1536
  spans.starts.reserve_exact(expected)
  spans.extents.reserve_exact(expected)
  spans.uprights.reserve_exact(outlines.strokes.size * min(bands, 3))
  spans.cuts.reserve_exact(outlines.shapes.size)
  spans
}

// Replaces the spans with those of every glyph in another slab.
pub simd fn Spans.cut(edit self, outlines: Outlines, slab: Slab) {
  @uprights.clear()
  @cuts.clear()
  var count: Size = 0
  for shape in outlines.shapes {
    // A curve crosses each scanline at most twice, and a line once.
    crossings = Int(slab.height >> subpixel_bits) * (2 * shape.curves + shape.slants.size())
    needed = count + 2 * shape.points.size() + crossings + 2 * lanes
    if needed > @starts.size {
      @starts.grow_to(needed + 256, 0)
      @extents.grow_to(needed + 256, 0)
    }

    (first, first_upright) = (count, @uprights.size)
    edit starts = @starts[..]
    edit extents = @extents[..starts.size]
    for line in outlines.strokes[shape.slants.start..shape.slants.end] {
      count = cut_slant(edit starts, edit extents, count, line, slab)
    }

    count = cut_edges(edit starts, edit extents, count, outlines, shape.points, slab)

    // The last vector is filled with spans that have no height or width.
    starts[count..count + lanes].copy_from([Start(0); lanes])
    extents[count..count + lanes].copy_from([Extent(0); lanes])

    var tiles: u64 = 0
    for line in outlines.strokes[shape.uprights.start..shape.uprights.end] {
      tiles |= cut_upright(edit @uprights, line, slab)
    }

    // It isn't worth finding which of a narrow glyph's few tiles are empty.
    padded = count.round_up(lanes)
    tiles |= if shape.columns <= 2 * tile_width {
      slab.first_tiles * (if shape.columns <= tile_width { 1 } else { 3 })
    } else {
      tiles_under(@starts[first..padded], @extents[first..padded])
    }

    @cuts.push(Cut {
      spans: Range { start: first, end: count },
      uprights: Range { start: first_upright, end: @uprights.size },
      tiles,
      columns: shape.columns,
    })

    count = padded
  }
}

// Packs a span's start, given its left end and the depth of its top.
inline fn Slab.start(self, left: i32, depth: i32) -> Start {
  row = depth >> subpixel_bits
  ((left + (((row >> row_bits) * @columns) << subpixel_bits)) << row_bits) + (row & (band_rows - 1))
}

// Only a lane that's outside the slab, and is about to be dropped, can be too wide here.
inline fn extent(x: i32, next_x: i32, height: i32, direction: Direction) -> Extent {
  ((height * direction) << width_bits) + min(max(x - next_x, next_x - x), max_width)
}

// This could only happen after a change to the font, and spans.tests looks for it.
const too_wide = "no edge of the font crosses more than 15 pixels of a scanline"

type Rise = i32 where 0 <= it <= subpixels

// A Position plus an Offset.
type Reach = i32 where -(3 << 22) <= it <= 3 << 22

const no_positions = [Position(0); lanes]

// Cuts the edges between some points, with one edge in each lane. Returns the new count.
inline fn cut_edges(
  edit starts: [Start],
  edit extents: [Extent],
  first: Size,
  outlines: Outlines,
  own: Range,
  slab: Slab,
) -> Size {
  var count = first, at = own.start
  while at + 1 < own.end {
    xs = outlines.xs[at..at + lanes + 1]
    ys = outlines.ys[at..at + lanes + 1]
    edges = i32(min(own.end - 1 - at, lanes))
    at += lanes

    // `rest` is how much of each edge is still to be cut, down to the depth `stop`.
    var top_x = no_positions, top_y = no_positions, bottom_x = no_positions, bottom_y = no_positions
    var rest = [Depth(0); lanes], stop = [Depth(0); lanes], direction = [Direction(0); lanes]
    for k in 0..lanes {
      (x0, y0, x1, y1) = (xs[k] >> 1, ys[k], xs[k + 1] >> 1, ys[k + 1])
      (top_x[k], bottom_x[k]) = (if y0 < y1 { x0 } else { x1 }, if y0 < y1 { x1 } else { x0 })
      (top_y[k], bottom_y[k]) = (min(y0, y1), max(y0, y1))
      direction[k] = if y0 < y1 { 1 } else { -1 }
      stop[k] = slab.depth(max(y0, y1))
      is_edge = (xs[k + 1] & 1 == 0) & (i32(k) < edges)
      rest[k] = if is_edge { max(stop[k] - slab.depth(min(y0, y1)), 0) } else { 0 }
    }

    var active = masks.bitmask_x16(k => rest[k] > 0)
    if active == 0 { continue }

    var run = [i32(0); lanes], rise = [i32(0); lanes], x = [Reach(0); lanes], slope = [0.0; lanes]
    for k in 0..lanes {
      (run[k], rise[k]) = (bottom_x[k] - top_x[k], max(bottom_y[k] - top_y[k], 1))
      x[k] = top_x[k]
    }

    if masks.bitmask_x16(k => run[k].abs() > max_width) & active != 0 { panic(too_wide) }

    // With its subtractions in it, this loop isn't vectorized.
    for k in 0..lanes { slope[k] = F64(run[k]) / F64(rise[k]) }

    // An edge that begins above the slab is still measured from its own top.
    if masks.bitmask_x16(k => top_y[k] < slab.top) != 0 {
      for k in 0..lanes {
        x[k] = top_x[k] + offset_if(proof_only(false), F64(max(slab.top - top_y[k], 0)) * slope[k])
      }
    }

    // Each pass cuts one span from every edge that has any left.
    while active != 0 {
      var height = [Rise(0); lanes], depth = no_positions, next_x = [Reach(0); lanes]
      for k in 0..lanes {
        depth[k] = stop[k] - rest[k]
        step = min(subpixels - (depth[k] & (subpixels - 1)), rest[k])
        (height[k], rest[k], next_x[k]) = (step, rest[k] - step, bottom_x[k])
      }

      if masks.bitmask_x16(k => slab.top + stop[k] - rest[k] < bottom_y[k]) != 0 {
        for k in 0..lanes {
          y = slab.top + stop[k] - rest[k]
          cut = top_x[k] + offset_if(proof_only(false), F64(y - top_y[k]) * slope[k])
          next_x[k] = if y < bottom_y[k] { cut } else { bottom_x[k] }
        }
      }

      var new_starts = [Start(0); lanes], new_extents = [Extent(0); lanes]
      for k in 0..lanes {
        new_starts[k] = slab.start(min(x[k], next_x[k]), (stop[k] - rest[k]) - height[k])
        new_extents[k] = extent(x[k], next_x[k], height[k], direction[k])
        x[k] = next_x[k]
      }

      keep(edit starts[count..count + lanes], new_starts, active)
      keep(edit extents[count..count + lanes], new_extents, active)
      count += active.count_ones()
      active = masks.bitmask_x16(k => rest[k] > 0)
    }
  }

  count
}

// Cuts a long edge, with one scanline in each lane. Returns the new count.
inline fn cut_slant(
  edit starts: [Start],
  edit extents: [Extent],
  first: Size,
  line: Stroke,
  slab: Slab,
) -> Size {
  (top_x, top_y, bottom_x, bottom_y) = (line.ends[0], line.ends[1], line.ends[2], line.ends[3])
  (top, bottom) = (slab.depth(top_y), slab.depth(bottom_y))
  if top >= bottom { return first }

  (run, rise) = (bottom_x - top_x, bottom_y - top_y)
  if run.abs() > max_width and Int(run.abs()) > 15 * Int(rise) { panic(too_wide) }

  slope = F64(run) / F64(rise)
  var count = first, row_top: Depth = top - top % subpixels
  loop {
    edit new_starts = starts[count..count + lanes]
    edit new_extents = extents[count..count + lanes]
    var found_starts = [Start(0); lanes], found_extents = [Extent(0); lanes]
    for k in 0..lanes {
      border = row_top + i32(k * subpixels)
      depth = min(max(border, top), bottom)
      next_depth = min(border + subpixels, bottom)
      x = top_x + offset_if(proof_only(false), F64(slab.top + depth - top_y) * slope)
      cut = top_x + offset_if(proof_only(false), F64(slab.top + next_depth - top_y) * slope)
      next_x = if slab.top + next_depth == bottom_y { bottom_x } else { cut }
      found_starts[k] = slab.start(min(x, next_x), depth)
      found_extents[k] = extent(x, next_x, next_depth - depth, line.direction)
    }

    new_starts.copy_from(found_starts)
    new_extents.copy_from(found_extents)
    if bottom - row_top <= band_height {
      return count + ((bottom - row_top + subpixels - 1) >> subpixel_bits)
    }

    (count, row_top) = (count + lanes, row_top + band_height)
  }
}

// Returns the tiles that it can touch.
inline fn cut_upright(edit uprights: List<Upright>, line: Stroke, slab: Slab) -> u64 {
  (top_x, top_y, bottom_y) = (line.ends[0], line.ends[1], line.ends[3])
  (top, bottom) = (slab.depth(top_y), slab.depth(bottom_y))
  if top >= bottom { return 0 }

  var tiles: u64 = 0
  for band in top / band_height..=(bottom - 1) / band_height {
    var heights = [Height(0); band_rows]
    upper = i16((top - band * band_height).clamp(0, band_height))
    lower = i16((bottom - band * band_height).clamp(0, band_height))
    for row in 0..band_rows {
      row_top = i16(row * subpixels)
      height = (lower - row_top).clamp(0, subpixels) - (upper - row_top).clamp(0, subpixels)
      heights[row] = height * i16(line.direction)
    }

    x = top_x + band * slab.columns * subpixels
    uprights.push(Upright { heights, x })
    tiles |= tiles_between(x, x)
  }

  tiles
}

// The tiles that an edge can touch. The pen can add a column, and so can what spills out of the
// last. The window has room for those, so the masks only tell the compiler a shift's range.
inline fn tiles_between(left: i32, right: i32) -> u64 {
  first = (left >> (subpixel_bits + tile_bits)) & 63
  last = ((right + 2 * subpixels) >> (subpixel_bits + tile_bits)) & 63
  (u64(2) <<% Int(last)) -% (u64(1) << Int(first))
}

// The tiles that some whole vectors of spans can touch.
inline fn tiles_under(starts: [Start], extents: [Extent]) -> u64 {
  require starts.size == extents.size

  var tiles = [u64(0); lanes], at: Size = 0
  while at + lanes <= starts.size {
    for k in 0..lanes {
      left = starts[at + k] >> row_bits
      under = tiles_between(left, left + (extents[at + k] & max_width))
      tiles[k] |= if extents[at + k] == 0 { 0 } else { under }
    }

    at += lanes
  }

  var all: u64 = 0
  for k in 0..lanes { all |= tiles[k] }
  all
}
