// Cuts a glyph's edges at the borders between scanlines, once for all its copies on a line. Every
// copy has the same baseline, so they only differ in where the borders between columns fall.
//
// The cuts are exactly those that Band.deposit makes, so keep the arithmetic on floats in the same
// order as it is there.

part proofs/spans

import masks
import ../font/parts { Direction }
import ./band { band_height, band_rows }
import ./flatten {
  Columns, Offset, Outlines, Position, Shape, Stroke, is_inside, offset, offset_if,
}
import ./grid { cut_is_between, subpixel_bits, subpixels }
import ./vectors { Range, keep, lanes, set_lane }

// Cells are swept in square tiles, and a slab has few enough that a u64 has a bit for each.
pub const tile_bits = 4
pub const tile_width = 1 << tile_bits
pub const max_columns = 64 * tile_width
pub const max_bands = 16

// A distance down from the top of a slab, in grid steps.
type Depth = i32 where 0 <= it <= max_bands * band_height

// The bands that are drawn together, whose `top` is measured from the line's. Their cells are laid
// end to end, with `columns` for each, and `first_tiles` has a bit for the first tile of each.
pub type Slab {
  pub readonly top: Offset,
  pub readonly height: Depth,
  pub readonly columns: i32 where 0 <= it <= max_columns,
  pub readonly first_tiles: u64,
}
  claim @columns % tile_width == 0 and @bands() * @columns <= max_columns
  claim every band in 0..@bands() { has_bit(@first_tiles, band * (@columns / tile_width)) }

pub spec fn Slab.bands(self) -> Int { (@height + band_height - 1) / band_height }

pub fn Slab.new(first_row: Int, rows: Int, tiles_across: Int) -> Slab {
  require 0 <= first_row <= 2048, 0 < rows <= max_bands * band_rows, 0 < tiles_across <= 64
  proved require rows.ceil_div(band_rows) * tiles_across <= 64
  claim result.bands() == rows.ceil_div(band_rows) and result.columns == tiles_across * tile_width
  claim never panics

  var first_tiles: u64 = 0
  for band in 0..rows.ceil_div(band_rows) {
    invariant every done in 0..band { has_bit(first_tiles, done * tiles_across) }

    first_tiles |= u64(1) << (band * tiles_across)
  }

  Slab {
    top: i32(first_row * subpixels),
    height: i32(rows * subpixels),
    columns: i32(tiles_across * tile_width),
    first_tiles,
  }
}

inline fn Slab.depth(self, y: Position) -> Depth { min(max(y - @top, 0), @height) }

// A span is the piece of an edge that's in one scanline. It's packed into two numbers:
// - Its start is where its left end is, along the bands' cells, times 16, plus its row in its band.
// - Its delta is its height, which is negative if its edge runs up, times 2^14, plus its width.
pub type Start = i32 where -(1 << 29) <= it <= 1 << 29
pub type Delta = i32 where -(subpixels << width_bits) <= it < (subpixels + 1) << width_bits

pub const row_bits = 4
pub const width_bits = 14
pub const max_width = (1 << width_bits) - 1

pub type Width = i32 where 0 <= it <= max_width
pub type Height = i16 where -subpixels <= it <= subpixels

// The part of an upright edge that's in one band. It stays in one column, so it needn't be cut.
pub data Upright { heights: [Height; band_rows], x: Start }

// One glyph's part of the Spans. `tiles` has a bit for each tile that it can touch when its pen is
// in the first pixel, and `columns` is its Shape's.
pub data Cut { spans: Range, uprights: Range, tiles: u64, columns: Columns }

// Why a line can't be drawn in spans. With this font, only its size is ever the reason.
pub type Misfit = too_large | too_wide | no_room

// The spans of a line's glyphs in one slab, with a Cut for each glyph. A glyph's spans begin a
// vector, and there's room at the end, so that a whole vector can be written at any span.
pub type Spans {
  pub readonly starts: List<Start> = [],
  pub readonly deltas: List<Delta> = [],
  pub readonly uprights: List<Upright> = [],
  pub readonly cuts: List<Cut> = [],
}
  claim @starts.size == @deltas.size

// Says that a stretch along the bands' cells is inside a glyph's columns in one of the bands.
pub spec fn Slab.holds(self, left: Int, right: Int, glyph_columns: Int) -> Bool {
  opaque

  claim if result {
    0 <= left and right < ((@bands() - 1) * @columns + glyph_columns - 3) * subpixels
  }

  any band in 0..@bands() {
    is_inside(left - band * @columns * subpixels, glyph_columns)
      and is_inside(right - band * @columns * subpixels, glyph_columns)
  }
}

// Says that a mask has each tile that a stretch can touch, with a column for the pen's fraction
// and one for what spills out of the last.
pub spec fn covers(tiles: u64, left: Int, right: Int) -> Bool {
  opaque
  every tile in 0..64 {
    if left < (tile + 1) * 16_384 and tile * 16_384 <= right + 2 * subpixels {
      has_bit(tiles, tile)
    }
  }
}

pub spec fn left_of(start: Start) -> Int { start >> row_bits }
pub spec fn right_of(start: Start, delta: Delta) -> Int { left_of(start) + (delta & max_width) }

pub spec fn Slab.holds_span(self, start: Start, delta: Delta, glyph_columns: Int) -> Bool {
  @holds(left_of(start), right_of(start, delta), glyph_columns)
}

// Says that a glyph's spans are all there, are inside its columns and only touch its tiles, and
// that the rest of their last vector is empty.
pub spec fn Cut.has_spans(self, starts: [Start], deltas: [Delta], slab: Slab) -> Bool {
  @spans.start <= @spans.end
    and @spans.start % lanes == 0
    and padded(@spans.end) <= starts.size
    and starts.size == deltas.size
    and (every i in @spans.start..@spans.end {
      slab.holds_span(starts[i], deltas[i], @columns)
        and (deltas[i] == 0 or covers(@tiles, left_of(starts[i]), right_of(starts[i], deltas[i])))
    })
    and (every i in @spans.end..padded(@spans.end) { deltas[i] == 0 })
}

pub spec fn padded(count: Int) -> Int { (count + lanes - 1) / lanes * lanes }

pub spec fn Cut.has_uprights(self, uprights: [Upright], slab: Slab) -> Bool {
  @uprights.start <= @uprights.end <= uprights.size and every i in @uprights.start..@uprights.end {
    slab.holds(uprights[i].x, uprights[i].x, @columns)
      and covers(@tiles, uprights[i].x, uprights[i].x)
  }
}

pub spec fn Spans.are_in(self, slab: Slab) -> Bool {
  every cut in @cuts {
    cut.columns <= slab.columns
      and cut.has_spans(@starts, @deltas, slab)
      and cut.has_uprights(@uprights, slab)
  }
}

// Reserves what's usually enough for a slab that has `bands` of the line's `all_bands`.
pub fn Spans.new(outlines: Outlines, bands: Int, all_bands: Int) -> Spans {
  require 0 < bands <= max_bands, bands <= all_bands
  claim never panics

  var spans = Spans {}
  expected = 2 * outlines.xs.size * bands / all_bands + 1536
  spans.starts.reserve_exact(expected)
  spans.deltas.reserve_exact(expected)
  spans.uprights.reserve_exact(outlines.strokes.size * min(bands, 3))
  spans.cuts.reserve_exact(outlines.shapes.size)
  spans
}

// Replaces the spans with those of every glyph in another slab.
pub simd fn Spans.cut(edit self, outlines: Outlines, slab: Slab) fails Misfit {
  proved require every shape in outlines.shapes { shape.columns <= slab.columns }
  claim if succeeds { @cuts.size == outlines.shapes.size and @are_in(slab) }
  claim never panics
  claim terminates

  @uprights.clear()
  @cuts.clear()
  var count: Size = 0
  for shape in outlines.shapes {
    invariant count % lanes == 0 and count <= @starts.size
    invariant every cut in @cuts { cut.spans.end <= count and cut.columns <= slab.columns }

    // A curve crosses each scanline at most twice, and a line once.
    crossings = Int(slab.height >> subpixel_bits) * (2 * shape.curves + shape.slants.size())
    needed = count + 2 * shape.points.size() + crossings + 2 * lanes
    if needed > @starts.size {
      @starts.grow_to(needed + 256, 0)
      @deltas.grow_to(needed + 256, 0)
    }

    cut = cut_shape(edit @starts, edit @deltas, edit @uprights, count, outlines, shape, slab)
    @cuts.push(cut)
    count = cut.spans.end.round_up(lanes)
  }
}

// Cuts one glyph, whose spans go from `first` on.
inline fn cut_shape(
  edit starts: [Start],
  edit deltas: [Delta],
  edit uprights: List<Upright>,
  first: Size,
  outlines: Outlines,
  shape: Shape,
  slab: Slab,
) -> Cut fails Misfit {
  require starts.size == deltas.size
  proved require first % lanes == 0, first <= starts.size, shape.columns <= slab.columns
  proved require shape.has_points(outlines.xs), shape.has_strokes(outlines.strokes)
  claim if succeeds {
    result.spans.start == first
      and result.columns == shape.columns
      and result.has_spans(starts, deltas, slab)
      and result.has_uprights(uprights, slab)
      and are_kept(starts, deltas, old starts, old deltas, first)
      and (old uprights).is_prefix_of(uprights)
  }

  claim never panics

  var count = first
  for line in outlines.strokes[shape.slants.start..shape.slants.end] {
    invariant are_kept(starts, deltas, old starts, old deltas, first)
    invariant are_held(starts, deltas, first, count, slab, shape.columns)

    count = cut_slant(edit starts, edit deltas, count, line, slab, proof_only(shape.columns))
  }

  count = cut_edges(edit starts, edit deltas, count, outlines, shape, slab)

  // The last vector is filled with spans that have no height or width.
  check_room(starts, count)
  starts[count..count + lanes].copy_from([Start(0); lanes])
  deltas[count..count + lanes].copy_from([Delta(0); lanes])

  first_upright = uprights.size
  var upright_tiles: u64 = 0
  for line in outlines.strokes[shape.uprights.start..shape.uprights.end] {
    invariant are_covered(uprights, first_upright, upright_tiles, slab, shape.columns)

    tiles = cut_upright(edit uprights, line, slab, proof_only(shape.columns))
    upright_tiles |= tiles
  }

  end = count.round_up(lanes)
  span_tiles = tiles_of(starts[first..end], deltas[first..end], slab, shape.columns)
  proof union_covers(upright_tiles, span_tiles)
  Cut {
    spans: Range { start: first, end: count },
    uprights: Range { start: first_upright, end: uprights.size },
    tiles: upright_tiles | span_tiles,
    columns: shape.columns,
  }
}

// The room for spans is an estimate, which doesn't allow for every way that a curve can be rounded.
inline fn check_room(starts: [Start], count: Size) fails Misfit {
  if count + lanes > starts.size { fail :no_room }
}

// Packs a span's start, given its left end and the depth of its top.
inline fn Slab.start(self, left: i32, depth: i32) -> Start {
  row = depth >> subpixel_bits
  ((left + (((row >> row_bits) * @columns) << subpixel_bits)) << row_bits) + (row & (band_rows - 1))
}

// Only a lane that's about to be dropped can be too wide here.
inline fn delta(
  is_kept: ProofOnly<Bool>,
  x: i32,
  next_x: i32,
  height: i32,
  direction: Direction,
) -> Delta {
  proved require if is_kept { (x - next_x).abs() <= max_width }

  ((height * direction) << width_bits) + min(max(x - next_x, next_x - x), max_width)
}

// A span's height, before its edge's direction gives it a sign.
type UnsignedHeight = i32 where 0 <= it <= subpixels

// A Position plus an Offset.
type Reach = i32 where -(3 << 22) <= it <= 3 << 22

const no_positions = [Position(0); lanes]

// Cuts the edges between a glyph's points, with one edge in each lane. Returns the new count.
inline fn cut_edges(
  edit starts: [Start],
  edit deltas: [Delta],
  first: Size,
  outlines: Outlines,
  shape: Shape,
  slab: Slab,
) -> Size fails Misfit {
  proved require starts.size == deltas.size, first <= starts.size, shape.has_points(outlines.xs)
  claim if succeeds {
    are_kept(starts, deltas, old starts, old deltas, first)
      and are_held(starts, deltas, first, result, slab, shape.columns)
  }

  claim never panics

  own = shape.points
  var count = first, at = own.start
  while at + 1 < own.end {
    invariant own.start <= at
    invariant are_kept(starts, deltas, old starts, old deltas, first)
    invariant are_held(starts, deltas, first, count, slab, shape.columns)

    xs = outlines.xs[at..at + lanes + 1]
    ys = outlines.ys[at..at + lanes + 1]
    edges = i32(min(own.end - 1 - at, lanes))
    at += lanes

    // `rest` is how much of each edge is still to be cut, down to the depth `stop`.
    var top_x = no_positions, top_y = no_positions, bottom_x = no_positions, bottom_y = no_positions
    var rest = [Depth(0); lanes], stop = [Depth(0); lanes], direction = [Direction(0); lanes]
    for k in 0..lanes {
      (x0, y0, x1, y1) = (xs[k] >> 1, ys[k], xs[k + 1] >> 1, ys[k + 1])
      (top_x[k], bottom_x[k]) = (if y0 < y1 { x0 } else { x1 }, if y0 < y1 { x1 } else { x0 })
      (top_y[k], bottom_y[k]) = (min(y0, y1), max(y0, y1))
      direction[k] = if y0 < y1 { 1 } else { -1 }
      stop[k] = slab.depth(max(y0, y1))
      is_edge = (xs[k + 1] & 1 == 0) & (i32(k) < edges)
      rest[k] = if is_edge { max(stop[k] - slab.depth(min(y0, y1)), 0) } else { 0 }
    }

    prove every k in 0..lanes {
      if rest[k] > 0 {
        is_inside(top_x[k], shape.columns)
          and is_inside(bottom_x[k], shape.columns)
          and slab.has_rest(top_y[k], bottom_y[k], stop[k], rest[k])
      }
    }

    var active = masks.bitmask_x16(k => rest[k] > 0)
    if active == 0 { continue }

    var run = [i32(0); lanes], rise = [i32(0); lanes], x = [Reach(0); lanes], slope = [0.0; lanes]
    for k in 0..lanes {
      (run[k], rise[k]) = (bottom_x[k] - top_x[k], max(bottom_y[k] - top_y[k], 1))
      x[k] = top_x[k]
    }

    if masks.bitmask_x16(k => run[k].abs() > max_width) & active != 0 { fail :too_wide }
    prove every k in 0..lanes {
      if rest[k] > 0 { run[k].abs() <= max_width }
    }

    // With its subtractions in it, this loop isn't vectorized.
    for k in 0..lanes { slope[k] = F64(run[k]) / F64(rise[k]) }

    // An edge that begins above the slab is still measured from its own top.
    if masks.bitmask_x16(k => top_y[k] < slab.top) != 0 {
      for k in 0..lanes {
        invariant every j in 0..lanes {
          if rest[j] > 0 { is_between(x[j], top_x[j], bottom_x[j]) }
        }

        fall = max(slab.top - top_y[k], 0)
        proof if rest[k] > 0 { cut_is_between(run[k], rise[k], fall) }
        x[k] = top_x[k] + offset_if(proof_only(rest[k] > 0), F64(fall) * slope[k])
      }
    }

    // Each pass cuts one span from every edge that has any left. Only proofs read `most_left`, but
    // if it's a `spec var`, a user's release can't show that this loop ends.
    spec all_rest = rest
    var most_left = max_bands * band_height
    while active != 0 {
      invariant are_kept(starts, deltas, old starts, old deltas, first)
      invariant are_held(starts, deltas, first, count, slab, shape.columns)
      invariant every k in 0..lanes {
        has_bit(active, k) == (rest[k] > 0) and rest[k] <= min(all_rest[k], max(most_left, 0))
      }

      invariant every k in 0..lanes {
        if rest[k] > 0 {
          slab.has_rest(top_y[k], bottom_y[k], stop[k], rest[k])
            and is_between(x[k], top_x[k], bottom_x[k])
        }
      }

      decreases most_left

      spec (old_rest, old_x) = (rest, x)
      prove has_bit(active, active.trailing_zeros())
      prove most_left > 0
      var height = [UnsignedHeight(0); lanes], depth = no_positions, next_x = [Reach(0); lanes]
      for k in 0..lanes {
        invariant every j in k..lanes { rest[j] == old_rest[j] }
        invariant every j in 0..k {
          rest[j] + height[j] == old_rest[j]
            and (height[j] > 0) == (old_rest[j] > 0)
            and next_x[j] == bottom_x[j]
        }

        depth[k] = stop[k] - rest[k]
        step = min(subpixels - (depth[k] & (subpixels - 1)), rest[k])
        (height[k], rest[k], next_x[k]) = (step, rest[k] - step, bottom_x[k])
      }

      if masks.bitmask_x16(k => slab.top + stop[k] - rest[k] < bottom_y[k]) != 0 {
        for k in 0..lanes {
          invariant every j in 0..lanes {
            if height[j] > 0 { is_between(next_x[j], top_x[j], bottom_x[j]) }
          }

          y = slab.top + stop[k] - rest[k]
          proof if height[k] > 0 { cut_is_between(run[k], rise[k], y - top_y[k]) }
          cut = top_x[k] + offset_if(proof_only(height[k] > 0), F64(y - top_y[k]) * slope[k])
          next_x[k] = if y < bottom_y[k] { cut } else { bottom_x[k] }
        }
      }

      var new_starts = [Start(0); lanes], new_deltas = [Delta(0); lanes]
      for k in 0..lanes {
        invariant every j in 0..lanes {
          x[j] == if j < k { next_x[j] } else { old_x[j] }
        }

        invariant every j in 0..k {
          if height[j] > 0 { slab.holds_span(new_starts[j], new_deltas[j], shape.columns) }
        }

        top = (stop[k] - rest[k]) - height[k]
        proof if height[k] > 0 {
          span_is_held(slab, x[k], next_x[k], top, height[k], direction[k], shape.columns)
        }

        new_starts[k] = slab.start(min(x[k], next_x[k]), top)
        new_deltas[k] = delta(proof_only(height[k] > 0), x[k], next_x[k], height[k], direction[k])
        x[k] = next_x[k]
      }

      check_room(starts, count)
      keep(edit starts[count..count + lanes], new_starts, active)
      keep(edit deltas[count..count + lanes], new_deltas, active)
      prove every i in count..count + active.count_ones() {
        starts[i] == new_starts[set_lane(active, i - count)]
          and deltas[i] == new_deltas[set_lane(active, i - count)]
      }

      count += active.count_ones()
      active = masks.bitmask_x16(k => rest[k] > 0)
      most_left -= 1
    }
  }

  count
}

// Cuts a long edge, with one scanline in each lane. Returns the new count.
inline fn cut_slant(
  edit starts: [Start],
  edit deltas: [Delta],
  first: Size,
  line: Stroke,
  slab: Slab,
  columns: ProofOnly<Columns>,
) -> Size fails Misfit {
  proved require starts.size == deltas.size, first <= starts.size, line.is_inside(columns)
  claim if succeeds {
    are_kept(starts, deltas, old starts, old deltas, first)
      and are_held(starts, deltas, first, result, slab, columns)
  }

  claim never panics

  (top_x, top_y, bottom_x, bottom_y) = (line.ends[0], line.ends[1], line.ends[2], line.ends[3])
  (top, bottom) = (slab.depth(top_y), slab.depth(bottom_y))
  if top >= bottom { return first }

  (run, rise) = (bottom_x - top_x, bottom_y - top_y)
  if run.abs() > max_width and Int(run.abs()) > 15 * Int(rise) { fail :too_wide }

  slope = F64(run) / F64(rise)
  var count = first, row_top: Depth = top - top % subpixels
  loop {
    invariant top - subpixels < row_top < bottom
    invariant are_kept(starts, deltas, old starts, old deltas, first)
    invariant are_held(starts, deltas, first, count, slab, columns)
    decreases bottom - row_top

    check_room(starts, count)
    var found_starts = [Start(0); lanes], found_deltas = [Delta(0); lanes]
    for k in 0..lanes {
      invariant every j in 0..k {
        if row_top + j * subpixels < bottom {
          slab.holds_span(found_starts[j], found_deltas[j], columns)
        }
      }

      border = row_top + i32(k * subpixels)
      depth = min(max(border, top), bottom)
      next_depth = min(border + subpixels, bottom)
      (fall, next_fall) = (slab.top + depth - top_y, slab.top + next_depth - top_y)
      proof cut_is_between(run, rise, fall)
      proof cut_is_between(run, rise, next_fall)
      proof cuts_are_close(run, rise, fall, next_fall)

      x = top_x + offset(F64(fall) * slope)
      cut = top_x + offset(F64(next_fall) * slope)
      next_x = if slab.top + next_depth == bottom_y { bottom_x } else { cut }
      proof if border < bottom {
        span_is_held(slab, x, next_x, depth, next_depth - depth, line.direction, columns)
      }

      found_starts[k] = slab.start(min(x, next_x), depth)
      found_deltas[k] = delta(proof_only(true), x, next_x, next_depth - depth, line.direction)
    }

    starts[count..count + lanes].copy_from(found_starts)
    deltas[count..count + lanes].copy_from(found_deltas)
    if bottom - row_top <= band_height {
      return count + ((bottom - row_top + subpixels - 1) >> subpixel_bits)
    }

    (count, row_top) = (count + lanes, row_top + band_height)
  }
}

// Returns the tiles that it can touch.
inline fn cut_upright(
  edit uprights: List<Upright>,
  line: Stroke,
  slab: Slab,
  columns: ProofOnly<Columns>,
) -> u64 {
  proved require line.is_inside(columns), columns <= slab.columns
  claim (old uprights).is_prefix_of(uprights)
  claim are_covered(uprights, old uprights.size, result, slab, columns)
  claim never panics

  (top_x, top_y, bottom_y) = (line.ends[0], line.ends[1], line.ends[3])
  (top, bottom) = (slab.depth(top_y), slab.depth(bottom_y))
  if top >= bottom { return 0 }

  var tiles: u64 = 0
  for band in top / band_height..=(bottom - 1) / band_height {
    var heights = [Height(0); band_rows]
    upper = i16((top - band * band_height).clamp(0, band_height))
    lower = i16((bottom - band * band_height).clamp(0, band_height))
    for row in 0..band_rows {
      row_top = i16(row * subpixels)
      height = (lower - row_top).clamp(0, subpixels) - (upper - row_top).clamp(0, subpixels)
      heights[row] = height * i16(line.direction)
    }

    x = top_x + band * slab.columns * subpixels
    proof band_holds(slab, band, top_x, top_x, columns)
    proof union_covers(tiles, tiles_between(x, x))
    uprights.push(Upright { heights, x })
    tiles |= tiles_between(x, x)
  }

  tiles
}

// The tiles that an edge can touch. The pen can add a column, and so can what spills out of the
// last. The window has room for those, so the masks only tell the compiler a shift's range.
inline fn tiles_between(left: i32, right: i32) -> u64 {
  claim if 0 <= left <= right < (max_columns - 2) * subpixels { covers(result, left, right) }

  first = (left >> (subpixel_bits + tile_bits)) & 63
  last = ((right + 2 * subpixels) >> (subpixel_bits + tile_bits)) & 63
  (u64(2) <<% Int(last)) -% (u64(1) << Int(first))
}

// The tiles that a glyph's spans can touch, given whole vectors of them.
inline fn tiles_of(starts: [Start], deltas: [Delta], slab: Slab, columns: Columns) -> u64 {
  require starts.size == deltas.size
  proved require starts.size % lanes == 0, columns <= slab.columns
  proved require every i, start in starts {
    deltas[i] == 0 or slab.holds_span(start, deltas[i], columns)
  }

  claim every i, start in starts {
    deltas[i] == 0 or covers(result, left_of(start), right_of(start, deltas[i]))
  }

  claim never panics

  if columns > 2 * tile_width { return tiles_under(starts, deltas) }

  // It isn't worth finding which of a narrow glyph's few tiles are empty.
  tiles = slab.first_tiles | if columns > tile_width { slab.first_tiles <<% 1 } else { 0 }
  proof first_tiles_cover(slab, columns, tiles)
  tiles
}

inline fn tiles_under(starts: [Start], deltas: [Delta]) -> u64 {
  require starts.size == deltas.size
  proved require starts.size % lanes == 0
  claim every i, start in starts { is_marked(result, start, deltas[i]) }
  claim never panics

  var tiles = [u64(0); lanes], at: Size = 0
  while at + lanes <= starts.size {
    invariant at % lanes == 0 and at <= starts.size

    for k in 0..lanes {
      invariant every i in 0..at + k { is_marked(tiles[i % lanes], starts[i], deltas[i]) }

      left = starts[at + k] >> row_bits
      under = tiles_between(left, left + (deltas[at + k] & max_width))
      proof union_covers(tiles[k], if deltas[at + k] == 0 { 0 } else { under })
      tiles[k] |= if deltas[at + k] == 0 { 0 } else { under }
    }

    at += lanes
  }

  var all: u64 = 0
  for k in 0..lanes {
    invariant every i, start in starts {
      if i % lanes < k { is_marked(all, start, deltas[i]) }
    }

    all |= tiles[k]
  }

  all
}
