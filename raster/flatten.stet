// Scales and flattens each different glyph of a line once, in vectors.
//
// A curve flattens the same way wherever it is, so positions here are measured from the glyph's
// pen and from the line's top, and fit in 32 bits. The points are exactly those that
// Canvas.add_curve finds, so keep the arithmetic on floats in the same order as it is there.

part proofs/flatten

import ../font/font { GlyphId }
import ../font/parts { Advance, Curves, Direction, Parts, Straight, curve_lanes }
import ./canvas { flatness }
import ./grid { subpixel_bits, subpixels, truncated }
import ./vectors { Range, lanes }

// A distance in grid steps that's no more than the size of a glyph.
const max_offset = 1 << 21

pub type Offset = i32 where -max_offset <= it <= max_offset

// A few of those added together.
pub type Position = i32 where -4 * max_offset <= it <= 4 * max_offset

// Drops a fraction. A conversion that clamps is the only one that becomes a plain vector
// instruction, so callers prove that there's nothing to clamp.
pub inline fn offset(steps: F64) -> Offset {
  proved require steps.abs() <= F64(max_offset)
  claim steps.to_int() == Int(result)

  offset_if(proof_only(true), steps)
}

// The same, for a lane that may be about to be dropped.
pub inline fn offset_if(is_kept: ProofOnly<Bool>, steps: F64) -> Offset {
  proved require if is_kept { steps.abs() <= F64(max_offset) }
  claim if is_kept { steps.to_int() == Int(result) }

  i32(steps.to_int_clamped(-max_offset, max_offset))
}

// That's text of 1,000 pixels.
pub const max_scale = 10_240.0

// `scale` is the number of grid steps in a font unit, and `baseline` is measured from the top.
pub data Sizing { scale: F64 where 0.0 <= it <= max_scale, baseline: Offset }

inline fn Sizing.steps(self, units: F64) -> F64 { (units * @scale + 0.5).floor() }

// How many columns a glyph can deposit in, from its pen's. It can begin anywhere in a pixel, and
// spills into the columns after its last.
pub type Columns = Int where 5 <= it <= 1024

inline fn Sizing.columns(self, advance: Advance) -> Columns {
  claim @steps(F64(advance)) <= F64((result - 3) * subpixels - 2)

  (offset(F64(advance) * @scale) >> subpixel_bits) + 5
}

// Says that a glyph's edge at `x` deposits within the glyph's columns, wherever the pen is.
pub spec fn is_inside(x: Int, columns: Int) -> Bool { 0 <= x < (columns - 3) * subpixels }

// One glyph's part of the Outlines.
pub data Shape {
  points: Range,
  uprights: Range,
  slants: Range,
  curves: Int where 0 <= it <= 1 << 16,
  columns: Columns,
}

// `ends` has the x and y of a line's top, and then those of its bottom.
pub data Stroke { ends: [Position; 4], direction: Direction }

pub spec fn Stroke.is_inside(self, columns: Int) -> Bool {
  is_inside(@ends[0], columns) and is_inside(@ends[2], columns)
}

// Twice a point's x, plus 1 if it begins a curve.
pub type MarkedX = i32 where -4 * max_offset <= it <= 4 * max_offset + 1

// An edge runs from each point to the next, unless that one begins a curve. There are some spare
// points at the end, so that a whole vector can be read or written at any of the real ones.
pub type Outlines {
  pub readonly shapes: List<Shape>,
  pub readonly xs: List<MarkedX>,
  pub readonly ys: List<Position>,
  pub readonly strokes: List<Stroke>,
}
  claim @xs.size == @ys.size and @shapes.size <= 256
  claim every shape in @shapes { shape.has_points(@xs) and shape.has_strokes(@strokes) }

// A shape's points are all there, with the spare ones, and are inside its columns.
pub spec fn Shape.has_points(self, xs: [MarkedX]) -> Bool {
  @points.start <= @points.end
    and @points.end + lanes - 1 <= xs.size
    and every i in @points.start..@points.end { is_inside(xs[i] >> 1, @columns) }
}

pub spec fn Shape.has_strokes(self, strokes: [Stroke]) -> Bool {
  @uprights.start <= @uprights.end
    and @uprights.end == @slants.start
    and @slants.start <= @slants.end <= strokes.size
    and every i in @uprights.start..@slants.end { strokes[i].is_inside(@columns) }
}

// The shapes are in the order of the glyphs.
pub simd fn flatten(glyphs: [GlyphId], sizing: Sizing) -> Outlines {
  proved require glyphs.size <= 256
  claim result.shapes.size == glyphs.size
  claim never panics
  claim terminates

  // A curve takes about this many steps for each unit of its root, and at most one and a half more.
  pace = (sizing.scale / (4.0 * flatness)).sqrt()
  var most_points = F64(lanes), stroke_count: Size = 0
  prove 0.0 <= pace <= 16.0
  for i, id in glyphs {
    invariant F64(lanes) <= most_points <= 2e7 * F64(i + 1) and stroke_count <= i << 16

    glyph = parts.by_id[id]
    most_points += glyph.root_sum * pace + 2.5 * F64(glyph.curve_count)
    stroke_count += glyph.lines.size
  }

  room = truncated(most_points) + 1
  var xs = List.filled(room, MarkedX(0)), ys = List.filled(room, Position(0)), at: Size = 0
  var shapes = List<Shape>(), strokes = List<Stroke>()
  shapes.reserve_exact(glyphs.size)
  strokes.reserve_exact(stroke_count)
  for i, id in glyphs {
    invariant shapes.size == i and xs.size == ys.size and at + lanes - 1 <= xs.size
    invariant every shape in shapes {
      shape.points.end <= at and shape.has_points(xs) and shape.has_strokes(strokes)
    }

    glyph = parts.by_id[id]
    (first_point, first_stroke) = (at, strokes.size)
    at = trace_curves(glyph, sizing, pace, edit xs, edit ys, at)
    place_lines(glyph, sizing, edit strokes)
    shapes.push(Shape {
      points: Range { start: first_point, end: at },
      uprights: Range { start: first_stroke, end: first_stroke + glyph.upright_count },
      slants: Range { start: first_stroke + glyph.upright_count, end: strokes.size },
      curves: glyph.curve_count,
      columns: sizing.columns(glyph.advance),
    })
  }

  Outlines { shapes, xs, ys, strokes }
}

// Writes the points of a glyph's curves from `first` on, and returns where the next glyph's go.
inline fn trace_curves(
  glyph: Parts,
  sizing: Sizing,
  pace: F64,
  edit xs: List<MarkedX>,
  edit ys: List<Position>,
  first: Size,
) -> Size {
  spec columns = sizing.columns(glyph.advance)

  proved require 0.0 <= pace <= 16.0, xs.size == ys.size, first + lanes - 1 <= xs.size
  claim xs.size == ys.size and are_added(xs, old xs, first, result, columns)
  claim never panics

  var at = first
  for curves in glyph.curves {
    planned = plan(curves, sizing, pace, proof_only(glyph.advance))
    for curve in 0..curves.count {
      invariant xs.size == ys.size and are_added(xs, old xs, first, at, columns)

      // The room was only estimated, in floating point.
      needed = at + planned.steps[curve] + lanes
      if needed > xs.size {
        xs.grow_to(needed, 0)
        ys.grow_to(needed, 0)
      }

      at = trace_curve(planned, curve, edit xs, edit ys, at, proof_only(columns))
    }
  }

  at
}

inline fn place_lines(glyph: Parts, sizing: Sizing, edit strokes: List<Stroke>) {
  spec columns = sizing.columns(glyph.advance)

  claim strokes.size == old strokes.size + glyph.lines.size
  claim every i, stroke in strokes {
    if i < old strokes.size { stroke == (old strokes)[i] } else { stroke.is_inside(columns) }
  }

  claim never panics

  for line in glyph.lines {
    invariant every i, stroke in strokes {
      if i < old strokes.size { stroke == (old strokes)[i] } else { stroke.is_inside(columns) }
    }

    proof stays_inside(sizing, line.ends[0], glyph.advance)
    proof stays_inside(sizing, line.ends[2], glyph.advance)
    strokes.push(place(line, sizing))
  }
}

inline fn place(line: Straight, sizing: Sizing) -> Stroke {
  claim result.ends[0] == offset(sizing.steps(line.ends[0]))
  claim result.ends[2] == offset(sizing.steps(line.ends[2]))

  var ends = [Position(0); 4]
  for k in 0..4 {
    steps = offset(sizing.steps(line.ends[k]))
    ends[k] = if k % 2 == 0 { steps } else { sizing.baseline - steps }
  }

  Stroke { ends, direction: line.direction }
}

type Floats = [F64; curve_lanes]
type Steps = i32 where 1 <= it <= 1 << 10
type Coordinates = [Reach; curve_lanes]
type Reach = i32 where -2 * max_offset <= it <= 2 * max_offset

// How to trace some curves, with one in each lane.
data Plan {
  pull_x: Floats = [0.0; curve_lanes],
  pull_y: Floats = [0.0; curve_lanes],
  bend_x: Floats = [0.0; curve_lanes],
  bend_y: Floats = [0.0; curve_lanes],
  step: Floats = [0.0; curve_lanes],
  start_x: [Offset; curve_lanes] = [0; curve_lanes],
  start_y: Coordinates = [0; curve_lanes],
  end_x: [Offset; curve_lanes] = [0; curve_lanes],
  end_y: Coordinates = [0; curve_lanes],
  steps: [Steps; curve_lanes] = [1; curve_lanes],
}

inline fn plan(curves: Curves, sizing: Sizing, pace: F64, advance: ProofOnly<Advance>) -> Plan {
  proved require 0.0 <= pace <= 16.0, curves.are_within(advance)
  claim every k in 0..curve_lanes { result.is_inside(k, sizing.columns(advance)) }
  claim never panics

  var found = Plan {}
  for k in 0..curve_lanes {
    invariant every done in 0..k { found.is_inside(done, sizing.columns(advance)) }

    proof stays_inside(sizing, curves.starts.x[k], advance)
    proof stays_inside(sizing, curves.controls.x[k], advance)
    proof stays_inside(sizing, curves.ends.x[k], advance)
    (x0, y0) = (sizing.steps(curves.starts.x[k]), -sizing.steps(curves.starts.y[k]))
    (x1, y1) = (sizing.steps(curves.controls.x[k]), -sizing.steps(curves.controls.y[k]))
    (x2, y2) = (sizing.steps(curves.ends.x[k]), -sizing.steps(curves.ends.y[k]))
    (bend_x, bend_y) = (x0 - 2.0 * x1 + x2, y0 - 2.0 * y1 + y2)
    steps = steps_for(bend_x * bend_x + bend_y * bend_y, curves.roots[k] * pace)
    (found.start_x[k], found.start_y[k]) = (offset(x0), sizing.baseline + offset(y0))
    (found.end_x[k], found.end_y[k]) = (offset(x2), sizing.baseline + offset(y2))
    (found.pull_x[k], found.pull_y[k]) = (2.0 * (x1 - x0), 2.0 * (y1 - y0))
    (found.bend_x[k], found.bend_y[k]) = (bend_x, bend_y)
    (found.steps[k], found.step[k]) = (whole_steps(steps), 1.0 / steps)
    proof step_is_short(steps)
    proof curve_stays_inside(x0, x1, x2, found.start_x[k], sizing.columns(advance))
    proof curve_stays_near(y0, y1, y2)
    prove found.is_inside(k, sizing.columns(advance))
  }

  found
}

inline fn whole_steps(steps: F64) -> Steps {
  proved require 1.0 <= steps <= 1024.0  // So there's nothing to clamp.

  i32(steps.to_int_clamped(1, 1 << 10))
}

// The least n for which a curve's bend is under 4 * flatness * n * n, with no square root to wait
// for. The estimate is from before the curve was rounded to the grid, which changes it by at most
// about a quarter, so one exact test settles it.
inline fn steps_for(bend_squared: F64, estimate: F64) -> F64 {
  claim if bend_squared >= 0.0 and 0.0 <= estimate <= 1000.0 { 1.0 <= result <= 1024.0 }

  near = (estimate + 0.5).floor()
  limit = 4.0 * flatness * near * near
  if bend_squared < limit * limit { near } else { near + 1.0 }
}

// Writes a curve's points, sixteen at a time, and returns where the next curve's go.
inline fn trace_curve(
  plan: Plan,
  curve: Int,
  edit xs: [MarkedX],
  edit ys: [Position],
  at: Size,
  columns: ProofOnly<Columns>,
) -> Size {
  require 0 <= curve < curve_lanes
  proved require plan.is_inside(curve, columns),
    xs.size == ys.size,
    at + plan.steps[curve] + lanes <= xs.size
  claim are_added(xs, old xs, at, result, columns)
  claim never panics

  steps = Int(plan.steps[curve])
  edit own_xs = xs[at..][..steps + lanes]
  edit own_ys = ys[at..][..steps + lanes]
  var first: Size = 1
  while first < steps {
    invariant first >= 1
    invariant every i in 1..min(first, steps) { is_inside(own_xs[i] >> 1, columns) }

    var next_xs = [MarkedX(0); lanes], next_ys = [Position(0); lanes]
    for k in 0..lanes {
      invariant every j in 0..k {
        if first + j < steps { is_inside(next_xs[j] >> 1, columns) }
      }

      // The lanes from the curve's end on are written over, or left as spare points.
      spec is_kept = first + k < steps
      t = (F64(first) + F64(k)) * plan.step[curve]
      prove if is_kept { 0.0 <= F64(first) + F64(k) <= F64(steps - 1) }
      prove if is_kept { 0.0 <= t <= 1.0 }
      proof if is_kept { point_is_inside(plan, curve, t, columns) }

      right = offset_if(proof_only(is_kept), t * (plan.pull_x[curve] + t * plan.bend_x[curve]))
      down = offset_if(proof_only(is_kept), t * (plan.pull_y[curve] + t * plan.bend_y[curve]))
      (next_xs[k], next_ys[k]) = (2 * (plan.start_x[curve] + right), plan.start_y[curve] + down)
    }

    own_xs[first..first + lanes].copy_from(next_xs)
    own_ys[first..first + lanes].copy_from(next_ys)
    first += lanes
  }

  (own_xs[0], own_ys[0]) = (2 * plan.start_x[curve] + 1, plan.start_y[curve])
  (own_xs[steps], own_ys[steps]) = (2 * plan.end_x[curve], plan.end_y[curve])
  at + steps + 1
}
