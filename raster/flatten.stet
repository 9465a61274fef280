// Scales and flattens each different glyph of a line once, in vectors.
//
// A curve flattens the same way wherever it is, so positions here are measured from the glyph's
// pen and from the line's top, and fit in 32 bits. The points are exactly those that
// Canvas.add_curve finds, so keep the arithmetic on floats in the same order as it is there.

import ../font/font { GlyphId }
import ../font/parts { Curves, Direction, Straight, curve_lanes }
import ./canvas { flatness }
import ./grid { subpixel_bits, truncated }
import ./vectors { Range, lanes }

// A distance in grid steps that's no more than the size of a glyph.
const max_offset = 1 << 21

pub type Offset = i32 where -max_offset <= it <= max_offset

// A few of those added together.
pub type Position = i32 where -4 * max_offset <= it <= 4 * max_offset

// Drops a fraction. This is the only conversion that becomes a plain vector instruction. A Sizing
// keeps a whole glyph within the range, so it only clamps in lanes that are about to be dropped.
pub inline fn offset(steps: F64) -> Offset { i32(steps.to_int_clamped(-max_offset, max_offset)) }

// That's text of 1,000 pixels.
pub const max_scale = 10_240.0

// `scale` is the number of grid steps in a font unit, and `baseline` is measured from the top.
pub data Sizing { scale: F64 where 0.0 <= it <= max_scale, baseline: Offset }

inline fn Sizing.steps(self, units: F64) -> F64 { (units * @scale + 0.5).floor() }

// One glyph's part of the Outlines. It can deposit in this many `columns`, from its pen's.
pub data Shape { points: Range, uprights: Range, slants: Range, curves: Size, columns: Size }

// `ends` has the x and y of a line's top, and then those of its bottom.
pub data Stroke { ends: [Position; 4], direction: Direction }

// Twice a point's x, plus 1 if it begins a curve.
pub type MarkedX = i32 where -4 * max_offset <= it <= 4 * max_offset + 1

// An edge runs from each point to the next, unless that one begins a curve. There are some spare
// points at the end, so that a whole vector can be read or written at any of the real ones.
pub data Outlines {
  shapes: List<Shape>,
  xs: List<MarkedX>,
  ys: List<Position>,
  strokes: List<Stroke>,
}

// The shapes are in the order of the glyphs.
pub simd fn flatten(glyphs: [GlyphId], sizing: Sizing) -> Outlines {
  // A curve takes about this many steps for each unit of its root, and at most one and a half more.
  pace = (sizing.scale / (4.0 * flatness)).sqrt()
  var most_points = F64(lanes), stroke_count: Size = 0
  for id in glyphs {
    glyph = parts.by_id[id]
    most_points += glyph.root_sum * pace + 2.5 * F64(glyph.curve_count)
    stroke_count += glyph.lines.size
  }

  room = truncated(most_points) + 1
  var xs = List.filled(room, MarkedX(0)), ys = List.filled(room, Position(0)), at: Size = 0
  var shapes = List<Shape>(), strokes = List<Stroke>()
  shapes.reserve_exact(glyphs.size)
  strokes.reserve_exact(stroke_count)
  for id in glyphs {
    glyph = parts.by_id[id]
    (first_point, first_stroke) = (at, strokes.size)
    for curves in glyph.curves {
      planned = plan(curves, sizing, pace)
      for curve in 0..curves.count { at = trace_curve(planned, curve, edit xs, edit ys, at) }
    }

    for line in glyph.lines { strokes.push(place(line, sizing)) }

    // A glyph can begin anywhere in a pixel, and spills into the columns after its last.
    shapes.push(Shape {
      points: Range { start: first_point, end: at },
      uprights: Range { start: first_stroke, end: first_stroke + glyph.upright_count },
      slants: Range { start: first_stroke + glyph.upright_count, end: strokes.size },
      curves: glyph.curve_count,
      columns: (offset(F64(glyph.advance) * sizing.scale) >> subpixel_bits) + 5,
    })
  }

  Outlines { shapes, xs, ys, strokes }
}

inline fn place(line: Straight, sizing: Sizing) -> Stroke {
  var ends = [Position(0); 4]
  for k in 0..4 {
    steps = offset(sizing.steps(line.ends[k]))
    ends[k] = if k % 2 == 0 { steps } else { sizing.baseline - steps }
  }

  Stroke { ends, direction: line.direction }
}

type Floats = [F64; curve_lanes]
type Steps = i32 where 0 <= it <= 1 << 10
type Coordinates = [Reach; curve_lanes]
type Reach = i32 where -2 * max_offset <= it <= 2 * max_offset

// How to trace some curves, with one in each lane.
data Plan {
  pull_x: Floats = [0.0; curve_lanes],
  pull_y: Floats = [0.0; curve_lanes],
  bend_x: Floats = [0.0; curve_lanes],
  bend_y: Floats = [0.0; curve_lanes],
  step: Floats = [0.0; curve_lanes],
  start_x: [Offset; curve_lanes] = [0; curve_lanes],
  start_y: Coordinates = [0; curve_lanes],
  end_x: [Offset; curve_lanes] = [0; curve_lanes],
  end_y: Coordinates = [0; curve_lanes],
  steps: [Steps; curve_lanes] = [0; curve_lanes],
}

inline fn plan(curves: Curves, sizing: Sizing, pace: F64) -> Plan {
  var found = Plan {}
  for k in 0..curve_lanes {
    (x0, y0) = (sizing.steps(curves.starts.x[k]), -sizing.steps(curves.starts.y[k]))
    (x1, y1) = (sizing.steps(curves.controls.x[k]), -sizing.steps(curves.controls.y[k]))
    (x2, y2) = (sizing.steps(curves.ends.x[k]), -sizing.steps(curves.ends.y[k]))
    (bend_x, bend_y) = (x0 - 2.0 * x1 + x2, y0 - 2.0 * y1 + y2)
    steps = steps_for(bend_x * bend_x + bend_y * bend_y, curves.roots[k] * pace)
    (found.start_x[k], found.start_y[k]) = (offset(x0), sizing.baseline + offset(y0))
    (found.end_x[k], found.end_y[k]) = (offset(x2), sizing.baseline + offset(y2))
    (found.pull_x[k], found.pull_y[k]) = (2.0 * (x1 - x0), 2.0 * (y1 - y0))
    (found.bend_x[k], found.bend_y[k]) = (bend_x, bend_y)
    (found.steps[k], found.step[k]) = (i32(steps.to_int_clamped(0, 1 << 10)), 1.0 / steps)
  }

  found
}

// The least n for which a curve's bend is under 4 * flatness * n * n, with no square root to wait
// for. The estimate is from before the curve was rounded to the grid, which changes it by at most
// about a quarter, so one exact test settles it.
inline fn steps_for(bend_squared: F64, estimate: F64) -> F64 {
  near = (estimate + 0.5).floor()
  limit = 4.0 * flatness * near * near
  if bend_squared < limit * limit { near } else { near + 1.0 }
}

// Writes a curve's points, sixteen at a time, and returns where the next curve's go.
inline fn trace_curve(
  plan: Plan,
  curve: Int,
  edit xs: [MarkedX],
  edit ys: [Position],
  at: Size,
) -> Size {
  require 0 <= curve < curve_lanes

  steps = Int(plan.steps[curve])
  edit own_xs = xs[at..][..steps + lanes]
  edit own_ys = ys[at..][..steps + lanes]
  var first: Size = 1
  while first < steps {
    var next_xs = [MarkedX(0); lanes], next_ys = [Position(0); lanes]
    for k in 0..lanes {
      t = (F64(first) + F64(k)) * plan.step[curve]
      next_xs[k] =
        2 * (plan.start_x[curve] + offset(t * (plan.pull_x[curve] + t * plan.bend_x[curve])))
      next_ys[k] = plan.start_y[curve] + offset(t * (plan.pull_y[curve] + t * plan.bend_y[curve]))
    }

    own_xs[first..first + lanes].copy_from(next_xs)
    own_ys[first..first + lanes].copy_from(next_ys)
    first += lanes
  }

  (own_xs[0], own_ys[0]) = (2 * plan.start_x[curve] + 1, plan.start_y[curve])
  (own_xs[steps], own_ys[steps]) = (2 * plan.end_x[curve], plan.end_y[curve])
  at + steps + 1
}
