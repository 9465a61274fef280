// Flattens a glyph's curves once for a whole line of text, sixteen points at a time.
//
// A curve flattens the same way wherever it is, so positions here are measured from the glyph's
// pen and from the line's top, and fit in 32 bits. The points are exactly those that
// Canvas.add_curve finds, so keep the arithmetic on floats in the same order as it is there.

import /font/parts { Curves, curve_lanes }
import ./canvas { flatness }
import ./vectors { lanes }

// A distance in grid steps that's no more than the size of a glyph.
const max_offset = 1 << 21

pub type Offset = i32 where -max_offset <= it <= max_offset

// A few of those added together.
pub type Position = i32 where -4 * max_offset <= it <= 4 * max_offset

// Drops a fraction. This is the only conversion that becomes a vector instruction, and it never has
// to clamp, since a Sizing keeps a whole glyph within the range.
pub inline fn offset(steps: F64) -> Offset { i32(steps.to_int_clamped(-max_offset, max_offset)) }

// That's text of 1,000 pixels.
pub const max_scale = 10_240.0

// `scale` is the number of grid steps in a font unit, and `baseline` is measured from the top.
pub data Sizing { scale: F64 where 0.0 <= it <= max_scale, baseline: Offset }

pub inline fn Sizing.steps(self, units: F64) -> F64 { (units * @scale + 0.5).floor() }

// An edge runs from each point to the next, unless that one begins a curve. The lists are longer
// than `count`, so that a whole vector can be read or written at any point.
pub data Points { xs: List<MarkedX> = [], ys: List<Position> = [], count: Size = 0 }

// Twice a point's x, plus 1 if it begins a curve.
pub type MarkedX = i32 where -4 * max_offset <= it <= 4 * max_offset + 1

const no_offsets = [Offset(0); curve_lanes]
const no_floats = [0.0; curve_lanes]

pub simd fn Points.add_curves(edit self, curves: Curves, sizing: Sizing) {
  var start_x = no_offsets, start_y = no_offsets, end_x = no_offsets, end_y = no_offsets
  var pull_x = no_floats, pull_y = no_floats, bend_x = no_floats, bend_y = no_floats
  var counts = no_offsets, step = no_floats
  for k in 0..curve_lanes {
    (x0, y0) = (sizing.steps(curves.starts.x[k]), -sizing.steps(curves.starts.y[k]))
    (x1, y1) = (sizing.steps(curves.controls.x[k]), -sizing.steps(curves.controls.y[k]))
    (x2, y2) = (sizing.steps(curves.ends.x[k]), -sizing.steps(curves.ends.y[k]))
    (start_x[k], start_y[k], end_x[k], end_y[k]) = (offset(x0), offset(y0), offset(x2), offset(y2))
    (pull_x[k], pull_y[k]) = (2.0 * (x1 - x0), 2.0 * (y1 - y0))
    (bend_x[k], bend_y[k]) = (x0 - 2.0 * x1 + x2, y0 - 2.0 * y1 + y2)

    bend = (bend_x[k] * bend_x[k] + bend_y[k] * bend_y[k]).sqrt()
    steps = (bend / (4.0 * flatness)).sqrt().floor() + 1.0
    (counts[k], step[k]) = (offset(steps), 1.0 / steps)
  }

  var needed = @count + curve_lanes + lanes
  for count in counts { needed += count }
  if needed > @xs.size {
    @xs.grow_to(needed + 256, 0)
    @ys.grow_to(needed + 256, 0)
  }

  var at = @count
  for curve in 0..curves.count {
    steps = Int(counts[curve])
    for first in 0..steps by lanes {
      var xs = [MarkedX(0); lanes], ys = [Position(0); lanes]
      for k in 0..lanes {
        t = (F64(first) + F64(k + 1)) * step[curve]
        xs[k] = 2 * (start_x[curve] + offset(t * (pull_x[curve] + t * bend_x[curve])))
        ys[k] = sizing.baseline + start_y[curve] + offset(t * (pull_y[curve] + t * bend_y[curve]))
      }

      @xs[at + first + 1..][..lanes].copy_from(xs)
      @ys[at + first + 1..][..lanes].copy_from(ys)
    }

    (@xs[at], @ys[at]) = (2 * start_x[curve] + 1, sizing.baseline + start_y[curve])
    (@xs[at + steps], @ys[at + steps]) = (2 * end_x[curve], sizing.baseline + end_y[curve])
    at += steps + 1
  }

  @count = at
}
