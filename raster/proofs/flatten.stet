// Why a glyph's points are inside its columns, and none of them is clamped.

part of flatten

// Says that some points inside a glyph's columns were added, and those before them were left alone.
spec fn are_added(xs: [MarkedX], before: [MarkedX], first: Int, end: Int, columns: Int) -> Bool {
  0 <= first <= end
    and first <= before.size <= xs.size
    and end + lanes - 1 <= xs.size
    and (every i in 0..first { xs[i] == before[i] })
    and (every i in first..end { is_inside(xs[i] >> 1, columns) })
}

// Says that a lane's curve is inside a glyph's columns, and that its steps don't go past its end.
spec fn Plan.is_inside(self, k: Int, columns: Int) -> Bool {
  0 <= k < curve_lanes
    and is_inside(@start_x[k], columns)
    and is_inside(@end_x[k], columns)
    and moves_within(
      @pull_x[k],
      @bend_x[k],
      -@start_x[k],
      (columns - 3) * subpixels - 1 - @start_x[k],
    )
    and moves_within(@pull_y[k], @bend_y[k], -max_offset, max_offset)
    and 0.0 <= @step[k] <= 1.0
    and F64(@steps[k] - 1) * @step[k] <= 1.0
}

// Says that along one axis, all of a curve is from `low` to `high` steps from its start.
spec fn moves_within(pull: F64, bend: F64, low: Int, high: Int) -> Bool {
  opaque
  every t: F64 {
    if 0.0 <= t <= 1.0 { is_within(t * (pull + t * bend), low, high) }
  }
}

spec fn is_within(steps: F64, low: Int, high: Int) -> Bool {
  steps.abs() <= F64(max_offset) and steps.to_int() is some(whole) and low <= whole <= high
}

// A point of a glyph that's within its advance is inside its columns, at any size.
proof fn stays_inside(sizing: Sizing, x: F64, advance: Advance) {
  require 0.0 <= x <= F64(advance)
  claim 0.0 <= sizing.steps(x) <= F64((sizing.columns(advance) - 3) * subpixels - 2)
  claim sizing.steps(x).to_int() is some(whole)
    and F64(whole) == sizing.steps(x)
    and is_inside(whole, sizing.columns(advance))

  prove sizing.steps(x) <= sizing.steps(F64(advance))

  floor_is_whole(x * sizing.scale + 0.5)
}

proof fn floor_is_whole(number: F64) {
  require 0.0 <= number <= 2e6
  claim number.floor().to_int() is some(whole) and F64(whole) == number.floor()
}

proof fn step_is_short(steps: F64) {
  require 1.0 <= steps <= 1024.0
  claim 0.0 <= 1.0 / steps <= 1.0
  claim F64(steps.to_int_clamped(1, 1024) - 1) * (1.0 / steps) <= 1.0
}

// A curve is never outside the range of its three points by more than a rounding error.
proof fn stays_in_hull(x0: F64, x1: F64, x2: F64, t: F64, end: F64) {
  require 0.0 <= x0 <= end, 0.0 <= x1 <= end, 0.0 <= x2 <= end, 0.0 <= end <= 2e6, 0.0 <= t <= 1.0
  claim -0.01 <= x0 + t * (2.0 * (x1 - x0) + t * (x0 - 2.0 * x1 + x2)) <= end + 0.01
}

proof fn curve_stays_inside(x0: F64, x1: F64, x2: F64, start: Int, columns: Columns) {
  spec last = (columns - 3) * subpixels - 1
  spec pull = 2.0 * (x1 - x0)
  spec bend = x0 - 2.0 * x1 + x2

  require 0 <= start <= last, F64(start) == x0, 0.0 <= x1 <= F64(last), 0.0 <= x2 <= F64(last)

  claim moves_within(pull, bend, -start, last - start)

  prove every t: F64 {
    if 0.0 <= t <= 1.0 { is_within(t * (pull + t * bend), -start, last - start) }
  } by {
    if 0.0 <= t <= 1.0 { stays_in_hull(x0, x1, x2, t, F64(last)) }
  }
}

proof fn curve_stays_near(y0: F64, y1: F64, y2: F64) {
  spec pull = 2.0 * (y1 - y0)
  spec bend = y0 - 2.0 * y1 + y2

  require y0.abs() <= 1e6, y1.abs() <= 1e6, y2.abs() <= 1e6

  claim moves_within(pull, bend, -max_offset, max_offset)
}

proof fn point_is_inside(plan: Plan, k: Int, t: F64, columns: Columns) {
  require plan.is_inside(k, columns), 0.0 <= t <= 1.0
  claim is_within(t * (plan.pull_y[k] + t * plan.bend_y[k]), -max_offset, max_offset)
  claim is_within(
    t * (plan.pull_x[k] + t * plan.bend_x[k]),
    -plan.start_x[k],
    (columns - 3) * subpixels - 1 - plan.start_x[k],
  )
}
