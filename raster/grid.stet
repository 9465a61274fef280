// Shapes are drawn on a grid that's much finer than the pixels. Its x runs right and its y runs
// down, from the image's top left corner.
//
// Whole numbers on this grid make areas exact. The edges of a closed outline cancel to precisely
// zero, so no rounding error is left to run along the rest of a scanline as a streak.

pub const subpixel_bits = 10

// The number of grid steps along one side of a pixel.
pub const subpixels = 1 << subpixel_bits

// The limit on any length in pixels. It keeps every position on the grid exact as an F64, and
// every product of a length and a pixel's height inside an Int.
pub const max_length = 1_000_000_000

pub type Length = Int where 0 <= it <= max_length

// There's room for a shape of the largest size that hangs off any side of the largest image.
pub type Coordinate = Int where -(1 << 44) <= it <= 1 << 44

// Where a glyph's pen can be, if any of the glyph is near the label.
pub type Origin = Int where -(1 << 42) <= it <= 1 << 42

// The number of grid steps in a font unit.
pub type Scale = F64 where 0.0 <= it <= 1.1e10

pub data Point { x: Coordinate, y: Coordinate }

// Drops the fraction of a number that was worked out from positions on the grid.
pub inline fn truncated(number: F64) -> Int {
  number.to_int() else panic("arithmetic on the grid stays finite")
}

// Halves always round up, so that moving text by whole pixels doesn't change how it's drawn.
pub inline fn nearest(steps: F64) -> Int { truncated((steps + 0.5).floor()) }

// What `nearest` gives, for claims.
pub spec fn on_grid(steps: F64) -> Int { (steps + 0.5).floor().to_int() else 0 }

pub proof fn rounding_keeps_order(a: F64, b: F64) {
  require -1e15 <= a <= b <= 1e15
  claim on_grid(a) <= on_grid(b)

  (low, high) = ((a + 0.5).floor(), (b + 0.5).floor())
  prove -2e15 <= low <= high <= 2e15
}

pub proof fn scaling_keeps_order(a: Size, b: Size, scale: Scale) {
  require a <= b
  claim 0.0 <= F64(a) * scale <= F64(b) * scale
}

// An edge is cut between its ends, however its slope was rounded.
pub proof fn cut_is_between(run: Int, rise: Int, fall: Int) {
  spec slope = F64(run) / F64(rise)

  require run.abs() <= 1 << 45, 0 <= fall <= rise, 1 <= rise <= 1 << 45

  claim (F64(fall) * slope).abs() <= F64(run.abs()) + 0.5
  claim (F64(fall) * slope).to_int() is some(steps) and min(run, 0) <= steps <= max(run, 0)

  prove (F64(rise) * slope - F64(run)).abs() <= 0.1
  if run >= 0 {
    prove 0.0 <= slope
    prove 0.0 <= F64(fall) * slope <= F64(rise) * slope
    prove 0.0 <= F64(fall) * slope <= F64(run) + 0.25
  } else {
    prove slope <= 0.0
    prove 0.0 >= F64(fall) * slope >= F64(rise) * slope
    prove 0.0 >= F64(fall) * slope >= F64(run) - 0.25
  }
}
