// A model of coverage that shares nothing with the rasterizer. It cuts a polygon down to one pixel
// and measures what's left, in floating point.

pub type Polygon = List<(F64, F64)>

// Points along a quadratic Bézier curve, with both of its ends.
pub fn curve_points(
  start: (F64, F64),
  control: (F64, F64),
  end: (F64, F64),
  steps: Int,
) -> Polygon {
  List.filled_by(steps + 1, i => {
    t = F64(i) / F64(steps)
    between(between(start, control, t), between(control, end, t), t)
  })
}

fn between(a: (F64, F64), b: (F64, F64), t: F64) -> (F64, F64) {
  (a.0 + (b.0 - a.0) * t, a.1 + (b.1 - a.1) * t)
}

// The share of a pixel that's inside the polygon. With y running down, it's positive if the polygon
// runs counterclockwise.
pub fn covered_share(polygon: Polygon, column: Int, row: Int) -> F64 {
  part = in_unit_square(polygon.map(((x, y)) => (x - F64(column), y - F64(row))))
  var doubled = 0.0
  for i, (x, y) in part {
    (next_x, next_y) = part[(i + 1) % part.size]
    doubled += next_x * y - x * next_y
  }

  doubled / 2.0
}

// The part of a polygon that's in a rectangle.
pub fn clipped(polygon: Polygon, left: F64, top: F64, width: F64, height: F64) -> Polygon {
  part = in_unit_square(polygon.map(((x, y)) => ((x - left) / width, (y - top) / height)))
  part.map(((x, y)) => (left + x * width, top + y * height))
}

fn in_unit_square(take polygon: Polygon) -> Polygon {
  var part = polygon

  // Cut off what's past the left side, and turn the square to bring up the next side.
  for _ in 0..4 { part = right_of_axis(part).map(((x, y)) => (y, 1.0 - x)) }

  part
}

fn right_of_axis(polygon: Polygon) -> Polygon {
  var kept: Polygon = []
  for i, (x, y) in polygon {
    (next_x, next_y) = polygon[(i + 1) % polygon.size]
    if x >= 0.0 { kept.push((x, y)) }
    if (x < 0.0) != (next_x < 0.0) { kept.push((0.0, y + (next_y - y) * x / (x - next_x))) }
  }

  kept
}
