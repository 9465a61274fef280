// Each glyph's segments, sorted by how they're drawn and arranged for vectors when the program is
// built. Level lines are left out, since they have no area to deposit.

import ./font
import ./outlines { Glyph, Segment, Spot }

pub const curve_lanes = 8

// At 1,000 pixels, an advance any larger than this wouldn't fit in a window.
pub const max_advance = 101

// The drawing's proofs rely on the limits in these types. A glyph that breaks one stops the build.
pub type Advance = u8 where it <= max_advance

// A distance above the baseline.
pub type Altitude = F64 where F64(-font.descent) <= it <= F64(font.ascent)

// A distance to the right of the pen.
pub type Across = F64 where 0.0 <= it <= F64(max_advance)

// The square root of how far a curve bends. No curve within the limits above has a larger one.
pub type Root = F64 where 0.0 <= it <= 18.0

// The same point of several curves, with one in each lane.
pub data Spots { x: [Across; curve_lanes], y: [Altitude; curve_lanes] }

pub data Curves {
  starts: Spots,
  controls: Spots,
  ends: Spots,
  roots: [Root; curve_lanes],
  count: Int where 0 <= it <= curve_lanes,
}

// `ends` has the x and y of a line's top, and then those of its bottom.
pub data Straight { ends: [F64; 4], direction: Direction }
  where 0.0 <= ends[0] <= F64(max_advance)
    and F64(-font.descent) <= ends[1] <= F64(font.ascent)
    and 0.0 <= ends[2] <= F64(max_advance)
    and F64(-font.descent) <= ends[3] <= F64(font.ascent)

pub fn Straight.is_within(self, advance: Advance) -> Bool {
  @ends[0] <= F64(advance) and @ends[2] <= F64(advance)
}

pub fn Curves.are_within(self, advance: Advance) -> Bool {
  every k in 0..curve_lanes {
    @starts.x[k] <= F64(advance) and @controls.x[k] <= F64(advance) and @ends.x[k] <= F64(advance)
  }
}

pub fn Straight.is_slanted(self) -> Bool { @ends[0] != @ends[2] }

// An edge runs down (1) or up (-1).
pub type Direction = i32 where -1 <= it <= 1

// `root_sum` adds up the curves' roots.
pub data Parts {
  advance: Advance,
  curves: List<Curves>,
  lines: List<Straight>,  // the upright ones, and then the slanted ones
  upright_count: Size,
  curve_count: Size,
  root_sum: F64 where 0.0 <= it <= 1e6,
  top: Altitude,     // nothing is above this, or the baseline
  bottom: Altitude,  // nothing is below this, or the baseline
}
  where upright_count <= lines.size <= 1 << 16
    and curve_count <= 1 << 16
    and lines.all(line => line.is_within(advance))
    and curves.all(each => each.are_within(advance))

pub const by_id: List<Parts> = font.by_id.map(parts_of)

fn parts_of(glyph: Glyph) -> Parts {
  var curves = List<[Spot; 3]>(), lines = List<Straight>(), heights: List<F64> = [0.0]
  for segment in glyph.segments {
    match segment {
      :line(start, end) => {
        if start.y > end.y { lines.push(straight(start, end, 1)) }
        if start.y < end.y { lines.push(straight(end, start, -1)) }
        heights.push(start.y)
      }
      :curve(start, control, end) => {
        curves.push([start, control, end])
        heights.extend([start.y, control.y])
      }
    }
  }

  Parts {
    advance: glyph.advance,
    curves: curves.chunks(curve_lanes).map(side_by_side),
    lines: lines.sorted_by(line => line.is_slanted()),
    upright_count: lines.count(line => not line.is_slanted()),
    curve_count: curves.size,
    root_sum: curves.sum(bend_root),
    top: heights.max() else 0.0,
    bottom: heights.min() else 0.0,
  }
}

fn straight(top: Spot, bottom: Spot, direction: Direction) -> Straight {
  Straight { ends: [top.x, top.y, bottom.x, bottom.y], direction }
}

fn bend_root(curve: [Spot; 3]) -> F64 {
  (curve[0].x - 2.0 * curve[1].x + curve[2].x).hypot(curve[0].y - 2.0 * curve[1].y + curve[2].y)
    .sqrt()
}

fn side_by_side(curves: [[Spot; 3]]) -> Curves {
  var points = [Spots { x: [0.0; curve_lanes], y: [0.0; curve_lanes] }; 3]
  var roots = [Root(0.0); curve_lanes]
  for lane, curve in curves {
    roots[lane] = bend_root(curve)
    for i, spot in curve { (points[i].x[lane], points[i].y[lane]) = (spot.x, spot.y) }
  }

  Curves { starts: points[0], controls: points[1], ends: points[2], roots, count: curves.size }
}
