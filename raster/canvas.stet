// A canvas collects the edges of closed outlines, and then fills them one band at a time. Only one
// band's cells exist at once, so they stay in the processor's cache.

import ./band { Band, Edge, add_area, band_height, band_rows }
import ./grid { Coordinate, Length, Point, subpixels, truncated }

// How far a flattened curve may stray from the true one. Rounding to the grid can add up to five
// steps, which makes 1/64 of a pixel in all.
pub const flatness = F64(subpixels / 64 - 5)

// For each band from the top, `bands` has the edges that cross it.
pub type Canvas {
  pub readonly width: Length,
  pub readonly height: Length,
  pub readonly bands: List<List<Edge>>,
} where bands.size == height.ceil_div(band_rows)

pub fn Canvas.new(width: Length, height: Length) -> Canvas {
  // With no columns there's nothing to draw, however many rows there are.
  rows = if width == 0 { 0 } else { height }
  Canvas { width, height: rows, bands: List.filled(rows.ceil_div(band_rows), List<Edge>()) }
}

// Adds a straight piece of an outline, which may be anywhere on or off the canvas. An outline runs
// counterclockwise around ink and clockwise around a hole, and has to be closed before `fill`.
pub fn Canvas.add_line(edit self, start: Point, end: Point) {
  claim @width == old @width and @height == old @height
  claim never panics

  edge = Edge.between(start, end) else return
  top = max(edge.top.y, 0)
  bottom = min(edge.bottom.y, @height * subpixels)
  if top >= bottom { return }

  for index in top / band_height..=(bottom - 1) / band_height { @bands[index].push(edge) }
}

// Says that two points could be in one glyph of the largest size.
fn is_near(a: Point, b: Point) -> Bool {
  (a.x - b.x).abs() <= 1_400_000_000_000 and (a.y - b.y).abs() <= 1_400_000_000_000
}

// Adds a quadratic Bézier curve of an outline, as short lines.
pub fn Canvas.add_curve(edit self, start: Point, control: Point, end: Point) {
  require start.x.abs() <= 1 << 43,
    start.y.abs() <= 1 << 43,
    is_near(control, start),
    is_near(end, start)
  claim @width == old @width and @height == old @height
  claim never panics

  // Everything is measured from the start, so a curve flattens the same way wherever it is.
  pull_x = F64(2 * (control.x - start.x))
  pull_y = F64(2 * (control.y - start.y))
  bend_x = F64(start.x - 2 * control.x + end.x)
  bend_y = F64(start.y - 2 * control.y + end.y)

  prove pull_x.abs() <= 2.9e12 and pull_y.abs() <= 2.9e12
  prove bend_x.abs() <= 4.3e12 and bend_y.abs() <= 4.3e12
  proof has_length(bend_x, bend_y)

  // Cut into n equal steps, a curve strays from its chords by at most bend / (4 * n * n).
  bend = (bend_x * bend_x + bend_y * bend_y).sqrt()
  proof has_steps(bend)
  steps = truncated((bend / (4.0 * flatness)).sqrt()) + 1
  step = 1.0 / F64(steps)

  var from = start
  for i in 1..steps {
    invariant @width == old @width and @height == old @height

    t = F64(i) * step
    prove 0.0 <= t <= 1.001
    proof stays_near(pull_x, bend_x, t)
    proof stays_near(pull_y, bend_y, t)
    to = Point {
      x: start.x + truncated(t * (pull_x + t * bend_x)),
      y: start.y + truncated(t * (pull_y + t * bend_y)),
    }

    @add_line(from, to)
    from = to
  }

  @add_line(from, end)
}

// Clears all that has been added between two heights. What's left of an edge has its new ends
// rounded to the grid, so it's only drawn exactly as before if it's within one scanline.
pub fn Canvas.erase_between(edit self, upper: Coordinate, lower: Coordinate) {
  claim @width == old @width and @height == old @height
  claim never panics

  bottom = @height * subpixels
  for edit edges in @bands {
    edges = edges.filter_map(edge => edge.part_between(0, upper))
      + edges.filter_map(edge => edge.part_between(lower, bottom))
  }
}

pub fn Canvas.is_empty(self) -> Bool { @bands.all(edges => edges.is_empty()) }

// Returns each pixel's ink, row by row from the top.
pub fn Canvas.pixels(self) -> List<u8> {
  claim result.size == @width * @height
  claim never panics except [add_area]

  var pixels = List.filled(@width * @height, u8(0))
  @fill(edit pixels, @width, 0)
  pixels
}

// Inks the canvas's part of some `pixels`, which has to be clear. Those have a row for each of the
// canvas's, which is `width` long, and the canvas's first column is `left` in that.
pub fn Canvas.fill(self, edit pixels: [u8], width: Length, left: Length) {
  require pixels.size == @height * width, left + @width <= width
  claim never panics except [add_area]

  if @width == 0 or @is_empty() { return }

  var band = Band(@width)
  for index, edges in @bands {
    if edges.is_empty() { continue }
    band.deposit(edges, index * band_height)

    first_row = index * band_rows
    rows = min(band_rows, @height - first_row)
    band.accumulate(edit pixels[first_row * width..(first_row + rows) * width], width, rows, left)
  }
}

proof fn has_length(x: F64, y: F64) {
  require x.abs() <= 4.3e12, y.abs() <= 4.3e12
  claim 0.0 <= (x * x + y * y).sqrt() <= 1e13
}

proof fn has_steps(bend: F64) {
  require 0.0 <= bend <= 1e13
  claim (bend / (4.0 * flatness)).sqrt().to_int() is some(steps) and 0 <= steps <= 1_000_000
}

proof fn stays_near(pull: F64, bend: F64, t: F64) {
  require pull.abs() <= 2.9e12, bend.abs() <= 4.3e12, 0.0 <= t <= 1.001
  claim (t * (pull + t * bend)).to_int() is some(steps) and steps.abs() <= 8_000_000_000_000
}
