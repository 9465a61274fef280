// Draws a line on a canvas, an edge at a time. That has room for text of any size, and can take
// several lines and their bars together.

part of line

// A canvas this wide has 16 MB of cells. Smaller panels would flatten a huge glyph more often.
const max_panel_side = 1 << 18

type PanelSide = Int where 0 < it <= max_panel_side

// A canvas takes memory for each of its columns and bands, so a long or tall label is drawn in
// panels, with a canvas for each. Clipping never moves an edge, so they meet without a seam.
// Only a test passes `side`, to get several panels on a small label.
fn Line.draw_on_canvas(
  self,
  width: Length,
  height: Length,
  side: PanelSide = max_panel_side,
) -> List<u8> {
  claim result.size == width * height
  claim never panics except [add_area]

  var pixels = List.filled(width * height, u8(0))
  if pixels.is_empty() { return pixels }

  for left in 0..width by side {
    columns = min(side, width - left)
    (first, end) = @stamps_in(left, columns)
    for top in 0..height by side {
      rows = min(side, height - top)
      var canvas = Canvas(columns, rows)
      for stamp in @stamps[first..end] { @add_stamp(edit canvas, stamp, left, top) }
      canvas.fill(edit pixels[top * width..(top + rows) * width], width, left)
    }
  }

  pixels
}

// Adds all of the line that reaches a canvas, whose corner is at `left` and `top` on the label.
pub fn Line.add_to(self, edit canvas: Canvas, left: Length, top: Length) {
  claim canvas.width == old canvas.width and canvas.height == old canvas.height
  claim never panics
  claim terminates

  @add_wanted_to(edit canvas, left, top, _ => true)
}

// Adds the stamps that reach a canvas, and whose indexes are wanted.
fn Line.add_wanted_to(
  self,
  edit canvas: Canvas,
  left: Length,
  top: Length,
  is_wanted: fn(Size) -> Bool,
) {
  claim canvas.width == old canvas.width and canvas.height == old canvas.height

  (first, end) = @stamps_in(left, canvas.width)
  for i in first..end {
    if is_wanted(i) and @reaches_rows(@stamps[i], top, canvas.height) {
      @add_stamp(edit canvas, @stamps[i], left, top)
    }
  }
}

// Where lines meet, or in a bar, that's usually true of just a few descenders and accents.
fn Line.reaches_rows(self, stamp: Stamp, top: Length, rows: Length) -> Bool {
  proved require stamp.shape < @glyphs.size
  claim never panics

  glyph = parts.by_id[@glyphs[stamp.shape]]
  pen = Pen { x: 0, y: @baseline - top * subpixels }
  @place(pen, 0.0, glyph.top).y < rows * subpixels and @place(pen, 0.0, glyph.bottom).y > 0
}

// The index of the first stamp that can have ink in some columns of the label, and the one after
// the last.
fn Line.stamps_in(self, left: Length, columns: Length) -> (Size, Size) {
  claim result.0 <= result.1 <= @stamps.size
  claim never panics

  // The build refuses a glyph that's any wider. Rounding can make its bar a step longer.
  reach = nearest(F64(max_advance) * @scale) + 1
  first = @stamps.partition_point(stamp => stamp.x + reach <= left * subpixels)
  (first, first + @stamps[first..].partition_point(stamp => stamp.x < (left + columns) * subpixels))
}

// Adds a stamp's outlines to a canvas, whose corner is at `left` and `top` on the label.
fn Line.add_stamp(self, edit canvas: Canvas, stamp: Stamp, left: Length, top: Length) {
  proved require stamp.shape < @glyphs.size
  claim canvas.width == old canvas.width and canvas.height == old canvas.height
  claim never panics

  pen = Pen { x: stamp.x - left * subpixels, y: @baseline - top * subpixels }
  glyph = parts.by_id[@glyphs[stamp.shape]]
  for line in glyph.lines {
    upper = @place(pen, line.ends[0], line.ends[1])
    lower = @place(pen, line.ends[2], line.ends[3])
    if line.direction > 0 { canvas.add_line(upper, lower) } else { canvas.add_line(lower, upper) }
  }

  for curves in glyph.curves {
    for k in 0..curves.count { @add_curve(edit canvas, pen, curves, k) }
  }
}

fn Line.add_curve(self, edit canvas: Canvas, pen: Pen, curves: Curves, k: Int) {
  require 0 <= k < curve_lanes
  claim canvas.width == old canvas.width and canvas.height == old canvas.height
  claim never panics

  start = @place(pen, curves.starts.x[k], curves.starts.y[k])
  control = @place(pen, curves.controls.x[k], curves.controls.y[k])
  end = @place(pen, curves.ends.x[k], curves.ends.y[k])
  canvas.add_curve(start, control, end)
}

// Where a glyph begins, from a canvas's corner.
data Pen { x: FromCorner, y: FromCorner }

type FromCorner = Int where -(3 << 41) <= it <= 1 << 42

fn Line.place(self, pen: Pen, x: F64, y: F64) -> Point {
  proved require 0.0 <= x <= F64(max_advance), F64(-font.descent) <= y <= F64(font.ascent)
  claim 0 <= result.x - pen.x <= 1_200_000_000_000
  claim -1_100_000_000_000 <= result.y - pen.y <= 300_000_000_000
  claim never panics

  Point { x: pen.x + nearest(x * @scale), y: pen.y - nearest(y * @scale) }
}
