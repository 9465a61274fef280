// Adds an underlined line to a canvas, for the scanlines that its bars are in.
//
// A bar crosses descenders, and adding their areas would count what both cover twice. But a glyph
// stays within its advance, and its bar fills that. So an underlined glyph is drawn with a gap from
// the bar's top to its bottom, and then nothing overlaps.

part of line

// How far a bar's top and bottom are below the baseline, in font units.
const bar_top = 8.0
const bar_bottom = 15.0

// `marks` says whether each stamp is underlined, and `end` is where the last one leaves the pen.
pub data Underlined { line: Line, marks: [Bool], end: Origin } where marks.size == line.stamps.size

// The first scanline below a baseline that a bar is in, and the one after the last.
pub fn bar_rows(scale: Scale) -> (Int, Int) {
  (nearest(bar_top * scale) / subpixels, nearest(bar_bottom * scale).ceil_div(subpixels))
}

// Adds the line and its bars to a canvas that's within the bars' scanlines, and whose corner is at
// `left` and `top` on the label. The canvas has to be empty, or the gap would go through what it
// has.
pub fn Underlined.add_to(self, edit canvas: Canvas, left: Length, top: Length) {
  claim canvas.width == old canvas.width and canvas.height == old canvas.height
  claim never panics
  claim terminates

  baseline = @line.baseline - top * subpixels
  upper = baseline + nearest(bar_top * @line.scale)
  lower = baseline + nearest(bar_bottom * @line.scale)
  @line.add_wanted_to(edit canvas, left, top, i => @marks[i])
  canvas.erase_between(upper, lower)

  // Where two bars meet, their sides cancel exactly.
  (first, end) = @line.stamps_in(left, canvas.width)
  for i in first..end {
    if not @marks[i] { continue }
    from = @line.stamps[i].x - left * subpixels
    to = (@line.stamps.get(i + 1)?.x else @end) - left * subpixels
    canvas.add_line(Point { x: from, y: upper }, Point { x: from, y: lower })
    canvas.add_line(Point { x: to, y: lower }, Point { x: to, y: upper })
  }

  @line.add_wanted_to(edit canvas, left, top, i => not @marks[i])
}
