// Draws a line of glyphs that have been given their places on a label.
//
// Each different glyph is flattened once. The line is then drawn a slab of scanlines at a time:
// each glyph is cut into spans, and a window of cells moves along the slab to take their copies.
// That's all in 32-bit lanes, so text that doesn't fit in those is drawn on a Canvas instead.

part underline

import masks
import ../font/font { GlyphId }
import ../font/parts { Curves, curve_lanes }
import ./band { add_area, band_rows }
import ./canvas { Canvas }
import ./flatten { Outlines, Sizing, flatten, max_scale }
import ./grid { Length, Origin, Point, Scale, nearest, subpixel_bits, subpixels }
import ./spans { Misfit, Slab, Spans, max_bands, tile_width }
import ./sweep { tile_cells }
import ./window { Stamp, Window, are_in_order }

// A tile's cells take a kilobyte, and this many fit in the processor's nearest cache.
const cached_tiles = 44

// A window holds several small glyphs, so that it's swept less often.
const fewest_tiles_across = 4

// A canvas this wide has 16 MB of cells. Smaller panels would flatten a huge glyph more often.
const max_panel_side = 1 << 18

type PanelSide = Int where 0 < it <= max_panel_side

// The stamps run from left to right, and `glyphs` has each of their different glyphs once.
pub type Line {
  pub readonly glyphs: List<GlyphId>,
  pub readonly stamps: List<Stamp>,
  pub readonly baseline: Origin,
  pub readonly scale: Scale,
}
  claim @glyphs.size <= 256 and are_in_order(@stamps)
  claim every stamp in @stamps { stamp.shape < @glyphs.size }

// Each stamp's `shape` is given as its glyph's id. No glyph may begin before the last one's
// advance.
pub simd fn Line.new(take stamps: List<Stamp>, baseline: Origin, scale: Scale) -> Line {
  proved require are_in_order(stamps), every stamp in stamps { stamp.shape < font.by_id.size }

  // Every stamp keeps its glyph and its place.
  claim result.stamps.size == stamps.size and result.baseline == baseline and result.scale == scale
  claim every i, stamp in result.stamps {
    result.glyphs[stamp.shape] == stamps[i].shape and stamp.x == stamps[i].x
  }

  claim never panics
  claim terminates

  var is_used = [u8(0); 256]
  for i, stamp in stamps {
    invariant every j in 0..i { is_used[stamps[j].shape] != 0 }
    invariant every id in font.by_id.size..256 { is_used[id] == 0 }

    is_used[stamp.shape] = 1
  }

  // In the font's own order, the branches for each glyph are easier for the processor to predict.
  var glyphs = List<GlyphId>(), positions = [u8(0); 256]
  glyphs.reserve(min(stamps.size, 64))
  for first in 0..256 by 64 {
    invariant glyphs.size <= first and are_listed(is_used, first, glyphs, positions)

    spec var next = 0
    var rest = masks.bitmask_x64(k => is_used[first + k] != 0)
    while rest != 0 {
      invariant 0 <= next <= 64 and glyphs.size <= first + next
      invariant every k in 0..64 { has_bit(rest, k) == (k >= next and is_used[first + k] != 0) }
      invariant are_listed(is_used, first + next, glyphs, positions)

      spec next = masks.first_set_bit(rest) + 1
      id = first + masks.first_set_bit(rest)
      positions[id] = u8(glyphs.size)
      glyphs.push(u8(id))
      rest = masks.clear_first_set_bit(rest)
    }
  }

  prove are_listed(is_used, 256, glyphs, positions)
  for edit stamp in stamps { stamp.shape = positions[stamp.shape] }
  Line { glyphs, stamps, baseline, scale }
}

// Each id before `end` that's used is in `glyphs`, where `positions` says that it is.
spec fn are_listed(is_used: [u8; 256], end: Int, glyphs: [GlyphId], positions: [u8; 256]) -> Bool {
  every id in 0..256 {
    if id < end and is_used[id] != 0 { positions[id] < glyphs.size and glyphs[positions[id]] == id }
  }
}

// Returns each pixel's ink, row by row from the top.
pub fn Line.draw(self, width: Length, height: Length) -> List<u8> {
  claim result.size == width * height
  claim never panics except [add_area]
  claim terminates

  // A canvas is slower, but it gives the same pixels, and has room for any line.
  @draw_in_spans(width, height) catch _ { @draw_on_canvas(width, height) }
}

fn Line.draw_in_spans(self, width: Length, height: Length) -> List<u8> fails Misfit {
  claim if succeeds { result.size == width * height }
  claim never panics
  claim terminates

  if @scale > max_scale { fail :too_large }

  var pixels = List.filled(width * height, u8(0))
  if not pixels.is_empty() and not @stamps.is_empty() { @draw_in_slabs(edit pixels, width, height) }
  pixels
}

fn Line.draw_in_slabs(self, edit pixels: [u8], width: Length, height: Length) fails Misfit {
  require @scale <= max_scale, pixels.size == width * height
  claim never panics
  claim terminates

  (top_row, bottom_row) = @inked_rows()
  (first_row, end_row) = (max(top_row, 0), min(bottom_row, height))
  if first_row >= end_row { return }

  outlines =
    flatten(@glyphs, Sizing { scale: @scale, baseline: i32(@baseline - top_row * subpixels) })
  all_bands = (end_row - first_row).ceil_div(band_rows)
  (tiles_across, bands) = window_size(outlines, all_bands)
  var window = Window(tiles_across, bands), spans = Spans(outlines, bands, all_bands)
  for row in first_row..end_row by bands * band_rows {
    invariant window.is_empty() and window.tiles_across == tiles_across

    rows = min(bands * band_rows, end_row - row)
    prove rows.ceil_div(band_rows) * tiles_across <= bands * tiles_across
    slab = Slab(row - top_row, rows, tiles_across)
    spans.cut(outlines, slab)
    @draw_slab(
      edit window,
      spans,
      edit pixels[row * width..(row + rows) * width],
      width,
      rows,
      proof_only(slab),
    )
  }
}

// Moves the window along a slab, whose pixels are the `strip`.
inline fn Line.draw_slab(
  self,
  edit window: Window,
  spans: Spans,
  edit strip: [u8],
  width: Length,
  rows: Size,
  slab: ProofOnly<Slab>,
) {
  proved require strip.size == rows * width, slab.bands() == (rows + band_rows - 1) / band_rows
  proved require spans.cuts.size == @glyphs.size, spans.are_in(slab)
  proved require window.is_empty(),
    window.is_marked(slab.bands()),
    slab.columns == window.tiles_across * tile_width

  // One slab leaves nothing for the next.
  claim window.is_empty()
  claim window.tiles_across == old window.tiles_across
    and window.cells.size == old window.cells.size
  claim never panics

  var done = 0
  while done < @stamps.size {
    invariant done < @stamps.size or window.is_empty()
    decreases @stamps.size - done

    left = @stamps[done].x >> subpixel_bits
    done += window.deposit(@stamps[done..], spans, left, slab)
    step = @stamps.get(done).map(next => Size((next.x >> subpixel_bits) - left))
    window.sweep(edit strip, width, rows, left, step)
  }
}

// The first scanline that can have ink, and the one after the last. They may be off the label.
fn Line.inked_rows(self) -> (Int, Int) {
  require @scale <= max_scale
  claim 0 <= @baseline - result.0 * subpixels <= 1 << 20 and result.1 - result.0 <= 2048
  claim never panics

  var highest = 0.0, lowest = 0.0
  for id in @glyphs {
    invariant 0.0 <= highest <= F64(font.ascent) and F64(-font.descent) <= lowest <= 0.0

    (highest, lowest) = (max(highest, parts.by_id[id].top), min(lowest, parts.by_id[id].bottom))
  }

  (top, bottom) = (@baseline - nearest(highest * @scale), @baseline - nearest(lowest * @scale))
  (top.floor_div(subpixels), bottom.ceil_div(subpixels))
}

// The window's tiles across and bands down. It has room for the widest glyph.
fn window_size(outlines: Outlines, all_bands: Int) -> (Size, Size) {
  require all_bands > 0
  claim 0 < result.0 <= 64
    and 0 < result.1 <= min(all_bands, max_bands)
    and result.0 * result.1 <= 64
  claim every shape in outlines.shapes { shape.columns <= result.0 * tile_width }

  var across: Size = fewest_tiles_across
  for shape in outlines.shapes { across = max(across, shape.columns.ceil_div(tile_width)) }

  (across, min(all_bands, (cached_tiles / across).clamp(1, max_bands)))
}

// A canvas takes memory for each of its columns and bands, so a long or tall label is drawn in
// panels, with a canvas for each. Clipping never moves an edge, so they meet without a seam.
// Only a test passes `side`, to get several panels on a small label.
fn Line.draw_on_canvas(
  self,
  width: Length,
  height: Length,
  side: PanelSide = max_panel_side,
) -> List<u8> {
  claim result.size == width * height
  claim never panics except [add_area]

  var pixels = List.filled(width * height, u8(0))
  if pixels.is_empty() { return pixels }

  for left in 0..width by side {
    columns = min(side, width - left)
    (first, end) = @stamps_in(left, columns)
    for top in 0..height by side {
      rows = min(side, height - top)
      var canvas = Canvas(columns, rows)
      for stamp in @stamps[first..end] { @add_glyph(edit canvas, stamp, left, top) }
      canvas.fill(edit pixels[top * width..(top + rows) * width], width, left)
    }
  }

  pixels
}

// Adds all of the line that reaches a canvas, whose corner is at `left` and `top` on the label.
pub fn Line.add_to(self, edit canvas: Canvas, left: Length, top: Length) {
  claim canvas.width == old canvas.width and canvas.height == old canvas.height
  claim never panics
  claim terminates

  @add_glyphs(edit canvas, left, top, _ => true)
}

// Adds the stamps that reach a canvas, and whose indexes are wanted.
fn Line.add_glyphs(
  self,
  edit canvas: Canvas,
  left: Length,
  top: Length,
  is_wanted: fn(Size) -> Bool,
) {
  claim canvas.width == old canvas.width and canvas.height == old canvas.height

  (first, end) = @stamps_in(left, canvas.width)
  for i in first..end {
    if is_wanted(i) and @reaches_rows(@stamps[i], top, canvas.height) {
      @add_glyph(edit canvas, @stamps[i], left, top)
    }
  }
}

// Where lines meet, or in a bar, that's usually true of just a few descenders and accents.
fn Line.reaches_rows(self, stamp: Stamp, top: Length, rows: Length) -> Bool {
  proved require stamp.shape < @glyphs.size
  claim never panics

  glyph = parts.by_id[@glyphs[stamp.shape]]
  pen = Pen { x: 0, y: @baseline - top * subpixels }
  @place(pen, 0.0, glyph.top).y < rows * subpixels and @place(pen, 0.0, glyph.bottom).y > 0
}

// The index of the first stamp that can have ink in some columns of the label, and the one after
// the last.
fn Line.stamps_in(self, left: Length, columns: Length) -> (Size, Size) {
  claim result.0 <= result.1 <= @stamps.size
  claim never panics

  // The build refuses a glyph that's any wider. Rounding can make its bar a step longer.
  reach = nearest(101.0 * @scale) + 1
  first = @stamps.partition_point(stamp => stamp.x + reach <= left * subpixels)
  (first, first + @stamps[first..].partition_point(stamp => stamp.x < (left + columns) * subpixels))
}

// Adds a stamp's outlines to a canvas, whose corner is at `left` and `top` on the label.
fn Line.add_glyph(self, edit canvas: Canvas, stamp: Stamp, left: Length, top: Length) {
  proved require stamp.shape < @glyphs.size
  claim canvas.width == old canvas.width and canvas.height == old canvas.height
  claim never panics

  pen = Pen { x: stamp.x - left * subpixels, y: @baseline - top * subpixels }
  glyph = parts.by_id[@glyphs[stamp.shape]]
  for line in glyph.lines {
    upper = @place(pen, line.ends[0], line.ends[1])
    lower = @place(pen, line.ends[2], line.ends[3])
    if line.direction > 0 { canvas.add_line(upper, lower) } else { canvas.add_line(lower, upper) }
  }

  for curves in glyph.curves {
    for k in 0..curves.count { @add_curve(edit canvas, pen, curves, k) }
  }
}

fn Line.add_curve(self, edit canvas: Canvas, pen: Pen, curves: Curves, k: Int) {
  require 0 <= k < curve_lanes
  claim canvas.width == old canvas.width and canvas.height == old canvas.height
  claim never panics

  start = @place(pen, curves.starts.x[k], curves.starts.y[k])
  control = @place(pen, curves.controls.x[k], curves.controls.y[k])
  end = @place(pen, curves.ends.x[k], curves.ends.y[k])
  canvas.add_curve(start, control, end)
}

// Where a glyph begins, from a panel's corner.
data Pen { x: FromCorner, y: FromCorner }

type FromCorner = Int where -(3 << 41) <= it <= 1 << 42

fn Line.place(self, pen: Pen, x: F64, y: F64) -> Point {
  proved require 0.0 <= x <= 101.0, F64(-font.descent) <= y <= F64(font.ascent)
  claim 0 <= result.x - pen.x <= 1_200_000_000_000
  claim -1_100_000_000_000 <= result.y - pen.y <= 300_000_000_000
  claim never panics

  Point { x: pen.x + nearest(x * @scale), y: pen.y - nearest(y * @scale) }
}
