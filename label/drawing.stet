// Draws a block's lines in its box, on a whole label's pixels.

part of lettering

// A line is drawn on a label of its own and then copied. That's done in patches, so that it never
// takes more than 16 MB besides the whole label's image.
const max_patch_rows = 1 << 12
const max_patch_pixels = 1 << 24

// Rows are drawn over on a canvas, in strips. A canvas keeps its edges, and one row of tiny text
// has all of each glyph's, so a strip is narrow.
const max_strip_rows = 1 << 12
const max_strip_columns = 64

// The label's rows are `width` long, and the box has to be clear.
fn draw_block(edit pixels: [u8], width: Length, block: Block, fitted: FittedBlock) fails Problem {
  proved require block.box.is_in_image(pixels, width), block.is_fitted_as(fitted)
  claim is_same_outside(block.box, pixels, old pixels, width)
  claim never fails
  claim never panics except [add_area]
  claim terminates

  // Each pass draws over rows of the one before, so their order matters. The first leaves a row
  // that two lines share with only the lower one's ink. The second knows nothing of bars, and would
  // wipe out one that's in such a row.
  draw_lines(edit pixels, width, block, fitted)
  draw_shared_rows(edit pixels, width, block, fitted)
  if not block.underlines.is_empty() { draw_underlines(edit pixels, width, block, fitted) }
}

// Draws each line alone, on the rows from its ascent to its descent.
fn draw_lines(edit pixels: [u8], width: Length, block: Block, fitted: FittedBlock) fails Problem {
  proved require block.box.is_in_image(pixels, width), block.is_fitted_as(fitted)
  claim is_same_outside(block.box, pixels, old pixels, width)
  claim never fails
  claim never panics except [add_area]
  claim terminates

  leading = Leading(fitted.size, block.spacing)
  (ascent, descent) = (Int(leading.ascent), Int(leading.descent))
  for line in fitted.lines {
    area = Rect { ..block.box, top: line.baseline - ascent, height: ascent + descent }
    draw_line(edit pixels, width, area, line, fitted.size)
  }
}

// Rounding can put the bottom of one line and the top of the next in the same row. This draws each
// such row again, with both.
fn draw_shared_rows(edit pixels: [u8], width: Length, block: Block, fitted: FittedBlock)
    fails Problem {
  proved require block.box.is_in_image(pixels, width), block.is_fitted_as(fitted)
  claim is_same_outside(block.box, pixels, old pixels, width)
  claim never fails
  claim never panics except [add_area]
  claim terminates

  (box, size) = (block.box, fitted.size)
  leading = Leading(size, block.spacing)
  for i in 1..fitted.lines.size {
    (above, below) = (fitted.lines[i - 1], fitted.lines[i])
    (first, end) = (below.baseline - leading.ascent, above.baseline + leading.descent)
    if first >= end { continue }

    upper = lay_out(above.seen_from(box), above.text, size)
    lower = lay_out(below.seen_from(box), below.text, size)
    draw_over(edit pixels, width, box, first, end, (edit canvas, left, top) => {
      upper.add_to(edit canvas, left, top)
      lower.add_to(edit canvas, left, top)
    })
  }
}

// Draws the rows that have bars again, with those bars.
fn draw_underlines(edit pixels: [u8], width: Length, block: Block, fitted: FittedBlock)
    fails Problem {
  proved require block.box.is_in_image(pixels, width), block.is_fitted_as(fitted)
  claim is_same_outside(block.box, pixels, old pixels, width)
  claim never fails
  claim never panics except [add_area]
  claim terminates

  lines = fitted.lines
  marks = block.marks(lines)
  var done = 0
  for i, line in lines {
    invariant done == chars_of(lines[..i]).size

    prove lines == lines[..i] + [line] + lines[i + 1..]
    own = marks[done..][..line.text.char_count()]
    done += own.size
    if own.has(true) {
      draw_bars(edit pixels, width, block.box, line, own, lines.get(i + 1), fitted.size)
    }
  }
}

// Draws over the rows that one line's bars are in. The `next` line may reach into the last of
// those.
fn draw_bars(
  edit pixels: [u8],
  width: Length,
  box: Rect,
  line: PlacedLine,
  marks: [Bool],
  next: PlacedLine?,
  size: F64,
) fails Problem {
  proved require box.is_in_image(pixels, width),
    is_size(size),
    marks.size == line.text.char_list().size
  proved require line.is_within(box, size), if next is some(lower) { lower.is_within(box, size) }
  claim is_same_outside(box, pixels, old pixels, width)
  claim never fails
  claim never panics except [add_area]
  claim terminates

  underlined = lay_out_underlined(line, box, size, marks)
  below = next.map(lower => lay_out(lower.seen_from(box), lower.text, size))
  (shallowest, deepest) = bar_rows(underlined.line.scale)
  proof bars_are_in_descent(size, underlined.line.scale)
  (first, end) = (line.baseline + shallowest, line.baseline + deepest)
  draw_over(edit pixels, width, box, first, end, (edit canvas, left, top) => {
    underlined.add_to(edit canvas, left, top)
    if below is some(lower) { lower.add_to(edit canvas, left, top) }
  })
}

// Places a line's glyphs in its box. They're all visible there, so each mark has its own stamp.
fn lay_out_underlined(placed: PlacedLine, box: Rect, size: F64, marks: [Bool]) -> Underlined
    fails Problem {
  spec chars = placed.text.char_list()

  proved require is_label(box.width, box.height), is_size(size), placed.is_within(box, size)
  proved require marks.size == chars.size
  claim succeeds and result.marks == marks and result.line.scale == size * 1024.0 / 100.0
  claim if succeeds {
    every i, stamp in result.line.stamps {
      font.characters[result.line.glyphs[stamp.shape]] == chars[i]
    }
  }

  claim never panics
  claim terminates

  label = placed.seen_from(box)
  start = grid_position(label.left)
  prove start == on_grid(label.left * 1024.0)
  line = lay_out(label, placed.text, size)
  proof ends_in_box(placed, box, size, start, line.scale)
  proof has_every_stamp(line, label, placed.text, size)
  length = F64(units_of(placed.text)) * line.scale
  proof end_is_near(start, length)
  Underlined { line, marks, end: start + nearest(length) }
}

// Draws a box's part of the label's rows from `first` up to `end` again, so that all of a pixel's
// area is added up before it's rounded. `add_outlines` is given each strip's empty canvas, with its
// corner's place in the box. It has to add all that has ink there, since a strip that it leaves
// empty is taken to be clear already.
inline fn draw_over(
  edit pixels: [u8],
  width: Length,
  box: Rect,
  first: Int,
  end: Int,
  add_outlines: fn(edit Canvas, Length, Length),
) {
  proved require box.is_in_image(pixels, width), box.top <= first, end <= box.top + box.height
  claim is_same_outside(box, pixels, old pixels, width)

  right = box.left + box.width
  for top in first..end by max_strip_rows {
    rows = min(max_strip_rows, end - top)
    for left in box.left..right by max_strip_columns {
      strip = Rect { left, top, width: min(max_strip_columns, right - left), height: rows }
      var canvas = Canvas(strip.width, strip.height)
      add_outlines(edit canvas, left - box.left, top - box.top)
      if canvas.is_empty() { continue }

      paste(edit pixels, width, strip, canvas.pixels())
    }
  }
}

// Replaces an area of the label with the part of a line that's in it. Clipping never moves an edge,
// so the patches meet without a seam. Only a test passes `most_rows` and `most_pixels`, to get
// several patches in a small area.
fn draw_line(
  edit pixels: [u8],
  width: Length,
  area: Rect,
  line: PlacedLine,
  size: F64,
  most_rows: Int = max_patch_rows,
  most_pixels: Int = max_patch_pixels,
) fails Problem {
  proved require 0 < most_rows <= most_pixels <= max_patch_pixels
  proved require area.is_in_image(pixels, width), is_size(size), is_in_font(line.text)
  proved require 0.0 <= line.left <= 1e9, 0 <= line.baseline <= 1_000_000_000
  claim is_same_outside(area, pixels, old pixels, width)
  claim never fails
  claim never panics except [add_area]
  claim terminates

  (right, bottom) = (area.left + area.width, area.top + area.height)
  for top in area.top..bottom by most_rows {
    rows = min(most_rows, bottom - top)
    most_columns = most_pixels / rows
    for left in area.left..right by most_columns {
      patch = Rect { left, top, width: min(most_columns, right - left), height: rows }
      spec before = pixels
      paste(edit pixels, width, patch, render_on(line.seen_from(patch), line.text, size).pixels)
      proof stays_same_outside(area, patch, pixels, before, old pixels, width)
    }
  }
}

fn paste(edit pixels: [u8], width: Length, area: Rect, inks: [u8]) {
  proved require area.is_in_image(pixels, width), inks.size == area.width * area.height
  claim is_same_outside(area, pixels, old pixels, width)
  claim never panics

  for row in 0..area.height {
    start = (area.top + row) * width + area.left
    pixels[start..start + area.width].copy_from(inks[row * area.width..][..area.width])
  }
}

// An area as a label of its own, with the line where it is on the whole one.
fn PlacedLine.seen_from(self, area: Rect) -> Label {
  proved require area.is_on_a_label(), 0.0 <= @left <= 1e9, 0 <= @baseline <= 1_000_000_000
  claim is_position(result) and result.width == area.width and result.height == area.height
  claim never panics

  Label {
    width: area.width,
    height: area.height,
    left: @left - F64(area.left),
    baseline: F64(@baseline - area.top),
  }
}
