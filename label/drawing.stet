// Draws a block's lines in its box, on a whole label's pixels.

part of lettering

// A line is drawn on a label of its own and then copied. That's done in panels, so that it never
// takes more than 16 MB besides the whole label's image.
const max_panel_rows = 1 << 12
const max_panel_pixels = 1 << 24

// The label's rows are `width` long, and the box has to be clear.
fn draw_block(edit pixels: [u8], width: Length, box: Rect, block: FittedBlock) fails Problem {
  (ascent, descent) = (ascent_rows(block.size), descent_rows(block.size))
  for i, line in block.lines {
    top = line.baseline - ascent
    draw_line(edit pixels, width, Rect { ..box, top, height: ascent + descent }, line, block.size)
    if i == 0 { continue }

    // Rounding can leave the line above with ink in this one's top row, which was just drawn over.
    above = block.lines[i - 1]
    for row in top..above.baseline + descent {
      area = Rect { ..box, top: row, height: 1 }
      both = [
        lay_out(above.seen_from(area), above.text, block.size),
        lay_out(line.seen_from(area), line.text, block.size),
      ]

      draw_shared_row(both, edit pixels[row * width + box.left..][..box.width], box.width)
    }
  }
}

// Replaces an area of the label with the part of a line that's in it. Clipping never moves an edge,
// so the panels meet without a seam.
fn draw_line(
  edit pixels: [u8],
  width: Length,
  area: Rect,
  line: PlacedLine,
  size: F64,
  most_rows: Int = max_panel_rows,
  most_pixels: Int = max_panel_pixels,
) fails Problem {
  (right, bottom) = (area.left + area.width, area.top + area.height)
  for top in area.top..bottom by most_rows {
    rows = min(most_rows, bottom - top)
    most_columns = most_pixels / rows
    for left in area.left..right by most_columns {
      panel = Rect { left, top, width: min(most_columns, right - left), height: rows }
      paste(edit pixels, width, panel, render_on(line.seen_from(panel), line.text, size).pixels)
    }
  }
}

fn paste(edit pixels: [u8], width: Length, area: Rect, inks: [u8]) {
  for row in 0..area.height {
    start = (area.top + row) * width + area.left
    pixels[start..start + area.width].copy_from(inks[row * area.width..][..area.width])
  }
}

// An area as a label of its own, with the line where it is on the whole one.
fn PlacedLine.seen_from(self, area: Rect) -> Label {
  Label {
    width: area.width,
    height: area.height,
    left: @left - F64(area.left),
    baseline: F64(@baseline - area.top),
  }
}
