// What the claims about whole labels mean by their rules. These share no limit with the code.

part of lettering

spec fn Rect.is_on(self, width: Int, height: Int) -> Bool {
  0 <= @left <= @left + @width <= width and 0 <= @top <= @top + @height <= height
}

spec fn Rect.is_on_a_label(self) -> Bool { @is_on(1_000_000_000, 1_000_000_000) }

spec fn Rect.has_pixel(self, x: Int, y: Int) -> Bool {
  @left <= x < @left + @width and @top <= y < @top + @height
}

// If two boxes share any pixel, they share this one.
spec fn share_a_pixel(a: Rect, b: Rect) -> Bool {
  (x, y) = (max(a.left, b.left), max(a.top, b.top))
  a.has_pixel(x, y) and b.has_pixel(x, y)
}

spec fn Block.has_valid_numbers(self) -> Bool {
  @box.is_on_a_label() and 0.0 < @smallest <= @largest <= 1e9 and 114 <= @spacing <= 300
}

spec fn TextRange.is_in(self, text: Str) -> Bool { 0 <= @start <= @end <= text.char_list().size }

spec fn Block.has_valid_underlines(self) -> Bool {
  every range in @underlines { range.is_in(@text) }
}

spec fn Block.allows(self, size: F64) -> Bool {
  size == @smallest
    or size == @largest
    or (@smallest < size < @largest and any count in 0..=4_000_000_000 { size == quarters(count) })
}

spec fn quarters(count: Int) -> F64 { F64(count.clamp(0, 4_000_000_000)) / 4.0 }

spec fn whole_pixels(pixels: F64) -> Int { pixels.ceil().to_int() else 0 }

spec fn Block.room_at(self, size: F64) -> Room {
  require is_size(size)

  Room { width: @box.width, size }
}

spec fn Block.lines_at(self, size: F64) -> Int {
  require is_size(size)

  wrap.lines_begun(wrap.pieces(@text, 0), none, @room_at(size))
}

spec fn height_of(lines: Int, size: F64, spacing: Int) -> Int {
  if lines == 0 { return 0 }
  whole_pixels(92.0 * size / 100.0)
    + (lines - 1) * whole_pixels(size * F64(spacing) / 100.0)
    + whole_pixels(22.0 * size / 100.0)
}

spec fn Block.too_wide_at(self, size: F64) -> Run? {
  require is_size(size)

  wrap.first_too_wide(wrap.pieces(@text, 0), @room_at(size))
}

spec fn Block.fits_at(self, size: F64) -> Bool {
  is_size(size)
    and @too_wide_at(size) is none
    and height_of(@lines_at(size), size, @spacing) <= @box.height
}

spec fn Block.has_best_size(self, size: F64) -> Bool {
  @allows(size) and @fits_at(size) and every larger: F64 {
    if larger > size and @allows(larger) { not @fits_at(larger) }
  }
}

spec fn without_blanks(text: [u8]) -> [u8] { text.filter(byte => not wrap.is_blank(byte)) }

spec fn text_of(lines: [PlacedLine]) -> [u8] {
  lines.map(line => line.text).flat_map(text => without_blanks(text))
}

spec fn chars_of(lines: [PlacedLine]) -> [Char] { lines.flat_map(line => line.text.char_list()) }

spec fn after_blanks(text: [u8], from: Int) -> Int {
  decreases text.size - from
  claim from <= result <= max(from, text.size)
  claim every at in from..result { at >= 0 and wrap.is_blank(text[at]) }
  claim if 0 <= result < text.size { not wrap.is_blank(text[result]) }

  if 0 <= from < text.size and wrap.is_blank(text[from]) {
    after_blanks(text, from + 1)
  } else {
    from
  }
}

// Where some lines end in a text, if each is what comes next there once the blanks are skipped.
spec fn end_in(text: [u8], lines: [Text]) -> Int? {
  claim if result is some(end) { 0 <= end <= text.size }

  last = lines.last() else return 0
  start = after_blanks(text, try end_in(text, lines[..lines.size - 1]))
  end = start + last.size
  if end <= text.size and text[start..end] == last.bytes { end } else { none }
}

spec fn are_cut_from(text: Str, lines: [PlacedLine]) -> Bool {
  end_in(text, lines.map(line => line.text)) is not none
}

// These two go by the room that `measure` gives a line. Its right end may be off by a float's
// rounding.
spec fn PlacedLine.is_within_columns(self, box: Rect, size: F64) -> Bool {
  width = F64(min(advance_of(@text.char_list()), 1 << 56)) * size / 100.0
  box.is_on_a_label()
    and is_in_font(@text)
    and F64(box.left) <= @left <= F64(box.left + box.width)
    and @left + width <= F64(box.left + box.width) + 1e-6
}

spec fn PlacedLine.is_within_rows(self, box: Rect, size: F64) -> Bool {
  box.top <= @baseline - whole_pixels(92.0 * size / 100.0)
    and @baseline + whole_pixels(22.0 * size / 100.0) <= box.top + box.height
}

spec fn PlacedLine.is_within(self, box: Rect, size: F64) -> Bool {
  @is_within_columns(box, size) and @is_within_rows(box, size)
}

spec fn Block.are_stacked(self, lines: [PlacedLine], size: F64) -> Bool {
  (every line in lines { line.is_within_rows(@box, size) }) and every i in 1..lines.size {
    lines[i].baseline == lines[i - 1].baseline + whole_pixels(size * F64(@spacing) / 100.0)
  }
}

// The lines have all of a block's text, in order from the top, and inside its box.
spec fn Block.is_set_in(self, lines: [PlacedLine], size: F64) -> Bool {
  text_of(lines) == without_blanks(@text)
    and are_cut_from(@text, lines)
    and (every line in lines { line.is_within_columns(@box, size) })
    and @are_stacked(lines, size)
}

spec fn Block.is_fitted_as(self, fitted: FittedBlock) -> Bool {
  @has_valid_numbers()
    and @has_valid_underlines()
    and @has_best_size(fitted.size)
    and @is_set_in(fitted.lines, fitted.size)
}

// Says that a fault is a true reason why a block's text doesn't fit at a size.
spec fn Block.has_misfit(self, fault: Fault, size: F64) -> Bool {
  is_size(size) and match fault {
    :too_wide(text) => @too_wide_at(size) is some(piece)
      and piece.end <= @text.size
      and text.bytes == @text.bytes[piece.start..piece.end]
    :too_tall(height) => @too_wide_at(size) is none
      and height == height_of(@lines_at(size), size, @spacing)
      and height > @box.height
    else => false
  }
}

// The same for any fault that isn't about where its box is.
spec fn Block.has_fault(self, fault: Fault) -> Bool {
  match fault {
    :negative_side | :off_label | :overlaps(_) => false
    :bad_size => not (is_size(@largest) and is_size(@smallest))
    :bad_spacing => not (114 <= @spacing <= 300)
    :smallest_above_largest => @smallest > @largest
    :no_glyph(char) => wrap.lacks(@text, char)
    :too_wide(_) | :too_tall(_) => @has_misfit(fault, @smallest)
    :bad_underline(index) => index < @underlines.size and not @underlines[index].is_in(@text)
  }
}

spec fn Rect.has_fault(self, fault: Fault, width: Int, height: Int, earlier: [Block]) -> Bool {
  match fault {
    :negative_side => @width < 0 or @height < 0
    :off_label => not @is_on(width, height)
    :overlaps(index) => index < earlier.size and share_a_pixel(earlier[index].box, self)
    else => false
  }
}

spec fn is_true_reason(refusal: Refusal, width: Int, height: Int, blocks: [Block]) -> Bool {
  :bad_block(index, fault) = refusal else return not is_label(width, height)
  index < blocks.size
    and (blocks[index].has_fault(fault)
      or blocks[index].box.has_fault(fault, width, height, blocks[..index]))
}

// Each block is fitted to its box, which is on the label and shares no pixel with another.
spec fn are_fitted(width: Int, height: Int, blocks: [Block], fitted: [FittedBlock]) -> Bool {
  is_label(width, height)
    and fitted.size == blocks.size
    and (every i, block in blocks {
      block.box.is_on(width, height) and block.is_fitted_as(fitted[i])
    })
    and every j in 0..blocks.size {
      every i in 0..j { not share_a_pixel(blocks[i].box, blocks[j].box) }
    }
}

spec fn is_marked(position: Int, ranges: [TextRange]) -> Bool {
  any range in ranges { range.start <= position < range.end }
}

spec fn are_rising(positions: [Size]) -> Bool {
  every j in 0..positions.size {
    every i in 0..j { positions[i] < positions[j] }
  }
}

// Each character of the lines is the one that the text has at its position, in the text's order.
spec fn are_drawn_from(text: Str, lines: [PlacedLine], positions: [Size]) -> Bool {
  (chars, drawn) = (text.char_list(), chars_of(lines))
  are_rising(positions)
    and positions.size == drawn.size
    and every i, position in positions { position < chars.size and chars[position] == drawn[i] }
}

spec fn is_clear_outside(blocks: [Block], pixels: [u8], width: Int, height: Int) -> Bool {
  every y in 0..height, x in 0..width {
    pixels.get(y * width + x) == 0 or any block in blocks { block.box.has_pixel(x, y) }
  }
}

spec fn Rect.is_in_image(self, pixels: [u8], width: Int) -> Bool {
  bottom = @top + @height
  is_label(width, bottom) and @is_on(width, bottom) and bottom * width <= pixels.size
}

spec fn is_same_outside(area: Rect, pixels: [u8], before: [u8], width: Int) -> Bool {
  pixels.size == before.size and every y in 0..1_000_000_000, x in 0..width {
    area.has_pixel(x, y) or pixels.get(y * width + x) == before.get(y * width + x)
  }
}
