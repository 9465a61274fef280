// Why a line's characters are found in its block's text, and its bars stay in its box.

part of lettering

// The lines have all of a text up to `at`, give or take some blanks.
spec fn ends_at(text: [u8], lines: [Text], at: Int) -> Bool {
  end_in(text, lines) is some(end) and after_blanks(text, end) == after_blanks(text, at)
}

proof fn line_is_next(text: Str, lines: [Text], from: Int, run: Run) {
  require ends_at(text, lines, from), run.is_at(text, from)
  claim ends_at(text, lines + [text[run.start..run.end]], run.next)
}

proof fn first_lines_are_cut(text: [u8], lines: [Text], count: Int) {
  require 0 <= count <= lines.size, end_in(text, lines) is not none
  claim end_in(text, lines[..count]) is not none

  if count < lines.size { first_lines_are_cut(text, lines[..lines.size - 1], count) }
}

// A line whose bytes come after some blanks has its characters just as many further on.
proof fn line_is_at(text: Str, at: Int, start: Int, line: Str) {
  spec end = start + line.size
  spec position = text[..at].char_list().size + (start - at)

  require 0 <= at <= start, end <= text.size <= Size.max_items(), text.is_boundary(at)
  require text.bytes[start..end] == line.bytes, every i in at..start { wrap.is_blank(text[i]) }
  decreases start - at

  claim text.is_boundary(end) and text[..end].char_list().size == position + line.char_list().size
  claim position + line.char_list().size <= text.char_list().size
  claim every k, char in line.char_list() { text.char_list()[position + k] == char }

  if at < start {
    line_is_at(text, at + 1, start, line)
  } else {
    wrap.chars_join(text, 0, start, end)
    wrap.chars_join(text, 0, end, text.size)
  }
}

// Each of the `ends` is 0, or that of a range that has begun by its position. No range ends after
// what's filed under its first position.
spec fn are_filed(ranges: [TextRange], positions: [Size], ends: [Int]) -> Bool {
  ends.size == positions.size
    and (every i, end in ends {
      end == 0 or any range in ranges { range.start <= positions[i] and range.end == end }
    })
    and every range in ranges {
      first = first_from(positions, range.start)
      first == ends.size or range.end <= ends[first]
    }
}

spec fn first_from(positions: [Size], start: Int) -> Int {
  positions.find_where(position => position >= start) else positions.size
}

proof fn ends_in_box(line: PlacedLine, box: Rect, size: F64, start: Origin, scale: Scale) {
  spec units = advance_of(line.text.char_list())

  require is_size(size), line.is_within_columns(box, size), scale == size * 1024.0 / 100.0
  require start == on_grid((line.left - F64(box.left)) * 1024.0)

  claim start >= 0 and F64(start) + F64(units) * scale < F64((box.width + 1) * 1024)

  width = F64(units) * size / 100.0
  prove 0.0 <= width <= 1.1e9
  prove 0.0 <= F64(units) * scale <= width * 1024.0 + 1.0
  prove F64(start) <= (line.left - F64(box.left)) * 1024.0 + 1.0
}

proof fn end_is_near(start: Origin, length: F64) {
  require start >= 0, length >= 0.0, F64(start) + length <= 2e12
  claim (length + 0.5).floor().to_int() is some(steps) and 0 <= start + steps <= 1 << 42
}

proof fn has_every_stamp(line: Line, label: Label, text: Str, size: F64) {
  spec chars = text.char_list()
  spec start = on_grid(label.left * 1024.0)

  require is_size(size), is_label(label.width, label.height)
  require 0 <= start <= 1 << 42, shows(line, label, text, size)
  require F64(start) + F64(advance_of(chars)) * line.scale < F64((label.width + 1) * 1024)

  claim line.stamps.size == chars.size
  claim every i, stamp in line.stamps { font.characters[line.glyphs[stamp.shape]] == chars[i] }

  all_are_visible(chars, start, size * 1024.0 / 100.0, label.width)
}

proof fn all_are_visible(chars: [Char], start: Origin, scale: Scale, width: Length) {
  spec shown = visible(chars, start, scale, width)

  require chars.size <= Size.max_items(), start >= 0
  require F64(start) + F64(advance_of(chars)) * scale < F64((width + 1) * 1024)

  claim shown.size == chars.size and every i, char in chars { shown[i].0 == char }

  if chars.size > 0 {
    earlier = chars[..chars.size - 1]
    scaling_keeps_order(advance_of(earlier), advance_of(chars), scale)
    all_are_visible(earlier, start, scale, width)
  }
}

proof fn bars_are_in_descent(size: F64, scale: Scale) {
  require is_size(size), scale == size * 1024.0 / 100.0
  claim 0 <= bar_rows(scale).0 and bar_rows(scale).1 <= whole_pixels(22.0 * size / 100.0)
}
