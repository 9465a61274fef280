// What the claims about single lines mean by their rules, which those about whole labels build on.
// These share no table or limit with the code.

part of lettering

spec fn is_in_font(text: Str) -> Bool { text.char_list().all(char => font.has(char)) }
spec fn is_size(size: F64) -> Bool { 0.0 < size <= 1e9 }

spec fn is_position(label: Label) -> Bool {
  label.left.abs() <= 1e9 and label.baseline.abs() <= 1e9
}

spec fn is_label(width: Int, height: Int) -> Bool {
  0 <= width <= 1_000_000_000 and 0 <= height <= 1_000_000_000 and width * height <= 1 << 31
}

// Says that a label which just fits some text is within the limits.
spec fn can_be_held(room: Extent) -> Bool {
  room.width.ceil().to_int() is some(width)
    and (room.ascent.ceil() + room.descent.ceil()).to_int() is some(height)
    and is_label(width, height)
}

spec fn is_missing(char: Char, text: Str) -> Bool {
  text.char_list().has(char) and not font.has(char)
}

// How far some characters move the pen, in font units.
spec fn advance_of(chars: [Char]) -> Int {
  claim 0 <= result <= 255 * chars.size

  chars.sum(char => font.advance_of(char))
}

// The line has a stamp for each character that comes within a pixel of the label's columns. They're
// in the text's order, and each is that character's own glyph, where the ones before it leave the
// pen.
spec fn shows(line: Line, label: Label, text: Str, size: F64) -> Bool {
  chars = text.char_list()
  scale = size * 1024.0 / 100.0
  start = on_grid(label.left * 1024.0)
  shown = visible(chars, start, scale, label.width)
  line.scale == scale
    and line.baseline == on_grid(label.baseline * 1024.0)
    and line.stamps.size == shown.size
    and every i, stamp in line.stamps {
      font.characters[line.glyphs[stamp.shape]] == shown[i].0 and stamp.x == shown[i].1
    }
}

// The characters that come within a pixel of a label's columns, each with its pen's x on the grid.
spec fn visible(chars: [Char], start: Origin, scale: F64, width: Length) -> [(Char, Int)] {
  require chars.size <= Size.max_items()

  char = chars.last() else return []
  earlier = chars[..chars.size - 1]
  offset = F64(advance_of(earlier)) * scale
  left = F64(start) + offset
  is_near = left + F64(font.advance_of(char)) * scale > -1024.0 and left < F64((width + 1) * 1024)
  visible(earlier, start, scale, width)
    + if is_near { [(char, start + on_grid(offset))] } else { [] }
}
