// Breaks text into lines. A line is made of pieces, each of which runs from one place where a line
// may break to the next.
//
// Nothing is stored, so a text that's far too long for its box takes no memory to refuse.

import ../font/font { in_pixels }

// How wide a line may be in pixels, and the size of its text.
pub data Room { width: Int, size: F64 }

pub fn Room.holds(self, units: Int) -> Bool { in_pixels(units, @size) <= F64(@width) }

// A piece or a line, as positions in the text's bytes. What's dropped is left out of it.
pub data Run {
  start: Size,
  end: Size,
  units: Int,        // its width in font units
  next: Size,        // where the next run's text begins
  must_break: Bool,  // whether a line break or the text's end comes after it
}

pub data NoGlyph { char: Char }

const space_units = font.glyphs[' '].advance

// How many lines a text takes, or else its first piece that's too wide.
pub type Count = lines(Size) | too_wide(Run)

pub fn count_lines(text: Str, room: Room) -> Count fails NoGlyph {
  var count: Size = 0, at: Size = 0
  while at < text.size {
    line = line_at(text, at, room)
    if not room.holds(line.units) { return :too_wide(line) }
    count += 1
    at = line.next
  }

  :lines(count)
}

// Returns the line that begins at `from`, which takes all that fits. A piece that's too wide for
// the room is a line by itself.
pub fn line_at(text: Str, from: Size, room: Room) -> Run fails NoGlyph {
  var line = piece_at(text, from)
  while not line.must_break {
    piece = piece_at(text, line.next)
    units = line.units + (piece.start - line.end) * space_units + piece.units
    if not room.holds(units) { break }
    line = Run { ..piece, start: line.start, units }
  }

  line
}

// Returns the first piece from `from` on. It's empty if the line has nothing but spaces.
fn piece_at(text: Str, from: Size) -> Run fails NoGlyph {
  start = text.skip(from, " ")
  var end = start, units = 0, before = ' ', last = ' '
  for char in text[start..].chars {
    if char == ' ' or line_break_size(text, end) > 0 { break }
    if last == '-' and is_letter(before) and is_letter(char) { break }
    units += font.advances[font.find(char) else fail NoGlyph { char }]
    end += char.utf8_size()
    (before, last) = (last, char)
  }

  after = text.skip(end, " ")
  next = after + line_break_size(text, after)
  Run { start, end, units, next, must_break: next > after or after == text.size }
}

// How many bytes the line break at a position has, or 0 if there's none.
fn line_break_size(text: Str, at: Size) -> Int {
  if text.get(at) == '\n' { return 1 }
  if text.get(at) == '\r' and text.get(at + 1) == '\n' { 2 } else { 0 }
}

// This only has to be right for the font's characters.
fn is_letter(char: Char) -> Bool {
  char is 'A'..='Z' | 'a'..='z' | 'À'..='Ö' | 'Ø'..='ö' | 'ø'..='ÿ' | 'µ' | 'ı'
}
