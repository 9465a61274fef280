// Breaks text into lines. A line is made of pieces, each of which runs from one place where a line
// may break to the next.
//
// Nothing is stored, so a text that's far too long for its box takes no memory to refuse.

part proofs/wrap
part wrap_rules

import ../font/font { in_pixels }

// How wide a line may be in pixels, and the size of its text.
pub data Room { width: Int, size: F64 } where 0.0 < size <= 1e9

pub fn Room.holds(self, units: Int) -> Bool { in_pixels(units, @size) <= F64(@width) }

// A piece or a line, as positions in the text's bytes. What's dropped is left out of it.
pub data Run {
  start: Size,
  end: Size,
  units: Size,       // its width in font units
  next: Size,        // where the next run's text begins
  must_break: Bool,  // whether a line break or the text's end comes after it
} where start <= end <= next

pub data NoGlyph { char: Char }

const space_units = font.glyphs[' '].advance

// How many lines a text takes, or else its first piece that's too wide.
pub type Count = lines(Size) | too_wide(Run)

pub fn count_lines(text: Str, room: Room) -> Count fails NoGlyph {
  spec all = pieces(text, 0)

  claim if succeeds {
    match result {
      :lines(count) => first_too_wide(all, room) is none and count == lines_begun(all, none, room)
      :too_wide(piece) => first_too_wide(all, room) == piece
        and piece.end <= text.size
        and text.is_boundary(piece.start)
        and text.is_boundary(piece.end)
    }
  }

  claim if fails NoGlyph(missing) { lacks(text, missing.char) }
  claim never panics
  claim terminates

  var count: Size = 0, at: Size = 0
  while at < text.size {
    invariant count <= at <= text.size and text.is_boundary(at)
    invariant first_too_wide(pieces(text, at), room) == first_too_wide(all, room)
    invariant count + lines_begun(pieces(text, at), none, room) == lines_begun(all, none, room)
    decreases text.size - at

    line = line_at(text, at, room)
    if not room.holds(line.units) { return :too_wide(line) }
    count += 1
    at = line.next
  }

  :lines(count)
}

// Returns the line that begins at `from`, which takes all that fits. A piece that's too wide for
// the room is a line by itself.
pub fn line_at(text: Str, from: Size, room: Room) -> Run fails NoGlyph {
  spec all = pieces(text, from)

  require from < text.size, text.is_boundary(from)
  claim if succeeds { result.is_at(text, from) }
  claim if succeeds { is_first_line(result, all, pieces(text, result.next), room) }
  claim if succeeds {
    lines_begun(all, none, room) == 1 + lines_begun(pieces(text, result.next), none, room)
  }

  claim if fails NoGlyph(missing) { lacks(text, missing.char) }
  claim never panics
  claim terminates

  var line = piece_at(text, from)
  while not line.must_break {
    spec rest = pieces(text, line.next)

    invariant line.is_at(text, from) and line.can_go_on(text)
    invariant is_first_line(line, all, rest, room)
    invariant lines_begun(all, none, room) == 1 + lines_begun(rest, used_by(line, line.units), room)
    decreases text.size - line.next

    piece = piece_at(text, line.next)
    units = line.units + (piece.start - line.end) * space_units + piece.units
    if not room.holds(units) { break }
    proof less_has_room(room, room, line.units, units)
    proof less_has_room(room, room, piece.units, units)
    proof spaces_have_width(text, line.end, piece.start)
    proof chars_join(text, line.start, line.end, piece.start)
    proof chars_join(text, line.start, piece.start, piece.end)
    line = Run { ..piece, start: line.start, units }
  }

  line
}

// Returns the first piece from `from` on. It's empty if the line has nothing but spaces.
fn piece_at(text: Str, from: Size) -> Run fails NoGlyph {
  require from < text.size, text.is_boundary(from)
  claim if succeeds { result.is_at(text, from) and result.can_go_on(text) }
  claim if succeeds and text[from] != ' ' { result.start == from }
  claim if fails NoGlyph(missing) { lacks(text, missing.char) }
  claim never panics
  claim terminates

  start = text.skip(from, " ")
  var end = start, units = 0, before = ' ', last = ' '
  for char in text[start..].chars {
    invariant start <= end <= text.size and text.is_boundary(end) and _rest == text[end..]
    invariant 0 <= units <= 255 * (end - start) and has_width(text[start..end], units)
    invariant if end > start { not is_blank(text[start]) } else { last == ' ' }

    proof starts_with_char(text, end)
    if char == ' ' or line_break_size(text, end) > 0 { break }
    if last == '-' and is_letter(before) and is_letter(char) { break }
    proof chars_join(text, 0, end, text.size)
    units += font.advances[font.find(char) else fail NoGlyph { char }]
    proof chars_join(text, start, end, end + char.utf8_size())
    end += char.utf8_size()
    (before, last) = (last, char)
  }

  after = text.skip(end, " ")
  next = after + line_break_size(text, after)
  Run { start, end, units, next, must_break: next > after or after == text.size }
}

// How many bytes the line break at a position has, or 0 if there's none.
fn line_break_size(text: Str, at: Size) -> Int {
  if text.get(at) == '\n' { return 1 }
  if text.get(at) == '\r' and text.get(at + 1) == '\n' { 2 } else { 0 }
}

// This only has to be right for the font's characters.
fn is_letter(char: Char) -> Bool {
  char is 'A'..='Z' | 'a'..='z' | 'À'..='Ö' | 'Ø'..='ö' | 'ø'..='ÿ' | 'ı' | 'Œ' | 'œ'
    or char is '\u{b5}' | '\u{3bc}'  // the micro sign and the Greek mu
}
