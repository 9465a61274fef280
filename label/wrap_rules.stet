// What the claims about breaking lines mean by their rules.

part of wrap

// Says that some text has only the font's characters, and is this wide.
pub spec fn has_width(text: Str, units: Int) -> Bool {
  text.char_list().all(char => font.has(char))
    and units == text.char_list().sum(char => font.advance_of(char))
}

pub spec fn is_blank(byte: u8) -> Bool { byte == ' ' or byte == '\r' or byte == '\n' }

// Says that a run has its true width, and that only blanks are dropped from `from` to its `next`.
pub spec fn Run.is_at(self, text: Str, from: Int) -> Bool {
  0 <= from <= @start
    and from < @next <= text.size
    and text.is_boundary(@start)
    and text.is_boundary(@end)
    and text.is_boundary(@next)
    and @units <= 255 * (@end - @start)
    and has_width(text[@start..@end], @units)
    and (every at in from..@start { text[at] == ' ' })
    and (@start == @end or not is_blank(text[@start]))
    and every at in @end..@next { is_blank(text[at]) }
}

// Says that a text has a character that isn't in the font, or part of a line break.
pub spec fn lacks(text: Str, char: Char) -> Bool {
  text.char_list().has(char)
    and not font.has(char)
    and char != '\n'
    and (char != '\r' or any at in 0..text.size { text[at] == '\r' and text.get(at + 1) != '\n' })
}

// The text's pieces, as far as any character that the font lacks.
pub spec fn pieces(text: Str, from: Size) -> [Run] {
  require text.size <= Size.max_items()
  decreases text.size - from

  if from >= text.size or not text.is_boundary(from) { return [] }
  if piece_at(text, from) returns piece { [piece] + pieces(text, piece.next) } else { [] }
}

// How many more lines some pieces begin, if each joins the line before it whenever that fits. That
// line has `used` this many units, with the spaces after it, or none if it has to break.
pub spec fn lines_begun(rest: [Run], used: Int?, room: Room) -> Int {
  claim 0 <= result <= rest.size

  piece = rest.first() else return 0
  if used is some(units) and has_room(room, units + piece.units) {
    lines_begun(rest[1..], used_by(piece, units + piece.units), room)
  } else {
    1 + lines_begun(rest[1..], used_by(piece, piece.units), room)
  }
}

pub spec fn used_by(last: Run, units: Int) -> Int? {
  if last.must_break { none } else { units + (last.next - last.end) * space_units }
}

pub spec fn has_room(room: Room, units: Int) -> Bool {
  units <= 1 << 56 and F64(max(units, 0)) * room.size / 100.0 <= F64(room.width)
}

pub spec fn first_too_wide(all: [Run], room: Room) -> Run? {
  claim (result is none) == every piece in all { has_room(room, piece.units) }

  piece = all.first() else return none
  if has_room(room, piece.units) { first_too_wide(all[1..], room) } else { piece }
}

// A line that fits has no piece that's too wide, and one that doesn't is just such a piece.
pub spec fn is_first_line(line: Run, all: [Run], rest: [Run], room: Room) -> Bool {
  first_too_wide(all, room)
    == if has_room(room, line.units) { first_too_wide(rest, room) } else { line }
}
