// How a text's bytes relate to its characters, and why a smaller size never takes more lines.
//
// No real text is over `Size.max_items()` bytes. The prover takes that as given in this project,
// but in the release of a program that has added the package, a lemma may have to require it.

part of wrap

pub proof fn chars_join(text: Str, a: Int, b: Int, c: Int) {
  require 0 <= a <= b <= c <= text.size <= Size.max_items()
  require text.is_boundary(a), text.is_boundary(b), text.is_boundary(c)
  claim text[a..c].char_list() == text[a..b].char_list() + text[b..c].char_list()

  utf8_chars_cut(text[a..c], b - a)
}

proof fn starts_with_char(text: Str, at: Int) {
  spec char = text[at..].char_list()[0]

  require 0 <= at < text.size <= Size.max_items(), text.is_boundary(at)

  claim text[at..].char_list().size > 0
  claim at + char.utf8_size() <= text.size and text.is_boundary(at + char.utf8_size())
  claim text[at..at + char.utf8_size()].char_list() == [char]
  claim if Int(char) < 128 or text[at] < 128 { Int(char) == text[at] }
}

// Says that a run which needn't break isn't empty, and is followed by spaces, if anything, and then
// another piece.
spec fn Run.can_go_on(self, text: Str) -> Bool {
  @must_break
    or (@start < @end
      and @next < text.size
      and text[@next] != ' '
      and every at in @end..@next { text[at] == ' ' })
}

proof fn spaces_have_width(text: Str, from: Int, to: Int) {
  require 0 <= from <= to <= text.size <= Size.max_items()
  require text.is_boundary(from), text.is_boundary(to)
  require every at in from..to { text[at] == ' ' }
  decreases to - from
  claim has_width(text[from..to], (to - from) * space_units)

  if from < to {
    starts_with_char(text, from)
    spaces_have_width(text, from + 1, to)
    chars_join(text, from, from + 1, to)
  }
}

pub proof fn less_has_room(small: Room, large: Room, few: Int, many: Int) {
  require small.width == large.width, small.size <= large.size, few <= many, has_room(large, many)
  claim has_room(small, few)

  (a, b) = (F64(max(few, 0)), F64(max(many, 0)))
  prove 0.0 <= a <= b <= 1e17
  prove 0.0 <= a * small.size <= b * small.size
  prove b * small.size <= b * large.size
}

// Wherever the two have got to, smaller text is at most a line behind, and not if it has used no
// more of its line.
pub proof fn smaller_takes_fewer(rest: [Run], small: Room, less: Int?, large: Room, more: Int?) {
  require small.width == large.width, small.size <= large.size
  require (less else 0) >= 0, (more else 0) >= 0
  claim lines_begun(rest, less, small)
    <= lines_begun(rest, more, large) + if is_no_fuller(less, more) { 0 } else { 1 }

  if rest.first() is some(piece) {
    (few, many) = ((less else 0) + piece.units, (more else 0) + piece.units)
    if few <= many and has_room(large, many) { less_has_room(small, large, few, many) }
    smaller_takes_fewer(
      rest[1..],
      small,
      used_by(piece, if has_room(small, few) { few } else { piece.units }),
      large,
      used_by(piece, if has_room(large, many) { many } else { piece.units }),
    )
  }
}

pub spec fn is_no_fuller(less: Int?, more: Int?) -> Bool {
  more is none or (less is some(few) and more is some(many) and few <= many)
}
