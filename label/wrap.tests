import unicode

// At size 100, a pixel is a font unit.
fn lines_of(text: Str, width: Int) -> List<Text> {
  var lines = List<Text>(), at = 0
  while at < text.size {
    line = line_at(text, at, Room { width, size: 100.0 })
    lines.push(text[line.start..line.end])
    at = line.next
  }

  lines
}

test "a line takes all that fits, up to exactly its room" {
  expect lines_of("oats, honey, salt", 533) == ["oats, honey,", "salt"]
  expect lines_of("oats, honey, salt", 532) == ["oats,", "honey, salt"]
}

test "a line break ends a line, and one at the very end starts no other" {
  expect lines_of("", 999).is_empty()
  expect lines_of(each("a\nb", "a\r\nb", "a\nb\n", "a\nb\r\n"), 999) == ["a", "b"]
  expect lines_of("\n", 999) == [""]
  expect lines_of("\na\n\r\nb\n\n", 999) == ["", "a", "", "b", ""]
}

test "spaces are dropped at a line's ends, and kept between its words" {
  expect lines_of("  a  b  \n c ", 999) == ["a  b", "c"]
  expect lines_of("   a   b   \nc", 60) == ["a", "b", "c"]
  expect lines_of("   ", 0) == [""]
  expect lines_of("a\n ", 999) == ["a", ""]
}

test "a no-break space is never broken at or dropped" {
  expect lines_of("Net 500 g", 400) == ["Net 500", "g"]
  expect lines_of("Net 500\u{a0}g", 400) == ["Net", "500\u{a0}g"]
  expect lines_of(" \u{a0}a\u{a0} ", 0) == ["\u{a0}a\u{a0}"]
}

test "a line breaks after a hyphen only if that's between letters" {
  expect lines_of("sun-dried", 300) == ["sun-", "dried"]
  expect lines_of("sun-dried", 999) == ["sun-dried"]
  expect lines_of("at -18°C", 300) == ["at", "-18°C"]
  expect lines_of("é-Å-ß-b", 0) == ["é-", "Å-", "ß-", "b"]
  whole = each("-a", "a-", "a--b", "B-12", "5-a", "a–b", "a/b", "a,b", "a-×", "a-(b)", "a\u{a0}-b")
  expect lines_of(whole, 0) == [whole]
}

test "the letters are Unicode's, apart from a bare circumflex" {
  expect font.characters.filter(char => is_letter(char) != unicode.is_letter(char)) == ['ˆ']
}

test "a character that the font lacks is named" {
  expect lines_of("a\tb", 999) fails NoGlyph { char: '\t' }
  expect lines_of(each("b\rc", "b\r", "b \r", "b\r\r\n", "b\r \n"), 999) fails NoGlyph {
    char: '\r',
  }

  expect lines_of("\u{feff}a", 999) fails NoGlyph { char: '\u{feff}' }
}
