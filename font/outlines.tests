fn at(x: F64, y: F64) -> Spot { Spot { x, y } }

fn glyph_of(line: Str) -> Glyph { parse(line).get('a') else panic("the line is for an a") }

test "a glyph has its margin on both sides, and a curve for each rounded corner" {
  glyph = glyph_of("a 2 | ink 0,0 10,0~4 10,10")
  expect glyph.advance == 14
  expect glyph.segments == [
    :line(at(2.0, 0.0), at(8.0, 0.0)),
    :curve(at(8.0, 0.0), at(12.0, 0.0), at(12.0, 4.0)),
    :line(at(12.0, 4.0), at(12.0, 10.0)),
    :line(at(12.0, 10.0), at(2.0, 0.0)),
  ]
}

test "ink runs counterclockwise and a hole clockwise, however they're written" {
  expect glyph_of("a 0 | ink 9,9 9,0 0,0") == glyph_of("a 0 | ink 0,0 9,0 9,9")
  expect glyph_of("a 0 | hole 0,0 9,0 9,9").segments[0] == :line(at(9.0, 9.0), at(9.0, 0.0))
}

test "an accent is centered over its letter and raised" {
  glyph = glyph_of("b 1 | ink 0,0 10,0 10,10\nc 1 | ink 0,0 2,0 2,2\na = b c 20")
  expect glyph.advance == 12 and glyph.segments.size == 6
  expect glyph.segments[3] == :line(at(5.0, 20.0), at(7.0, 20.0))
}

test "a glyph can be a copy of an earlier one" {
  expect glyph_of("b 1 | ink 0,0 10,0 10,10\na = b") == glyph_of("a 1 | ink 0,0 10,0 10,10")
}

fn flaw_of(line: Str) -> Flaw? {
  _ = parse("// The first glyph is sound.\n\nspace 9\n{line}") catch e {
    expect e.line_number == 4
    return e.flaw
  }

  none
}

test flaw_of {
  "a 1 | ink 0,0 9,0~4 9,9~5" => none
  "a 1 | ink 0,0 9,0~5 9,9~5" => :corners_collide
  "a 1 | ink 0,0 9,0 9,0 9,9" => :corners_collide
  "a 1 | ink 0,0 9,0"         => :bad_syntax
  "a 1 | ink 0,0 9,0 9"       => :bad_syntax
  "a 1 | blot 0,0 9,0 9,9"    => :bad_syntax
  "a = space b 0"             => :unknown_part
  "a = b"                     => :unknown_part
  "a = space space"           => :bad_syntax
  "ab 1"                      => :bad_syntax
  "space 1"                   => :repeated_glyph
  "a 99 | ink 0,0 99,0 99,99" => :too_wide
}
