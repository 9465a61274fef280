import ./outlines { Segment, Spot }

fn spots_of(segment: Segment) -> List<Spot> {
  match segment {
    :line(start, end) => [start, end]
    :curve(start, control, end) => [start, control, end]
  }
}

test "every glyph stays inside its own space, so neighbors never touch" {
  for _, glyph in glyphs {
    for spot in glyph.segments.flat_map(spots_of) {
      expect 0.0 < spot.x < F64(glyph.advance) and F64(-descent) <= spot.y <= F64(ascent)
    }
  }
}

test "every outline is closed exactly, since a gap would streak" {
  for _, glyph in glyphs {
    paths = glyph.segments.map(spots_of)
    starts = paths.map(path => path[0])
    ends = paths.map(path => path[path.size - 1])
    for spot in starts {
      expect starts.count(s => s == spot) == ends.count(s => s == spot)
    }
  }
}

test "the font has all of printable ASCII" {
  for code in u8(' ')..=u8('~') { expect glyphs.has(Char(code)) }
}

test "the font has the accents and signs that groceries need" {
  for char in "crème brûlée, jalapeño, açaí, Müsli, Süß, pâté, ÉCLAIR, 4°C, 5 µg, €£¢".chars {
    expect glyphs.has(char)
  }
}

test "the digits are equally wide" {
  for digit in "0123456789".chars { expect glyphs.get(digit)?.advance == 56 }
}

test "each character finds its own glyph, and no other character finds one" {
  for code in 0..ids.size + 300 {
    char = Char.of(u32(code)) else continue
    expect find(char).map(id => by_id[id]) == glyphs.get(char)
  }

  expect find('😀') is none
}
