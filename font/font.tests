import /tests/exact { curve_points }
import ./outlines { Segment, Spot }

fn spots_of(segment: Segment) -> List<Spot> {
  match segment {
    :line(start, end) => [start, end]
    :curve(start, control, end) => [start, control, end]
  }
}

test "every glyph stays inside its own space, so neighbors never touch" {
  for _, glyph in glyphs {
    for spot in glyph.segments.flat_map(spots_of) {
      expect 0.0 < spot.x < F64(glyph.advance) and F64(-descent) <= spot.y <= F64(ascent)
    }
  }
}

test "every outline is closed exactly, since a gap would streak" {
  for _, glyph in glyphs {
    paths = glyph.segments.map(spots_of)
    starts = paths.map(path => path[0])
    ends = paths.map(path => path[path.size - 1])
    for spot in starts {
      expect starts.count(s => s == spot) == ends.count(s => s == spot)
    }
  }
}

test "the digits are equally wide" {
  for digit in "0123456789".chars { expect glyphs.get(digit)?.advance == 56 }
}

test "each character finds its own glyph, and no other character finds one" {
  for code in 0..ids.size + 300 {
    char = Char.of(u32(code)) else continue
    expect find(char).map(id => by_id[id]) == glyphs.get(char)
  }

  expect find('😀') is none
}

// A straight piece of an outline, from its lower end to its upper one. It's 1 if ink is to its
// right.
data Side { low: Spot, high: Spot, direction: Int }

fn Side.x_at(self, y: F64) -> F64 {
  @low.x + (@high.x - @low.x) * (y - @low.y) / (@high.y - @low.y)
}

fn sides_of(segment: Segment) -> List<Side> {
  spots = match segment {
    :line(start, end) => spots_of(segment)
    :curve(a, b, c) =>
      curve_points((a.x, a.y), (b.x, b.y), (c.x, c.y), 8).map(((x, y)) => Spot { x, y })
  }

  List.filled_by(spots.size - 1, i => {
    (from, to) = (spots[i], spots[i + 1])
    if from.y > to.y {
      Side { low: to, high: from, direction: 1 }
    } else {
      Side { low: from, high: to, direction: -1 }
    }
  })
}

// Between the heights of two corners, sides that don't cross keep their order. Every point there is
// then inked once or not at all, just if the sides take turns to begin and end the ink.
fn is_inked_once(glyph: Glyph) -> Bool {
  sides = glyph.segments.flat_map(sides_of)
  heights = sides.flat_map(side => [side.low.y, side.high.y]).sorted_by(y => y)
  every i in 1..heights.size {
    heights[i] - heights[i - 1] < 1e-9 or take_turns(sides, heights[i - 1], heights[i])
  }
}

fn take_turns(sides: [Side], low: F64, high: F64) -> Bool {
  middle = (low + high) / 2.0
  met = sides.filter(side => side.low.y < middle < side.high.y).sorted_by(side => side.x_at(middle))
  met.size % 2 == 0
    and (every i, side in met { side.direction == 1 - i % 2 * 2 })
    and every i in 1..met.size {
      [low, high].all(y => met[i - 1].x_at(y) <= met[i].x_at(y) + 1e-9)
    }
}

test "no glyph's outlines cross or overlap, since a window's sums only have room for four layers" {
  expect characters.filter(char => not is_inked_once(glyphs[char])).is_empty()
}

fn is_sound(design: Str) -> Bool { outlines.parse("a 1 | {design}").values().all(is_inked_once) }

test is_sound {
  "ink 0,0 9,0 9,9 0,9 | hole 2,2 7,2 7,7"    => true
  "ink 0,0 9,0 9,9 0,9 | ink 2,2 7,2 7,7"     => false
  "ink 0,0 9,0 9,9 0,9 | hole 2,2 9.01,2 7,7" => false
  "ink 0,0 9,0 9,9 | ink 8.99,4 20,0 20,9"    => false
  "ink 0,0 9,0 0,9 8,9"                       => false
}
