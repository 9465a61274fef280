// The package's font, Pantry Sans. It's read from glyphs.txt when the program is built.

import ./outlines { Glyph }

pub const units_per_em = 100

// No glyph reaches further above or below the baseline than these.
pub const ascent = 92
pub const descent = 22

pub fn in_pixels(units: Int, size: F64) -> F64 { F64(units) * size / F64(units_per_em) }

const source: Str = embed "glyphs.txt"

pub const glyphs: Map<Char, Glyph> = outlines.parse(source)

const glyph_count = glyphs.size

// A glyph's position in the font, and in the tables that are made from it.
pub type GlyphId = u8 where it < glyph_count

pub const characters: List<Char> = glyphs.keys()
pub const by_id: List<Glyph> = glyphs.values()
pub const advances: List<u8> = by_id.map(glyph => glyph.advance)

// The lists have what glyphs.txt gives for each character, at the same position, and nothing else.
const are_lists_in_step: Bool = characters.size == glyphs.size
  and every id, char in characters { glyphs.get(char) == by_id[id] }

claim are_lists_in_step

// Claims describe the font by these, which don't read the tables that the code looks things up in.
pub spec fn has(char: Char) -> Bool {
  opaque
  characters.has(char)
}

pub spec fn advance_of(char: Char) -> Int {
  opaque

  claim 0 <= result <= 255

  if characters.find(char) is some(id) { by_id[id].advance } else { 0 }
}

// Has an entry for each code point up to the font's last, which is quicker to read than a Map.
const ids: List<u8> = ids_by_code()

fn ids_by_code() -> List<u8> {
  missing = u8(characters.size)
  var found = List<u8>()
  for id, char in characters {
    found.grow_to(Int(char) + 1, missing)
    found[Int(char)] = u8(id)
  }

  found
}

pub fn find(char: Char) -> GlyphId? {
  // It finds just the characters that the font has, and gives each its own glyph and advance.
  claim (result is not none) == has(char)
  claim if result is some(id) { characters[id] == char and advances[id] == advance_of(char) }

  prove every id, each in characters { Int(each) < ids.size and ids[Int(each)] == id }
  prove every id, glyph in by_id { advances[id] == glyph.advance }
  GlyphId.of(try ids.get(Int(char)))
}
