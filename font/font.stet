// The package's font, Pantry Sans. It's read from glyphs.txt when the program is built.

import ./outlines { Glyph }

pub const units_per_em = 100

// No glyph reaches further above or below the baseline than these.
pub const ascent = 92
pub const descent = 22

const source: Str = embed "glyphs.txt"

pub const glyphs: Map<Char, Glyph> = outlines.parse(source)

const glyph_count = glyphs.size

// A glyph's position in the font, and in the tables that are made from it.
pub type GlyphId = u8 where it < glyph_count

pub const by_id: List<Glyph> = glyphs.values()
pub const advances: List<u8> = by_id.map(glyph => glyph.advance)

// Has an entry for each code point up to the font's last, which is quicker to read than a Map.
const ids: List<u8> = ids_by_code(glyphs.keys())

fn ids_by_code(characters: [Char]) -> List<u8> {
  missing = u8(characters.size)
  var found = List<u8>()
  for id, char in characters {
    found.grow_to(Int(char) + 1, missing)
    found[Int(char)] = u8(id)
  }

  found
}

pub fn find(char: Char) -> GlyphId? { GlyphId.of(try ids.get(Int(char))) }
