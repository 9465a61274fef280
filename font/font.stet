// The package's font, Pantry Sans. It's read from glyphs.txt when the program is built.

import ./outlines { Glyph }

pub const units_per_em = 100

// No glyph reaches further above or below the baseline than these.
pub const ascent = 92
pub const descent = 22

const source: Str = embed "glyphs.txt"

pub const glyphs: Map<Char, Glyph> = outlines.parse(source)
