// Reads the font's format, which glyphs.txt describes.

// A position in font units, with y running up from the baseline.
pub data Spot { x: F64, y: F64 }

pub type Segment = line(Spot, Spot) | curve(Spot, Spot, Spot)

// The segments make closed outlines, counterclockwise around ink and clockwise around holes. The
// pen is at x = 0, and moves on by `advance`.
pub data Glyph { advance: u8, segments: List<Segment> }

pub type Flaw = bad_syntax | repeated_glyph | unknown_part | corners_collide | too_wide

pub data BadGlyph { line_number: Int, flaw: Flaw }

// A rounded corner begins to turn at a distance of `reach` from its spot.
type Corner { spot: Spot, reach: F64 }

pub fn parse(source: Str) -> Map<Char, Glyph> {
  var glyphs = Map<Char, Glyph>()
  for index, line in source.lines() {
    if line.is_blank() or line.starts_with("//") { continue }
    add_glyph(edit glyphs, line) catch flaw { fail BadGlyph { line_number: index + 1, flaw } }
  }

  glyphs
}

fn add_glyph(edit glyphs: Map<Char, Glyph>, line: Str) {
  (name, rest) = line.cut(' ')
  char = parse_name(name) else fail Flaw.bad_syntax
  if glyphs.has(char) { fail Flaw.repeated_glyph }

  design = rest else fail Flaw.bad_syntax
  glyphs[char] = match design.strip_prefix("= ") {
    some(recipe) => parse_recipe(recipe, glyphs)
    none => parse_drawn(design)
  }
}

fn parse_recipe(recipe: Str, glyphs: Map<Char, Glyph>) -> Glyph {
  match recipe.words().list() {
    [twin] => named(twin, glyphs)
    [letter, accent, rise] => accented(named(letter, glyphs), named(accent, glyphs), rise)
    else => fail Flaw.bad_syntax
  }
}

fn named(name: Str, glyphs: Map<Char, Glyph>) -> Glyph {
  glyphs.get(parse_name(name) else fail Flaw.bad_syntax) else fail Flaw.unknown_part
}

fn accented(letter: Glyph, accent: Glyph, rise: Str) -> Glyph {
  right = (F64(letter.advance) - F64(accent.advance)) / 2.0
  up = rise.to_float() else fail Flaw.bad_syntax
  Glyph { ..letter, segments: letter.segments + accent.segments.map(s => s.moved(right, up)) }
}

fn Segment.moved(self, right: F64, up: F64) -> Segment {
  match self {
    :line(a, b) => :line(a.moved(right, up), b.moved(right, up))
    :curve(a, b, c) => :curve(a.moved(right, up), b.moved(right, up), c.moved(right, up))
  }
}

fn Spot.moved(self, right: F64, up: F64) -> Spot { Spot { x: @x + right, y: @y + up } }

fn parse_drawn(design: Str) -> Glyph {
  parts = design.split_text(" | ").list()
  margin = u8.of(parts[0].to_int() else fail Flaw.bad_syntax) else fail Flaw.too_wide

  var segments = List<Segment>(), width = 0.0
  for part in parts[1..] {
    corners = parse_outline(part, F64(margin))
    segments.append(trace_outline(corners))
    for corner in corners { width = max(width, corner.spot.x - F64(margin)) }
  }

  advance = (width.ceil() + 2.0 * F64(margin)).to_int(0, 255) else fail Flaw.too_wide
  Glyph { advance: u8(advance), segments }
}

// A character that's blank, or that looks just like another, is spelled out.
fn parse_name(name: Str) -> Char? {
  if name == "space" { return ' ' }
  if name == "no-break-space" { return '\u{a0}' }
  if name == "narrow-no-break-space" { return '\u{202f}' }
  if name == "no-break-hyphen" { return '\u{2011}' }
  if name == "greek-mu" { return '\u{3bc}' }
  [char] = name.char_list() else return none
  char
}

// Returns the corners in the order that makes them ink or a hole, whichever way they were written.
fn parse_outline(text: Str, left: F64) -> List<Corner> {
  words = text.words().list()
  if words.size < 4 or (words[0] != "ink" and words[0] != "hole") { fail Flaw.bad_syntax }

  var corners = words[1..].map(word => parse_corner(word, left) else fail Flaw.bad_syntax)
  if is_counterclockwise(corners) != (words[0] == "ink") { corners.reverse() }
  corners
}

fn parse_corner(word: Str, left: F64) -> Corner? {
  (position, reach) = word.cut('~')
  (x, y) = position.cut(',')
  Corner {
    spot: Spot { x: left + (try x.to_float()), y: try (try y).to_float() },
    reach: try (reach else "0").to_float(),
  }
}

fn is_counterclockwise(corners: [Corner]) -> Bool {
  var doubled_area = 0.0
  for i, corner in corners {
    next = corners[(i + 1) % corners.size].spot
    doubled_area += corner.spot.x * next.y - next.x * corner.spot.y
  }

  doubled_area > 0.0
}

// Makes a curve of each rounded corner, and a line of what's left of each side.
fn trace_outline(corners: [Corner]) -> List<Segment> {
  var segments = List<Segment>()
  for i, corner in corners {
    previous = corners[(i + corners.size - 1) % corners.size]
    next = corners[(i + 1) % corners.size]
    side = distance(corner.spot, next.spot)
    if side == 0.0 or corner.reach + next.reach > side { fail Flaw.corners_collide }

    exit = corner.toward(next)
    if corner.reach > 0.0 {
      segments.push(:curve(corner.toward(previous), corner.spot, exit))
    }

    segments.push(:line(exit, next.toward(corner)))
  }

  segments
}

// Where the corner's curve meets the side that leads to another corner.
fn Corner.toward(self, other: Corner) -> Spot {
  side = distance(@spot, other.spot)
  Spot {
    x: @spot.x + (other.spot.x - @spot.x) * @reach / side,
    y: @spot.y + (other.spot.y - @spot.y) * @reach / side,
  }
}

fn distance(a: Spot, b: Spot) -> F64 { (b.x - a.x).hypot(b.y - a.y) }
