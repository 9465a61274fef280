// Draws smooth text at any size, in the package's own outline font, as a grayscale image.
//
//     image = lettering.render("Oats, honey & almonds", 24.0)
//
// That's a single line. `render_label` sets a whole label, with text that wraps and shrinks to fit
// its boxes.
//
// Lengths are in pixels, with x running right and y running down. A size is the height of the
// font's em, and capitals are 0.7 of that.

pub module

part label/blocks
part label/drawing
part label/proofs/blocks
part label/proofs/underlines
part label/rules
part label/underlines
part label/whole

import ./font/font { GlyphId, in_pixels }
import ./label/wrap { NoGlyph, Room, Run }
import ./raster/band { add_area }
import ./raster/grid {
  Length, Origin, Scale, max_length, nearest, on_grid, rounding_keeps_order, scaling_keeps_order,
  subpixels, truncated,
}
import ./raster/line { Line, Underlined, bar_rows, draw_shared_row, strip_columns }
import ./raster/plain
import ./raster/window { Stamp, are_in_order }

// Nobody can know how much memory there is, so a label with more pixels than this is refused.
const max_pixels = 1 << 31

// Room for this many characters is made at once. Most of a longer text may be off the label.
const usual_length = 1024

// `pixels` has the rows from the top, with 0 for clear and 255 for fully inked.
pub type Image {
  pub readonly width: Size,
  pub readonly height: Size,
  pub readonly pixels: List<u8>,
}
  claim @pixels.size == @width * @height and is_label(@width, @height)

// Encodes the image as a binary PGM file, with black ink on white.
pub fn Image.to_pgm(self) -> List<u8> {
  // The file ends with every pixel, in order.
  claim result.size > @pixels.size
  claim every at, ink in @pixels { result[result.size - @pixels.size + at] == 255 - ink }
  claim never panics

  header = "P5\n{@width} {@height}\n255\n"
  var file = concat([header, @pixels])
  for edit ink in file[header.size..] { ink = 255 - ink }
  file
}

// The room that a line of text takes. All its ink is within `width` to the right of where it
// starts, `ascent` above its baseline and `descent` below.
pub data Extent { width: F64, ascent: F64, descent: F64 }

// A label's size, and where its text starts: `left` from its left side, on a baseline that's
// `baseline` down from its top. That can be between pixels, or off the label.
pub data Label { width: Int, height: Int, left: F64, baseline: F64 }

pub type Problem = no_glyph(Char) | bad_size | bad_position | bad_label

Problem is Shown {
  fn text(self) -> Text {
    (limit, area) = (max_length.with_commas(), max_pixels.with_commas())
    match self {
      :no_glyph(char) => "the font has no glyph for U+{Int(char).hex(4).upper_ascii()}"
      :bad_size => "the text's size must be above 0 and at most {limit} pixels"
      :bad_position => "the text must start within {limit} pixels of the label's corner"
      :bad_label => "a label's sides must be from 0 to {limit} pixels, and its area at most {area}"
    }
  }
}

// Says whether the font can draw a character. Text with any other is refused, since a label with a
// character missing could be misread.
pub fn has_glyph(char: Char) -> Bool {
  claim result == font.has(char)
  claim never panics

  font.find(char) is not none
}

// What the claims mean by valid input. These share no table or limit with the code.
spec fn is_in_font(text: Str) -> Bool { text.char_list().all(char => font.has(char)) }
spec fn is_size(size: F64) -> Bool { 0.0 < size <= 1e9 }

spec fn is_position(label: Label) -> Bool {
  label.left.abs() <= 1e9 and label.baseline.abs() <= 1e9
}

// Says that a label which just fits some text is within the limits.
spec fn can_be_held(room: Extent) -> Bool {
  room.width.ceil().to_int() is some(width)
    and (room.ascent.ceil() + room.descent.ceil()).to_int() is some(height)
    and is_label(width, height)
}

spec fn is_missing(char: Char, text: Str) -> Bool {
  text.char_list().has(char) and not font.has(char)
}

// How far some characters move the pen, in font units.
spec fn advance_of(chars: [Char]) -> Int {
  claim 0 <= result <= 255 * chars.size

  chars.sum(char => font.advance_of(char))
}

pub fn measure(text: Str, size: F64) -> Extent fails Problem {
  // Just the valid calls succeed, and a refusal gives a true reason.
  claim succeeds == (is_size(size) and is_in_font(text))
  claim if fails :no_glyph(char) { is_missing(char, text) }
  claim if fails :bad_size { not is_size(size) }
  claim never fails :bad_position | :bad_label

  // Every character counts toward the width.
  claim if succeeds { result.width >= 0.0 }
  claim if succeeds {
    result.width == F64(advance_of(text.char_list())) * size / 100.0
  }

  claim if succeeds {
    result.ascent == 92.0 * size / 100.0 and result.descent == 22.0 * size / 100.0
  }

  claim never panics
  claim terminates

  check_size(size)
  Extent {
    width: in_pixels(units_of(text), size),
    ascent: in_pixels(font.ascent, size),
    descent: in_pixels(font.descent, size),
  }
}

// A text's width in font units.
fn units_of(text: Str) -> Size fails Problem {
  claim succeeds == is_in_font(text)
  claim if fails problem { problem is :no_glyph(char) and is_missing(char, text) }
  claim if succeeds { result == advance_of(text.char_list()) }
  claim never panics
  claim terminates

  var units = 0
  for char in text.chars {
    invariant units + advance_of(_rest.char_list()) == advance_of(text.char_list())

    units += font.advances[glyph_for(char)]
  }

  units
}

// Draws text on a label that's just large enough for its extent.
pub fn render(text: Str, size: F64) -> Image fails Problem {
  claim if succeeds { is_size(size) and is_in_font(text) }
  claim if fails :no_glyph(char) { is_missing(char, text) }
  claim if fails :bad_size { not is_size(size) }
  claim never fails :bad_position

  // Valid text is refused just when its label would be over the limits.
  claim (fails :bad_label) == (measure(text, size) returns room and not can_be_held(room))

  // It draws the text as `render_on` does, on a label that has room for its extent.
  claim if succeeds {
    measure(text, size) returns room
      and last render_on(label, drawn, drawn_size) returned image
      and identical(image, result)
      and drawn == text
      and drawn_size == size
      and label.left == 0.0
      and label.baseline == room.ascent.ceil()
      and room.width.ceil().to_int() == label.width
      and (label.baseline + room.descent.ceil()).to_int() == label.height
  }

  claim never panics except [add_area]
  claim terminates

  extent = measure(text, size)
  baseline = extent.ascent.ceil()
  width = extent.width.ceil().to_int() else fail :bad_label
  height = (baseline + extent.descent.ceil()).to_int() else fail :bad_label
  render_on(Label { width, height, left: 0.0, baseline }, text, size)
}

// Draws text on a label of a given size, and clips whatever runs off it.
pub fn render_on(label: Label, text: Str, size: F64) -> Image fails Problem {
  // Just the valid calls succeed, and a refusal gives a true reason.
  claim succeeds
    == (is_size(size)
      and is_label(label.width, label.height)
      and is_position(label)
      and is_in_font(text))
  claim if fails :no_glyph(char) { is_missing(char, text) }
  claim if fails :bad_size { not is_size(size) }
  claim if fails :bad_position { not is_position(label) }
  claim if fails :bad_label { not is_label(label.width, label.height) }
  claim if succeeds {
    result.width == label.width and result.height == label.height
  }

  // The pixels are those of a line that has each visible character, and nothing else.
  claim before Line.draw(line, columns, rows) {
    shows(line, label, text, size) and columns == label.width and rows == label.height
  }

  claim if succeeds { last Line.draw returned pixels and result.pixels == pixels }

  // Both ways of drawing give just what one scanline at a time would.
  tested claim if succeeds { result.pixels == plain.draw(label, text, size) }

  claim never panics except [add_area]
  claim terminates

  check_size(size)
  (width, height) = checked_sides(label.width, label.height) else fail :bad_label
  Image { width, height, pixels: lay_out(label, text, size).draw(width, height) }
}

// The line has a stamp for each character that comes within a pixel of the label's columns. They're
// in the text's order, and each is that character's own glyph, where the ones before it leave the
// pen.
spec fn shows(line: Line, label: Label, text: Str, size: F64) -> Bool {
  chars = text.char_list()
  scale = size * 1024.0 / 100.0
  start = on_grid(label.left * 1024.0)
  shown = visible(chars, start, scale, label.width)
  line.scale == scale
    and line.baseline == on_grid(label.baseline * 1024.0)
    and line.stamps.size == shown.size
    and every i, stamp in line.stamps {
      font.characters[line.glyphs[stamp.shape]] == shown[i].0 and stamp.x == shown[i].1
    }
}

// The characters that come within a pixel of a label's columns, each with its pen's x on the grid.
spec fn visible(chars: [Char], start: Origin, scale: F64, width: Length) -> [(Char, Int)] {
  require chars.size <= Size.max_items()

  char = chars.last() else return []
  earlier = chars[..chars.size - 1]
  offset = F64(advance_of(earlier)) * scale
  left = F64(start) + offset
  is_near = left + F64(font.advance_of(char)) * scale > -1024.0 and left < F64((width + 1) * 1024)
  visible(earlier, start, scale, width)
    + if is_near { [(char, start + on_grid(offset))] } else { [] }
}

// Places the glyphs that can be seen on a label.
fn lay_out(label: Label, text: Str, size: F64) -> Line fails Problem {
  proved require is_size(size), is_label(label.width, label.height)
  claim succeeds == (is_position(label) and is_in_font(text))
  claim if fails :no_glyph(char) { is_missing(char, text) }
  claim if fails :bad_position { not is_position(label) }
  claim never fails :bad_size | :bad_label
  claim if succeeds { shows(result, label, text, size) }
  claim never panics
  claim terminates

  (start, baseline) = (grid_position(label.left), grid_position(label.baseline))
  var stamps = List<Stamp>(), pen = 0
  stamps.reserve(min(text.size, usual_length))
  scale = size * F64(subpixels) / F64(font.units_per_em)
  spec chars = text.char_list()
  spec var done = 0
  spec var last_offset = 0.0
  for char in text.chars {
    spec shown = visible(chars[..done], start, scale, label.width)

    invariant 0 <= done <= chars.size and _rest.char_list() == chars[done..]
    invariant 0 <= pen <= 255 * done and pen == advance_of(chars[..done])
    invariant every each in chars[..done] { font.has(each) }
    invariant stamps.size == shown.size
    invariant every i, stamp in stamps {
      stamp.shape < font.by_id.size
        and font.characters[stamp.shape] == shown[i].0
        and stamp.x == shown[i].1
    }

    invariant are_in_order(stamps)
    invariant 0.0 <= last_offset <= 1e13 and last_offset <= F64(pen) * scale
    invariant every stamp in stamps { stamp.x <= start + on_grid(last_offset) }

    id = glyph_for(char)
    advance = font.advances[id]

    // Glyphs that miss the label by over a pixel are skipped. Their edges would only cancel out.
    offset = F64(pen) * scale
    left = F64(start) + offset
    right = left + F64(advance) * scale
    if right > F64(-subpixels) and left < F64((label.width + 1) * subpixels) {
      prove 0.0 <= offset <= 1e13
      proof rounding_keeps_order(last_offset, offset)
      stamps.push(Stamp { shape: id, x: start + nearest(offset) })
      spec last_offset = offset
    }

    proof scaling_keeps_order(pen, pen + advance, scale)
    pen += advance
    spec done += 1
  }

  Line(stamps, baseline, scale)
}

// Returns a label's sides, or none if it's over the limits.
fn checked_sides(width: Int, height: Int) -> (Length, Length)? {
  claim (result is not none) == is_label(width, height)
  claim if result is some((columns, rows)) { columns == width and rows == height }
  claim never panics

  (columns, rows) = (try Length.of(width), try Length.of(height))
  if columns * rows <= max_pixels { (columns, rows) } else { none }
}

fn check_size(size: F64) fails Problem {
  if not (0.0 < size <= F64(max_length)) { fail :bad_size }
}

fn grid_position(pixels: F64) -> Origin fails Problem {
  claim never panics

  if not (pixels.abs() <= F64(max_length)) { fail :bad_position }
  nearest(pixels * F64(subpixels))
}

fn glyph_for(char: Char) -> GlyphId fails Problem { font.find(char) else fail :no_glyph(char) }
