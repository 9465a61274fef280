// Draws smooth text at any size, in the package's own outline font, as a grayscale image.
//
//     image = lettering.render("Oats, honey & almonds", 24.0)
//
// This file has the calls for a single line. Those in label/whole.stet, `render_label` and
// `fit_label`, set a whole label, with text that wraps and shrinks to fit its boxes. The terms that
// their claims use are in single_line/rules.stet and label/rules.stet.
//
// Lengths are in pixels, with x running right and y running down. A size is the height of the
// font's em, and capitals are 0.7 of that.

pub module

part label/blocks
part label/drawing
part label/proofs/blocks
part label/proofs/underlines
part label/rules
part label/underlines
part label/whole
part single_line/layout
part single_line/rules

import ./font/font { GlyphId, in_pixels }
import ./label/wrap { NoGlyph, Room, Run }
import ./raster/band { add_area }
import ./raster/canvas { Canvas }
import ./raster/grid {
  Length, Origin, Scale, max_length, nearest, on_grid, rounding_keeps_order, scaling_keeps_order,
  subpixels, truncated,
}
import ./raster/line { Line, Underlined, bar_rows }
import ./raster/plain
import ./raster/window { Stamp, are_in_order }

// Nobody can know how much memory there is, so a label with more pixels than this is refused.
const max_pixels = 1 << 31

// `pixels` has the rows from the top, with 0 for clear and 255 for fully inked.
pub type Image {
  pub readonly width: Size,
  pub readonly height: Size,
  pub readonly pixels: List<u8>,
}
  claim @pixels.size == @width * @height and is_label(@width, @height)

// Encodes the image as a binary PGM file, with black ink on white.
pub fn Image.to_pgm(self) -> List<u8> {
  // The file ends with every pixel, in order.
  claim result.size > @pixels.size
  claim every at, ink in @pixels { result[result.size - @pixels.size + at] == 255 - ink }
  claim never panics

  header = "P5\n{@width} {@height}\n255\n"
  var file = concat([header, @pixels])
  for edit ink in file[header.size..] { ink = 255 - ink }
  file
}

// The room that a line of text takes. All its ink is within `width` to the right of where it
// starts, `ascent` above its baseline and `descent` below.
pub data Extent { width: F64, ascent: F64, descent: F64 }

// A label's size, and where its text starts: `left` from its left side, on a baseline that's
// `baseline` down from its top. That can be between pixels, or off the label.
pub data Label { width: Int, height: Int, left: F64, baseline: F64 }

pub type Problem = no_glyph(Char) | bad_size | bad_position | bad_label

Problem is Shown {
  fn text(self) -> Text {
    (limit, area) = (max_length.with_commas(), max_pixels.with_commas())
    match self {
      :no_glyph(char) => "the font has no glyph for U+{Int(char).hex(4).upper_ascii()}"
      :bad_size => "the text's size must be above 0 and at most {limit} pixels"
      :bad_position => "the text must start within {limit} pixels of the label's corner"
      :bad_label => "a label's sides must be from 0 to {limit} pixels, and its area at most {area}"
    }
  }
}

// Says whether the font can draw a character. Text with any other is refused, since a label with a
// character missing could be misread.
pub fn has_glyph(char: Char) -> Bool {
  claim result == font.has(char)
  claim never panics

  font.find(char) is not none
}

pub fn measure(text: Str, size: F64) -> Extent fails Problem {
  // Just the valid calls succeed, and a refusal gives a true reason.
  claim succeeds == (is_size(size) and is_in_font(text))
  claim if fails :no_glyph(char) { is_missing(char, text) }
  claim if fails :bad_size { not is_size(size) }
  claim never fails :bad_position | :bad_label

  // Every character counts toward the width.
  claim if succeeds { result.width >= 0.0 }
  claim if succeeds {
    result.width == F64(advance_of(text.char_list())) * size / 100.0
  }

  claim if succeeds {
    result.ascent == 92.0 * size / 100.0 and result.descent == 22.0 * size / 100.0
  }

  claim never panics
  claim terminates

  check_size(size)
  Extent {
    width: in_pixels(units_of(text), size),
    ascent: in_pixels(font.ascent, size),
    descent: in_pixels(font.descent, size),
  }
}

// Draws text on a label that's just large enough for its extent.
pub fn render(text: Str, size: F64) -> Image fails Problem {
  claim if succeeds { is_size(size) and is_in_font(text) }
  claim if fails :no_glyph(char) { is_missing(char, text) }
  claim if fails :bad_size { not is_size(size) }
  claim never fails :bad_position

  // Valid text is refused just when its label would be over the limits.
  claim (fails :bad_label) == (measure(text, size) returns room and not can_be_held(room))

  // It draws the text as `render_on` does, on a label that has room for its extent.
  claim if succeeds {
    measure(text, size) returns room
      and last render_on(label, drawn, drawn_size) returned image
      and identical(image, result)
      and drawn == text
      and drawn_size == size
      and label.left == 0.0
      and label.baseline == room.ascent.ceil()
      and room.width.ceil().to_int() == label.width
      and (label.baseline + room.descent.ceil()).to_int() == label.height
  }

  claim never panics except [add_area]
  claim terminates

  extent = measure(text, size)
  baseline = extent.ascent.ceil()
  width = extent.width.ceil().to_int() else fail :bad_label
  height = (baseline + extent.descent.ceil()).to_int() else fail :bad_label
  render_on(Label { width, height, left: 0.0, baseline }, text, size)
}

// Draws text on a label of a given size, and clips whatever runs off it.
pub fn render_on(label: Label, text: Str, size: F64) -> Image fails Problem {
  // Just the valid calls succeed, and a refusal gives a true reason.
  claim succeeds
    == (is_size(size)
      and is_label(label.width, label.height)
      and is_position(label)
      and is_in_font(text))
  claim if fails :no_glyph(char) { is_missing(char, text) }
  claim if fails :bad_size { not is_size(size) }
  claim if fails :bad_position { not is_position(label) }
  claim if fails :bad_label { not is_label(label.width, label.height) }
  claim if succeeds {
    result.width == label.width and result.height == label.height
  }

  // The pixels are those of a line that has each visible character, and nothing else.
  claim before Line.draw(line, columns, rows) {
    shows(line, label, text, size) and columns == label.width and rows == label.height
  }

  claim if succeeds { last Line.draw returned pixels and result.pixels == pixels }

  // Both ways of drawing give just what one scanline at a time would.
  tested claim if succeeds { result.pixels == plain.draw(label, text, size) }

  claim never panics except [add_area]
  claim terminates

  check_size(size)
  (width, height) = checked_sides(label.width, label.height) else fail :bad_label
  Image { width, height, pixels: lay_out(label, text, size).draw(width, height) }
}

// Returns a label's sides, or none if it's over the limits.
fn checked_sides(width: Int, height: Int) -> (Length, Length)? {
  claim (result is not none) == is_label(width, height)
  claim if result is some((columns, rows)) { columns == width and rows == height }
  claim never panics

  (columns, rows) = (try Length.of(width), try Length.of(height))
  if columns * rows <= max_pixels { (columns, rows) } else { none }
}

fn check_size(size: F64) fails Problem {
  if not (0.0 < size <= F64(max_length)) { fail :bad_size }
}
