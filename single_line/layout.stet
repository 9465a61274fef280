// Finds how wide a line of text is, and where each of its glyphs goes on a label.

part of lettering

// Room for this many characters is made at once. Most of a longer text may be off the label.
const usual_length = 1024

// A text's width in font units.
fn units_of(text: Str) -> Size fails Problem {
  claim succeeds == is_in_font(text)
  claim if fails problem { problem is :no_glyph(char) and is_missing(char, text) }
  claim if succeeds { result == advance_of(text.char_list()) }
  claim never panics
  claim terminates

  var units = 0
  for char in text.chars {
    invariant units + advance_of(_rest.char_list()) == advance_of(text.char_list())

    units += font.advances[glyph_for(char)]
  }

  units
}

// Places the glyphs that can be seen on a label.
fn lay_out(label: Label, text: Str, size: F64) -> Line fails Problem {
  proved require is_size(size), is_label(label.width, label.height)
  claim succeeds == (is_position(label) and is_in_font(text))
  claim if fails :no_glyph(char) { is_missing(char, text) }
  claim if fails :bad_position { not is_position(label) }
  claim never fails :bad_size | :bad_label
  claim if succeeds { shows(result, label, text, size) }
  claim never panics
  claim terminates

  (start, baseline) = (grid_position(label.left), grid_position(label.baseline))
  var stamps = List<Stamp>(), pen = 0
  stamps.reserve(min(text.size, usual_length))
  scale = size * F64(subpixels) / F64(font.units_per_em)
  spec chars = text.char_list()
  spec var done = 0
  spec var last_offset = 0.0
  for char in text.chars {
    spec shown = visible(chars[..done], start, scale, label.width)

    invariant 0 <= done <= chars.size and _rest.char_list() == chars[done..]
    invariant 0 <= pen <= 255 * done and pen == advance_of(chars[..done])
    invariant every each in chars[..done] { font.has(each) }
    invariant stamps.size == shown.size
    invariant every i, stamp in stamps {
      stamp.shape < font.by_id.size
        and font.characters[stamp.shape] == shown[i].0
        and stamp.x == shown[i].1
    }

    invariant are_in_order(stamps)
    invariant 0.0 <= last_offset <= 1e13 and last_offset <= F64(pen) * scale
    invariant every stamp in stamps { stamp.x <= start + on_grid(last_offset) }

    id = glyph_for(char)
    advance = font.advances[id]

    // Glyphs that miss the label by over a pixel are skipped. Their edges would only cancel out.
    offset = F64(pen) * scale
    left = F64(start) + offset
    right = left + F64(advance) * scale
    if right > F64(-subpixels) and left < F64((label.width + 1) * subpixels) {
      prove 0.0 <= offset <= 1e13
      proof rounding_keeps_order(last_offset, offset)
      stamps.push(Stamp { shape: id, x: start + nearest(offset) })
      spec last_offset = offset
    }

    proof scaling_keeps_order(pen, pen + advance, scale)
    pen += advance
    spec done += 1
  }

  Line(stamps, baseline, scale)
}

fn grid_position(pixels: F64) -> Origin fails Problem {
  claim never panics

  if not (pixels.abs() <= F64(max_length)) { fail :bad_position }
  nearest(pixels * F64(subpixels))
}

fn glyph_for(char: Char) -> GlyphId fails Problem { font.find(char) else fail :no_glyph(char) }
