import random
import /lettering { Label }
import /tests/helpers { crop }
import ./plain

// A line of some glyphs, which begins at the left of its label, on a baseline a `size` down.
fn line_of(ids: [Int], size: F64) -> Line {
  scale = size * 10.24
  var stamps = List<Stamp>(), pen = 0
  for id in ids {
    stamps.push(Stamp { shape: u8(id), x: nearest(F64(pen) * scale) })
    pen += font.advances[id]
  }

  Line(stamps, nearest(100.0 * scale), scale)
}

// The canvas would give the same pixels, so no other test would notice that spans had been refused.
test "every glyph is drawn in spans, up to the largest size for those" {
  size = each(0.001, 9.0, 57.3, 1000.0)
  height = (1.3 * size).to_int_clamped() + 1
  for id in 0..font.by_id.size { expect line_of([id], size).draw_in_spans(1, height) succeeds }
}

test "any line up to size 1,000 is drawn in spans, with the pixels of a canvas" (seed: u64) {
  var rng = random.new(seed)
  size = 1000.0 * 2.0.pow(-12.0 * rng.float())
  line = line_of(List.filled_by(rng.below(12), _ => rng.below(font.by_id.size)), size)
  (width, height) = (rng.below(200), (1.3 * size * rng.float()).to_int_clamped() + 1)
  expect line.draw_in_spans(width, height) == line.draw_on_canvas(width, height)
}

test "text over size 1,000 is left to the canvas" {
  expect line_of([1], 1000.001).draw_in_spans(9, 9) fails :too_large
}

test "panels of any size meet without a seam" (seed: u64) {
  var rng = random.new(seed)
  size = 2.0.pow(9.0 * rng.float() - 1.0)
  count = (150.0 / size).to_int_clamped(2, 12)
  line = line_of(List.filled_by(count, _ => rng.below(font.by_id.size)), size)
  side = rng.choice([3, 15, 16, 17, 32]) else panic("there are sides")
  (width, height) = (rng.between(1, 6 * side), (1.3 * size * rng.float()).to_int_clamped() + 1)
  expect line.draw_on_canvas(width, height, side) == line.draw_in_spans(width, height)
}

test "any strip of a line's bars is a crop of the plain version" (seed: u64) {
  var rng = random.new(seed)
  size = 2.0.pow(17.0 * rng.float() - 8.5)
  ids = List.filled_by((300.0 / size).to_int_clamped(2, 60), _ => rng.below(font.by_id.size))
  marks = ids.map(_ => rng.below(3) > 0)
  line = Line { ..line_of(ids, size), baseline: 0 }
  end = nearest(F64(ids.sum(id => Int(font.advances[id]))) * line.scale)
  (first_row, end_row) = bar_rows(line.scale)
  if first_row == end_row { return }

  (width, height) = (rng.between(1, end / subpixels + 2), rng.between(first_row + 1, end_row))
  var canvas = Canvas(width, height)
  text = Text.from_chars(ids.map(id => font.characters[id]))
  label = Label { width, height, left: 0.0, baseline: 0.0 }
  behind = plain.add_text(edit canvas, label, text, size, marks)
  whole = plain.fill(canvas, [behind])

  (left, top) = (rng.below(width), rng.between(first_row, height - 1))
  (columns, rows) = (width - left, height - top)
  var strip = Canvas(columns, rows)
  Underlined { line, marks, end }.add_to(edit strip, left, top)
  expect strip.pixels() == crop(whole, width, left, top, columns, rows)
}
