import random
import /font/font
import /font/parts
import ./plain
import ./canvas { Canvas }
import ./flatten { Sizing, flatten, max_scale }
import ./grid { Point, nearest }

// A piece of an edge: its scanline in the slab, its left and right ends, and its signed height.
type Piece = (Int, Int, Int, Int)

fn cut(id: Int, sizing: Sizing, slab: Slab) -> List<Piece> {
  var spans = Spans {}, pieces = List<Piece>()
  spans.cut(flatten([u8(id)], sizing), slab)

  band_length = Int(slab.columns) * subpixels
  for i in 0..spans.cuts[0].spans.end {
    (start, delta) = (Int(spans.starts[i]), Int(spans.deltas[i]))
    (band, left) = (start / 16 / band_length, start / 16 % band_length)
    pieces.push((16 * band + start % 16, left, left + (delta & 0x3fff), delta >> 14))
  }

  for upright in spans.uprights {
    (band, x) = (upright.x / band_length, upright.x % band_length)
    for row, height in upright.heights {
      if height != 0 { pieces.push((16 * band + row, x, x, height)) }
    }
  }

  pieces.sorted()
}

// Cuts a glyph both ways, in the slab of `rows` scanlines that begins at `first_row`.
fn check_glyph(id: Int, scale: F64, fraction: Int, first_row: Int, rows: Int) {
  baseline = nearest(92.0 * scale) + fraction
  var canvas = Canvas(1, first_row + rows), expected = List<Piece>()
  plain.add_glyph(edit canvas, font.glyphs.keys()[id], Point { x: 0, y: baseline }, scale)
  for row in first_row..first_row + rows {
    for edge in canvas.bands[row / 16] {
      (left, right, height) = plain.span(edge, row) else continue
      expected.push((row - first_row, left, right, height * edge.direction))
    }
  }

  slab = Slab(first_row, rows, nearest(100.0 * scale) / subpixels / tile_width + 1)
  expect cut(id, Sizing { scale, baseline: i32(baseline) }, slab) == expected.sorted()
}

test "every glyph is cut as the plain version cuts it" {
  size = each(0.001, 12.0, 57.3)
  for id in 0..font.by_id.size { check_glyph(id, size * 10.24, 700, 0, 70) }
}

test "any slab of any glyph is cut as the plain version cuts it, at any size" (seed: u64) {
  var rng = random.new(seed)
  scale = max_scale * 2.0.pow(-9.0 * rng.float())
  first_row = rng.below(nearest(scale / 9.0) + 1)
  check_glyph(rng.below(font.by_id.size), scale, rng.below(1024), first_row, rng.between(1, 16))
}

test "no line in the font is shallow enough to make a span that's too wide" {
  for glyph in parts.by_id {
    for line in glyph.lines {
      expect (line.ends[2] - line.ends[0]).abs() <= 15.0 * (line.ends[3] - line.ends[1]).abs() + 1.0
    }
  }
}

test "no edge of a curve is too wide for a span, even at the largest size" {
  for id in 0..font.by_id.size {
    outlines = flatten([u8(id)], Sizing { scale: max_scale, baseline: 0 })
    xs = outlines.xs[..outlines.shapes[0].points.end]
    for i in 1..xs.size {
      expect xs[i] & 1 == 1 or (xs[i] - xs[i - 1]).abs() / 2 < 15 * subpixels
    }
  }
}

test "an edge that's too wide for a span, or has no room, is refused" {
  var starts = [Start(0); 2 * lanes], deltas = [Delta(0); 2 * lanes]
  slab = Slab(0, band_rows, 4)
  shallow = Stroke { ends: [0, 0, 40 * subpixels, 2 * subpixels], direction: 1 }
  steep = Stroke { ends: [0, 0, 30 * subpixels, 2 * subpixels], direction: 1 }
  expect cut_slant(edit starts, edit deltas, 0, shallow, slab, proof_only(64)) fails :too_wide
  expect cut_slant(edit starts, edit deltas, lanes, steep, slab, proof_only(64)) == lanes + 2
  expect cut_slant(edit starts, edit deltas, lanes + 1, steep, slab, proof_only(64)) fails :no_room
}
