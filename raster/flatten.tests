import random
import /font/font
import ./canvas { Canvas }
import ./grid { Point, nearest }

// Flattens a glyph's curves both ways, onto canvases that are tall enough to keep every edge.
fn check_glyph(id: Int, scale: F64) {
  baseline = nearest(100.0 * scale)
  height = 2 * baseline / 1024 + 1
  var expected = Canvas(1, height), found = Canvas(1, height)
  for segment in font.by_id[id].segments {
    :curve(a, b, c) = segment else continue
    placed = [a, b, c].map(spot => {
      Point { x: nearest(spot.x * scale), y: baseline - nearest(spot.y * scale) }
    })

    expected.add_curve(placed[0], placed[1], placed[2])
  }

  outlines = flatten([u8(id)], Sizing { scale, baseline: i32(baseline) })
  for i in 1..outlines.shapes[0].points.end {
    if outlines.xs[i] & 1 == 0 { found.add_line(outlines.at(i - 1), outlines.at(i)) }
  }

  expect found.bands == expected.bands
}

fn Outlines.at(self, i: Int) -> Point { Point { x: @xs[i] >> 1, y: @ys[i] } }

test "every glyph's curves flatten to the same edges as on a canvas" {
  size = each(0.001, 9.0, 57.3, 999.9)
  for id in 0..font.by_id.size { check_glyph(id, size * 10.24) }
}

test "any glyph's curves flatten to the same edges as on a canvas, at any size" (seed: u64) {
  var rng = random.new(seed)
  check_glyph(rng.below(font.by_id.size), 2.0.pow(rng.float() * 20.0 - 7.0))
}

test "a curve has as many steps as on a canvas, on both sides of every change" {
  for n in 0..300 {
    exact = (4.0 * flatness * F64(n * n)).powi(2)
    for bend_squared in [max(exact - 1.0, 0.0), exact, exact + 1.0] {
      root = (bend_squared.sqrt() / (4.0 * flatness)).sqrt()
      for error in [-0.4, 0.0, 0.4] {
        expect steps_for(bend_squared, root + error) == root.floor() + 1.0
      }
    }
  }
}

test "a glyph's points are the same if the room for them was estimated too low" {
  id = font.find('@') else panic("the font has it")
  sizing = Sizing { scale: each(0.0, 100.0, max_scale), baseline: 0 }
  outlines = flatten([id], sizing)

  var xs = List.filled(lanes, MarkedX(0)), ys = List.filled(lanes, Position(0))
  pace = (sizing.scale / (4.0 * flatness)).sqrt()
  end = trace_curves(parts.by_id[id], sizing, pace, edit xs, edit ys, 0)
  expect end == outlines.shapes[0].points.end
  expect xs[..end] == outlines.xs[..end] and ys[..end] == outlines.ys[..end]
}
