import random
import ../tests/granola
import ../tests/made_up

fn alone(width: Int, height: Int, line: PlacedLine, size: F64) -> List<u8> {
  label = Label { width, height, left: line.left, baseline: F64(line.baseline) }
  render_on(label, line.text, size).pixels
}

fn is_in(box: Rect, x: Int, y: Int) -> Bool {
  box.left <= x < box.left + box.width and box.top <= y < box.top + box.height
}

test "a label is just its lines as they're drawn alone, and is clear outside its boxes" {
  set_time_limit(120s)
  (width, height) = (granola.width, granola.height)
  label = render_label(width, height, granola.blocks)
  expect label.blocks == fit_label(width, height, granola.blocks)
  expect (label.image.width, label.image.height) == (464, 320)

  var expected = List.filled(width * height, u8(0))
  for block in label.blocks {
    for line in block.lines {
      for at, ink in alone(width, height, line, block.size) { expected[at] += ink }
    }
  }

  expect label.image.pixels == expected
  for at, ink in label.image.pixels {
    expect ink == 0 or granola.blocks.any(block => is_in(block.box, at % width, at / width))
  }
}

const square = Rect { left: 0, top: 0, width: 30, height: 30 }

test "a label with no text is blank" {
  empty = Block { text: each("", " \n"), box: square, largest: 20.0, smallest: 10.0 }
  expect render_label(30, 31, [empty]).image.pixels == List.filled(930, u8(0))
  expect render_label(30, 31, []).image.pixels == List.filled(930, u8(0))
  expect render_label(0, 30, [Block { ..empty, box: Rect { ..square, width: 0 } }]).image.height
    == 30
}

test "a pixel that two lines reach has the ink of both" {
  block = Block { text: "g\nÅ", box: square, largest: 7.0, smallest: 7.0, spacing: 114 }
  label = render_label(30, 30, [block])
  at = 8 * 30 + 2
  inks = label.blocks[0].lines.map(line => Int(alone(30, 30, line, 7.0)[at]))
  expect inks == [99, 75]
  expect (Int(label.image.pixels[at]) - 176).abs() <= 4
  expect label.image.pixels == plain.draw_blocks(30, 30, [block], label.blocks)
}

test "any label matches the plain version exactly" (seed: u64) {
  var rng = random.new(seed)
  (width, height) = (rng.between(8, 110), rng.between(8, 60))
  blocks = made_up.blocks(edit rng, width, height, 20)
  label = render_label(width, height, blocks)
  expect label.image.pixels == plain.draw_blocks(width, height, blocks, label.blocks)
}

test "a line's patches meet without a seam" (seed: u64) {
  var rng = random.new(seed)
  line = PlacedLine { text: "Åg%", left: 3.0 * rng.float(), baseline: 15 }
  size = 5.0 + 10.0 * rng.float()
  var pixels = List.filled(30 * 30, u8(0))
  draw_line(edit pixels, 30, square, line, size, rng.between(5, 20), rng.between(50, 200))
  expect pixels == alone(30, 30, line, size)
}

test "a row that lines share has the ink of all their areas" (seed: u64) {
  var rng = random.new(seed)
  size = 2.0.pow(9.0 * rng.float() - 1.0)
  count = (300.0 / size).to_int_clamped(2, 60)
  width = rng.between(1, 200)
  var lines = List<Line>(), expected = Canvas(width, 1)
  for _ in 0..2 {
    text = made_up.any_text(edit rng, count)
    baseline = (1.3 * rng.float() - 0.3) * size + rng.float()
    label = Label { width, height: 1, left: 0.0, baseline }
    lines.push(lay_out(label, text, size))
    _ = plain.add_text(edit expected, label, text, size, List.filled(count, false))
  }

  var row = List.filled(width, u8(0))
  box = Rect { left: 0, top: 0, width, height: 1 }
  draw_over(edit row, width, box, 0, 1, (edit canvas, left, top) => {
    for line in lines { line.add_to(edit canvas, left, top) }
  })

  expect row == plain.fill(expected)
}
