// Checks rendered text against the font's true outlines, and against itself on other labels.
import random
import /font/font
import /font/outlines { Spot }
import /lettering { Block, Image, Label, Rect, TextRange, measure, render, render_label, render_on }
import ./exact { Polygon, clipped, covered_share, curve_points }
import ./helpers { crop, total_ink }
import ./made_up { any_char, any_text }
import /raster/plain

// A glyph's outlines in pixels, with their curves followed far more closely than the package does.
fn true_outlines(char: Char, size: F64, left: F64, baseline: F64) -> List<Polygon> {
  glyph = font.glyphs.get(char) else panic("the font has it")
  steps = size.sqrt().to_int_clamped() * 4 + 8
  var closed = List<Polygon>(), open: Polygon = []
  for segment in glyph.segments {
    open.append(match segment {
      :line(a, b) => [in_ems(a), in_ems(b)]
      :curve(a, b, c) => curve_points(in_ems(a), in_ems(b), in_ems(c), steps)
    })

    if open.first() == open.last() { closed.push(open.take()) }
  }

  expect open.is_empty()
  closed.map(outline => outline.map(((x, y)) => (left + x * size, baseline - y * size)))
}

fn in_ems(spot: Spot) -> (F64, F64) { (spot.x / 100.0, spot.y / 100.0) }

// The share that's covered of a square that's `margin` larger than the pixel on every side.
fn share_around(outlines: [Polygon], column: Int, row: Int, margin: F64) -> F64 {
  side = 1.0 + 2.0 * margin
  outlines.sum(outline => {
    moved = outline.map(((x, y)) => (x - F64(column) + margin, y - F64(row) + margin))
    covered_share(moved.map(((x, y)) => (x / side, y / side)), 0, 0)
  })
}

fn check_pixel(image: Image, outlines: [Polygon], column: Int, row: Int) {
  ink = image.pixels[row * image.width + column]
  around = share_around(outlines, column, row, 1.0 / 64.0)
  if around.is_near(1.0, 1e-9) {
    expect ink == 255
  } else if around.is_near(0.0, 1e-9) {
    expect ink == 0
  } else {
    // An outline that's off by 1/64 of a pixel along a diagonal is worth 5.7 levels.
    expect F64(ink).is_near(255.0 * share_around(outlines, column, row, 0.0), 1.5 + 5.7)
  }

  // Nothing in the font is inked twice, and no hole is outside its letter.
  expect -1e-9 < around < 1.0 + 1e-9
}

test "every glyph has solid strokes, clear holes and edges as dark as they're covered" {
  set_time_limit(120s)
  for char in font.characters {
    image = render("{char}", 20.0)
    outlines = true_outlines(char, 20.0, 0.0, 19.0)
    for at in 0..image.pixels.size {
      check_pixel(image, outlines, at % image.width, at / image.width)
    }
  }
}

test "the pixels on any glyph's outline are as dark as they're covered, at any size" (seed: u64) {
  var rng = random.new(seed)
  char = any_char(edit rng)
  size = 2.0.pow(rng.float() * 14.0 - 2.0)
  (x, y) = rng.choice(true_outlines(char, size, 0.0, 0.0).flat_map(points => points)) else return
  label = Label {
    width: 5,
    height: 5,
    left: 2.0 + rng.float() - x,
    baseline: 2.0 + rng.float() - y,
  }

  image = render_on(label, "{char}", size)
  outlines = true_outlines(char, size, label.left, label.baseline)
  for at in 0..25 { check_pixel(image, outlines, at % 5, at / 5) }
}

test "pixels are as dark as they're covered where one window hands over to the next" (seed: u64) {
  var rng = random.new(seed)
  size = 2.0.pow(rng.float() * 7.0 + 1.0)
  text = any_text(edit rng, (300.0 / size).to_int_clamped(3, 40))
  label = Label { width: 200, height: 200, left: rng.float() - 0.3 * size, baseline: 0.7 * size }
  image = render_on(label, text, size)

  // Windows begin at a glyph's pen, so this looks at the columns around each one.
  var left = label.left, outlines = List<Polygon>(), pens = List<Int>()
  for char in text.chars {
    pens.push(left.floor().to_int_clamped())
    outlines.append(true_outlines(char, size, left, label.baseline))
    left += F64(font.glyphs[char].advance) * size / 100.0
  }

  for pen in pens {
    row = rng.below(label.baseline.to_int_clamped() + 1)
    for column in max(pen - 1, 0)..min(pen + 3, label.width) {
      near = outlines.filter(outline => spans_column(outline, column))
      check_pixel(image, near, column, row)
    }
  }
}

// The outlines of a glyph and its bar, with a hole for what both cover so that it counts once.
fn with_bar(glyph: [Polygon], size: F64, left: F64, width: F64, baseline: F64) -> List<Polygon> {
  (right, top, bottom) = (left + width, baseline + 0.08 * size, baseline + 0.15 * size)
  bar: Polygon = [(left, top), (left, bottom), (right, bottom), (right, top)]
  glyph + [bar] + glyph.map(outline => clipped(outline, left, top, width, bottom - top).reversed())
}

test "bars, and descenders in or beside them, are as dark as they're covered" (seed: u64) {
  var rng = random.new(seed)
  size = 2.0.pow(rng.float() * 8.0 - 1.0)
  descenders = "gjpqyQçµ,;()[]\{}|_@".char_list()
  chars = List.filled_by(3, _ => descenders[rng.below(descenders.size)])
  text = Text.from_chars(chars)
  range = TextRange { start: rng.below(2), end: rng.between(2, 3) }
  width = measure(text, size).width.to_int_clamped() + 2
  box = Rect { left: 0, top: 0, width, height: (1.14 * size).to_int_clamped() + 2 }
  block = Block { text, box, largest: size, smallest: size, align: :center, underlines: [range] }
  label = render_label(width, box.height, [block])

  line = label.blocks[0].lines[0]
  var left = line.left, outlines = List<Polygon>()
  for i, char in chars {
    glyph = true_outlines(char, size, left, F64(line.baseline))
    advance = measure("{char}", size).width
    is_marked = range.start <= i < range.end
    outlines.append(
      if is_marked { with_bar(glyph, size, left, advance, F64(line.baseline)) } else { glyph }
    )
    left += advance
  }

  for depth in [0.08, 0.15, 0.22 * rng.float()] {
    row = line.baseline + (depth * size).to_int_clamped()
    for _ in 0..6 {
      column = rng.below(width)
      check_pixel(label.image, outlines.filter(each => spans_column(each, column)), column, row)
    }
  }
}

fn spans_column(outline: Polygon, column: Int) -> Bool {
  outline.any(((x, _)) => x > F64(column - 1)) and outline.any(((x, _)) => x < F64(column + 2))
}

test "an O's stroke and hole are exact from when they hold a pixel up to the largest size" {
  set_max_claim_steps(100_000_000)
  size = each(20.0, 33.3, 1000.0, 123_456.7, 1e9)

  // The O is 0.7 of the size each way, with its left stroke from 0.05 to 0.15.
  hole = Label { width: 1, height: 1, left: 0.5 - 0.35 * size, baseline: 0.5 + 0.35 * size }
  expect render_on(hole, "O", size).pixels == [0]
  expect render_on(Label { ..hole, left: 0.5 - 0.1 * size }, "O", size).pixels == [255]
}

test "any text matches the plain version exactly" (seed: u64) {
  var rng = random.new(seed)
  text = any_text(edit rng, 8)
  size = 2.0.pow(rng.float() * 10.0 - 2.0)
  label = Label {
    width: rng.below(150),
    height: rng.below(70),
    left: size * (rng.float() - 0.8),
    baseline: 30.0 * rng.float() + size * (rng.float() - 0.2),
  }

  expect render_on(label, text, size).pixels == plain.draw(label, text, size)
}

test "a long line of small text, whose glyphs share pixels, matches the plain version" (seed: u64) {
  var rng = random.new(seed)
  size = 2.0.pow(rng.float() * 6.0 - 1.0)
  text = any_text(edit rng, 60)
  label = Label {
    width: rng.between(100, 400),
    height: rng.between(1, 30),
    left: size * (1.0 - 3.0 * rng.float()),
    baseline: size * rng.float() + 3.0,
  }

  expect render_on(label, text, size).pixels == plain.draw(label, text, size)
}

test "text that's too small to see, in several slabs or on a canvas matches the plain version" {
  set_max_claim_steps(100_000_000)
  set_time_limit(120s)
  (text, size) = each(
    ("Yy%@".repeat(300), 0.004),
    ("YÅy".repeat(400), 0.3),
    ("Åj%W", 210.7),
    ("W@", 1000.0),
    ("W@", 1000.001),
  )

  label = Label { width: 1000, height: 250, left: -0.3, baseline: 0.6 * size + 70.0 }
  expect render_on(label, text, size).pixels == plain.draw(label, text, size)
}

test "text that runs off a label is exactly a crop of the same text on a larger one" (seed: u64) {
  var rng = random.new(seed)
  text = any_text(edit rng, 5)
  size = 1.0 + 50.0 * rng.float()
  left = F64(rng.below(4096)) / 2048.0
  baseline = 50.0 + F64(rng.below(4096)) / 2048.0
  whole = render_on(Label { width: 230, height: 70, left, baseline }, text, size)

  x = rng.below(100)
  y = rng.below(60)
  width = rng.between(1, 100)
  height = rng.between(1, 70 - y)
  label = Label { width, height, left: left - F64(x), baseline: baseline - F64(y) }
  expect render_on(label, text, size).pixels == crop(whole.pixels, 230, x, y, width, height)
}

test "clipped text is a crop at any size, wherever the label cuts windows and slabs" (seed: u64) {
  var rng = random.new(seed)
  size = 2.0.pow(rng.float() * 12.0 - 1.5)
  text = any_text(edit rng, (600.0 / size).to_int_clamped(2, 100))
  left = F64(rng.below(4096)) / 2048.0 - (0.3 * size * rng.float()).floor()
  baseline = F64(rng.below(4096)) / 2048.0 + (0.8 * size * rng.float()).floor()
  whole = render_on(Label { width: 300, height: 200, left, baseline }, text, size)

  (x, y) = (rng.below(200), rng.below(min(size.to_int_clamped() + 1, 199)))
  (width, height) = (rng.between(1, 300 - x), rng.between(1, 200 - y))
  label = Label { width, height, left: left - F64(x), baseline: baseline - F64(y) }
  expect render_on(label, text, size).pixels == crop(whole.pixels, 300, x, y, width, height)
}

test "a fitted label holds all of its text's ink" (seed: u64) {
  var rng = random.new(seed)
  text = any_text(edit rng, 6)
  size = 0.1 + 30.0 * rng.float()
  fitted = render(text, size)
  baseline = measure(text, size).ascent.ceil() + 5.0
  roomy = Label { width: fitted.width + 10, height: fitted.height + 10, left: 5.0, baseline }
  expect total_ink(fitted) == total_ink(render_on(roomy, text, size))
}

test "the end of a long line is as clean as its start" {
  set_time_limit(120s)
  set_max_claim_steps(100_000_000)

  // At this size, "OO" is exactly 14 pixels wide.
  pair = render("OO", 10.0)
  line = render("OO".repeat(1000), 10.0)
  expect line.width == 14_000
  for at, ink in line.pixels { expect ink == pair.pixels[at / 14_000 * 14 + at % 14] }
}

// The outlines don't overlap, but rounding them to the grid could pile them up, most of all when a
// pixel holds many glyphs.
test "no pixel is covered much more than once, so a window's sums have room" (seed: u64) {
  var rng = random.new(seed)
  size = 2.0.pow(rng.float() * 15.0 - 10.0)
  count = (8.0 / size).to_int_clamped(2, 1500)
  text = if rng.below(2) == 0 {
    any_text(edit rng, count)
  } else {
    any_text(edit rng, 1).repeat(count)
  }

  label = Label { width: 40, height: 34, left: rng.float(), baseline: size + rng.float() }
  for area in plain.areas(plain.edges_of(label, text, size)) {
    expect -0.01 < F64(area) / F64(plain.full) < 1.01
  }
}
