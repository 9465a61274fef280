// Checks that drawing a label takes little more memory than its image, which only the built code
// shows.
import random
import tasks
import /font/font
import /lettering { Label, measure, render_on }

const characters = font.glyphs.keys()

// What drawing may take besides the image, whatever the label and the size.
const spare_bytes = 64 << 20

// What it may take for each character that's on the label.
const character_bytes = 48

// Draws a label with only that much memory, and checks that its ends are those of smaller labels.
fn draw_in_its_room(label: Label, text: Str, size: F64) {
  room =
    label.width * label.height + spare_bytes + character_bytes * most_visible(label, text, size)
  limits = tasks.Limits { memory: room }
  is_right = tasks.isolated(limits: limits, () => {
    pixels = render_on(label, text, size).pixels
    (width, height) = (min(label.width, 2000), min(label.height, 2000))
    (x, y) = (label.width - width, label.height - height)
    first = Label { ..label, width, height }
    last = Label { width, height, left: label.left - F64(x), baseline: label.baseline - F64(y) }
    crop(pixels, label.width, 0, first) == render_on(first, text, size).pixels
      and crop(pixels, label.width, y * label.width + x, last) == render_on(last, text, size).pixels
  }) catch tasks.StopReport(report) {
    fail Stopped { label, size, report }
  }

  if not is_right { fail Differs { label, size } }
}

// No character is under a fifth of the size wide.
fn most_visible(label: Label, text: Str, size: F64) -> Int {
  (5.0 * F64(label.width + 2) / size + 2.0).to_int_clamped(0, text.size)
}

fn save_in_its_room(label: Label) {
  image = render_on(label, "Honey", 4000.0)
  limits = tasks.Limits { memory: image.pixels.size + (1 << 20) }
  _ = tasks.isolated(limits: limits, () => image.to_pgm().size) catch tasks.StopReport(report) {
    fail Stopped { label, size: 4000.0, report }
  }
}

data Stopped { label: Label, size: F64, report: tasks.StopReport }
data Differs { label: Label, size: F64 }

fn crop(pixels: [u8], width: Int, start: Int, part: Label) -> List<u8> {
  List.filled_by(part.width * part.height, at => {
    pixels[start + at / part.width * width + at % part.width]
  })
}

// A label of 2^24 pixels, of any shape, that text of any size runs across.
fn draw_any_label(edit rng: random.Rng) {
  width = 1 << (rng.choice([0, 24, rng.below(25), rng.below(25)]) else panic("there are four"))
  height = (1 << 24) / width
  size = 2.0.pow(rng.float() * 24.0 + 5.0).floor()
  word = List.filled_by(8, _ => "{characters[rng.below(characters.size)]}").join("")
  word_width = measure(word, size).width

  // Some texts go on far past the label.
  count = (F64(width) / word_width).to_int_clamped()
    + 2
    + if rng.below(4) == 0 { 1 << 20 } else { 0 }
  left = -(min(word_width, 1e9) * rng.float()).floor()
  baseline = (0.7 * size * rng.float()).floor()
  draw_in_its_room(Label { width, height, left, baseline }, word.repeat(count), size)
}

fn main() {
  // The widest label that there can be, and a tall one that's inked from end to end.
  draw_in_its_room(
    Label { width: 1_000_000_000, height: 1, left: 0.0, baseline: 300.0 },
    "Jam",
    1001.0,
  )
  draw_in_its_room(Label { width: 1, height: 20_000_000, left: -2e7, baseline: 2e7 }, "W", 1e8)

  // A canvas has the most edges when it's full of round glyphs that are just too large for spans.
  crowded = Label { width: 1 << 18, height: 1200, left: 0.0, baseline: 950.0 }
  for char in "8%:å".chars { draw_in_its_room(crowded, "{char}".repeat(1200), 1001.0) }

  var rng = random.new(1)
  for _ in 0..60 { draw_any_label(edit rng) }

  // A PGM file takes its own size, and no more.
  save_in_its_room(Label { width: 10_000, height: 4000, left: 0.0, baseline: 3500.0 })

  Console.print("every label was drawn in little more memory than its image")
}
