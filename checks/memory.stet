// Checks that drawing a label takes little more memory than its image, which only the built code
// shows.
import random
import tasks
import /lettering { Block, Label, Refusal, TextRange, measure, render, render_label, render_on }
import /tests/helpers { crop, filling }
import /tests/made_up

// What drawing may take besides the image, whatever the label and the size.
const spare_bytes = 64 << 20

// What it may take for each character that's on the label.
const character_bytes = 48

// The same for a block, whose lines are returned, and may be drawn two at a time.
const block_character_bytes = 64

// `check` says which check failed, and on what input.
data Stopped { check: Text, report: tasks.StopReport }
data WrongAnswer { check: Text, found: Text, expected: Text }

// Does some work with only so much memory, and fails unless it gives the expected answer.
fn check_within<E: Copy>(
  bytes: Int,
  check: Str,
  expected: Str,
  work: concurrent fn() -> Text fails E,
) {
  found = tasks.isolated(
    limits: tasks.Limits { memory: bytes },
    work,
  ) catch tasks.StopReport(report) {
    fail Stopped { check, report }
  }

  if found != expected { fail WrongAnswer { check, found, expected } }
}

// Draws a label with little memory besides its image, and checks that its first and last corners
// are those of smaller labels.
fn draw_in_its_room(label: Label, text: Str, size: F64) {
  room =
    label.width * label.height + spare_bytes + character_bytes * most_visible(label, text, size)
  check_within(room, "drawing at size {size} on {label}", "both corners match", () => {
    pixels = render_on(label, text, size).pixels
    (width, height) = (min(label.width, 2000), min(label.height, 2000))
    for (x, y) in [(0, 0), (label.width - width, label.height - height)] {
      corner = Label { width, height, left: label.left - F64(x), baseline: label.baseline - F64(y) }
      if crop(pixels, label.width, x, y, width, height) != render_on(corner, text, size).pixels {
        return "the corner from column {x} and row {y} differs"
      }
    }

    "both corners match"
  })
}

// No character is under 0.14 of the size wide.
fn most_visible(label: Label, text: Str, size: F64) -> Int {
  (F64(label.width + 2) / (0.14 * size) + 2.0).to_int_clamped(0, text.size)
}

// A label of 2^24 pixels, of any shape, that text of any size runs across.
fn draw_any_label(edit rng: random.Rng) {
  width = 1 << (rng.choice([0, 24, rng.below(25), rng.below(25)]) else panic("there are four"))
  height = (1 << 24) / width
  size = 2.0.pow(rng.float() * 24.0 + 5.0).floor()
  word = made_up.any_text(edit rng, 8)
  word_width = measure(word, size).width

  // Some texts go on far past the label.
  count = (F64(width) / word_width).to_int_clamped()
    + 2
    + if rng.below(4) == 0 { 1 << 20 } else { 0 }
  left = -(min(word_width, 1e9) * rng.float()).floor()
  baseline = (0.7 * size * rng.float()).floor()
  draw_in_its_room(Label { width, height, left, baseline }, word.repeat(count), size)
}

fn draw_single_lines(edit rng: random.Rng) {
  // The widest label that there can be, and a tall one that's inked from end to end.
  draw_in_its_room(
    Label { width: 1_000_000_000, height: 1, left: 0.0, baseline: 300.0 },
    "Jam",
    1001.0,
  )
  draw_in_its_room(Label { width: 1, height: 20_000_000, left: -2e7, baseline: 2e7 }, "W", 1e8)

  // The largest area, with ink in its last pixel.
  largest = Label { width: 65_536, height: 32_768, left: 65_506.0, baseline: 32_790.0 }
  draw_in_its_room(largest, "Jam", 100.0)

  // A canvas has the most edges when it's full of round glyphs that are just too large for spans.
  crowded = Label { width: 1 << 18, height: 1200, left: 0.0, baseline: 950.0 }
  for char in "8%:å".chars { draw_in_its_room(crowded, "{char}".repeat(1200), 1001.0) }

  for _ in 0..60 { draw_any_label(edit rng) }
}

// Each call that draws has to refuse a label that's over the limit, with next to no memory.
fn refuse_any_huge_label(edit rng: random.Rng) {
  width = 2.0.pow(rng.float() * 28.0 + 1.6).to_int_clamped()
  height = (1 << 31) / width + 1 + rng.below(1 << rng.below(30))
  label = Label { width, height, left: 0.0, baseline: 9.0 }

  // On a label that just fits it, "Jam" is within the limit up to a size of about 32,715.
  size = 32_716.0 * 2.0.pow(rng.float().powi(4) * 14.0)
  check = "refusing size {size}, and {width} by {height}"
  check_within(1 << 20, check, "refused by render render_on render_label", () => {
    var found = "refused by"
    _ = render("Jam", size) catch :bad_label { found += " render" }
    _ = render_on(label, "Jam", size) catch :bad_label { found += " render_on" }
    _ = render_label(width, height, []) catch :bad_label { found += " render_label" }
    found
  })
}

// A print run goes on after its refusals.
fn refuse_huge_labels(edit rng: random.Rng) {
  for _ in 0..1000 { refuse_any_huge_label(edit rng) }

  check_within(4224 * 2736 + spare_bytes, "drawing after refusals", "4224 by 2736", () => {
    jam = render("Jam", 2400.0)
    "{jam.width} by {jam.height}"
  })
}

// A PGM file takes its own size, and no more.
fn save_a_picture() {
  image =
    render_on(Label { width: 10_000, height: 4000, left: 0.0, baseline: 3500.0 }, "Honey", 4000.0)
  room = image.pixels.size + (1 << 20)
  check_within(room, "making a PGM file", "40000018 bytes", () => "{image.to_pgm().size} bytes")
}

// Sets text that fills a whole label, with memory for just the image and some visible characters.
fn set_in_its_room(take block: Block, visible: Int, refusal: Refusal? = none) {
  (width, height) = (block.box.width, block.box.height)
  check =
    "setting {block.text.size} bytes with {block.underlines.size} ranges on {width} by {height}"
  blocks = [block]
  room = width * height + spare_bytes + block_character_bytes * visible
  check_within(room, check, refusal.map(reason => "{reason}") else "accepted", () => {
    _ = render_label(width, height, blocks) catch reason { return "{reason}" }
    "accepted"
  })
}

// A block that's as large as it can be, with its lines as close as they can be.
fn packed(text: Str, width: Int, height: Int, smallest: F64) -> Block {
  Block { ..filling(text, width, height, 1e9, smallest), spacing: 114 }
}

fn set_whole_labels() {
  // One line fills the first two, and the others' lines are so small that they share scanlines.
  for (width, height, text) in [
    (12_000, 16_000, "Å"),
    (2_000_000, 100, "Honey ".repeat(7000)),
    (2000, 2000, "Åg ".repeat(1_000_000)),
    (100, 3, "8%å@".repeat(33_000) + " " + "8%å@".repeat(33_000)),
  ] {
    count = text.char_count()
    for range_count in 0..2 {
      underlines = List.filled(range_count, TextRange { start: 0, end: count })
      set_in_its_room(Block { ..packed(text, width, height, 0.001), underlines }, count)
    }
  }

  // Text that's refused or dropped isn't visible, so it gets no memory of its own.
  too_long = packed("a b\n".repeat(25_000_000), 100, 100, 9.0)
  set_in_its_room(too_long, 0, :bad_block(0, :too_tall(275_000_000)))
  spaces = packed(" ".repeat(100_000_000) + "a", 100, 100, 9.0)
  set_in_its_room(spaces, 1)

  // Nor do ranges, however many there are and whatever they cover.
  underlines = List.filled(10_000_000, TextRange { start: 0, end: spaces.text.size })
  set_in_its_room(Block { ..spaces, underlines }, 1)
}

fn main() {
  var rng = random.new(1)
  draw_single_lines(edit rng)
  refuse_huge_labels(edit rng)
  save_a_picture()
  set_whole_labels()
  Console.print("every label was drawn in little more memory than its image")
}
