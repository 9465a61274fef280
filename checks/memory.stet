// Checks that drawing a label takes little more memory than its image, which only the built code
// shows.
import random
import tasks
import /lettering {
  Block, Label, Rect, Refusal, TextRange, measure, render, render_label, render_on,
}
import /tests/helpers { crop }
import /tests/made_up

// What drawing may take besides the image, whatever the label and the size.
const spare_bytes = 64 << 20

// What it may take for each character that's on the label.
const character_bytes = 48

// The same for a block, whose lines are returned, and may be drawn two at a time.
const block_character_bytes = 64

// Draws a label with only that much memory, and checks that its ends are those of smaller labels.
fn draw_in_its_room(label: Label, text: Str, size: F64) {
  room =
    label.width * label.height + spare_bytes + character_bytes * most_visible(label, text, size)
  limits = tasks.Limits { memory: room }
  is_right = tasks.isolated(limits: limits, () => {
    pixels = render_on(label, text, size).pixels
    (width, height) = (min(label.width, 2000), min(label.height, 2000))
    (x, y) = (label.width - width, label.height - height)
    first = Label { ..label, width, height }
    last = Label { width, height, left: label.left - F64(x), baseline: label.baseline - F64(y) }
    crop(pixels, label.width, 0, 0, width, height) == render_on(first, text, size).pixels
      and crop(pixels, label.width, x, y, width, height) == render_on(last, text, size).pixels
  }) catch tasks.StopReport(report) {
    fail Stopped { label, size, report }
  }

  if not is_right { fail Differs { label, size } }
}

// No character is under 0.14 of the size wide.
fn most_visible(label: Label, text: Str, size: F64) -> Int {
  (F64(label.width + 2) / (0.14 * size) + 2.0).to_int_clamped(0, text.size)
}

fn save_in_its_room(label: Label) {
  image = render_on(label, "Honey", 4000.0)
  limits = tasks.Limits { memory: image.pixels.size + (1 << 20) }
  _ = tasks.isolated(limits: limits, () => image.to_pgm().size) catch tasks.StopReport(report) {
    fail Stopped { label, size: 4000.0, report }
  }
}

// Sets text that fills a whole label, with memory for just the image and some visible characters.
// Returns the refusal, if there is one.
fn set_in_its_room(
  width: Int,
  height: Int,
  text: Str,
  smallest: F64,
  visible: Int,
  take underlines: List<TextRange> = [],
) -> Refusal? {
  box = Rect { left: 0, top: 0, width, height }
  blocks = [Block { text, box, largest: 1e9, smallest, spacing: 114, underlines }]
  limits = tasks.Limits { memory: width * height + spare_bytes + block_character_bytes * visible }
  tasks.isolated(limits: limits, () => {
    _ = render_label(width, height, blocks) catch refusal { return some(refusal) }
    none
  }) catch tasks.StopReport(report) {
    fail Stopped {
      label: Label { width, height, left: 0.0, baseline: 0.0 },
      size: smallest,
      report,
    }
  }
}

fn set_whole_labels() {
  // One line fills the first two, and the others' lines are so small that they share scanlines.
  for (width, height, text) in [
    (12_000, 16_000, "Å"),
    (2_000_000, 100, "Honey ".repeat(7000)),
    (2000, 2000, "Åg ".repeat(1_000_000)),
    (100, 3, "8%å@".repeat(33_000) + " " + "8%å@".repeat(33_000)),
  ] {
    count = text.char_count()
    for range_count in 0..2 {
      underlines = List.filled(range_count, TextRange { start: 0, end: count })
      if set_in_its_room(width, height, text, 0.001, count, underlines) is some(refusal) {
        fail refusal
      }
    }
  }

  // Text that's refused or dropped isn't visible, so it gets no memory of its own.
  too_long = "a b\n".repeat(25_000_000)
  spaces = " ".repeat(100_000_000) + "a"
  if set_in_its_room(100, 100, too_long, 9.0, 0) != :bad_block(0, :too_tall(275_000_000))
      or set_in_its_room(100, 100, spaces, 9.0, 1) is not none {
    fail WrongAnswer {}
  }

  // Nor do ranges, however many there are and whatever they cover.
  repeated = List.filled(10_000_000, TextRange { start: 0, end: spaces.size })
  if set_in_its_room(100, 100, spaces, 9.0, 1, repeated) is some(refusal) { fail refusal }
}

// Each call that draws has to refuse a label that's over the limit, with next to no memory.
fn refuse_any_huge_label(edit rng: random.Rng) {
  width = 2.0.pow(rng.float() * 28.0 + 1.6).to_int_clamped()
  height = (1 << 31) / width + 1 + rng.below(1 << rng.below(30))
  label = Label { width, height, left: 0.0, baseline: 9.0 }

  // On a label that just fits it, "Jam" is within the limit up to a size of about 32,715.
  size = 32_716.0 * 2.0.pow(rng.float().powi(4) * 14.0)
  refusals = tasks.isolated(limits: tasks.Limits { memory: 1 << 20 }, () => {
    var count = 0
    _ = render("Jam", size) catch :bad_label { count += 1 }
    _ = render_on(label, "Jam", size) catch :bad_label { count += 1 }
    _ = render_label(width, height, []) catch :bad_label { count += 1 }
    count
  }) catch tasks.StopReport(report) {
    fail Stopped { label, size, report }
  }

  if refusals != 3 { fail WrongAnswer {} }
}

data WrongAnswer {}
data Stopped { label: Label, size: F64, report: tasks.StopReport }
data Differs { label: Label, size: F64 }

// A label of 2^24 pixels, of any shape, that text of any size runs across.
fn draw_any_label(edit rng: random.Rng) {
  width = 1 << (rng.choice([0, 24, rng.below(25), rng.below(25)]) else panic("there are four"))
  height = (1 << 24) / width
  size = 2.0.pow(rng.float() * 24.0 + 5.0).floor()
  word = made_up.any_text(edit rng, 8)
  word_width = measure(word, size).width

  // Some texts go on far past the label.
  count = (F64(width) / word_width).to_int_clamped()
    + 2
    + if rng.below(4) == 0 { 1 << 20 } else { 0 }
  left = -(min(word_width, 1e9) * rng.float()).floor()
  baseline = (0.7 * size * rng.float()).floor()
  draw_in_its_room(Label { width, height, left, baseline }, word.repeat(count), size)
}

fn main() {
  // The widest label that there can be, and a tall one that's inked from end to end.
  draw_in_its_room(
    Label { width: 1_000_000_000, height: 1, left: 0.0, baseline: 300.0 },
    "Jam",
    1001.0,
  )
  draw_in_its_room(Label { width: 1, height: 20_000_000, left: -2e7, baseline: 2e7 }, "W", 1e8)

  // The largest area, with ink in its last pixel.
  largest = Label { width: 65_536, height: 32_768, left: 65_506.0, baseline: 32_790.0 }
  draw_in_its_room(largest, "Jam", 100.0)

  // A canvas has the most edges when it's full of round glyphs that are just too large for spans.
  crowded = Label { width: 1 << 18, height: 1200, left: 0.0, baseline: 950.0 }
  for char in "8%:å".chars { draw_in_its_room(crowded, "{char}".repeat(1200), 1001.0) }

  var rng = random.new(1)
  for _ in 0..60 { draw_any_label(edit rng) }

  // A print run goes on after its refusals.
  for _ in 0..1000 { refuse_any_huge_label(edit rng) }
  jam = render("Jam", 2400.0)
  if (jam.width, jam.height) != (4224, 2736) { fail WrongAnswer {} }

  // A PGM file takes its own size, and no more.
  save_in_its_room(Label { width: 10_000, height: 4000, left: 0.0, baseline: 3500.0 })

  set_whole_labels()

  Console.print("every label was drawn in little more memory than its image")
}
