// Times a print run of whole labels with the built code. Then it compares made-up ones with the
// plain version, since ordinary tests don't run the real vector instructions.
import random
import /lettering { Block, Rect, TextRange, render_label }
import /raster/plain
import /tests/granola
import /tests/made_up

const run_count = 5000
const time_limit = 10s

data TooSlow { elapsed: Duration }
data Differs { width: Int, height: Int, blocks: List<Block> }

fn compare(width: Int, height: Int, blocks: [Block]) {
  label = render_label(width, height, blocks)
  if label.image.pixels != plain.draw_blocks(width, height, blocks, label.blocks) {
    fail Differs { width, height, blocks: copy blocks }
  }
}

fn time_print_run(blocks: [Block]) {
  start = Clock.monotonic()
  var pixels = 0
  for _ in 0..run_count {
    pixels += render_label(granola.width, granola.height, blocks).image.pixels.size
  }

  elapsed = Clock.monotonic() - start
  Console.print("{run_count} labels, {pixels.with_commas()} pixels, in {elapsed}")
  if elapsed > time_limit { fail TooSlow { elapsed } }
}

// This would take minutes if each line looked at every range, or each range at all its characters.
fn time_many_ranges() {
  text = "egg ".repeat(200_000)
  underlines = List.filled_by(text.size, i => TextRange { start: text.size - i, end: text.size })
  box = Rect { left: 0, top: 0, width: 8, height: 1_000_000 }
  start = Clock.monotonic()
  _ = render_label(8, 1_000_000, [Block { text, box, largest: 4.0, smallest: 4.0, underlines }])
  elapsed = Clock.monotonic() - start
  Console.print("{text.size.with_commas()} ranges in {elapsed}")
  if elapsed > time_limit { fail TooSlow { elapsed } }
}

fn main() {
  var underlined = copy granola.blocks
  underlined[1].underlines = granola.allergens
  for blocks in [granola.blocks, underlined] {
    time_print_run(blocks)
    compare(granola.width, granola.height, blocks)
  }

  time_many_ranges()

  var rng = random.new(1)
  for _ in 0..3000 {
    (width, height) = (4 + rng.below(8 << rng.below(7)), 4 + rng.below(8 << rng.below(6)))
    compare(width, height, made_up.blocks(edit rng, width, height, 4 << rng.below(8)))
  }

  // These lines are too large for spans, and each takes several patches.
  box = Rect { left: 3, top: 2, width: 5000, height: 9000 }
  huge = Block { text: "gj\nÅÉ", box, largest: 3900.5, smallest: 3900.5, spacing: 114 }
  compare(5005, 9005, [huge])
  compare(5005, 9005, [Block { ..huge, underlines: [TextRange { start: 1, end: 4 }] }])

  // These letters are only a few steps of the grid wide.
  text = "Wg, ".repeat(20_000)
  strip = Rect { left: 0, top: 0, width: 130, height: 9 }
  for _ in 0..10 {
    size = 0.002 + 0.01 * rng.float()
    tiny = Block { text, box: strip, largest: size, smallest: size }
    compare(130, 9, [made_up.underlined(edit rng, tiny)])
  }

  Console.print("every label matched the plain version")
}
