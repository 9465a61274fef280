// Times a print run of whole labels with the built code. Then it compares made-up ones with the
// plain version, since ordinary tests don't run the real vector instructions.
import random
import /lettering { Block, Rect, render_label }
import /raster/plain
import /tests/granola
import /tests/made_up

const run_count = 5000
const time_limit = 10s

data TooSlow { elapsed: Duration }
data Differs { width: Int, height: Int, blocks: List<Block> }

fn compare(width: Int, height: Int, blocks: [Block]) {
  label = render_label(width, height, blocks)
  if label.image.pixels != plain.draw_blocks(width, height, blocks, label.blocks) {
    fail Differs { width, height, blocks: copy blocks }
  }
}

fn main() {
  start = Clock.monotonic()
  var pixels = 0
  for _ in 0..run_count {
    pixels += render_label(granola.width, granola.height, granola.blocks).image.pixels.size
  }

  elapsed = Clock.monotonic() - start
  Console.print("{run_count} labels, {pixels.with_commas()} pixels, in {elapsed}")
  if elapsed > time_limit { fail TooSlow { elapsed } }

  compare(granola.width, granola.height, granola.blocks)
  var rng = random.new(1)
  for _ in 0..3000 {
    (width, height) = (4 + rng.below(8 << rng.below(7)), 4 + rng.below(8 << rng.below(6)))
    compare(width, height, made_up.blocks(edit rng, width, height, 4 << rng.below(8)))
  }

  // These lines are too large for spans, and each takes several panels.
  box = Rect { left: 3, top: 2, width: 5000, height: 9000 }
  huge = Block { text: "gj\nÅÉ", box, largest: 3900.5, smallest: 3900.5, spacing: 114 }
  compare(5005, 9005, [huge])
  Console.print("every label matched the plain version")
}
