// Compares the built code with the plain version at every kind of size, since ordinary tests don't
// run the real vector instructions, and are too slow for many large glyphs.
import random
import /font/font
import /lettering { Label, measure, render_on }
import /raster/plain
import /tests/made_up

data Differs { text: Text, size: F64, label: Label }

fn compare(label: Label, text: Str, size: F64) {
  if render_on(label, text, size).pixels != plain.draw(label, text, size) {
    fail Differs { text, size, label }
  }
}

fn main() {
  // The largest text that's drawn in 32-bit lanes is 1,000 pixels.
  for char in font.characters {
    for size in [399.9, 1000.0, 1000.5] {
      compare(Label { width: 1020, height: 1150, left: 0.999, baseline: 921.3 }, "{char}", size)
    }
  }

  // A canvas draws 2^18 pixels each way at a time, and these have ink where its panels meet.
  compare(
    Label { width: 270_000, height: 40, left: -150.3, baseline: 400.6 },
    "@%W".repeat(70),
    1500.0,
  )
  compare(Label { width: 530_000, height: 20, left: -0.3, baseline: 460_317.0 }, "<", 1.01e6)
  compare(Label { width: 40, height: 530_000, left: -1e5, baseline: 6e5 }, "O", 1.01e6)

  // Lines from far under a pixel tall to several slabs, which run off any side of their labels.
  var rng = random.new(1)
  for _ in 0..3000 {
    size = 2.0.pow(rng.float() * 16.0 - 5.5)
    length = rng.between(1, (2000.0 / size).to_int_clamped(2, 300))
    text = made_up.any_text(edit rng, length)
    (width, height) = (rng.between(1, 400), rng.between(1, 200))
    label = Label {
      width,
      height,
      left: 0.3 * F64(width) * rng.float() - 0.5 * measure(text, size).width * rng.float(),
      baseline: F64(height) * rng.float() + size * (rng.float() - 0.3),
    }

    compare(label, text, size)
  }

  Console.print("every label matched the plain version")
}
