// Renders a few thousand made-up labels with the built code, and times that. Then it compares each
// one with the plain version, since ordinary tests don't run the real vector instructions.
import random
import /lettering { Label, render_on }
import /raster/plain

const label_count = 3000
const time_limit = 10s

const foods: List<Text> = [
  "Rolled Oats", "honey (12%)", "Crème Fraîche", "sea salt", "JALAPEÑO", "Quince Jam", "€4.75",
  "Müsli & Figs", "soy lecithin", "Açaí", "350 g", "WALNUTS", "vitamin B12 0.8 µg", "Kiwi",
]

data Job { label: Label, text: Text, size: F64 }

// A third each are ingredient lists, product names and shelf headings. Many run off their labels.
fn made_up_job(edit rng: random.Rng, index: Int) -> Job {
  (words, smallest, width) = [(12, 6.0, 500), (3, 24.0, 450), (1, 80.0, 520)][index % 3]
  size = smallest * (1.0 + rng.float())
  label = Label {
    width: width + rng.below(100),
    height: (1.1 * size).to_int() else panic("the size is small"),
    left: size * (rng.float() - 0.5),
    baseline: size * (0.6 + 0.4 * rng.float()),
  }

  Job { label, text: rng.sample(foods, words).join(", "), size }
}

fn main() -> u8 {
  var rng = random.new(1)
  jobs = List.filled_by(label_count, index => made_up_job(edit rng, index))

  start = Clock.monotonic()
  images = jobs.map(job => render_on(job.label, job.text, job.size))
  elapsed = Clock.monotonic() - start
  pixels = images.sum(image => image.pixels.size)
  Console.print("{label_count} labels, {pixels.with_commas()} pixels, in {elapsed}")

  plain_start = Clock.monotonic()
  for index, job in jobs {
    if plain.draw(job.label, job.text, job.size) != images[index].pixels {
      Log.line("label {index} differs from the plain version")
      return 1
    }
  }

  Console.print("the plain version drew the same in {Clock.monotonic() - plain_start}")
  if elapsed > time_limit {
    Log.line("that's over the limit of {time_limit}")
    return 1
  }

  0
}
