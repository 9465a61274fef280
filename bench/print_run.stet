// Times a print run of 60,000 made-up labels, as a program that uses the package would draw it.
// Each image is read and then dropped before the next.
//
//     stet build bench/print_run.stet -o tmp/print_run
//     tmp/print_run             # the whole run
//     tmp/print_run heading     # only one kind of label
//     tmp/print_run --hash      # a slower digest that depends on where each pixel is
import lettering { Image, Label }
import random

// Half of the labels use one of the dozen whole sizes.
table Kind   | count: Int | lengths: (Int, Int) | sizes: (Int, Int) | whole_sizes: [Int; 4] {
  ingredient | 30_000     | (60, 120)           | (8, 24)           | [9, 12, 16, 22]
  product    | 24_000     | (10, 25)            | (30, 70)          | [32, 48, 56, 64]
  heading    | 6_000      | (8, 20)             | (150, 400)        | [160, 240, 300, 380]
}

const ingredients: List<Text> = [
  "wheat flour",
  "sugar",
  "rolled oats (62%)",
  "honey",
  "crème fraîche",
  "sea salt",
  "jalapeño",
  "soy lecithin",
  "açaí purée",
  "sunflower oil",
  "WALNUTS",
  "vitamin B12",
  "yeast extract",
  "skimmed MILK powder",
  "cocoa butter",
  "citric acid (E330)",
  "black pepper",
  "gruyère",
  "water",
  "barley malt",
  "raising agent",
  "tomato paste",
  "free-range EGG",
  "maize starch",
  "garlic",
]

const names: List<Text> = [
  "Rolled", "Oats", "Quince", "Jam", "Müsli", "Figs", "Crème", "Brûlée", "Kiwi", "Honey", "Rye",
  "Bread", "Smoked", "Paprika", "Olive", "Oil", "Green", "Tea", "Dairy", "Fresh", "BAKERY", "Wine",
  "Frozen", "Vegetables", "SALE", "Pasta", "&", "Cheese", "Juice", "Organic",
]

fn phrase(edit rng: random.Rng, words: [Text], separator: Str, length: Int) -> Text {
  var text = "", count = 0
  loop {
    for piece in [words[rng.below(words.size)][..], separator] {
      for char in piece.chars {
        if count == length { return text }
        text.push_char(char)
        count += 1
      }
    }
  }
}

fn any_text(edit rng: random.Rng, kind: Kind) -> Text {
  length = rng.between(kind.lengths.0, kind.lengths.1)
  match kind {
    :ingredient => phrase(edit rng, ingredients, ", ", length)
    :product =>
      phrase(edit rng, names, " ", length - 6) + " €{rng.below(10)}.{rng.below(100).zero_pad(2)}"
    :heading => phrase(edit rng, names, " ", length)
  }
}

// Picks one of the labels that are left to print, so that the kinds come in mixed order.
fn draw_kind(edit rng: random.Rng, edit left: [Int]) -> Kind? {
  if left.sum() == 0 { return none }

  var position = rng.below(left.sum())
  for kind in Kind.all {
    position -= left[Int(kind)]
    if position < 0 {
      left[Int(kind)] -= 1
      return kind
    }
  }

  none
}

fn any_size(edit rng: random.Rng, kind: Kind) -> F64 {
  if rng.below(2) == 0 { return F64(kind.whole_sizes[rng.below(4)]) }
  F64(kind.sizes.0) + F64(kind.sizes.1 - kind.sizes.0) * rng.float()
}

fn centered(width: Int, height: Int, text: Str, size: F64) -> Image {
  extent = lettering.measure(text, size)
  left = (F64(width) - extent.width) / 2.0
  baseline = (F64(height) + extent.ascent - extent.descent) / 2.0
  lettering.render_on(Label { width, height, left, baseline }, text, size)
}

// Reads every pixel, about as fast as a printer's driver could copy them.
simd fn checksum(pixels: [u8]) -> u64 {
  var sums = [u8(0); 64], at = 0
  while at + 64 <= pixels.size {
    for k in 0..64 { sums[k] = sums[k] +% pixels[at + k] }
    at += 64
  }

  var total: u64 = 0
  for sum in sums { total += sum }
  for pixel in pixels[at..] { total += pixel }
  total
}

fn hash(pixels: [u8]) -> u64 {
  var total: u64 = 0
  for pixel in pixels { total = (total ^ pixel) *% 0x100_0000_01b3 }
  total
}

fn main() {
  arguments = Env.args()
  should_hash = arguments.any(argument => argument == "--hash")
  kinds = Kind.all.filter(kind => arguments.any(argument => argument == kind.name))

  var rng = random.new(1), pixels = 0, digest: u64 = 0
  start = Clock.monotonic()
  var left = Kind.all.map(kind => kind.count)
  while draw_kind(edit rng, edit left) is some(kind) {
    if not kinds.is_empty() and not kinds.has(kind) { continue }
    text = any_text(edit rng, kind)
    size = any_size(edit rng, kind)
    image = match kind {
      :ingredient => lettering.render(text, size)
      :product => centered(600, 80, text, size)
      :heading => centered(2400, 450, text, size)
    }

    pixels += image.pixels.size
    digest = digest *% 31 +% if should_hash { hash(image.pixels) } else { checksum(image.pixels) }
  }

  Console.print("{pixels.with_commas()} pixels, with digest {digest.hex(16)}")
  Log.line("that took {Clock.monotonic() - start}")
}
