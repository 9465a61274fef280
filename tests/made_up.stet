// Made-up labels with valid numbers, for tests and checks. Their text may not fit.
import random
import /lettering { Align, Block, Rect, VerticalAlign }

// These make awkward places to break, and reach as high and as low as the font does.
const scraps: List<Text> = [
  " ",
  " ",
  " ",
  " ",
  "  ",
  "-",
  "-",
  "\n",
  "\r\n",
  "\u{a0}",
  "a",
  "é",
  "Å",
  "ÉÎ",
  "Y",
  "gj",
  "18",
  "×",
  "µ",
  "€",
  ",",
  "|",
  "oats",
  "sun-dried",
  "jalapeño",
]

pub fn text(edit rng: random.Rng, most_scraps: Int) -> Text {
  List.filled_by(rng.below(most_scraps + 1), _ => scraps[rng.below(scraps.size)]).join("")
}

// A size under `limit`, which is a multiple of a quarter half of the time.
fn size(edit rng: random.Rng, limit: F64) -> F64 {
  any_size = max(limit * rng.float(), 0.001)
  if rng.below(2) == 0 { any_size } else { (any_size * 4.0).ceil() / 4.0 }
}

pub fn block(edit rng: random.Rng, box: Rect, most_scraps: Int) -> Block {
  side = F64(min(box.width, box.height))
  smallest = size(edit rng, side / 6.0)
  Block {
    text: text(edit rng, most_scraps),
    box,
    largest: if rng.below(5) == 0 { smallest } else { smallest + size(edit rng, side) },
    smallest,
    align: Align.all[rng.below(3)],
    vertical_align: VerticalAlign.all[rng.below(3)],
    spacing: [114, 114, 120, rng.between(114, 300)][rng.below(4)],
  }
}
