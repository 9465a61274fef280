// Made-up text, and labels with valid numbers, for tests and checks.
import random
import /font/font
import /lettering { Align, Block, Rect, TextRange, VerticalAlign, fit_label }

// These make awkward places to break, and reach as high and as low as the font does.
const scraps: List<Text> = [
  " ",
  " ",
  " ",
  " ",
  " ",
  "  ",
  "-",
  "-",
  "-",
  "\n",
  "\r\n",
  "\u{a0}",
  "\u{202f}",
  "\u{2011}",
  "a",
  "é",
  "Å",
  "ÉÎ",
  "Y",
  "gj",
  "18",
  "×",
  "µ",
  "\u{3bc}",
  "Œœ",
  "‘",
  "“",
  "”",
  "€",
  ",",
  "|",
  "oats",
  "sun-dried",
  "jalapeño",
]

pub fn text(edit rng: random.Rng, most_scraps: Int) -> Text {
  List.filled_by(rng.below(most_scraps + 1), _ => scraps[rng.below(scraps.size)]).join("")
}

pub fn any_char(edit rng: random.Rng) -> Char { font.characters[rng.below(font.characters.size)] }

// Any of the font's characters, where `text` sticks to those that are awkward in a block.
pub fn any_text(edit rng: random.Rng, count: Int) -> Text {
  Text.from_chars(List.filled_by(count, _ => any_char(edit rng)))
}

// A size under `limit`, which is a multiple of a quarter half of the time.
fn size(edit rng: random.Rng, limit: F64) -> F64 {
  any_size = max(limit * rng.float(), 0.001)
  if rng.below(2) == 0 { any_size } else { (any_size * 4.0).ceil() / 4.0 }
}

// Up to four blocks whose boxes touch, and fill a label but for a margin of a pixel. Those that
// wouldn't fit are left out, and half of the rest have underlines.
pub fn blocks(edit rng: random.Rng, width: Int, height: Int, most_scraps: Int) -> List<Block> {
  (x, y) = (rng.between(width / 4, width * 3 / 4), rng.between(height / 4, height * 3 / 4))
  var found = List<Block>()
  for (left, right) in [(1, x), (x, width - 1)] {
    for (top, bottom) in [(1, y), (y, height - 1)] {
      box = Rect { left, top, width: right - left, height: bottom - top }
      made = block(edit rng, box, most_scraps)
      _ = fit_label(width, height, [made]) catch _ { continue }
      found.push(if rng.below(2) == 0 { made } else { underlined(edit rng, made) })
    }
  }

  rng.shuffle(edit found)
  found
}

// A block that's on a label of 70 by 50. Its text may not fit.
pub fn any_block(edit rng: random.Rng) -> Block {
  box = Rect { left: rng.below(9), top: rng.below(9), width: rng.below(60), height: rng.below(40) }
  block(edit rng, box, 20)
}

// Its text may not fit.
fn block(edit rng: random.Rng, box: Rect, most_scraps: Int) -> Block {
  side = F64(min(box.width, box.height))
  smallest = size(edit rng, side / 6.0)
  Block {
    text: text(edit rng, most_scraps),
    box,
    largest: if rng.below(5) == 0 { smallest } else { smallest + size(edit rng, side) },
    smallest,
    align: Align.all[rng.below(3)],
    vertical_align: VerticalAlign.all[rng.below(3)],
    spacing: [114, 114, 120, rng.between(114, 300)][rng.below(4)],
  }
}

// The same block with a few ranges, which may be empty, overlap or have only blanks.
pub fn underlined(edit rng: random.Rng, bare: Block) -> Block {
  count = bare.text.char_count()
  underlines = List.filled_by(rng.between(1, 3 + count / 20), _ => {
    start = rng.between(0, count)
    TextRange { start, end: min(start + rng.below(2 << rng.below(6)), count) }
  })

  Block { ..bare, underlines }
}
