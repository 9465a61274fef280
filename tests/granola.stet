// A typical label, which tests and checks share.
import /lettering { Block, Rect, TextRange }

pub const width = 464
pub const height = 320

pub const blocks: List<Block> = [
  Block {
    text: "Honey & Almond Granola",
    box: Rect { left: 12, top: 8, width: 440, height: 70 },
    largest: 60.0,
    smallest: 20.0,
    align: :center,
    vertical_align: :middle,
  },
  Block {
    text: "Ingredients: OATS (62%), honey, sun-dried apricots, ALMONDS, sunflower oil, "
      + "crème fraîche (MILK), sea salt.\nKeep below 20°C.",
    box: Rect { left: 12, top: 84, width: 440, height: 150 },
    largest: 40.0,
    smallest: 18.5,
  },
  Block {
    text: "Net 500\u{a0}g",
    box: Rect { left: 12, top: 250, width: 220, height: 60 },
    largest: 28.0,
    smallest: 28.0,
    vertical_align: :bottom,
  },
  Block {
    text: "€4.75",
    box: Rect { left: 232, top: 250, width: 220, height: 60 },
    largest: 1e9,
    smallest: 10.0,
    align: :right,
    vertical_align: :bottom,
  },
]

// Some words of the ingredients, with descenders and a line break among them.
pub const allergens: List<TextRange> = [
  TextRange { start: 13, end: 17 },
  TextRange { start: 32, end: 50 },
  TextRange { start: 52, end: 59 },
  TextRange { start: 90, end: 96 },
]
