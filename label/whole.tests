import ../tests/granola

test "each block of a label gets its own size and lines" {
  fitted = fit_label(granola.width, granola.height, granola.blocks)
  expect fitted.map(block => block.size) == [39.75, 26.5, 28.0, 52.0]
  expect fitted.map(block => block.lines.size) == [1, 4, 1, 1]

  expected = [
    ("Honey & Almond Granola", 12.58, 57),
    ("Ingredients: OATS (62%), honey, sun-", 12.0, 109),
    ("dried apricots, ALMONDS, sunflower", 12.0, 141),
    ("oil, crème fraîche (MILK), sea salt.", 12.0, 173),
    ("Keep below 20°C.", 12.0, 205),
    ("Net 500\u{a0}g", 12.0, 303),
    ("€4.75", 320.96, 298),
  ]

  for i, line in fitted.flat_map(block => block.lines) {
    (text, left, baseline) = expected[i]
    expect line.text == text and line.left.is_near(left, 1e-6) and line.baseline == baseline
  }
}

fn rect(left: Int, top: Int, width: Int, height: Int) -> Rect { Rect { left, top, width, height } }

const block_a = Block { text: "a", box: rect(0, 0, 50, 50), largest: 10.0, smallest: 10.0 }
const block_b = Block { ..block_a, text: "b", box: rect(50, 0, 50, 50) }

// Why a label is refused, if a block comes after `block_a`.
fn fault_of(second: Block) -> Fault? {
  _ = fit_label(100, 100, [block_a, second]) catch refusal {
    :bad_block(1, fault) = refusal else panic("only the second block can be at fault")
    return fault
  }

  none
}

fn box_fault(left: Int, top: Int, width: Int, height: Int) -> Fault? {
  fault_of(Block { ..block_b, text: "", box: rect(left, top, width, height) })
}

test box_fault {
  50, 0, 50, 50                          => none
  0, 50, 100, 50                         => none
  10, 10, 0, 20                          => none
  100, 100, 0, 0                         => none
  49, 49, 50, 50                         => :overlaps(0)
  10, 10, 1, 1                           => :overlaps(0)
  0, 0, 100, 100                         => :overlaps(0)
  51, 0, 50, 50                          => :off_label
  50, 51, 50, 50                         => :off_label
  -1, 50, 9, 9                           => :off_label
  50, -1, 9, 9                           => :off_label
  101, 0, 0, 0                           => :off_label
  Int.max_value(), 0, Int.max_value(), 1 => :off_label
  0, Int.min_value(), 1, Int.max_value() => :off_label
  60, 0, -1, 9                           => :negative_side
  60, 0, 9, Int.min_value()              => :negative_side
}

test "a refusal names the block whose numbers or text are wrong" {
  expect fault_of(Block { ..block_b, spacing: each(114, 120, 300) }) is none
  expect fault_of(Block { ..block_b, box: rect(49, 49, 50, 50) }) == :overlaps(0)
  expect fault_of(Block { ..block_b, box: rect(51, 0, 50, 50) }) == :off_label
  expect fault_of(Block { ..block_b, spacing: each(113, 301) }) == :bad_spacing
  expect fault_of(Block { ..block_b, smallest: 11.0 }) == :smallest_above_largest
  expect fault_of(Block { ..block_b, text: "b\rc" }) == :no_glyph('\r')
}

test "a block's sizes have the limits of a single line's, even if it has no text" {
  bad = each(F64.nan(), F64.infinity(), 1_000_000_001.0, 0.0, -1.0)
  expect fault_of(Block { ..block_b, text: "", largest: bad }) == :bad_size
  expect fault_of(Block { ..block_b, text: "", smallest: bad }) == :bad_size
}

test "a range that isn't within its text's characters is refused, with or without drawing" {
  oats = Block { text: "oats", box: rect(0, 0, 400, 120), largest: 100.0, smallest: 100.0 }
  all = TextRange { start: 0, end: 5 }
  cream = Block { ..oats, text: "crème", box: rect(0, 120, 400, 120), underlines: [all] }
  expect fit_label(400, 240, [oats, cream]) succeeds

  (start, end) = each((0, 6), (-1, 2), (3, 2), (6, 6), (-1, -1), (Int.min_value(), Int.max_value()))
  blocks = [oats, Block { ..cream, underlines: [all, TextRange { start, end }] }]
  expect fit_label(400, 240, blocks) fails :bad_block(1, :bad_underline(1))
  expect render_label(400, 240, blocks) fails :bad_block(1, :bad_underline(1))
}

fn printed_refusal(block: Block) -> Text {
  _ = fit_label(100, 100, [block]) catch refusal { return "{refusal}" }
  "accepted"
}

test "a refusal says in words what's wrong with a block's box, numbers or text" {
  (block, reason) = each(
    (Block { ..block_a, box: rect(0, 0, -1, 50) }, "its box has a negative side"),
    (Block { ..block_a, box: rect(51, 0, 50, 50) }, "its box isn't wholly on the label"),
    (
      Block { ..block_a, smallest: 0.0 },
      "the text's size must be above 0 and at most 1,000,000,000 pixels",
    ),
    (Block { ..block_a, smallest: 11.0 }, "its smallest size is above its largest"),
    (Block { ..block_a, spacing: 301 }, "its spacing must be from 114 to 300 percent"),
    (Block { ..block_a, text: "e\u{301}" }, "the font has no glyph for U+0301"),
  )

  expect printed_refusal(block) == "blocks[0]: {reason}"
}

fn message(fault: Fault) -> Text { "{Refusal.bad_block(1, fault)}" }

test message {
  :no_glyph('\r')   => "blocks[1]: the font has no glyph for U+000D"
  :overlaps(0)      => "blocks[1]: its box shares a pixel with that of blocks[0]"
  :too_wide("Brie") => `blocks[1]: "Brie" is too wide for its box, even at its smallest size`
  :too_tall(37)     => "blocks[1]: it needs a height of 37, even at its smallest size"
  :bad_underline(2) => "blocks[1]: its underlines[2] runs backward, or isn't within its text"
}
