import ../tests/helpers { filling }

fn baselines(block: Block) -> List<Int> { fit_block(block).lines.map(line => line.baseline) }

test "the first baseline is an ascent down, and each other is a step below the last" {
  expect fit_block(filling("oats, honey, salt", 533, 400, 100.0)).lines == [
    PlacedLine { text: "oats, honey,", left: 0.0, baseline: 92 },
    PlacedLine { text: "salt", left: 0.0, baseline: 212 },
  ]
  expect baselines(Block { ..filling("g\nÅ", 30, 30, 7.0), spacing: 114 }) == [7, 15]
}

test "lines are aligned by their widths, and an empty one takes its room" {
  jam = filling("  Jam  \r\n\nFig  jam\n", 200, 101, 20.0)
  lines = fit_block(Block { ..jam, align: :right, vertical_align: :middle }).lines
  expect lines.map(line => (line.text, line.baseline)) == [("Jam", 33), ("", 57), ("Fig  jam", 81)]
  expect lines[0].left.is_near(164.8, 1e-6) and lines[2].left.is_near(131.8, 1e-6)
  expect lines[1].left == 200.0
}

test "empty text takes the largest size, and no room" {
  (width, height) = each((200, 101), (0, 0))
  expect fit_block(filling("", width, height, 20.0, 10.0)) == FittedBlock { size: 20.0, lines: [] }
}

test "the size is a quarter pixel, or the largest or the smallest" {
  expect fit_block(filling("Emmentaler", 100, 100, each(40.0, 18.8, 1e9), 10.0)).size == 18.75
  expect fit_block(filling("Emmentaler", 100, 100, 40.0, 18.79)).size == 18.79
  expect fit_block(filling("Emmentaler", 100, 100, 18.79, 10.0)).size == 18.79
  expect fit_block(filling("Emmentaler", 100, 100, 18.9, 18.76)).size == 18.76
  expect fit_block(filling("Emmentaler", 1, 100, 1e9, 5e-324)).size == 5e-324
}

test "a block that's too wide is refused with its first such piece, even if it's too tall too" {
  expect fit_block(filling("Emmentaler", 100, 100, 40.0, 18.8)) fails :too_wide("Emmentaler")
  expect fit_block(filling("a\nb half-roasted Emmentaler", 30, 1, 40.0, 10.0)) fails :too_wide(
    "roasted"
  )
}

test "a block that's too tall is refused with the height that it needs" {
  expect baselines(filling("oats, honey, salt", 40, 37, 10.0)) == [10, 22, 34]
  expect fit_block(filling("oats, honey, salt", 40, 36, each(10.0, 12.0), 10.0)) fails :too_tall(37)
}

test "lines of only spaces are empty, and take their room" {
  spaces = Block {
    ..filling("  \n ", 101, 234, 100.0),
    align: :center,
    underlines: [TextRange { start: 0, end: 4 }],
  }

  label = render_label(101, 234, [spaces])
  expect label.blocks[0].lines == [
    PlacedLine { text: "", left: 50.5, baseline: 92 },
    PlacedLine { text: "", left: 50.5, baseline: 212 },
  ]
  expect label.image.pixels.all(ink => ink == 0)
  expect fit_block(Block { ..spaces, box: Rect { ..spaces.box, height: 233 } }) fails :too_tall(234)
}

test "a step is worked out in floats, so 64.4 at a spacing of 250 rounds up to 162" {
  block = Block { ..filling("a\nb", 99, 237, 64.4), spacing: 250 }
  expect baselines(block) == [60, 222]
  expect fit_block(Block { ..block, box: Rect { ..block.box, height: 236 } }) fails :too_tall(237)
}

test "the height that a block needs is exact for billions of lines of the largest size" {
  expect Leading(1e9, 300).height(4_000_000_001) == 12_000_000_001_140_000_000
}

test "a block with a character that the font lacks is refused" {
  expect fit_block(filling("a\n\tb", 100, 100, 10.0)) fails :no_glyph('\t')
}
