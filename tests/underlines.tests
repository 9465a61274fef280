// Checks where bars are drawn, and that the rest of the label stays as it was.
import /font/font
import /lettering {
  Block, Image, Label, PlacedLine, Rect, TextRange, measure, render_label, render_on,
}
import ./helpers { crop, filling, total_ink }

fn drawn(block: Block, ranges: [(Int, Int)]) -> Image {
  underlines = ranges.map(((start, end)) => TextRange { start, end })
  render_label(block.box.width, block.box.height, [Block { ..block, underlines }]).image
}

// The pixels with no ranges, but with bars of size 100 painted on. Each is given by its first and
// last columns, and its first row.
fn painted(block: Block, bars: [(Int, Int, Int)]) -> List<u8> {
  var pixels = drawn(block, []).pixels
  for (first, last, top) in bars {
    for row in top..top + 7 { pixels[row * block.box.width..][first..last + 1].fill(255) }
  }

  pixels
}

fn four_down(image: Image, column: Int, top: Int) -> List<u8> {
  crop(image.pixels, image.width, column, top, 1, 4)
}

test "a bar is under just its own characters, and an empty range has none" {
  block = filling("oats, milk", 500, 120)
  expect drawn(block, [(6, 10)]).pixels == painted(block, [(241, 427, 100)])
  expect drawn(block, [(3, 3), (10, 10)]).pixels == painted(block, [])
}

test "a bar isn't moved to whole pixels, and is the same however its ranges are given" {
  block = filling("milk", 50, 30, 20.0)
  image = drawn(block, [(0, 4)])
  for column in 0..=36 { expect four_down(image, column, 19) == [0, 102, 255, 0] }
  expect four_down(image, 37, 19) == [0, 41, 102, 0]
  for column in 38..50 { expect four_down(image, column, 19) == [0, 0, 0, 0] }
  expect drawn(block, [(3, 4), (0, 2), (1, 3), (0, 2)]).pixels == image.pixels
}

test "a bar runs under a space that stays in its line" {
  block = filling("Brazil nuts", 600, 240)
  expect drawn(block, [(0, 11)]).pixels == painted(block, [(0, 471, 100)])
}

test "a range that wraps goes on under the next line" {
  block = Block { ..filling("Brazil nuts", 300, 240), align: :right }
  expect drawn(block, [(0, 11)]).pixels == painted(block, [(49, 299, 100), (105, 299, 220)])
}

test "ranges count the characters as they were given, and dropped ones get no bar" {
  block = filling(" crème\r\nmilk", 500, 240)
  expect drawn(block, [(8, 12)]).pixels == painted(block, [(0, 186, 220)])
  expect drawn(block, [(0, 8)]).pixels == painted(block, [(0, 267, 100)])
  expect drawn(block, [(0, 1), (6, 8)]).pixels == painted(block, [])
}

test "a no-break space at a line's end is underlined, and a space there isn't" {
  block = filling("milk\u{a0} ", 500, 240)
  expect drawn(block, [(0, 6)]).pixels == painted(block, [(0, 212, 100)])
}

test "a narrow no-break space at a line's end is underlined" {
  block = filling("milk\u{202f} ", 500, 240)
  expect drawn(block, [(0, 6)]).pixels == painted(block, [(0, 200, 100)])
}

test "a bar goes by its block's fitted size and place" {
  block = Block {
    text: "Emmentaler",
    box: Rect { left: 10, top: 5, width: 100, height: 100 },
    largest: 40.0,
    smallest: 10.0,
    align: :center,
    vertical_align: :middle,
    underlines: [TextRange { start: 0, end: 10 }],
  }

  label = render_label(110, 105, [block])
  expect label.blocks[0].size == 18.75
  expect label.blocks[0].lines == [PlacedLine { text: "Emmentaler", left: 10.125, baseline: 61 }]
  expect four_down(label.image, 50, 61) == [0, 128, 207, 0]
}

test "a bar runs through its descenders, and leaves the rest of them and their neighbors alone" {
  block = filling("(egg), y", 400, 120)
  expect drawn(block, [(1, 4)]).pixels == painted(block, [(32, 191, 100)])
}

// At size 20, the stem of the p fills column 2, and the foot of the ] begins at the top of the bar.
test "what a letter and its bar both cover counts once" {
  expect four_down(drawn(filling("p", 20, 30, 20.0), [(0, 1)]), 2, 19) == [255, 255, 255, 255]
  expect four_down(drawn(filling("]", 20, 30, 20.0), [(0, 1)]), 2, 19) == [0, 102, 255, 51]
}

// The bar covers 0.05 of the pixel, which is 13 levels.
test "a pixel that a bar and the next line reach has the ink of both" {
  block = Block { ..filling("a\nÅ", 30, 30, 7.0), spacing: 114 }
  at = 8 * 30 + 2
  expect drawn(block, []).pixels[at] == 75
  expect drawn(block, [(0, 1)]).pixels[at] == 88
}

test "shared rows and bars are drawn in the right columns of a box that's away from the corner" {
  box = Rect { left: 7, top: 3, width: 200, height: 30 }
  bare = Block { text: "g\nÅ", box, largest: 7.0, smallest: 7.0, spacing: 114, align: :right }
  underlined = Block { ..bare, underlines: [TextRange { start: 0, end: 1 }] }
  (block, inks) = each((bare, [0, 10, 195, 141, 19, 0]), (underlined, [0, 18, 195, 141, 27, 0]))
  label = render_label(210, 40, [block])
  expect label.blocks[0].lines.map(line => line.baseline) == [10, 18]
  expect label.image.pixels[11 * 210..][202..208].map(ink => Int(ink)) == inks
}

test "the bars of two blocks join where their boxes touch, in either order" {
  oat = Block {
    ..filling("oat", 250, 120),
    align: :right,
    underlines: [TextRange { start: 0, end: 3 }],
  }

  milk = Block {
    ..filling("milk", 250, 120),
    box: Rect { ..oat.box, left: 250 },
    underlines: [TextRange { start: 0, end: 4 }],
  }

  pixels = render_label(500, 120, [oat, milk]).image.pixels
  for row in 92..120 {
    for column in 0..500 {
      is_in_bar = 107 <= column <= 436 and 100 <= row <= 106
      expect pixels[row * 500 + column] == if is_in_bar { 255 } else { 0 }
    }
  }

  expect render_label(500, 120, [milk, oat]).image.pixels == pixels
}

// In "a_b" at size 100, the underscore is in columns 54 to 101.
fn has_only_rows(image: Image, rows: [(Int, Int)]) -> Bool {
  every row in 0..image.height, column in 54..=101 {
    is_inked = rows.any(((first, last)) => first <= row <= last)
    image.pixels[row * image.width + column] == if is_inked { 255 } else { 0 }
  }
}

test "an underscore is on the baseline, well clear of its bar" {
  block = filling("a_b", 200, 120)
  expect has_only_rows(drawn(block, [(0, 3)]), [(88, 95), (100, 106)])
  expect has_only_rows(drawn(block, []), [(88, 95)])

  label = Label { width: 200, height: 120, left: 0.0, baseline: 92.0 }
  expect has_only_rows(render_on(label, "a_b", 100.0), [(88, 95)])
  expect measure("a_b", 100.0).width == 158.0
}

// At size 100, a bar fills 7 rows of its character's width.
fn is_hidden_by_its_bar(char: Char) -> Bool {
  block = filling("{char}", 102, 120)
  bar = 255 * 7 * Int(font.glyphs[char].advance)
  shown = total_ink(drawn(block, [(0, 1)])) - bar
  3 * shown < total_ink(drawn(block, []))
}

test "every character keeps at least a third of its ink outside its bar" {
  expect font.characters.filter(char => char != ' ' and is_hidden_by_its_bar(char)).is_empty()
}
