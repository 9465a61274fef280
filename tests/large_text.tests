// Checks every pixel of text that's large enough to be drawn in several slabs, or on a canvas.
import /lettering { Block, Image, TextRange, render, render_label }
import ./helpers { filling }

// Says that some rectangles are fully inked, and that every other pixel is clear. Each is given by
// its first and last columns, and then its first and last rows.
fn has_only(image: Image, inked: [(Int, Int, Int, Int)]) -> Bool {
  var expected = List.filled(image.pixels.size, u8(0))
  for (left, right, top, bottom) in inked {
    for row in top..=bottom { expected[row * image.width..][left..right + 1].fill(255) }
  }

  image.pixels == expected
}

test "an upright stroke is exact at the largest size for a window" {
  image = render("|", 1000.0)
  expect (image.width, image.height) == (250, 1140)
  expect has_only(image, [(80, 169, 160, 1119)])
}

test "an upright stroke is exact on a canvas" {
  image = render("|", 1100.0)
  expect (image.width, image.height) == (275, 1254)
  expect has_only(image, [(88, 186, 176, 1231)])
}

test "an underlined stroke that's thousands of rows tall has no seam" {
  set_time_limit(120s)
  block = Block { ..filling("|", 1250, 5700, 5000.0), underlines: [TextRange { start: 0, end: 1 }] }
  image = render_label(1250, 5700, [block]).image
  expect has_only(image, [(400, 849, 800, 5599), (0, 1249, 5000, 5349)])
}
