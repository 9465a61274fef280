// Shows clear pixels as dots, fully inked ones as # and the rest as +.
fn sketch(image: Image) -> Text {
  var text = ""
  for at, ink in image.pixels {
    if at > 0 and at % image.width == 0 { text.push('\n') }
    text.push(if ink == 0 { '.' } else if ink == 255 { '#' } else { '+' })
  }

  text
}

test "letters are set side by side, upright on the baseline" {
  image = render_on(Label { width: 18, height: 13, left: 0.0, baseline: 12.0 }, "LT", 16.0)
  expect sketch(image) == """
    +++.....+++++++++.
    +#+.....+#######+.
    +#+.....++++#++++.
    +#+........+#+....
    +#+........+#+....
    +#+........+#+....
    +#+........+#+....
    +#+........+#+....
    +#+........+#+....
    +#+........+#+....
    +#++++++...+#+....
    +######+...+#+....
    ..................
    """
}

test "a fitted label is as large as the text's extent" {
  expect measure("LT L", 50.0) == Extent { width: 91.0, ascent: 46.0, descent: 11.0 }
  image = render("LT L", 25.0)
  expect (image.width, image.height) == (46, 29)
}

test "empty text makes a blank label" {
  expect render("", 12.0).pixels.is_empty()
  expect render_on(Label { width: 2, height: 1, left: 0.0, baseline: 1.0 }, "", 9.0).pixels
    == [0, 0]
}

test "a PGM file has black ink on white" {
  stem = render_on(Label { width: 3, height: 1, left: -10.0, baseline: 30.0 }, "T", 50.0)
  expect stem.to_pgm() == concat(["P5\n3 1\n255\n", [255, 127, 0]])
}

const small = Label { width: 8, height: 8, left: 0.0, baseline: 7.0 }

test "a character that the font lacks is refused, even if it's off the label" {
  expect has_glyph('A') and not has_glyph('☃')
  expect render("A\nB", 9.0) fails :no_glyph('\n')
  expect render_on(small, "FAR OFF THE LABEL ☃", 9.0) fails :no_glyph('☃')
  expect "{Problem.no_glyph('☃')}" == "the font has no glyph for U+2603"
}

test "a no-break space is drawn as a space, and a line break is still refused" {
  expect has_glyph('\u{a0}')
  expect measure("500\u{a0}g", 100.0) == measure("500 g", 100.0)
  expect render("500\u{a0}g", 20.0).pixels == render("500 g", 20.0).pixels
  expect render("a\nb", 100.0) fails :no_glyph('\n')
  expect measure("a\r\nb", 100.0) fails :no_glyph('\r')
}

test "a number that's out of range is refused" {
  bad = each(F64.nan(), F64.infinity(), -F64.infinity(), 1_000_000_001.0, -1_000_000_001.0)
  expect render("A", bad) fails :bad_size
  expect render_on(small, "A", each(bad, 0.0, -1.0)) fails :bad_size
  expect render_on(Label { ..small, left: bad }, "A", 9.0) fails :bad_position
  expect render_on(Label { ..small, baseline: bad }, "A", 9.0) fails :bad_position
}

test "a line that starts too far away is refused with the limit" {
  expect render_on(Label { ..small, left: 1_000_000_001.0 }, "a", 10.0) fails :bad_position
  expect "{Problem.bad_position}"
    == "the text must start within 1,000,000,000 pixels of the label's corner"
}

test "any size and position either draws or is refused" (size: F64, left: F64, baseline: F64) {
  is_valid = 0.0 < size <= 1e9 and left.abs() <= 1e9 and baseline.abs() <= 1e9
  image = render_on(Label { ..small, left, baseline }, "JA", size) catch _ {
    expect not is_valid
    return
  }

  expect is_valid and image.pixels.size == 64
}
