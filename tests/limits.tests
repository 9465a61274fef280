// Checks the limits on a label's sides and area. That a refusal takes no memory for an image is
// checked in checks/memory.stet.
import /lettering { Label, Problem, Refusal, fit_label, measure, render, render_label, render_on }
import ./helpers { filling }

const small = Label { width: 8, height: 8, left: 0.0, baseline: 7.0 }

test "a label that can't exist is refused" {
  bad = each(-1, 1_000_000_001)
  expect render_on(Label { ..small, width: bad }, "A", 9.0) fails :bad_label
  expect render_on(Label { ..small, height: bad }, "A", 9.0) fails :bad_label
  expect render("A", each(1e8, 1e9)) fails :bad_label
}

test "a mistyped size is refused, but its text can still be measured or clipped" {
  expect render("Jam", each(1e6, 33_000.0)) fails :bad_label
  expect measure("Jam", 1e6).width == 1_760_000.0
  clipped = Label { width: 100, height: 100, left: -3e5, baseline: 3e5 }
  expect render_on(clipped, "Jam", 1e6).pixels == List.filled(10_000, u8(255))
}

test "a label of over 2^31 pixels is refused, for a line or whole, with or without drawing" {
  (width, height) = each((65_536, 32_769), (1_000_000_000, 3), (16_777_216, 16_777_216))
  expect fit_label(width, height, []) fails :bad_label
  expect render_label(width, height, []) fails :bad_label
  expect render_on(Label { ..small, width, height }, "Jam", 9.0) fails :bad_label
}

test "the largest square label is just under 46,341 pixels each way" {
  expect fit_label(46_340, 46_341, []).is_empty()
  expect fit_label(46_341, 46_341, []) fails :bad_label
  expect render_label(46_341, 46_341, []) fails :bad_label
  expect render_on(Label { ..small, width: 46_341, height: 46_341 }, "Jam", 9.0) fails :bad_label
}

test "a label with a side of 0 has no pixels, and its other side can be up to a billion" {
  (width, height) = each((1_000_000_000, 0), (0, 1_000_000_000))
  whole = render_label(width, height, []).image
  line = render_on(Label { ..small, width, height }, "Jam", 9.0)
  for image in [whole, line] {
    expect (image.width, image.height) == (width, height) and image.pixels.is_empty()
  }

  expect render_label(1_000_000_001, 0, []) fails :bad_label
  expect render_on(Label { ..small, width: 1_000_000_001, height: 0 }, "Jam", 9.0) fails :bad_label
}

test "a whole label has the limits of a single line's" {
  expect fit_label(65_536, 32_768, []).is_empty()
  expect fit_label(1_000_000_000, each(0, 2), []).is_empty()
  expect fit_label(1_000_000_000, each(3, 281_475), []) fails :bad_label
  expect fit_label(3, 715_827_883, []) fails :bad_label  // That's one pixel over.
  bad = each(-1, 1_000_000_001)
  expect fit_label(bad, 0, []) fails :bad_label
  expect fit_label(0, bad, []) fails :bad_label
}

test "a label that can't be fitted is refused before any memory is taken for it" {
  tabbed = filling("\t", 30, 30, 9.0)
  expect render_label(65_536, 32_768, [tabbed]) fails :bad_block(0, :no_glyph('\t'))
  expect render_label(-1, 30, []) fails :bad_label
}

test "the refusal of a bad label gives the limits" {
  expect each("{Problem.bad_label}", "{Refusal.bad_label}")
    == "a label's sides must be from 0 to 1,000,000,000 pixels, and its area at most 2,147,483,648"
}
