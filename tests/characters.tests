// Checks which characters are accepted, and how the less usual ones are drawn and broken.
import random
import /font/font
import /lettering { fit_label, has_glyph, measure, render, render_label }
import ./helpers { crop, filling }

fn lines_of(text: Str, width: Int, height: Int) -> List<Text> {
  fit_label(width, height, [filling(text, width, height)])[0].lines.map(line => line.text)
}

// What a user is promised, written out apart from the font.
fn promised() -> List<Char> {
  ascii = List.filled_by(95, i => Char(u8(32 + i)))
  letters = "àáâãäåçèéêëìíîïñòóôõöùúûüœ" + "ÀÁÂÃÄÅÇÈÉÊËÌÍÎÏÑÒÓÔÕÖÙÚÛÜŒ" + "ß\u{b5}\u{3bc}"
  signs = "€£¢°×–‘’“”\u{a0}\u{202f}\u{2011}"
  ascii + (letters + signs).char_list()
}

test "the font has every promised character, and no others but the parts of accented letters" {
  expect promised().filter(char => not has_glyph(char)).is_empty()
  expect font.characters.filter(char => not promised().has(char)) == "ı´ˆ¨˜˚¸".char_list()
}

test "any promised characters are accepted, and a block gives them back as written" (seed: u64) {
  var rng = random.new(seed)
  text = "({Text.from_chars(rng.sample(promised(), 12))})"
  expect render(text, 4.0) succeeds
  expect lines_of(text, 2000, 120) == [text]
}

test "only spaces are blank, and only characters that should look alike do" {
  var alike = Map<List<u8>, Text>(), blank = ""
  for char in font.characters {
    pixels = render("{char}", 20.0).pixels
    if pixels.all(ink => ink == 0) { blank.push_char(char) }
    alike.get_or_insert(pixels, "").push_char(char)
  }

  expect blank == " \u{a0}\u{202f}"
  expect alike.values().filter(chars => chars.char_count() > 1)
    == [" \u{a0}", "-\u{2011}", "\u{b5}\u{3bc}"]
}

test "œ and curly quotes are drawn, in a single line and in a block" {
  text = "ŒUFS, œufs, “light”, ‘n’"
  line = render(text, 100.0)
  block = render_label(2000, 120, [filling(text, 2000, 120)]).image
  expect crop(block.pixels, 2000, 0, 0, line.width, line.height) == line.pixels
  expect line.pixels.has(255)
  expect render("smør", 100.0) fails :no_glyph('\u{f8}')
}

test "a line breaks after a hyphen next to œ, Œ or μ, but not a quote or a no-break character" {
  expect lines_of("demi-œuf", 300, 400) == ["demi-", "œuf"]
  letter = each("œ", "Œ", "\u{3bc}")
  expect lines_of("W-{letter}-W", 140, 400) == ["W-", "{letter}-", "W"]

  other = each("‘", "“", "”", "\u{2011}", "\u{202f}")
  whole = each("W-{other}W", "W{other}-W")
  expect lines_of(whole, 200, 400) fails :bad_block(0, :too_wide(whole))
}

test "a no-break hyphen is drawn as a hyphen, and a line never breaks after it" {
  text = "sun\u{2011}dried"
  expect lines_of(text, 300, 400) fails :bad_block(0, :too_wide(text))
  expect render(text, 100.0).pixels == render("sun-dried", 100.0).pixels
  expect measure(text, 100.0).width == 414.0
}

test "a narrow no-break space is 0.14 of the size wide, and is never broken at or dropped" {
  expect measure("500\u{202f}g", 100.0).width == 236.0
  expect lines_of("Net 500\u{202f}g", 400, 400) == ["Net", "500\u{202f}g"]
  expect lines_of(" \u{202f}a\u{202f} ", 400, 400) == ["\u{202f}a\u{202f}"]
}

test "a Greek μ is drawn as a micro sign, and stays as it was written" {
  (greek, micro) = ("5 \u{3bc}g", "5 \u{b5}g")
  expect measure(greek, 100.0) == measure(micro, 100.0)
  expect render(greek, 100.0).pixels == render(micro, 100.0).pixels
  expect lines_of(greek, 400, 120) == [greek]
}
