import random
import ../tests/helpers { filling }
import ../tests/made_up

// A block's lines at size 100, with each underlined character as a caret.
fn marked(text: Str, width: Int, ranges: [(Int, Int)]) -> Text {
  underlines = ranges.map(((start, end)) => TextRange { start, end })
  block = Block { ..filling(text, width, 999), underlines }
  lines = fit_block(block).lines
  var rest = block.marks(lines).reversed(), shown = List<Text>()
  for line in lines {
    chars = line.text.char_list().map(char => if rest.pop() == true { '^' } else { char })
    shown.push(Text.from_chars(chars))
  }

  shown.join("|")
}

test marked {
  "oats, milk", 500, [(6, 10)]               => "oats, ^^^^"
  "oats, milk", 500, [(3, 3), (10, 10)]      => "oats, milk"
  "oats, milk", 500, [(8, 9), (0, 6), (1, 2), (0, 3), (0, 6)] => "^^^^^^mi^k"
  "Brazil nuts", 600, [(4, 8)]               => "Braz^^^^uts"
  "Brazil   nuts", 300, [(4, 10)]            => "Braz^^|^uts"
  "sun-dried", 300, [(3, 5)]                 => "sun^|^ried"
  "€é egg egg egg", 200, [(7, 10)]           => "€é|egg|^^^|egg"
  " crème\r\nmilk", 500, [(8, 12)]           => "crème|^^^^"
  " crème\r\nmilk", 500, [(0, 1), (6, 8)]    => "crème|milk"
  "a \n \n\u{a0}b \n", 500, [(2, 6), (7, 9)] => "a||^b"
  "", 500, [(0, 0)]                          => ""
}

test "any block's marks are those of the plain version" (seed: u64) {
  var rng = random.new(seed)
  block = made_up.underlined(edit rng, made_up.any_block(edit rng))
  fitted = fit_block(block) catch _ { return }
  expect block.marks(fitted.lines) == plain.marks(block, fitted.lines).flat_map(marks => marks)
}

test "underlines never change a block's size, lines, places or refusal" (seed: u64) {
  var rng = random.new(seed)
  block = made_up.underlined(edit rng, made_up.any_block(edit rng))
  bare = fit_label(70, 50, [Block { ..block, underlines: [] }]) catch refusal {
    expect fit_label(70, 50, [block]) fails refusal
    return
  }

  expect fit_label(70, 50, [block]) == bare
}
