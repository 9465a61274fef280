// Checks a block's size and lines against a slow model. That's written from the rules alone, and
// shares only `measure` with the package. It tries every size, and every place to break.
import random
import unicode
import /lettering { Block, FittedBlock, PlacedLine, Rect, fit_label, measure }
import ./made_up

fn paragraphs(text: Str) -> List<Text> {
  var found: List<Text> = text.replace("\r\n", "\n").split('\n').map(part => copy part)
  if found.last() == "" { _ = found.pop() }
  found
}

fn may_break_before(chars: [Char], at: Int) -> Bool {
  if at == chars.size or chars[at] == ' ' { return true }
  at >= 2
    and chars[at - 1] == '-'
    and unicode.is_letter(chars[at - 2])
    and unicode.is_letter(chars[at])
}

fn trimmed(chars: [Char]) -> Text { Text.from_chars(chars).trim_chars(" ") }

// What the model found at one size.
type Outcome = fits(FittedBlock) | too_wide(Text) | too_tall(Int)

fn try_size(block: Block, size: F64) -> Outcome {
  var lines = List<Text>()
  for paragraph in paragraphs(block.text) {
    var rest = paragraph.trim_chars(" ").char_list()
    if rest.is_empty() { lines.push("") }
    while not rest.is_empty() {
      ends = List.filled_by(rest.size, i => i + 1).filter(end => may_break_before(rest, end))
      end = ends.last_where(at => measure(trimmed(rest[..at]), size).width <= F64(block.box.width))
        else return :too_wide(trimmed(rest[..ends[0]]))
      lines.push(trimmed(rest[..end]))
      rest = trimmed(rest[end..]).char_list()
    }
  }

  place(block, size, lines)
}

fn up(pixels: F64) -> Int { pixels.ceil().to_int() else panic("it's small") }

fn place(block: Block, size: F64, texts: [Text]) -> Outcome {
  (box, extent) = (block.box, measure("", size))
  step = up(size * F64(block.spacing) / 100.0)
  height = if texts.is_empty() {
    0
  } else {
    up(extent.ascent) + (texts.size - 1) * step + up(extent.descent)
  }

  if height > box.height { return :too_tall(height) }

  // Left and top put no halves of the spare room first, and right and bottom put both.
  top = box.top + (box.height - height) * Int(block.vertical_align) / 2
  lines = List.filled_by(texts.size, i => {
    spare = F64(box.width) - measure(texts[i], size).width
    left = F64(box.left) + spare * F64(Int(block.align)) / 2.0
    PlacedLine { text: texts[i], left, baseline: top + up(extent.ascent) + i * step }
  })

  :fits(FittedBlock { size, lines })
}

fn model(block: Block) -> Outcome {
  quarters = List.filled_by(up(4.0 * block.largest), count => F64(count) / 4.0)
  for size in [block.largest] + quarters.filter(each => each > block.smallest).reversed() {
    if try_size(block, size) is :fits(fitted) { return :fits(fitted) }
  }

  try_size(block, block.smallest)
}

test "a block gets the model's size and lines, or its refusal" (seed: u64) {
  var rng = random.new(seed)
  block = made_up.any_block(edit rng)
  match model(block) {
    :fits(fitted) => expect fit_label(70, 50, [block]) == [fitted]
    :too_wide(piece) => expect fit_label(70, 50, [block]) fails :bad_block(0, :too_wide(piece))
    :too_tall(height) => expect fit_label(70, 50, [block]) fails :bad_block(0, :too_tall(height))
  }
}

fn without_blanks(text: Str) -> Text { text.replace("\r\n", "").replace("\n", "").replace(" ", "") }

test "no character is lost, moved or left outside its box, or set below the smallest size" (
  seed: u64,
) {
  var rng = random.new(seed)
  block = made_up.any_block(edit rng)
  fitted = fit_label(70, 50, [block]) catch _ { return }
  (box, size, lines) = (block.box, fitted[0].size, fitted[0].lines)
  expect block.smallest <= size <= block.largest
  expect without_blanks(lines.map(line => line.text).join("")) == without_blanks(block.text)
  for line in lines {
    extent = measure(line.text, size)
    expect F64(box.left) <= line.left
      and line.left + extent.width <= F64(box.left + box.width) + 1e-9
    expect F64(box.top) <= F64(line.baseline) - extent.ascent
    expect F64(line.baseline) + extent.descent <= F64(box.top + box.height)
  }
}

test "any text and sizes are either fitted or refused" (text: Text, a: F64, b: F64, side: u16) {
  box = Rect { left: 0, top: 0, width: side, height: side }
  block = Block { text, box, largest: max(a, b), smallest: min(a, b) }
  fitted = fit_label(side, side, [block]) catch _ { return }
  expect block.smallest <= fitted[0].size <= block.largest
}
