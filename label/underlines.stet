// Finds which characters of a block's lines are underlined.
//
// This takes memory for the characters that are drawn, but none for dropped ones or for the ranges.

part of lettering

// What may be dropped between lines. No line begins with one of these.
const blanks = ascii_set(" \r\n")

// For each character of the lines in turn, says whether it's underlined.
fn Block.marks(self, lines: [PlacedLine]) -> List<Bool> {
  spec positions = drawn_positions(@text, lines)

  proved require are_cut_from(@text, lines)
  claim are_drawn_from(@text, lines, positions) and result.size == positions.size
  claim every i, position in positions { result[i] == is_marked(position, @underlines) }
  claim never panics
  claim terminates

  are_in_ranges(drawn_positions(@text, lines), @underlines)
}

// Where each character of the lines is in the text that they were cut from, counted in characters.
fn drawn_positions(text: Str, lines: [PlacedLine]) -> List<Size> {
  proved require are_cut_from(text, lines)
  claim are_drawn_from(text, lines, result)
  claim never panics
  claim terminates

  spec texts = lines.map(line => line.text)
  var positions = List<Size>(), at: Size = 0, position: Size = 0
  for i, line in lines {
    invariant end_in(text, texts[..i]) == at
    invariant text.is_boundary(at) and position == text[..at].char_list().size and position <= at
    invariant are_drawn_from(text, lines[..i], positions)
    invariant every earlier in positions { earlier < position }

    start = text.skip(at, blanks)
    proof first_lines_are_cut(text, texts, i + 1)
    prove start == after_blanks(text, at)
    proof line_is_at(text, at, start, line.text)
    position += start - at  // Each blank is one byte.
    count = line.text.char_count()
    for k in 0..count { positions.push(position + k) }
    position += count
    at = start + line.text.size
  }

  positions
}

// Says of each position whether any range has it.
fn are_in_ranges(positions: [Size], ranges: [TextRange]) -> List<Bool> {
  proved require are_rising(positions)
  claim result.size == positions.size
  claim every i, position in positions { result[i] == is_marked(position, ranges) }
  claim never panics
  claim terminates

  // Each range's end is filed under the first position that isn't before its start.
  var ends = List.filled(positions.size, 0)
  for done, range in ranges {
    invariant are_filed(ranges[..done], positions, ends)

    first = positions.partition_point(position => position < range.start)
    if first < ends.size { ends[first] = max(ends[first], range.end) }
  }

  var marks = List<Bool>(), reach = 0
  for i, position in positions {
    invariant marks.size == i and every j in 0..i { marks[j] == is_marked(positions[j], ranges) }
    invariant every j in 0..i { ends[j] <= reach }
    invariant reach == 0 or any j in 0..i { ends[j] == reach }

    reach = max(reach, ends[i])
    marks.push(position < reach)
  }

  marks
}

pub proof fn underlines_keep_the_size(block: Block) {
  spec bare = Block { ..block, underlines: [] }

  require block.box.is_on_a_label()

  claim if fit_block(block) returns fitted and fit_block(bare) returns without {
    fitted.size == without.size
  }
}
