// Finds which characters of a block's lines are underlined.
//
// This takes memory for the characters that are drawn, but none for dropped ones or for the ranges.

part of lettering

// What may be dropped between lines. No line begins with one of these.
const blanks = ascii_set(" \r\n")

// For each character of the lines in turn, says whether it's underlined.
fn Block.marks(self, lines: [PlacedLine]) -> List<Bool> {
  are_in_ranges(drawn_positions(@text, lines), @underlines)
}

// Where each character of the lines is in the text that they were cut from, counted in characters.
fn drawn_positions(text: Str, lines: [PlacedLine]) -> List<Size> {
  var positions = List<Size>(), at: Size = 0, position: Size = 0
  for line in lines {
    start = text.skip(at, blanks)
    position += start - at  // Each blank is one byte.
    count = line.text.char_count()
    for k in 0..count { positions.push(position + k) }
    position += count
    at = start + line.text.size
  }

  positions
}

// Says of each position whether any range has it.
fn are_in_ranges(positions: [Size], ranges: [TextRange]) -> List<Bool> {
  proved require are_rising(positions)
  claim result.size == positions.size
  claim every i, position in positions { result[i] == is_marked(position, ranges) }
  claim never panics
  claim terminates

  // Each range's end is filed under the first position that isn't before its start.
  var ends = List.filled(positions.size, 0)
  for range in ranges {
    first = positions.partition_point(position => position < range.start)
    if first < ends.size { ends[first] = max(ends[first], range.end) }
  }

  var marks = List<Bool>(), reach = 0
  for i, position in positions {
    reach = max(reach, ends[i])
    marks.push(position < reach)
  }

  marks
}
