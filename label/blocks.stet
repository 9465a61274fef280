// Finds the largest size at which a block of text fits its box, and places its lines there.

part of lettering

const min_spacing = 114
const max_spacing = 300

// Some whole pixels of a label.
pub data Rect { left: Int, top: Int, width: Int, height: Int }

pub type Align = left | center | right
pub type VerticalAlign = top | middle | bottom

// Some characters of a block's text, counted from 0, up to but not including `end`.
pub data TextRange { start: Int, end: Int }

// Text to be set in a box, at a size from `largest` down to `smallest`. `spacing` is the step
// between baselines, as a percentage of the size, from 114 to 300. A character is underlined if any
// of the `underlines` has it.
pub data Block {
  text: Text,
  box: Rect,
  largest: F64,
  smallest: F64,
  align: Align = :left,
  vertical_align: VerticalAlign = :top,
  spacing: Int = 120,
  underlines: List<TextRange> = [],
}

// The size that a block took, and its lines from the top.
pub data FittedBlock { size: F64, lines: List<PlacedLine> }

// `left` and `baseline` are measured from the label's corner.
pub data PlacedLine { text: Text, left: F64, baseline: Int }

// Why a block was refused.
pub type Fault =
  | negative_side
  | off_label
  | overlaps(Size)  // the index of an earlier block, whose box shares a pixel with this one's
  | bad_size
  | bad_spacing
  | smallest_above_largest
  | no_glyph(Char)
  | too_wide(Text)  // the first unbreakable piece that's too wide at the smallest size
  | too_tall(i128)  // the height that it needs at the smallest size, which may not fit in an Int
  | bad_underline(Size)  // the index of a range that runs backward, or isn't within the text

Fault is Shown {
  fn text(self) -> Text {
    match self {
      :negative_side => "its box has a negative side"
      :off_label => "its box isn't wholly on the label"
      :overlaps(index) => "its box shares a pixel with that of blocks[{index}]"
      :bad_size => "{Problem.bad_size}"
      :bad_spacing => "its spacing must be from {min_spacing} to {max_spacing} percent"
      :smallest_above_largest => "its smallest size is above its largest"
      :no_glyph(char) => "{Problem.no_glyph(char)}"
      :too_wide(piece) => "\"{piece}\" is too wide for its box, even at its smallest size"
      :too_tall(height) => "it needs a height of {height}, even at its smallest size"
      :bad_underline(index) => "its underlines[{index}] runs backward, or isn't within its text"
    }
  }
}

fn fit_block(block: Block) -> FittedBlock fails Fault {
  proved require block.box.is_on_a_label()
  claim if succeeds { block.is_fitted_as(result) }
  claim if fails fault { block.has_fault(fault) }
  claim never panics
  claim terminates

  for size in [block.largest, block.smallest] {
    check_size(size) catch _ { fail :bad_size }
  }

  if block.smallest > block.largest { fail :smallest_above_largest }
  if not (min_spacing <= block.spacing <= max_spacing) { fail :bad_spacing }
  if block.find_bad_underline() is some(index) { fail :bad_underline(index) }

  {
    if block.misfit(block.smallest) is some(fault) { fail fault }
    size = block.best_size()
    FittedBlock { size, lines: block.placed_lines(size) }
  } catch NoGlyph(missing) {
    fail Fault.no_glyph(missing.char)
  }
}

fn Block.find_bad_underline(self) -> Size? {
  claim (result is none) == @has_valid_underlines()
  claim if result is some(index) { @has_fault(:bad_underline(index)) }
  claim never panics

  if @underlines.is_empty() { return none }

  count = @text.char_count()
  @underlines.find_where(range => not (0 <= range.start <= range.end <= count))
}

// Says why the text doesn't fit at a size, or returns none if it does.
fn Block.misfit(self, size: F64) -> Fault? fails NoGlyph {
  proved require @has_valid_numbers(), is_size(size)
  claim if succeeds { (result is none) == @fits_at(size) }
  claim if succeeds and result is some(fault) { @has_misfit(fault, size) }
  claim if fails NoGlyph(missing) { wrap.lacks(@text, missing.char) }
  claim never panics
  claim terminates

  match wrap.count_lines(@text, Room { width: @box.width, size }) {
    :too_wide(piece) => :too_wide(@text[piece.start..piece.end])
    :lines(count) => {
      height = Leading(size, @spacing).height(count)
      if height > @box.height { :too_tall(height) } else { none }
    }
  }
}

// Text that fits at one size fits at any smaller one, so this halves the range of quarter pixels.
fn Block.best_size(self) -> F64 fails NoGlyph {
  proved require @has_valid_numbers(), @fits_at(@smallest)
  claim if succeeds { @has_best_size(result) }
  claim if fails NoGlyph(missing) { wrap.lacks(@text, missing.char) }
  claim never panics
  claim terminates

  if @misfit(@largest) is none { return @largest }

  // These count quarters. No size up to `low` is better than `best`, and none from `high` will do.
  var low = 0, high = 4 * max_length, best = @smallest
  while high - low > 1 {
    invariant 0 <= low <= high <= 4 * max_length
    invariant @allows(best) and @fits_at(best) and @smallest <= best and quarters(low) <= best
    invariant quarters(high) >= @largest or (quarters(high) > 0.0 and not @fits_at(quarters(high)))
    decreases high - low

    middle = (low + high) / 2
    size = F64(middle) / 4.0
    prove size == quarters(middle)
    if size <= best {
      low = middle
    } else if size < @largest and @misfit(size) is none {
      (low, best) = (middle, size)
    } else {
      high = middle
    }
  }

  proof search_is_done(self, best, low, high)
  best
}

fn Block.placed_lines(self, size: F64) -> List<PlacedLine> fails NoGlyph {
  proved require @has_valid_numbers(), @fits_at(size)
  claim if succeeds { @is_set_in(result, size) }
  claim if fails NoGlyph(missing) { wrap.lacks(@text, missing.char) }
  claim never panics
  claim terminates

  room = Room { width: @box.width, size }
  var lines = List<PlacedLine>(), at: Size = 0
  while at < @text.size {
    spec rest = wrap.pieces(@text, at)

    invariant lines.size <= at <= @text.size and @text.is_boundary(at)
    invariant wrap.first_too_wide(rest, room) is none
    invariant lines.size + wrap.lines_begun(rest, none, room) == @lines_at(size)
    invariant every line in lines { line.is_within_columns(@box, size) }
    invariant text_of(lines) == without_blanks(@text.bytes[..at])
    invariant ends_at(@text, lines.map(line => line.text), at)
    decreases @text.size - at

    run = wrap.line_at(@text, at, room)
    proof drops_only_blanks(@text, at, run)
    proof line_is_next(@text, lines.map(line => line.text), at, run)
    lines.push(@aligned(@text[run.start..run.end], run.units, size))
    at = run.next
  }

  @stack(edit lines, size)
  lines
}

// Gives a line its left, but not yet its baseline.
fn Block.aligned(self, text: Str, units: Size, size: F64) -> PlacedLine {
  proved require @has_valid_numbers(), is_size(size)
  proved require wrap.has_width(text, units), wrap.has_room(@room_at(size), units)
  claim result.text == text and result.is_within_columns(@box, size)
  claim never panics

  PlacedLine { text, left: @align.left_in(@box, in_pixels(units, size)), baseline: 0 }
}

// Gives the lines their baselines.
fn Block.stack(self, edit lines: [PlacedLine], size: F64) {
  proved require @has_valid_numbers(), is_size(size)
  proved require height_of(lines.size, size, @spacing) <= @box.height
  claim lines.map(line => line.text) == (old lines).map(line => line.text)
  claim every i, line in lines {
    line.text == (old lines)[i].text and identical(line.left, (old lines)[i].left)
  }

  claim @are_stacked(lines, size)
  claim never panics

  leading = Leading(size, @spacing)
  spare = @box.height - Int(leading.height(lines.size))
  first = @box.top + @vertical_align.rows_above(spare) + leading.ascent
  for i, edit line in lines { line.baseline = first + i * leading.step }
}

// Where a line of some width begins in a box.
fn Align.left_in(self, box: Rect, width: F64) -> F64 {
  proved require box.is_on_a_label(), 0.0 <= width <= F64(box.width)
  claim F64(box.left) <= result <= F64(box.left + box.width)
  claim result + width <= F64(box.left + box.width) + 1e-6
  claim never panics

  spare = F64(box.width) - width
  indent = match self {
    :left => 0.0
    :center => spare / 2.0
    :right => spare
  }

  prove F64(box.left) + indent <= F64(box.left) + F64(box.width)
  F64(box.left) + indent
}

fn VerticalAlign.rows_above(self, spare: Int) -> Int {
  match self {
    :top => 0
    :middle => spare / 2
    :bottom => spare
  }
}

// The rows that a line takes above and below its baseline, and those from one baseline to the next.
type Leading { ascent: u32, descent: u32, step: u32 }

fn Leading.new(size: F64, spacing: Int) -> Leading {
  proved require is_size(size), 114 <= spacing <= 300
  claim result.ascent == whole_pixels(92.0 * size / 100.0)
    and result.descent == whole_pixels(22.0 * size / 100.0)
    and result.step == whole_pixels(size * F64(spacing) / 100.0)
  claim never panics

  Leading {
    ascent: rounded_up(in_pixels(font.ascent, size)),
    descent: rounded_up(in_pixels(font.descent, size)),
    step: rounded_up(size * F64(spacing) / 100.0),
  }
}

fn Leading.height(self, lines: Size) -> i128 {
  if lines == 0 { 0 } else { i128(lines - 1) * @step + @ascent + @descent }
}

fn rounded_up(pixels: F64) -> u32 {
  proved require 0.0 <= pixels <= 4e9
  claim result == whole_pixels(pixels)
  claim never panics

  u32(truncated(pixels.ceil()))
}
