// Finds the largest size at which a block of text fits its box, and places its lines there.

part of lettering

const min_spacing = 114
const max_spacing = 300

// Some whole pixels of a label.
pub data Rect { left: Int, top: Int, width: Int, height: Int }

pub type Align = left | center | right
pub type VerticalAlign = top | middle | bottom

// Text to be set in a box, at a size from `largest` down to `smallest`. `spacing` is the step
// between baselines, as a percentage of the size, from 114 to 300.
pub data Block {
  text: Text,
  box: Rect,
  largest: F64,
  smallest: F64,
  align: Align = :left,
  vertical_align: VerticalAlign = :top,
  spacing: Int = 120,
}

// The size that a block took, and its lines from the top.
pub data FittedBlock { size: F64, lines: List<PlacedLine> }

// `left` and `baseline` are measured from the label's corner.
pub data PlacedLine { text: Text, left: F64, baseline: Int }

// Why a block was refused.
pub type Fault =
  | negative_side
  | off_label
  | overlaps(Size)  // the index of an earlier block, whose box shares a pixel with this one's
  | bad_size
  | bad_spacing
  | smallest_above_largest
  | no_glyph(Char)
  | too_wide(Text)  // the first unbreakable piece that's too wide at the smallest size
  | too_tall(i128)  // the height that it needs at the smallest size, which may not fit in an Int

Fault is Shown {
  fn text(self) -> Text {
    match self {
      :negative_side => "its box has a negative side"
      :off_label => "its box isn't wholly on the label"
      :overlaps(index) => "its box shares a pixel with that of blocks[{index}]"
      :bad_size => "{Problem.bad_size}"
      :bad_spacing => "its spacing must be from {min_spacing} to {max_spacing} percent"
      :smallest_above_largest => "its smallest size is above its largest"
      :no_glyph(char) => "{Problem.no_glyph(char)}"
      :too_wide(piece) => "\"{piece}\" is too wide for its box, even at its smallest size"
      :too_tall(height) => "it needs a height of {height}, even at its smallest size"
    }
  }
}

fn fit_block(block: Block) -> FittedBlock fails Fault {
  for size in [block.largest, block.smallest] {
    check_size(size) catch _ { fail :bad_size }
  }

  if block.smallest > block.largest { fail :smallest_above_largest }
  if not (min_spacing <= block.spacing <= max_spacing) { fail :bad_spacing }

  {
    if block.misfit(block.smallest) is some(fault) { fail fault }
    size = block.best_size()
    FittedBlock { size, lines: block.placed_lines(size) }
  } catch NoGlyph(missing) {
    fail Fault.no_glyph(missing.char)
  }
}

// Says why the text doesn't fit at a size, or returns none if it does.
fn Block.misfit(self, size: F64) -> Fault? fails NoGlyph {
  match wrap.count_lines(@text, Room { width: @box.width, size }) {
    :too_wide(piece) => :too_wide(@text[piece.start..piece.end])
    :lines(count) => {
      height = Leading(size, @spacing).height(count)
      if height > @box.height { :too_tall(height) } else { none }
    }
  }
}

// Text that fits at one size fits at any smaller one, so this halves the range of quarter pixels.
// The smallest size has to fit.
fn Block.best_size(self) -> F64 fails NoGlyph {
  if @misfit(@largest) is none { return @largest }

  var low = truncated(4.0 * @smallest), high = rounded_up(4.0 * @largest), best = @smallest
  while high - low > 1 {
    middle = (low + high) / 2
    size = F64(middle) / 4.0
    if @misfit(size) is none { (low, best) = (middle, size) } else { high = middle }
  }

  best
}

// The text has to fit at this size.
fn Block.placed_lines(self, size: F64) -> List<PlacedLine> fails NoGlyph {
  var runs = List<Run>(), at: Size = 0
  while at < @text.size {
    run = wrap.line_at(@text, at, Room { width: @box.width, size })
    runs.push(run)
    at = run.next
  }

  leading = Leading(size, @spacing)
  spare_rows = @box.height - Int(leading.height(runs.size))
  first_baseline = @box.top + @vertical_align.rows_above(spare_rows) + leading.ascent
  List.filled_by(runs.size, i => {
    spare_width = F64(@box.width) - in_pixels(runs[i].units, size)
    PlacedLine {
      text: @text[runs[i].start..runs[i].end],
      left: F64(@box.left) + @align.indent(spare_width),
      baseline: first_baseline + i * leading.step,
    }
  })
}

fn Align.indent(self, spare: F64) -> F64 {
  match self {
    :left => 0.0
    :center => spare / 2.0
    :right => spare
  }
}

fn VerticalAlign.rows_above(self, spare: Int) -> Int {
  match self {
    :top => 0
    :middle => spare / 2
    :bottom => spare
  }
}

// The rows that a line takes above and below its baseline, and those from one baseline to the next.
type Leading { ascent: Int, descent: Int, step: Int }

fn Leading.new(size: F64, spacing: Int) -> Leading {
  Leading {
    ascent: ascent_rows(size),
    descent: descent_rows(size),
    step: rounded_up(size * F64(spacing) / 100.0),
  }
}

fn Leading.height(self, lines: Size) -> i128 {
  if lines == 0 { 0 } else { i128(lines - 1) * @step + @ascent + @descent }
}

fn ascent_rows(size: F64) -> Int { rounded_up(in_pixels(font.ascent, size)) }
fn descent_rows(size: F64) -> Int { rounded_up(in_pixels(font.descent, size)) }

fn rounded_up(pixels: F64) -> Int { truncated(pixels.ceil()) }
