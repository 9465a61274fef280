// Sets a whole label, which has any number of blocks.

part of lettering

// A block is named by its index in the list, from 0.
pub type Refusal = bad_label | bad_block(Size, Fault)

Refusal is Shown {
  fn text(self) -> Text {
    match self {
      :bad_label => "{Problem.bad_label}"
      :bad_block(index, fault) => "blocks[{index}]: {fault}"
    }
  }
}

// `blocks` has each block's size and lines, in the order that they were given.
pub data WholeLabel { image: Image, blocks: List<FittedBlock> }

// Draws each block at the largest size that fits its box.
pub fn render_label(width: Int, height: Int, blocks: [Block]) -> WholeLabel fails Refusal {
  fitted = fit_label(width, height, blocks)
  var pixels = List.filled(width * height, u8(0))
  for i, block in blocks {
    draw_block(edit pixels, width, block.box, fitted[i]) catch _ {
      panic("a line that fits its box can be drawn")
    }
  }

  WholeLabel { image: Image { width, height, pixels }, blocks: fitted }
}

// Returns the sizes and lines that `render_label` would, or its refusal, without drawing anything.
pub fn fit_label(width: Int, height: Int, blocks: [Block]) -> List<FittedBlock> fails Refusal {
  columns = Length.of(width) else fail :bad_label
  rows = Length.of(height) else fail :bad_label
  if columns * rows > max_pixels { fail :bad_label }

  var fitted = List<FittedBlock>()
  for index, block in blocks {
    {
      check_box(block.box, columns, rows, blocks[..index])
      fitted.push(fit_block(block))
    } catch fault {
      fail :bad_block(index, fault)
    }
  }

  fitted
}

// The earlier blocks' boxes have to be on the label.
fn check_box(box: Rect, width: Length, height: Length, earlier: [Block]) fails Fault {
  if box.width < 0 or box.height < 0 { fail :negative_side }
  if not (0 <= box.left <= width - box.width and 0 <= box.top <= height - box.height) {
    fail :off_label
  }

  if earlier.find_where(block => overlap(block.box, box)) is some(index) { fail :overlaps(index) }
}

fn overlap(a: Rect, b: Rect) -> Bool {
  max(a.left, b.left) < min(a.left + a.width, b.left + b.width)
    and max(a.top, b.top) < min(a.top + a.height, b.top + b.height)
}
