// Sets a whole label, which has any number of blocks.

part of lettering

// A block is named by its index in the list, from 0.
pub type Refusal = bad_label | bad_block(Size, Fault)

Refusal is Shown {
  fn text(self) -> Text {
    match self {
      :bad_label => "{Problem.bad_label}"
      :bad_block(index, fault) => "blocks[{index}]: {fault}"
    }
  }
}

// `blocks` has each block's size and lines, in the order that they were given.
pub data WholeLabel { image: Image, blocks: List<FittedBlock> }

// Draws each block at the largest size that fits its box.
pub fn render_label(width: Int, height: Int, blocks: [Block]) -> WholeLabel fails Refusal {
  // It answers just as `fit_label` does.
  claim if succeeds {
    fit_label(width, height, blocks) returns alone and identical(alone, result.blocks)
  }

  claim if fails refusal {
    fit_label(width, height, blocks) fails same and same == refusal
  }

  claim if succeeds {
    result.image.width == width and result.image.height == height
  }

  claim if succeeds { is_clear_outside(blocks, result.image.pixels, width, height) }
  tested claim if succeeds {
    result.image.pixels == plain.draw_blocks(width, height, blocks, result.blocks)
  }

  claim never panics except [add_area]
  claim terminates

  fitted = fit_label(width, height, blocks)
  var pixels = List.filled(width * height, u8(0))
  for i, block in blocks {
    // Each block only changes its own box.
    invariant pixels.size == width * height and is_clear_outside(blocks, pixels, width, height)

    draw_block(edit pixels, width, block, fitted[i]) catch _ {
      panic("a line that fits its box can be drawn")
    }
  }

  WholeLabel { image: Image { width, height, pixels }, blocks: fitted }
}

// Returns the sizes and lines that `render_label` would, or its refusal, without drawing anything.
pub fn fit_label(width: Int, height: Int, blocks: [Block]) -> List<FittedBlock> fails Refusal {
  claim if succeeds { are_fitted(width, height, blocks, result) }
  claim if fails refusal { is_true_reason(refusal, width, height, blocks) }
  claim never panics
  claim terminates

  (columns, rows) = checked_sides(width, height) else fail :bad_label
  var fitted = List<FittedBlock>()
  for index, block in blocks {
    // The blocks so far would make a label by themselves.
    invariant are_fitted(width, height, blocks[..index], fitted)

    {
      check_box(block.box, columns, rows, blocks[..index])
      fitted.push(fit_block(block))
    } catch fault {
      fail :bad_block(index, fault)
    }
  }

  fitted
}

fn check_box(box: Rect, width: Length, height: Length, earlier: [Block]) fails Fault {
  proved require every block in earlier { block.box.is_on(width, height) }
  claim if succeeds {
    box.is_on(width, height) and every block in earlier { not share_a_pixel(block.box, box) }
  }

  claim if fails fault { box.has_fault(fault, width, height, earlier) }
  claim never panics
  claim terminates

  if box.width < 0 or box.height < 0 { fail :negative_side }
  if not (0 <= box.left <= width - box.width and 0 <= box.top <= height - box.height) {
    fail :off_label
  }

  if earlier.find_where(block => overlap(block.box, box)) is some(index) { fail :overlaps(index) }
}

fn overlap(a: Rect, b: Rect) -> Bool {
  max(a.left, b.left) < min(a.left + a.width, b.left + b.width)
    and max(a.top, b.top) < min(a.top + a.height, b.top + b.height)
}
