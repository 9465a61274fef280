// Why halving finds a block's best size, its lines have all its text, and they're drawn in its box.

part of lettering

proof fn smaller_fits(block: Block, small: F64, large: F64) {
  require block.has_valid_numbers(), 0.0 < small <= large, block.fits_at(large)
  claim block.fits_at(small)

  all = wrap.pieces(block.text, 0)
  (small_room, large_room) = (block.room_at(small), block.room_at(large))
  prove every piece in all { wrap.has_room(small_room, piece.units) } by {
    wrap.less_has_room(small_room, large_room, piece.units, piece.units)
  }

  wrap.smaller_takes_fewer(all, small_room, none, large_room, none)
  smaller_is_shorter(block.lines_at(small), small, block.lines_at(large), large, block.spacing)
}

proof fn smaller_is_shorter(few: Int, small: F64, many: Int, large: F64, spacing: Int) {
  require 0 <= few <= many, 0.0 < small <= large <= 1e9, 114 <= spacing <= 300
  claim height_of(few, small, spacing) <= height_of(many, large, spacing)

  ceiling_keeps_order(92.0 * small / 100.0, 92.0 * large / 100.0)
  ceiling_keeps_order(22.0 * small / 100.0, 22.0 * large / 100.0)
  ceiling_keeps_order(small * F64(spacing) / 100.0, large * F64(spacing) / 100.0)
}

proof fn ceiling_keeps_order(a: F64, b: F64) {
  require 0.0 <= a <= b <= 1e15
  claim 0 <= whole_pixels(a) <= whole_pixels(b)
}

// No quarter pixel lies between `low` and `high`, and none from `high` up is allowed and fits.
proof fn search_is_done(block: Block, best: F64, low: Int, high: Int) {
  spec too_large = quarters(high)

  require block.has_valid_numbers(), not block.fits_at(block.largest), high <= low + 1
  require block.smallest <= best, quarters(low) <= best
  require too_large >= block.largest or (too_large > 0.0 and not block.fits_at(too_large))

  claim every larger: F64 {
    if larger > best and block.allows(larger) { not block.fits_at(larger) }
  } by {
    prove every count in 0..=4_000_000_000 {
      quarters(count) <= quarters(low) or too_large <= quarters(count)
    } by {
      if count <= low { quarters_keep_order(count, low) } else { quarters_keep_order(high, count) }
    }

    if 0.0 < too_large <= larger and block.fits_at(larger) {
      smaller_fits(block, too_large, larger)
    }
  }
}

proof fn quarters_keep_order(a: Int, b: Int) {
  require a <= b
  claim quarters(a) <= quarters(b)
}

proof fn drops_only_blanks(text: Str, from: Int, run: Run) {
  spec bytes = text.bytes

  require run.is_at(text, from)

  claim without_blanks(bytes[..run.next])
    == without_blanks(bytes[..from]) + without_blanks(bytes[run.start..run.end])

  prove bytes[..run.next]
    == bytes[..from] + bytes[from..run.start] + bytes[run.start..run.end] + bytes[run.end..run.next]
}

proof fn stays_same_outside(
  area: Rect,
  part: Rect,
  now: [u8],
  before: [u8],
  first: [u8],
  width: Int,
) {
  require area.left <= part.left, part.left + part.width <= area.left + area.width
  require area.top <= part.top, part.top + part.height <= area.top + area.height
  require is_same_outside(area, before, first, width), is_same_outside(part, now, before, width)
  claim is_same_outside(area, now, first, width)
}
