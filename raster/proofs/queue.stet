// Why the queue only adds to cells that exist, in tiles that are marked.

part of queue

spec fn Lanes.is_allowed(self, k: Int, marks: Marks) -> Bool {
  0 <= k < lanes
    and @cell[k] >= 0
    and marks.allow(@x(k), @x(k) + @width[k], @height[k] == 0 and @width[k] == 0)
}

// Where a lane's span begins on the grid.
spec fn Lanes.x(self, k: Int) -> Int {
  require 0 <= k < lanes

  @cell[k] / band_rows * subpixels + @left[k]
}

// Says that a span with no height has no share of one.
spec fn Lanes.bound(self, shares: [SignedHeight; lanes]) -> Bool {
  every k in 0..lanes {
    if @height[k] == 0 { shares[k] == 0 }
  }
}

proof fn unpacks(packed: Start, delta: Delta, pen: Inset, spans: Lanes, k: Int) {
  spec start = packed + pen * 16

  require 0 <= k < lanes, pen + left_of(packed) >= 0
  require spans.cell[k] == ((start >> subpixel_bits) & -band_rows) | (start & (band_rows - 1))
  require spans.left[k] == (start >> row_bits) & (subpixels - 1)

  claim spans.cell[k] >= 0 and spans.x(k) == pen + left_of(packed)
  claim (delta == 0) == (delta & max_width == 0 and delta >> width_bits == 0)
}

proof fn share_is_in_range(height: SignedHeight, part: i32, whole: i32) {
  spec exact = F32(height) * F32(part) / F32(whole)

  require 0 <= part <= whole, 1 <= whole <= max_width

  claim exact.abs() < 1025.0
  claim if height == 0 { exact.abs() < 1.0 }
}

proof fn entry_is_allowed(
  spans: Lanes,
  k: Int,
  column: Int,
  first: Int,
  second: Int,
  third: Int,
  marks: Marks,
) {
  require spans.is_allowed(k, marks),
    0 <= column,
    spans.left[k] + spans.width[k] >= column * subpixels
  require third == 0 or spans.left[k] + spans.width[k] > (column + 1) * subpixels
  require spans.height[k] != 0 or (first == 0 and second == 0 and third == 0)
  claim marks.allow_entry(spans.cell[k] + column * band_rows, first, second, third)
  claim marks.end <= max_columns * band_rows

  x = spans.x(k)
  own = x / subpixels + column
  prove spans.height[k] == 0
    or (has_bit(marks.touched, own / 16) and has_bit(marks.touched, (own + 1) / 16))
}
