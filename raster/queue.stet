// Works out the areas that spans deposit, sixteen at a time, and adds them to the cells later.
// There's no vector instruction for the adding, and this way it doesn't wait for any division.

part proofs/queue

import masks
import ./band { band_rows }
import ./grid { subpixel_bits, subpixels }
import ./spans {
  Delta, Start, Width, left_of, right_of, max_columns, max_width, row_bits, width_bits,
}
import ./vectors { keep, lanes, set_lane }

// Every area is multiplied by this, so that a running sum only has to be shifted to give ink.
pub const full_ink = 255

// A distance from the window's left side, in grid steps.
pub type Inset = i32 where 0 <= it < max_columns * subpixels

const queue_size = 384

// The queue is drained once it has more entries than this, since sixteen of the widest spans need
// nine each.
pub const drain_at = queue_size - 9 * lanes

// An entry has a cell's position, and the areas for it and for those in the next two columns.
pub data Entries<n> { cells: [u32; n] = [0; n], areas: [[i32; n]; 3] = [[0; n]; 3] }

pub type Queue = Entries<queue_size>

type Fraction = i32 where 0 <= it < subpixels
pub type SignedHeight = i32 where -subpixels <= it <= subpixels

// Sixteen spans. Each begins at `left` in the pixel of its `cell`, and has a signed height.
data Lanes {
  cell: [Start; lanes] = [0; lanes],
  left: [Fraction; lanes] = [0; lanes],
  width: [Width; lanes] = [0; lanes],
  height: [SignedHeight; lanes] = [0; lanes],
}

// What a window knows about its cells: only those before `end`, in the `touched` tiles, can be
// used.
pub spec data Marks { touched: u64, end: Int }

pub spec fn Marks.has(self, cell: Int) -> Bool {
  0 <= cell < @end and has_bit(@touched, cell / 256)
}

// Says that no cell has an area that a sweep would miss.
pub spec fn Marks.cover(self, cells: [i32]) -> Bool {
  @end <= cells.size and every at, cell in cells { cell == 0 or @has(at) }
}

// Says that the columns from `left` to `right` on the grid are among the cells, with two to spare.
// Unless the stretch is empty, they're marked too, and so is the next.
pub spec fn Marks.allow(self, left: Int, right: Int, is_empty: Bool) -> Bool {
  opaque
  0 <= left <= right
    and (right / subpixels + 3) * band_rows <= @end <= max_columns * band_rows
    and (is_empty
      or every column in left / subpixels..right / subpixels + 2 { has_bit(@touched, column / 16) })
}

// Says that an entry's cells exist, and that those that it changes are marked.
pub spec fn Marks.allow_entry(self, cell: Int, first: Int, second: Int, third: Int) -> Bool {
  0 <= cell
    and cell + 2 * band_rows < @end
    and (first == 0 or @has(cell))
    and (second == 0 or @has(cell + band_rows))
    and (third == 0 or @has(cell + 2 * band_rows))
}

pub spec fn Entries.is_allowed(self, i: Int, marks: Marks) -> Bool {
  0 <= i < n and marks.allow_entry(@cells[i], @areas[0][i], @areas[1][i], @areas[2][i])
}

pub spec fn Entries.are_allowed(self, count: Int, marks: Marks) -> Bool {
  0 <= count <= n and every i in 0..count { @is_allowed(i, marks) }
}

// Queues `count` spans of a glyph after the `first` entries, and returns the new number of those.
// The rest of the sixteen must have no width.
pub inline fn enqueue(
  edit queue: Queue,
  first: Size,
  starts: [Start],
  deltas: [Delta],
  count: Size,
  pen: Inset,
  marks: ProofOnly<Marks>,
) -> Size {
  require starts.size == lanes, deltas.size == lanes, first <= drain_at, count <= lanes
  proved require queue.are_allowed(first, marks), every k in count..lanes { deltas[k] == 0 }
  proved require every k in 0..count {
    marks.allow(pen + left_of(starts[k]), pen + right_of(starts[k], deltas[k]), deltas[k] == 0)
  }

  claim queue.are_allowed(result, marks)
  claim never panics

  var spans = Lanes {}
  for k in 0..lanes {
    invariant every j in 0..k {
      if j < count { spans.is_allowed(j, marks) } else { spans.width[j] == 0 }
    }

    start = starts[k] + (pen << row_bits)
    spans.cell[k] = ((start >> subpixel_bits) & -band_rows) | (start & (band_rows - 1))
    spans.left[k] = (start >> row_bits) & (subpixels - 1)
    (spans.width[k], spans.height[k]) = (deltas[k] & max_width, deltas[k] >> width_bits)
    proof if k < count { unpacks(starts[k], deltas[k], pen, spans, k) }
  }

  var done = [SignedHeight(0); lanes], wide = spans.past(2), queued = first + count
  if wide == 0 {
    put(edit queue, first, spans.pair(0, done, spans.height, marks), proof_only(count), marks)
    return queued
  }

  reached = spans.heights_to(2)
  put(edit queue, first, spans.pair(0, done, reached, marks), proof_only(count), marks)
  done = reached

  // Only the spans that go on are queued again.
  for column in 2..=16 by 2 {
    invariant queued <= first + 8 * column and queue.are_allowed(queued, marks)
    invariant every k in 0..lanes {
      has_bit(wide, k) == (spans.left[k] + spans.width[k] > column * subpixels)
    }

    invariant spans.bound(done)

    wider = spans.past(i32(column + 2))
    next = if wider == 0 { spans.height } else { spans.heights_to(i32(column + 2)) }
    put_some(edit queue, queued, spans.pair(i32(column), done, next, marks), wide, marks)
    (queued, done, wide) = (queued + wide.count_ones(), next, wider)
    if wide == 0 { break }
  }

  queued
}

// Stores all the entries, of which only the first `count` matter.
inline fn put(
  edit queue: Queue,
  at: Size,
  entries: Entries<lanes>,
  count: ProofOnly<Size>,
  marks: ProofOnly<Marks>,
) {
  proved require at + lanes <= queue_size,
    queue.are_allowed(at, marks),
    entries.are_allowed(count, marks)
  claim queue.are_allowed(at + count, marks)
  claim never panics

  queue.cells[at..at + lanes].copy_from(entries.cells)
  for i in 0..3 { queue.areas[i][at..at + lanes].copy_from(entries.areas[i]) }
}

// Stores the entries whose bits are set.
inline fn put_some(
  edit queue: Queue,
  at: Size,
  entries: Entries<lanes>,
  mask: u16,
  marks: ProofOnly<Marks>,
) {
  proved require at + lanes <= queue_size, queue.are_allowed(at, marks)
  proved require every k in 0..lanes {
    if has_bit(mask, k) { entries.is_allowed(k, marks) }
  }

  claim queue.are_allowed(at + mask.count_ones(), marks)
  claim never panics

  keep(edit queue.cells[at..at + lanes], entries.cells, mask)
  for i in 0..3 {
    keep(edit queue.areas[i][at..at + lanes], entries.areas[i], mask)
  }

  prove every i in at..at + mask.count_ones() {
    queue.cells[i] == entries.cells[set_lane(mask, i - at)] and every column in 0..3 {
      queue.areas[column][i] == entries.areas[column][set_lane(mask, i - at)]
    }
  }
}

// The lanes whose spans go on past this many pixels.
inline fn Lanes.past(self, columns: i32) -> u16 {
  masks.bitmask_x16(k => @left[k] + @width[k] > columns * subpixels)
}

// How much of each span's height is in its first few pixels.
inline fn Lanes.heights_to(self, columns: i32) -> [SignedHeight; lanes] {
  require 1 <= columns <= 18
  claim @bound(result)

  var heights = [SignedHeight(0); lanes]
  for k in 0..lanes {
    width = max(@width[k], 1)
    heights[k] = share(@height[k], min(columns * subpixels - @left[k], width), width)
  }

  heights
}

// The share of a span's height that's in `part` of its width, rounded toward zero. An F32 gives the
// same answer as whole numbers would, since the product is under 2^24. The prover can't see that,
// so slow/every_share.stet tries every case.
pub inline fn share(height: SignedHeight, part: i32, width: Width) -> SignedHeight {
  require 0 <= part <= width, width > 0
  claim if height == 0 { result == 0 }

  // There's nothing to clamp.
  claim (F32(height) * F32(part) / F32(width)).to_int() == Int(result)

  exact = F32(height) * F32(part) / F32(width)

  proof share_is_in_range(height, part, width)
  i32(exact.to_int_clamped(-subpixels, subpixels))
}

// The areas for two pixels of each span, given how much of its height comes before and by the end
// of them. Each pixel gains the trapezoid to the right of the span's piece in it, and the next cell
// makes that up to the piece's whole height.
inline fn Lanes.pair(
  self,
  column: i32,
  before: [SignedHeight; lanes],
  after: [SignedHeight; lanes],
  marks: ProofOnly<Marks>,
) -> Entries<lanes> {
  proved require 0 <= column <= 16, @bound(before), @bound(after)
  claim every k in 0..lanes {
    if @is_allowed(k, marks) and @left[k] + @width[k] >= column * subpixels {
      result.is_allowed(k, marks)
    }
  }

  middle = @heights_to(column + 1)
  var entries = Entries<lanes> {}
  for k in 0..lanes {
    left = if column == 0 { @left[k] } else { 0 }
    right = @left[k] + @width[k] - column * subpixels
    first =
      (middle[k] - before[k]) * (full_ink * (2 * subpixels - left - right.clamp(0, subpixels)))
    third = (after[k] - middle[k]) * (full_ink * (right - subpixels).clamp(0, subpixels))

    // Only a lane that's dropped can have a negative cell.
    entries.cells[k] = u32.wrap(@cell[k] + column * band_rows)
    entries.areas[0][k] = first
    entries.areas[1][k] = (after[k] - before[k]) * (full_ink * 2 * subpixels) - first - third
    entries.areas[2][k] = third
    proof if @is_allowed(k, marks) and right >= 0 {
      entry_is_allowed(self, k, column, first, entries.areas[1][k], third, marks)
    }
  }

  entries
}

// Adds the first `count` entries to the cells.
pub inline fn drain(queue: Queue, count: Size, edit cells: [i32], marks: ProofOnly<Marks>) {
  require count <= queue_size
  proved require queue.are_allowed(count, marks), marks.cover(cells)
  claim marks.cover(cells)
  claim never panics

  // The last column is first, so that one check of an index covers all three.
  for i in 0..count {
    for column in reverse 0..3 {
      at = Int(queue.cells[i]) + column * band_rows
      cells[at] = cells[at] +% queue.areas[column][i]
    }
  }
}
