// Works out the areas that spans deposit, sixteen at a time, and adds them to the cells later.
// There's no vector instruction for the adding, and this way it doesn't wait for any division.

import masks
import ./band { band_rows }
import ./grid { subpixel_bits, subpixels }
import ./spans { Extent, Start, Width, max_columns, max_width, row_bits, width_bits }
import ./vectors { keep, lanes }

// Every area is multiplied by this, so that a running sum only has to be shifted to give ink.
pub const full_ink = 255

// A distance from the window's left side, in grid steps.
pub type Inset = i32 where 0 <= it < max_columns * subpixels

const queue_size = 384

// The queue is drained once it has more entries than this, since sixteen of the widest spans need
// nine each.
pub const drain_at = queue_size - 9 * lanes

// An entry has a cell's position, and the areas for it and for those in the next two columns.
pub data Entries<n> { cells: [u32; n] = [0; n], areas: [[i32; n]; 3] = [[0; n]; 3] }

pub type Queue = Entries<queue_size>

type Fraction = i32 where 0 <= it < subpixels
type Rise = i32 where -subpixels <= it <= subpixels

// Sixteen spans. Each begins at `left` in the pixel of its `cell`, and has a signed height.
data Lanes {
  cell: [Start; lanes] = [0; lanes],
  left: [Fraction; lanes] = [0; lanes],
  width: [Width; lanes] = [0; lanes],
  height: [Rise; lanes] = [0; lanes],
}

// Queues `count` spans of a glyph after the `first` entries, and returns the new number of those.
// The rest of the sixteen must have no width.
pub inline fn enqueue(
  edit queue: Queue,
  first: Size,
  starts: [Start],
  extents: [Extent],
  count: Size,
  pen: Inset,
) -> Size {
  require starts.size == lanes, extents.size == lanes, first <= drain_at, count <= lanes

  var spans = Lanes {}
  for k in 0..lanes {
    start = starts[k] + (pen << row_bits)
    spans.cell[k] = ((start >> subpixel_bits) & -band_rows) | (start & (band_rows - 1))
    spans.left[k] = (start >> row_bits) & (subpixels - 1)
    (spans.width[k], spans.height[k]) = (extents[k] & max_width, extents[k] >> width_bits)
  }

  var done = [Rise(0); lanes], wide = spans.past(2), queued = first + count
  if wide == 0 {
    put(edit queue, first, spans.pair(0, done, spans.height))
    return queued
  }

  reached = spans.heights_to(2)
  put(edit queue, first, spans.pair(0, done, reached))
  done = reached

  // Only the spans that go on are queued again.
  for column in 2..=16 by 2 {
    wider = spans.past(i32(column + 2))
    next = if wider == 0 { spans.height } else { spans.heights_to(i32(column + 2)) }
    entries = spans.pair(i32(column), done, next)
    keep(edit queue.cells[queued..queued + lanes], entries.cells, wide)
    for i in 0..3 {
      keep(edit queue.areas[i][queued..queued + lanes], entries.areas[i], wide)
    }

    (queued, done, wide) = (queued + wide.count_ones(), next, wider)
    if wide == 0 { break }
  }

  queued
}

inline fn put(edit queue: Queue, at: Size, entries: Entries<lanes>) {
  queue.cells[at..at + lanes].copy_from(entries.cells)
  for i in 0..3 { queue.areas[i][at..at + lanes].copy_from(entries.areas[i]) }
}

// The lanes whose spans go on past this many pixels.
inline fn Lanes.past(self, columns: i32) -> u16 {
  masks.bitmask_x16(k => @left[k] + @width[k] > columns * subpixels)
}

// How much of each span's height is in its first few pixels, rounded toward zero. An F32 gives the
// same answer as whole numbers would, since the product is under 2^24.
inline fn Lanes.heights_to(self, columns: i32) -> [Rise; lanes] {
  var heights = [Rise(0); lanes]
  for k in 0..lanes {
    width = max(@width[k], 1)
    share = F32(@height[k]) * F32(min(columns * subpixels - @left[k], width)) / F32(width)
    heights[k] = i32(share.to_int_clamped(-subpixels, subpixels))
  }

  heights
}

// The areas for two pixels of each span, given how much of its height comes before and by the end
// of them. Each pixel gains the trapezoid to the right of the span's piece in it, and the next cell
// makes that up to the piece's whole height.
inline fn Lanes.pair(
  self,
  column: i32,
  before: [Rise; lanes],
  after: [Rise; lanes],
) -> Entries<lanes> {
  middle = @heights_to(column + 1)
  var entries = Entries<lanes> {}
  for k in 0..lanes {
    left = if column == 0 { @left[k] } else { 0 }
    right = @left[k] + @width[k] - column * subpixels
    first =
      (middle[k] - before[k]) * (full_ink * (2 * subpixels - left - right.clamp(0, subpixels)))
    third = (after[k] - middle[k]) * (full_ink * (right - subpixels).clamp(0, subpixels))

    // A cell is never negative. If one were, it would wrap to an index that's refused in `drain`.
    entries.cells[k] = u32.wrap(@cell[k] + column * band_rows)
    entries.areas[0][k] = first
    entries.areas[1][k] = (after[k] - before[k]) * (full_ink * 2 * subpixels) - first - third
    entries.areas[2][k] = third
  }

  entries
}

// Adds the first `count` entries to the cells.
pub inline fn drain(queue: Queue, count: Size, edit cells: [i32]) {
  require count <= queue_size

  // The last column is first, so that one check of an index covers all three.
  for i in 0..count {
    for column in reverse 0..3 {
      at = Int(queue.cells[i]) + column * band_rows
      cells[at] = cells[at] +% queue.areas[column][i]
    }
  }
}
