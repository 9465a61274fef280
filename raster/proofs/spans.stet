// Why a glyph's spans are inside its columns, and its mask has every tile that they can touch.

part of spans

// Says that the spans before `first` were left alone.
spec fn are_kept(
  starts: [Start],
  deltas: [Delta],
  old_starts: [Start],
  old_deltas: [Delta],
  first: Int,
) -> Bool {
  starts.size == old_starts.size
    and deltas.size == old_deltas.size
    and 0 <= first <= starts.size
    and starts.size == deltas.size
    and (every i in 0..first { starts[i] == old_starts[i] })
    and (every i in 0..first { deltas[i] == old_deltas[i] })
}

spec fn are_held(
  starts: [Start],
  deltas: [Delta],
  first: Int,
  end: Int,
  slab: Slab,
  columns: Int,
) -> Bool {
  0 <= first <= end <= starts.size
    and starts.size == deltas.size
    and every i in first..end { slab.holds_span(starts[i], deltas[i], columns) }
}

spec fn are_covered(uprights: [Upright], first: Int, tiles: u64, slab: Slab, columns: Int) -> Bool {
  0 <= first <= uprights.size and every i in first..uprights.size {
    slab.holds(uprights[i].x, uprights[i].x, columns)
      and covers(tiles, uprights[i].x, uprights[i].x)
  }
}

// Says that a mask covers a span, if that has any size and is in a window.
spec fn is_marked(tiles: u64, start: Start, delta: Delta) -> Bool {
  if delta != 0 and 0 <= left_of(start) and right_of(start, delta) < (max_columns - 2) * subpixels {
    covers(tiles, left_of(start), right_of(start, delta))
  } else {
    true
  }
}

spec fn is_between(x: Int, a: Int, b: Int) -> Bool { min(a, b) <= x <= max(a, b) }

// Says that what's left to cut of an edge is part of the edge, and is in the slab.
spec fn Slab.has_rest(self, top_y: Int, bottom_y: Int, stop: Int, rest: Int) -> Bool {
  rest <= stop <= @height and top_y <= @top + stop - rest and @top + stop <= bottom_y
}

// The piece of an edge that's in one scanline isn't too wide for a span, if the edge is steep
// enough.
proof fn cuts_are_close(run: i32, rise: i32, fall: i32, next_fall: i32) {
  spec slope = F64(run) / F64(rise)

  require run.abs() <= 1 << 20,
    1 <= rise <= 1 << 24,
    0 <= fall <= next_fall <= min(rise, fall + subpixels)

  claim if run.abs() <= 15 * rise {
    (F64(fall) * slope).to_int() is some(x)
      and (F64(next_fall) * slope).to_int() is some(next_x)
      and (x - next_x).abs() <= max_width
      and (next_fall < rise or (x - run).abs() <= max_width)
  }

  cut_is_between(run, rise, fall)
  cut_is_between(run, rise, next_fall)
  if run.abs() <= 15 * rise {
    prove slope.abs() <= 15.1
    prove (F64(fall) * slope - F64(next_fall) * slope).abs() <= 16_000.0
    prove (F64(rise) * slope - F64(run)).abs() <= 0.001
    stay_close(F64(fall) * slope, F64(next_fall) * slope)
    if next_fall == rise {
      prove (F64(fall) * slope - F64(Int(run))).abs() <= 16_100.0
      prove F64(Int(run)).to_int() == Int(run)
      stay_close(F64(fall) * slope, F64(Int(run)))
    }
  }
}

proof fn stay_close(a: F64, b: F64) {
  require a.abs() <= F64(1 << 21), b.abs() <= F64(1 << 21), (a - b).abs() <= 16_100.0
  claim a.to_int() is some(x) and b.to_int() is some(y) and (x - y).abs() <= max_width
}

proof fn band_holds(slab: Slab, band: Int, left: Int, right: Int, columns: Int) {
  spec along = band * slab.columns * subpixels

  require 0 <= band < slab.bands(), is_inside(left, columns), is_inside(right, columns)

  claim slab.holds(left + along, right + along, columns)
}

// Packing a span loses nothing about where it is.
proof fn span_is_held(
  slab: Slab,
  x: i32,
  next_x: i32,
  depth: i32,
  height: i32,
  direction: Direction,
  columns: Columns,
) {
  spec start = slab.start(min(x, next_x), depth)
  spec packed = delta(proof_only(true), x, next_x, height, direction)

  require is_inside(x, columns), is_inside(next_x, columns), (x - next_x).abs() <= max_width
  require 0 <= depth < slab.height, 0 <= height <= subpixels

  claim slab.holds_span(start, packed, columns)

  // It's held by the band that its top is in.
  band = depth / band_height
  band_holds(slab, band, min(x, next_x), max(x, next_x), columns)
}

proof fn union_covers(a: u64, b: u64) {
  claim every left: Int, right: Int {
    if covers(a, left, right) or covers(b, left, right) { covers(a | b, left, right) }
  }
}

// A narrow glyph can only touch the first tile or two of each band.
proof fn first_tiles_cover(slab: Slab, columns: Columns, tiles: u64) {
  require columns <= min(2 * tile_width, slab.columns)
  require tiles == slab.first_tiles | if columns > tile_width { slab.first_tiles <<% 1 } else { 0 }
  claim every left: Int, right: Int {
    if slab.holds(left, right, columns) { covers(tiles, left, right) }
  }

  prove every tile in 0..64 {
    if has_bit(slab.first_tiles, tile) { has_bit(tiles, tile) }
  }
}
