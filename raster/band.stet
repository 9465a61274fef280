// A band is a group of scanlines that are drawn together. This one is a Canvas's, for text of any
// size. Most text is drawn by a Window, which gives the same pixels sooner.
//
// Each edge deposits its signed area into the cells that it crosses. A cell then holds how much
// more of its pixel is covered than of the pixel to its left, so a running sum along the scanline
// gives each pixel's coverage.

import ./grid { Coordinate, Length, Point, cut_is_between, subpixel_bits, subpixels, truncated }

pub const band_rows = 16
pub const band_height = band_rows * subpixels

// Areas are doubled, so that a trapezoid's is a whole number.
const area_bits = 2 * subpixel_bits + 1
const full_area = 1 << area_bits

type Row = Int where 0 <= it < band_rows

// A distance down from the top of a band, in grid steps.
type Depth = Int where 0 <= it <= band_height

// Ink is to the right of an edge that runs down (1), and to the left of one that runs up (-1).
type Direction = Int where -1 <= it <= 1

pub type Edge {
  pub readonly top: Point,
  pub readonly bottom: Point,
  pub readonly direction: Direction,
} where top.y < bottom.y

// Returns none for a level line, which has no area to deposit.
pub fn Edge.between(start: Point, end: Point) -> Edge? {
  if start.y < end.y { return Edge { top: start, bottom: end, direction: 1 } }
  if start.y > end.y { return Edge { top: end, bottom: start, direction: -1 } }
  none
}

// The part of an edge that's between two heights. It's cut just as a scanline would cut it.
pub fn Edge.part_between(self, upper: Coordinate, lower: Coordinate) -> Edge? {
  claim never panics

  (from, to) = (max(@top.y, upper), min(@bottom.y, lower))
  if from >= to { return none }

  slope = F64(@bottom.x - @top.x) / F64(@bottom.y - @top.y)
  top = Point { x: @x_at(from, slope), y: from }
  Edge { ..self, top, bottom: Point { x: @x_at(to, slope), y: to } }
}

// A column has a cell for each scanline, so it can be loaded as a vector.
type Column = [i32; band_rows]

const empty_column: Column = [0; band_rows]

// Pixels are written out a square tile at a time.
const tile_width = 16

type Tile = [[u8; band_rows]; tile_width]

pub type Band { width: Length, columns: List<Column> }
  where width > 0 and columns.size == column_count(width)

// A whole number of tiles, with room for what spills out of the last pixel.
fn column_count(width: Length) -> Int { (width / tile_width + 1) * tile_width }

pub fn Band.new(width: Length) -> Band {
  require width > 0

  Band { width, columns: List.filled(column_count(width), empty_column) }
}

// Deposits the part of each edge that's in the band, whose first scanline begins at `band_top`.
pub simd fn Band.deposit(edit self, edges: [Edge], band_top: Coordinate) {
  claim @width == old @width
  claim never panics except [add_area]

  for edge in edges {
    top = max(edge.top.y - band_top, 0)
    bottom = min(edge.bottom.y - band_top, band_height)
    if top >= bottom { continue }

    if edge.top.x == edge.bottom.x {
      @deposit_upright(edge.top.x, top, bottom, edge.direction)
    } else {
      @deposit_slanted(edge, band_top, top, bottom)
    }
  }
}

// An upright edge stays in one column, so it's deposited in all the scanlines at once.
inline fn Band.deposit_upright(
  edit self,
  x: Coordinate,
  top: Depth,
  bottom: Depth,
  direction: Direction,
) {
  column = max(x, 0) >> subpixel_bits
  if column >= @width { return }

  offsets = 2 * (max(x, 0) & (subpixels - 1))
  inside = i32((2 * subpixels - offsets) * direction)
  beyond = i32(offsets * direction)
  var heights = empty_column
  for row in 0..band_rows {
    row_top = i32(row * subpixels)
    heights[row] =
      (i32(bottom) - row_top).clamp(0, subpixels) - (i32(top) - row_top).clamp(0, subpixels)
  }

  // As in `sweep`, these can't wrap, and a guard would slow every lane.
  edit cells = @columns[column..column + 2]
  for row in 0..band_rows { cells[0][row] = cells[0][row] +% heights[row] *% inside }
  for row in 0..band_rows { cells[1][row] = cells[1][row] +% heights[row] *% beyond }
}

inline fn Band.deposit_slanted(
  edit self,
  edge: Edge,
  band_top: Coordinate,
  top: Depth,
  bottom: Depth,
) {
  require top < bottom
  proved require edge.top.y <= band_top + top, band_top + bottom <= edge.bottom.y
  claim @width == old @width
  claim never panics except [add_area]

  slope = F64(edge.bottom.x - edge.top.x) / F64(edge.bottom.y - edge.top.y)
  var y: Int = top, x = edge.x_at(band_top + top, slope)
  for row in top >> subpixel_bits..=(bottom - 1) >> subpixel_bits {
    next_y = min((row + 1) * subpixels, bottom)
    next_x = edge.x_at(band_top + next_y, slope)
    @deposit_span(row, min(x, next_x), max(x, next_x), next_y - y, edge.direction)
    (x, y) = (next_x, next_y)
  }
}

// This measures from the edge's own top, and not from where the band or the image cuts it, so
// clipping never moves an edge.
inline fn Edge.x_at(self, y: Coordinate, slope: F64) -> Coordinate {
  proved require @top.y <= y <= @bottom.y
  proved require identical(slope, F64(@bottom.x - @top.x) / F64(@bottom.y - @top.y))
  claim min(@top.x, @bottom.x) <= result <= max(@top.x, @bottom.x)
  claim never panics

  proof cut_is_between(@bottom.x - @top.x, @bottom.y - @top.y, y - @top.y)
  if y == @top.y { return @top.x }
  if y == @bottom.y { return @bottom.x }
  @top.x + truncated(F64(y - @top.y) * slope)
}

// Deposits the piece of an edge that's in one scanline, where it runs from `left` to `right`.
inline fn Band.deposit_span(
  edit self,
  row: Row,
  left: Coordinate,
  right: Coordinate,
  height: Int,
  direction: Direction,
) {
  require left <= right, 0 < height <= subpixels
  claim @width == old @width
  claim never panics except [add_area]

  // Most pieces are within one pixel.
  first = left >> subpixel_bits
  if 0 <= first < @width and right <= (first + 1) * subpixels {
    @deposit_cell(row, first, left + right - 2 * first * subpixels, height * direction)
    return
  }

  // What's off the left side still covers all the pixels to its right, so its whole height goes in
  // the first column. What's off the right side covers nothing.
  if right <= 0 {
    @deposit_cell(row, 0, 0, height * direction)
    return
  }

  var x = left, done = 0
  if left < 0 {
    (x, done) = (0, height * -left / (right - left))
    @deposit_cell(row, 0, 0, done * direction)
  }

  for column in (x >> subpixel_bits)..@width {
    invariant @width == old @width and 0 <= done <= height
    invariant left <= x <= right and column * subpixels <= x <= (column + 1) * subpixels

    start = column * subpixels
    next_x = min(start + subpixels, right)
    reached = if next_x == right { height } else { height * (next_x - left) / (right - left) }
    @deposit_cell(row, column, (x - start) + (next_x - start), (reached - done) * direction)
    if next_x == right { return }
    (x, done) = (next_x, reached)
  }
}

// Deposits the piece of an edge that's in one pixel. `offsets` is the sum of its two ends'
// distances from the pixel's left side. The pixel gains the trapezoid to the right of the piece,
// and the next cell makes that up to the piece's whole height.
inline fn Band.deposit_cell(edit self, row: Row, column: Int, offsets: Int, signed_height: Int) {
  proved require 0 <= column < @width,
    0 <= offsets <= 2 * subpixels,
    signed_height.abs() <= subpixels
  claim @width == old @width
  claim never panics except [add_area]

  add_area(edit @columns[column][row], i32(signed_height * (2 * subpixels - offsets)))
  add_area(edit @columns[column + 1][row], i32(signed_height * offsets))
}

// This is the only check in the package that isn't proved to pass. It would take a thousand edges
// that run the same way through one pixel.
pub inline fn add_area(edit cell: i32, area: i32) { cell += area }

// Writes the ink of the band's first `rows` scanlines, and empties the band for its next use. The
// rows of `pixels` are `width` long, and the band's first column is `left` in those.
pub fn Band.accumulate(edit self, edit pixels: [u8], width: Length, rows: Int, left: Length) {
  require 0 <= rows <= band_rows, pixels.size == rows * width, left + @width <= width
  claim @width == old @width
  claim never panics

  sweep(edit @columns, edit pixels, width, rows, left, left + @width)
}

// The sum of a scanline's first cells, from left to right.
spec fn running_sum(columns: [Column], row: Row, count: Int) -> i32 {
  if count <= 0 or count > columns.size { return 0 }
  running_sum(columns, row, count - 1) +% columns[count - 1][row]
}

// A scanline's pixels from `left` to `right` have the ink of their running sums, and its others are
// as they were `before`.
spec fn is_inked(
  pixels: [u8],
  before: [u8],
  width: Length,
  columns: [Column],
  row: Row,
  left: Int,
  right: Int,
) -> Bool {
  every x in 0..width {
    if left <= x < right {
      pixels.get(row * width + x) == ink(running_sum(columns, row, x - left + 1))
    } else {
      pixels.get(row * width + x) == before.get(row * width + x)
    }
  }
}

// Accumulates one scanline at a time. This is only here for `sweep`'s claim.
fn plain_sweep(
  edit columns: [Column],
  edit pixels: [u8],
  width: Length,
  rows: Int,
  left: Length,
  right: Length,
) {
  require 0 <= rows <= band_rows, pixels.size == rows * width, left <= right <= width
  require columns.size == column_count(right - left)
  claim every row in 0..rows {
    is_inked(pixels, old pixels, width, old columns, row, left, right)
  }

  claim every column in columns { column == empty_column }

  for row in 0..rows {
    var area: i32 = 0
    for x in left..right {
      invariant area == running_sum(columns, row, x - left)
      invariant is_inked(pixels, old pixels, width, columns, row, left, x)

      area += columns[x - left][row]
      pixels[row * width + x] = ink(area)
    }
  }

  columns.fill(empty_column)
}

// Runs along all the band's scanlines at once, with one in each lane. Each lane adds its own cells
// from left to right, just as it would alone.
simd fn sweep(
  edit columns: [Column],
  edit pixels: [u8],
  width: Length,
  rows: Int,
  left: Length,
  right: Length,
) {
  require 0 <= rows <= band_rows, pixels.size == rows * width, left <= right <= width
  require columns.size == column_count(right - left)
  claim every row in 0..rows {
    is_inked(pixels, old pixels, width, old columns, row, left, right)
  }

  claim every column in columns { column == empty_column }
  claim same as plain_sweep
  claim never panics
  claim terminates

  var areas = empty_column
  for at in 0..columns.size by tile_width {
    invariant every row in 0..rows {
      is_inked(pixels, old pixels, width, old columns, row, left, min(left + at, right))
    }

    inks = accumulated(edit columns[at..at + tile_width], edit areas, proof_only(old columns), at)
    write(transposed(inks), edit pixels, width, rows, left + at, right)
  }
}

// Returns the ink of the tile that begins at `left` in `all` the columns, and empties its cells.
inline fn accumulated(
  edit cells: [Column],
  edit areas: Column,
  all: ProofOnly<[Column]>,
  left: Size,
) -> Tile {
  require cells.size == tile_width
  proved require left + tile_width <= all.size, every x, column in cells { column == all[left + x] }
  proved require every row in 0..band_rows { areas[row] == running_sum(all, row, left) }
  claim every row in 0..band_rows { areas[row] == running_sum(all, row, left + tile_width) }
  claim every x in 0..tile_width, row in 0..band_rows {
    result[x][row] == ink(running_sum(all, row, left + x + 1))
  }

  claim every column in cells { column == empty_column }

  var inks = [[u8(0); band_rows]; tile_width]
  for x in 0..tile_width {
    invariant every row in 0..band_rows { areas[row] == running_sum(all, row, left + x) }

    invariant every i, column in cells {
      column == if i < x { empty_column } else { all[left + i] }
    }

    // An overflow guard would slow every lane. The sums can't wrap, since an i32 has room for a
    // pixel that's covered a thousand times over, and glyphs don't overlap.
    for row in 0..band_rows { areas[row] = areas[row] +% cells[x][row] }
    for row in 0..band_rows { inks[x][row] = ink(areas[row]) }
    for row in 0..band_rows { cells[x][row] = 0 }
  }

  inks
}

// Writes the part of a tile that's in the band, which ends at `right`, given the tile's rows.
inline fn write(tile: Tile, edit pixels: [u8], width: Length, rows: Int, left: Size, right: Size) {
  require 0 <= rows <= band_rows, pixels.size == rows * width, left <= right <= width
  claim every row in 0..rows, x in 0..width {
    pixels[row * width + x]
      == if left <= x < min(left + tile_width, right) {
        tile[row][x - left]
      } else {
        (old pixels)[row * width + x]
      }
  }

  if left + tile_width <= right {
    for row in 0..rows {
      pixels[row * width + left..][..tile_width].copy_from(tile[row])
    }
  } else {
    for row in 0..rows {
      pixels[row * width + left..row * width + right].copy_from(tile[row][..right - left])
    }
  }
}

// Swaps a tile's rows and columns. Each shuffle rotates the 8 bits of an item's position by one.
inline fn transposed(tile: Tile) -> Tile {
  claim every i in 0..16, k in 0..16 { result[i][k] == tile[k][i] }

  shuffled(shuffled(shuffled(shuffled(tile))))
}

// Interleaves the first half of a tile with the second, at one instruction for each vector.
inline fn shuffled(tile: Tile) -> Tile {
  claim every i in 0..16, k in 0..16 { result[i][k] == tile[i / 2 + k % 2 * 8][i % 2 * 8 + k / 2] }

  var out = [[u8(0); 16]; 16]
  for i in 0..16 {
    for k in 0..16 {
      from = i % 2 * 8 + k / 2
      out[i][k] = if k % 2 == 0 { tile[i / 2][from] } else { tile[i / 2 + 8][from] }
    }
  }

  out
}

// Turns the covered area of a pixel into the nearest level of ink. Shapes that overlap can cover
// a pixel more than once, which is no darker.
inline fn ink(area: i32) -> u8 {
  claim if area <= 0 { result == 0 }
  claim if area >= full_area { result == 255 }
  claim if 0 <= area <= full_area { (result * full_area - area * 255).abs() <= full_area / 2 }

  u8((area.clamp(0, full_area) * 255 + full_area / 2) >> area_bits)
}
