import random

// Fills a polygon, whose corners are in quarters of a pixel, and returns its first scanlines.
fn filled(edit band: Band, corners: [(Int, Int)], rows: Int) -> List<u8> {
  points = corners.map(((x, y)) => Point { x: x * subpixels / 4, y: y * subpixels / 4 })
  for i, point in points {
    if Edge.between(point, points[(i + 1) % points.size]) is some(edge) { band.deposit([edge], 0) }
  }

  var pixels = List.filled(rows * band.width, u8(0))
  band.accumulate(edit pixels, band.width, rows, 0)
  pixels
}

test "a rectangle inks each pixel by the share that it covers" {
  var band = Band(4)
  pixels = filled(edit band, [(2, 1), (2, 8), (11, 8), (11, 1)], 2)
  expect pixels == [96, 191, 143, 0, 128, 255, 191, 0]
}

test "a shallow edge shares its area among the pixels that it crosses" {
  var band = Band(5)
  expect filled(edit band, [(0, 0), (0, 4), (16, 4)], 1) == [223, 159, 96, 32, 0]
  expect filled(edit band, [(16, 0), (0, 4), (16, 4)], 1) == [32, 96, 159, 223, 0]
}

test "an edge that runs off both sides leaves the middle as it was" {
  var band = Band(2)
  expect filled(edit band, [(-4, 0), (-4, 4), (12, 4)], 1) == [159, 96]
}

test "a shape that's larger than the band covers all of it" {
  var band = Band(3)
  pixels = filled(edit band, [(-99, -99), (-99, 99), (99, 99), (99, -99)], band_rows)
  expect pixels.all(pixel => pixel == 255)
}

test "accumulating empties the band, even the scanlines that weren't wanted" {
  var band = Band(3)
  _ = filled(edit band, [(1, 1), (2, 60), (11, 50)], 1)
  expect band == Band(3)
}

test "each lane keeps to its own scanline, whatever part of a tile the band ends in" {
  width = each(1..=49)
  rows = each(1, 7, 15, 16)
  var band = Band(width), pixels = List.filled(rows * width, u8(0))
  for x in 0..=width {
    for row in 0..band_rows { band.columns[x][row] = i32((row + 1) * full_area / 1020) }
  }

  band.accumulate(edit pixels, band.width, rows, 0)
  for at, pixel in pixels {
    expect F64(pixel).is_near(F64((at / width + 1) * (at % width + 1)) / 4.0, 0.51)
  }

  expect band == Band(width)
}

test "the vector sweep matches the plain one on any cells" (seed: u64) {
  var rng = random.new(seed)
  var band = Band(rng.between(1, 70))
  for edit column in band.columns {
    for edit cell in column { cell = i32(rng.between(-full_area, full_area)) }
  }

  rows = rng.between(0, band_rows)
  left = rng.below(3)
  width = left + band.width + rng.below(3)
  var expected = List.filled(rows * width, u8(0)), columns = copy band.columns
  var pixels = copy expected
  plain_sweep(edit columns, edit expected, width, rows, left, left + band.width)
  band.accumulate(edit pixels, width, rows, left)
  expect pixels == expected and band.columns == columns
}
