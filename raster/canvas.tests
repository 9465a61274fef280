import random
import /tests/exact { covered_share, curve_points }
import /tests/helpers { crop }
import ./plain

// Corners in and around a canvas of 20 by 40 pixels. Many are on a pixel's or a band's border.
fn any_corners(edit rng: random.Rng, count: Int) -> List<Point> {
  List.filled_by(count, _ => {
    step = rng.choice([1, 1, subpixels / 2, subpixels, 8 * subpixels]) else panic("there are steps")
    x = rng.between(-12 * subpixels, 32 * subpixels)
    y = rng.between(-12 * subpixels, 52 * subpixels)
    Point { x: x / step * step, y: y / step * step }
  })
}

fn filled(corners: [Point], width: Length, height: Length) -> List<u8> {
  var canvas = Canvas(width, height)
  for i, corner in corners { canvas.add_line(corner, corners[(i + 1) % corners.size]) }
  canvas.pixels()
}

fn in_pixels(point: Point) -> (F64, F64) {
  (F64(point.x) / F64(subpixels), F64(point.y) / F64(subpixels))
}

fn moved(points: [Point], pixels: Int) -> List<Point> {
  points.map(point => Point { x: point.x + pixels * subpixels, y: point.y + pixels * subpixels })
}

test "each pixel is as dark as the share of it that a triangle covers" (seed: u64) {
  var rng = random.new(seed)
  corners = any_corners(edit rng, 3)
  polygon = corners.map(in_pixels)
  for at, ink in filled(corners, 20, 40) {
    // A clockwise triangle is a hole in nothing. Rounding to a level costs up to half a level, and
    // rounding where the edges cross the pixel's sides costs up to one more.
    share = covered_share(polygon, at % 20, at / 20).clamp(0.0, 1.0)
    expect F64(ink).is_near(255.0 * share, 1.5)
  }
}

test "clipping a polygon gives exactly a crop of the whole picture" (seed: u64) {
  var rng = random.new(seed)
  corners = any_corners(edit rng, 7)
  width = rng.below(21)
  height = rng.below(41)
  whole = filled(moved(corners, 13), 46, 66)
  expect filled(corners, width, height) == crop(whole, 46, 13, 13, width, height)
}

test "filling matches the plain version exactly, even where outlines cross" (seed: u64) {
  var rng = random.new(seed)
  var canvas = Canvas(rng.below(50), rng.below(50))
  corners = any_corners(edit rng, 9)
  for i, corner in corners { canvas.add_line(corner, corners[(i + 1) % corners.size]) }
  expect canvas.pixels() == plain.fill(canvas)
}

test "a canvas that's part of a wider image leaves the rest of it alone" (seed: u64) {
  var rng = random.new(seed)
  var canvas = Canvas(rng.choice([1, 15, 16, 17, 32]) else panic("there are widths"), 40)
  corners = any_corners(edit rng, 5)
  for i, corner in corners { canvas.add_line(corner, corners[(i + 1) % corners.size]) }

  // The image is gray on both sides of the canvas.
  left = rng.below(20)
  width = left + canvas.width + rng.below(20)
  var pixels = List.filled(40 * width, u8(99)), expected = copy pixels
  for at, ink in plain.fill(canvas) {
    place = at / canvas.width * width + left + at % canvas.width
    (pixels[place], expected[place]) = (0, ink)
  }

  canvas.fill(edit pixels, width, left)
  expect pixels == expected
}

test "a line and its reverse cancel exactly" (seed: u64) {
  var rng = random.new(seed)
  expect filled(any_corners(edit rng, 2), 20, 40).all(ink => ink == 0)
}

test "an edge from far outside crosses the canvas in the right place" {
  far = 1 << 44
  corners = [Point { x: -far, y: -far }, Point { x: -far, y: far }, Point { x: far, y: far }]
  expect filled(corners, 3, 3) == [128, 0, 0, 255, 128, 0, 255, 255, 128]
}

test "a canvas with no columns or no rows has no pixels" {
  corners = [Point { x: -9, y: -9 }, Point { x: -9, y: 9 }, Point { x: 9, y: 9 }]
  expect filled(corners, 0, each(0, 5, 1_000_000_000)).is_empty()
  expect filled(corners, 1_000_000_000, 0).is_empty()
}

test "each pixel is as dark as the share of it that a curved shape covers" (seed: u64) {
  var rng = random.new(seed)
  [start, control, end] = any_corners(edit rng, 3) else panic("three were asked for")
  var canvas = Canvas(20, 40)
  canvas.add_curve(start, control, end)
  canvas.add_line(end, start)

  polygon = curve_points(in_pixels(start), in_pixels(control), in_pixels(end), 200)
  pixels = canvas.pixels()
  for at, ink in pixels {
    if at % 7 != Int(seed % 7) { continue }  // The model is slow.

    // Flattening can also lose a sliver that's 1/64 of a pixel wide and a diagonal long.
    share = covered_share(polygon, at % 20, at / 20).clamp(0.0, 1.0)
    expect F64(ink).is_near(255.0 * share, 1.5 + 255.0 * 1.42 / 64.0)
  }
}

test "a curve a billion pixels wide is flattened as closely as a small one" {
  // The curve's lowest point is at (2, 1.5), and near there it's as good as level.
  reach = 500_000_000 * subpixels
  start = Point { x: 2 * subpixels - reach, y: 3 * subpixels / 2 - reach }
  end = Point { x: start.x + 2 * reach, y: start.y }
  var canvas = Canvas(4, 3)
  canvas.add_curve(start, Point { x: start.x + reach, y: start.y + 2 * reach }, end)
  canvas.add_line(end, start)

  pixels = canvas.pixels()
  expect pixels[..4].all(ink => ink == 255) and pixels[8..].all(ink => ink == 0)
  expect pixels[4..8].all(ink => F64(ink).is_near(127.5, 255.0 / 64.0))
}
