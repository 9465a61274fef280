import random

test "a sweep matches one scanline at a time, on any tiles and at any place on a label" (
  seed: u64,
) {
  var rng = random.new(seed)
  (width, rows, left) = (rng.between(1, 70), rng.between(1, band_rows), rng.between(-40, 40))
  touched = u64(rng.below(32))

  // Each scanline's coverage wanders in the tiles that are touched, and ends at 0 as an outline's
  // does.
  var cells = List.filled(5 * tile_cells, i32(0)), expected = List.filled(rows * width, u8(0))
  for row in 0..band_rows {
    var area = 0
    for column in 0..touched.bit_width() * tile_width {
      if (touched >> (column / tile_width)) & 1 == 1 {
        is_last = column == touched.bit_width() * tile_width - 1
        next = if is_last or rng.below(2) == 0 { 0 } else { rng.between(-full_area, 2 * full_area) }
        cells[column * band_rows + row] = i32(255 * (next - area))
        area = next
      }

      if row < rows and 0 <= left + column < width {
        level = (area.clamp(0, full_area) * 255 + full_area / 2) / full_area
        expected[row * width + left + column] = u8(level)
      }
    }
  }

  var pixels = List.filled(rows * width, u8(0))
  sweep_band(edit cells, touched, edit pixels, width, rows, left)
  expect pixels == expected and cells.all(cell => cell == 0)
}
