// Draws a line of glyphs that have been given their places on a label.

import /font/font { GlyphId }
import /font/outlines { Spot }
import /font/parts
import ./band { band_height, band_rows }
import ./canvas { Canvas }
import ./flatten { Sizing, flatten, max_scale }
import ./grid { Coordinate, Length, Point, nearest, subpixel_bits, subpixels }
import ./spans { Slab, Spans, max_bands, tile_width }
import ./window { Stamp, Window }

// A tile's cells take a kilobyte, and this many fit in the processor's nearest cache.
const cached_tiles = 44

// A window holds several small glyphs, so that it's swept less often.
const fewest_tiles_across = 4

// The stamps run from left to right, and `shapes` has each of their different glyphs once. `scale`
// is the number of grid steps in a font unit.
pub data Line { shapes: List<GlyphId>, stamps: List<Stamp>, baseline: Coordinate, scale: F64 }

// Returns each pixel's ink, row by row from the top.
pub fn Line.draw(self, width: Length, height: Length) -> List<u8> {
  if @scale > max_scale { return @draw_large(width, height) }

  var pixels = List.filled(width * height, u8(0))
  if not pixels.is_empty() and not @stamps.is_empty() { @draw_into(edit pixels, width, height) }
  pixels
}

fn Line.draw_into(self, edit pixels: [u8], width: Length, height: Length) {
  var highest = 0.0, lowest = 0.0
  for id in @shapes {
    glyph = parts.by_id[id]
    (highest, lowest) = (max(highest, glyph.top), min(lowest, glyph.bottom))
  }

  top_row = (@baseline - nearest(highest * @scale)) >> subpixel_bits
  first_row = max(top_row, 0)
  end_row = min((@baseline - nearest(lowest * @scale)).ceil_div(subpixels), height)
  if first_row >= end_row { return }

  sizing = Sizing { scale: @scale, baseline: i32(@baseline - top_row * subpixels) }
  outlines = flatten(@shapes, sizing)
  var widest = 0
  for shape in outlines.shapes { widest = max(widest, shape.columns) }

  all_bands = (end_row - first_row).ceil_div(band_rows)
  tiles_across = max(widest.ceil_div(tile_width), fewest_tiles_across)
  bands = min(min(all_bands, max_bands), max(cached_tiles / tiles_across, 1))

  var window = Window(tiles_across, bands), spans = Spans {}
  spans.starts.reserve_exact(3 * outlines.xs.size / 2 + 1024)
  spans.extents.reserve_exact(3 * outlines.xs.size / 2 + 1024)
  spans.uprights.reserve_exact(outlines.strokes.size * min(bands, 3))
  spans.cuts.reserve_exact(outlines.shapes.size)
  for row in first_row..end_row by bands * band_rows {
    rows = min(bands * band_rows, end_row - row)
    var first_tiles: u64 = 0
    for band in 0..rows.ceil_div(band_rows) { first_tiles |= u64(1) << (band * tiles_across) }
    slab = Slab {
      first_tiles,
      top: i32((row - top_row) * subpixels),
      height: i32(rows * subpixels),
      columns: i32(tiles_across * tile_width),
    }

    spans.cut(outlines, slab)
    edit strip = pixels[row * width..(row + rows) * width]
    var done = 0
    while done < @stamps.size {
      left = @stamps[done].x >> subpixel_bits
      done += window.deposit(@stamps[done..], spans, left)
      step = @stamps.get(done).map(next => Size((next.x >> subpixel_bits) - left))
      window.sweep(edit strip, width, rows, left, step)
    }
  }
}

fn Line.draw_large(self, width: Length, height: Length) -> List<u8> {
  var canvas = Canvas(width, height)
  for stamp in @stamps {
    origin = Point { x: stamp.x, y: @baseline }
    for segment in font.by_id[@shapes[stamp.shape]].segments {
      match segment {
        :line(start, end) => canvas.add_line(@place(start, origin), @place(end, origin))
        :curve(start, control, end) =>
          canvas.add_curve(@place(start, origin), @place(control, origin), @place(end, origin))
      }
    }
  }

  canvas.fill()
}

fn Line.place(self, spot: Spot, origin: Point) -> Point {
  Point { x: origin.x + nearest(spot.x * @scale), y: origin.y - nearest(spot.y * @scale) }
}
