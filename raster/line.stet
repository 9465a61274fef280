// Draws a line of glyphs that have been given their places on a label.

import /font/font { GlyphId }
import /font/outlines { Spot }
import /font/parts
import ./band { band_height, band_rows }
import ./canvas { Canvas }
import ./flatten { Points, Sizing, max_scale }
import ./grid { Coordinate, Length, Point, nearest, subpixel_bits, subpixels }
import ./spans { Cut, Range, Slab, Spans, max_bands, max_columns, tile_width }
import ./window { Window }

// A glyph, and where the pen is as it begins.
pub data Placed { id: GlyphId, x: Coordinate }

// The glyphs run from left to right. `scale` is the number of grid steps in a font unit.
pub data Line { glyphs: List<Placed>, baseline: Coordinate, scale: F64 }

// Returns each pixel's ink, row by row from the top.
pub fn Line.draw(self, width: Length, height: Length) -> List<u8> {
  if @scale > max_scale { return @draw_large(width, height) }

  var pixels = List.filled(width * height, u8(0))
  if not pixels.is_empty() and not @glyphs.is_empty() { @draw_into(edit pixels, width, height) }
  pixels
}

// What the copies of one glyph share.
data Shared { id: GlyphId, points: Range = Range {}, cut: Cut = Cut {} }

fn Line.draw_into(self, edit pixels: [u8], width: Length, height: Length) {
  var shared = List<Shared>(), slots = [u8(0); 256], highest = 0.0, lowest = 0.0, widest = 0
  shared.reserve(min(@glyphs.size, 48))
  for glyph in @glyphs {
    if slots[glyph.id] != 0 { continue }
    shared.push(Shared { id: glyph.id })
    slots[glyph.id] = u8(shared.size)
    highest = max(highest, parts.by_id[glyph.id].top)
    lowest = min(lowest, parts.by_id[glyph.id].bottom)
    widest = max(widest, Int(font.advances[glyph.id]))
  }

  top_row = (@baseline - nearest(highest * @scale)) >> subpixel_bits
  first_row = max(top_row, 0)
  end_row = min((@baseline - nearest(lowest * @scale)).ceil_div(subpixels), height)
  if first_row >= end_row { return }

  sizing = Sizing { scale: @scale, baseline: i32(@baseline - top_row * subpixels) }
  var points = Points {}
  for edit glyph in shared {
    first = points.count
    for curves in parts.by_id[glyph.id].curves { points.add_curves(curves, sizing) }
    glyph.points = Range { start: first, end: points.count }
  }

  // A glyph can begin anywhere in a pixel, and spills into the columns after its last.
  reach = (nearest(F64(widest) * @scale) >> subpixel_bits) + 5
  all_bands = (end_row - first_row).ceil_div(band_rows)
  tiles_across = max(reach.ceil_div(tile_width), 8)
  bands = min(min(all_bands, max_bands), max_columns / tile_width / tiles_across)
  columns = tiles_across * tile_width

  var window = Window(tiles_across, bands), spans = Spans {}
  for row in first_row..end_row by bands * band_rows {
    rows = min(bands * band_rows, end_row - row)
    slab = Slab {
      top: i32((row - top_row) * subpixels),
      height: i32(rows * subpixels),
      columns: i32(columns),
    }

    spans.clear()
    for edit glyph in shared {
      glyph.cut = spans.add_glyph(parts.by_id[glyph.id], points, glyph.points, sizing, slab)
    }

    edit strip = pixels[row * width..(row + rows) * width]
    var left = @glyphs[0].x >> subpixel_bits
    for glyph in @glyphs {
      column = glyph.x >> subpixel_bits
      own_reach = (nearest(F64(font.advances[glyph.id]) * @scale) >> subpixel_bits) + 5
      if column + own_reach > left + columns {
        for band in 0..rows.ceil_div(band_rows) {
          carried = window.carry_from(band, column - left)
          count = min(band_rows, rows - band * band_rows)
          window.sweep(
            band,
            edit strip[band * band_rows * width..][..count * width],
            width,
            count,
            left,
          )
          window.put_first(band, carried)
        }

        left = column
      }

      window.deposit(spans, shared[slots[glyph.id] - 1].cut, i32(glyph.x - left * subpixels))
    }

    for band in 0..rows.ceil_div(band_rows) {
      count = min(band_rows, rows - band * band_rows)
      window.sweep(
        band,
        edit strip[band * band_rows * width..][..count * width],
        width,
        count,
        left,
      )
    }
  }
}

fn Line.draw_large(self, width: Length, height: Length) -> List<u8> {
  var canvas = Canvas(width, height)
  for glyph in @glyphs {
    origin = Point { x: glyph.x, y: @baseline }
    for segment in font.by_id[glyph.id].segments {
      match segment {
        :line(start, end) => canvas.add_line(@place(start, origin), @place(end, origin))
        :curve(start, control, end) =>
          canvas.add_curve(@place(start, origin), @place(control, origin), @place(end, origin))
      }
    }
  }

  canvas.fill()
}

fn Line.place(self, spot: Spot, origin: Point) -> Point {
  Point { x: origin.x + nearest(spot.x * @scale), y: origin.y - nearest(spot.y * @scale) }
}
