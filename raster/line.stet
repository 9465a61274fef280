// Draws a line of glyphs that have been given their places on a label.

import /font/font { GlyphId }
import /font/outlines { Spot }
import ./canvas { Canvas }
import ./grid { Coordinate, Length, Point, nearest }

// A glyph, and where the pen is as it begins.
pub data Placed { id: GlyphId, x: Coordinate }

// The glyphs run from left to right. `scale` is the number of grid steps in a font unit.
pub data Line { glyphs: List<Placed>, baseline: Coordinate, scale: F64 }

// Returns each pixel's ink, row by row from the top.
pub fn Line.draw(self, width: Length, height: Length) -> List<u8> {
  var canvas = Canvas(width, height)
  for glyph in @glyphs {
    origin = Point { x: glyph.x, y: @baseline }
    for segment in font.by_id[glyph.id].segments {
      match segment {
        :line(start, end) => canvas.add_line(@place(start, origin), @place(end, origin))
        :curve(start, control, end) =>
          canvas.add_curve(@place(start, origin), @place(control, origin), @place(end, origin))
      }
    }
  }

  canvas.fill()
}

fn Line.place(self, spot: Spot, origin: Point) -> Point {
  Point { x: origin.x + nearest(spot.x * @scale), y: origin.y - nearest(spot.y * @scale) }
}
