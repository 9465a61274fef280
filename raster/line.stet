// Draws a line of glyphs that have been given their places on a label.
//
// There are two ways, which give the same pixels. line_in_windows.stet has the fast one, and
// line_on_canvas.stet has the one for text that's too large for that.

part line_in_windows
part line_on_canvas
part underline

import masks
import ../font/font { GlyphId }
import ../font/parts { Curves, curve_lanes, max_advance }
import ./band { add_area, band_rows }
import ./canvas { Canvas }
import ./flatten { Outlines, Sizing, flatten, max_scale }
import ./grid { Length, Origin, Point, Scale, nearest, subpixel_bits, subpixels }
import ./spans { Misfit, Slab, Spans, max_bands, tile_width }
import ./sweep { tile_cells }
import ./window { Stamp, Window, are_in_order }

// The stamps run from left to right, and `glyphs` has each of their different glyphs once.
pub type Line {
  pub readonly glyphs: List<GlyphId>,
  pub readonly stamps: List<Stamp>,
  pub readonly baseline: Origin,
  pub readonly scale: Scale,
}
  claim @glyphs.size <= 256 and are_in_order(@stamps)
  claim every stamp in @stamps { stamp.shape < @glyphs.size }

// Each stamp's `shape` is given as its glyph's id. No glyph may begin before the last one's
// advance.
pub simd fn Line.new(take stamps: List<Stamp>, baseline: Origin, scale: Scale) -> Line {
  proved require are_in_order(stamps), every stamp in stamps { stamp.shape < font.by_id.size }

  // Every stamp keeps its glyph and its place.
  claim result.stamps.size == stamps.size and result.baseline == baseline and result.scale == scale
  claim every i, stamp in result.stamps {
    result.glyphs[stamp.shape] == stamps[i].shape and stamp.x == stamps[i].x
  }

  claim never panics
  claim terminates

  var is_used = [u8(0); 256]
  for i, stamp in stamps {
    invariant every j in 0..i { is_used[stamps[j].shape] != 0 }
    invariant every id in font.by_id.size..256 { is_used[id] == 0 }

    is_used[stamp.shape] = 1
  }

  // In the font's own order, the branches for each glyph are easier for the processor to predict.
  var glyphs = List<GlyphId>(), positions = [u8(0); 256]
  glyphs.reserve(min(stamps.size, 64))
  for first in 0..256 by 64 {
    invariant glyphs.size <= first and are_listed(is_used, first, glyphs, positions)

    spec var next = 0
    var rest = masks.bitmask_x64(k => is_used[first + k] != 0)
    while rest != 0 {
      invariant 0 <= next <= 64 and glyphs.size <= first + next
      invariant every k in 0..64 { has_bit(rest, k) == (k >= next and is_used[first + k] != 0) }
      invariant are_listed(is_used, first + next, glyphs, positions)

      spec next = masks.first_set_bit(rest) + 1
      id = first + masks.first_set_bit(rest)
      positions[id] = u8(glyphs.size)
      glyphs.push(u8(id))
      rest = masks.clear_first_set_bit(rest)
    }
  }

  prove are_listed(is_used, 256, glyphs, positions)
  for edit stamp in stamps { stamp.shape = positions[stamp.shape] }
  Line { glyphs, stamps, baseline, scale }
}

// Each id before `end` that's used is in `glyphs`, where `positions` says that it is.
spec fn are_listed(is_used: [u8; 256], end: Int, glyphs: [GlyphId], positions: [u8; 256]) -> Bool {
  every id in 0..256 {
    if id < end and is_used[id] != 0 { positions[id] < glyphs.size and glyphs[positions[id]] == id }
  }
}

// Returns each pixel's ink, row by row from the top.
pub fn Line.draw(self, width: Length, height: Length) -> List<u8> {
  claim result.size == width * height
  claim never panics except [add_area]
  claim terminates

  // A canvas is slower, but it gives the same pixels, and has room for any line.
  @draw_in_spans(width, height) catch _ { @draw_on_canvas(width, height) }
}
