// Draws a line in 32-bit lanes, which is the fast way.
//
// Each different glyph is flattened once. The line is then drawn a slab of scanlines at a time:
// each glyph is cut into spans, and a window of cells moves along the slab to take their copies.

part of line

// A tile's cells take a kilobyte, and this many fit in the processor's nearest cache.
const cached_tiles = 44

// A window holds several small glyphs, so that it's swept less often.
const fewest_tiles_across = 4

fn Line.draw_in_spans(self, width: Length, height: Length) -> List<u8> fails Misfit {
  claim if succeeds { result.size == width * height }
  claim never panics
  claim terminates

  if @scale > max_scale { fail :too_large }

  var pixels = List.filled(width * height, u8(0))
  if not pixels.is_empty() and not @stamps.is_empty() { @draw_in_slabs(edit pixels, width, height) }
  pixels
}

fn Line.draw_in_slabs(self, edit pixels: [u8], width: Length, height: Length) fails Misfit {
  require @scale <= max_scale, pixels.size == width * height
  claim never panics
  claim terminates

  (top_row, bottom_row) = @inked_rows()
  (first_row, end_row) = (max(top_row, 0), min(bottom_row, height))
  if first_row >= end_row { return }

  outlines =
    flatten(@glyphs, Sizing { scale: @scale, baseline: i32(@baseline - top_row * subpixels) })
  all_bands = (end_row - first_row).ceil_div(band_rows)
  (tiles_across, bands) = window_size(outlines, all_bands)
  var window = Window(tiles_across, bands), spans = Spans(outlines, bands, all_bands)
  for row in first_row..end_row by bands * band_rows {
    invariant window.is_empty() and window.tiles_across == tiles_across

    rows = min(bands * band_rows, end_row - row)
    prove rows.ceil_div(band_rows) * tiles_across <= bands * tiles_across
    slab = Slab(row - top_row, rows, tiles_across)
    spans.cut(outlines, slab)
    @draw_slab(
      edit window,
      spans,
      edit pixels[row * width..(row + rows) * width],
      width,
      rows,
      proof_only(slab),
    )
  }
}

// Moves the window along a slab, and inks its `pixels`.
inline fn Line.draw_slab(
  self,
  edit window: Window,
  spans: Spans,
  edit pixels: [u8],
  width: Length,
  rows: Size,
  slab: ProofOnly<Slab>,
) {
  proved require pixels.size == rows * width, slab.bands() == (rows + band_rows - 1) / band_rows
  proved require spans.cuts.size == @glyphs.size, spans.are_in(slab)
  proved require window.is_empty(),
    window.is_marked(slab.bands()),
    slab.columns == window.tiles_across * tile_width

  // One slab leaves nothing for the next.
  claim window.is_empty()
  claim window.tiles_across == old window.tiles_across
    and window.cells.size == old window.cells.size
  claim never panics

  var done = 0
  while done < @stamps.size {
    invariant done < @stamps.size or window.is_empty()
    decreases @stamps.size - done

    left = @stamps[done].x >> subpixel_bits
    done += window.deposit(@stamps[done..], spans, left, slab)
    step = @stamps.get(done).map(next => Size((next.x >> subpixel_bits) - left))
    window.sweep(edit pixels, width, rows, left, step)
  }
}

// The first scanline that can have ink, and the one after the last. They may be off the label.
fn Line.inked_rows(self) -> (Int, Int) {
  require @scale <= max_scale
  claim 0 <= @baseline - result.0 * subpixels <= 1 << 20 and result.1 - result.0 <= 2048
  claim never panics

  var highest = 0.0, lowest = 0.0
  for id in @glyphs {
    invariant 0.0 <= highest <= F64(font.ascent) and F64(-font.descent) <= lowest <= 0.0

    (highest, lowest) = (max(highest, parts.by_id[id].top), min(lowest, parts.by_id[id].bottom))
  }

  (top, bottom) = (@baseline - nearest(highest * @scale), @baseline - nearest(lowest * @scale))
  (top.floor_div(subpixels), bottom.ceil_div(subpixels))
}

// The window's tiles across and bands down. It has room for the widest glyph.
fn window_size(outlines: Outlines, all_bands: Int) -> (Size, Size) {
  require all_bands > 0
  claim 0 < result.0 <= 64
    and 0 < result.1 <= min(all_bands, max_bands)
    and result.0 * result.1 <= 64
  claim every shape in outlines.shapes { shape.columns <= result.0 * tile_width }

  var across: Size = fewest_tiles_across
  for shape in outlines.shapes { across = max(across, shape.columns.ceil_div(tile_width)) }

  (across, min(all_bands, (cached_tiles / across).clamp(1, max_bands)))
}
