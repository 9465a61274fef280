// Why a glyph's mask, moved to its pen, has every tile that the glyph deposits in.

part of window

proof fn marks_grow(touched: u64, more: u64, end: Int) {
  claim every tile in 0..64 {
    has_bit(touched | more, tile) == (has_bit(touched, tile) or has_bit(more, tile))
  }

  claim every cell: Int {
    if Marks { touched, end }.has(cell) { Marks { touched: touched | more, end }.has(cell) }
  }
}

// Says that a glyph fits in the window from `pen`, and that its tiles have been marked.
spec fn is_stamped(slab: Slab, glyph: Cut, pen: Inset, marks: Marks) -> Bool {
  pen / subpixels + glyph.columns <= slab.columns
    and marks.end == slab.bands() * slab.columns * band_rows
    and every tile in 0..64 {
      if has_bit(tiles_at(glyph.tiles, pen), tile) { has_bit(marks.touched, tile) }
    }
}

// Says that some whole vectors of spans exist, and that the real ones only reach marked cells.
spec fn are_allowed(spans: Spans, own: Range, pen: Inset, marks: Marks) -> Bool {
  own.start <= own.end
    and own.start % lanes == 0
    and padded(own.end) <= spans.starts.size
    and (every i in own.end..padded(own.end) { spans.deltas[i] == 0 })
    and every i in own.start..own.end {
      marks.allow(
        pen + left_of(spans.starts[i]),
        pen + right_of(spans.starts[i], spans.deltas[i]),
        spans.deltas[i] == 0,
      )
    }
}

proof fn glyph_is_allowed(spans: Spans, slab: Slab, glyph: Cut, pen: Inset, marks: Marks) {
  require is_stamped(slab, glyph, pen, marks)
  require glyph.has_spans(spans.starts, spans.deltas, slab),
    glyph.has_uprights(spans.uprights, slab)
  claim are_allowed(spans, glyph.spans, pen, marks)
  claim every i in glyph.uprights.start..glyph.uprights.end {
    marks.allow(pen + spans.uprights[i].x, pen + spans.uprights[i].x, false)
  }
}

proof fn upright_is_marked(marks: Marks, x: Int) {
  spec first = x / subpixels * band_rows

  require marks.allow(x, x, false)

  claim 0 <= x < max_columns * subpixels and first + 2 * band_rows <= marks.end
  claim every cell in first..first + 2 * band_rows { marks.has(cell) }
}

// Three cells that add up to zero lead to the same sums as any others that close there.
proof fn carry_goes_on(cells: [i32], before: [i32], step: Size?) {
  require cells.size == before.size
  require if step is some(column) and (column + 3) * band_rows <= before.size {
    every row in 0..band_rows {
      cells[band_rows + row] == before[(column + 1) * band_rows + row]
        and cells[2 * band_rows + row] == before[(column + 2) * band_rows + row]
        and cells[row] == 0 -% cells[band_rows + row] -% cells[2 * band_rows + row]
    }
  }

  claim is_carried(cells, before, step)

  // Each of the three carried columns continues its own running sum.
  if step is some(column) and (column + 3) * band_rows <= before.size {
    prove every row in 0..band_rows {
      if is_closed(before, row, column + 3) {
        running_sum(cells, row, 1) == running_sum(before, row, column + 1)
          and running_sum(cells, row, 2) == running_sum(before, row, column + 2)
          and running_sum(cells, row, 3) == running_sum(before, row, column + 3)
      }
    }
  }
}
