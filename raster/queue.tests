import random
import ./plain
import ./band { Edge }
import ./grid { Point }

test "any spans deposit just what the plain version does, up to the widest" (seed: u64) {
  var rng = random.new(seed)
  var starts = [Start(0); lanes], deltas = [Delta(0); lanes]
  var expected = List.filled(band_rows, List.filled(24, 0))
  (count, pen) = (rng.between(1, lanes), rng.below(2 * subpixels))
  widest = rng.choice([1, subpixels, 3 * subpixels, max_width]) else panic("there are widths")
  for k in 0..count {
    // Many begin and end on a pixel's border, or are as large as they can be.
    step = if rng.below(2) == 0 { 1 } else { subpixels / 2 }
    left = rng.below(2 * subpixels) / step * step
    width = min(rng.below(2 * widest) / step * step, widest)
    height = min(rng.between(1, 2 * subpixels), subpixels)
    (row, direction) = (rng.below(band_rows), 2 * rng.below(2) - 1)
    starts[k] = i32((left << row_bits) + row)
    deltas[k] = i32(((height * direction) << width_bits) + width)

    top = Point { x: pen + left, y: 0 }
    bottom = Point { x: pen + left + width, y: height }
    edge = if direction > 0 { Edge.between(top, bottom) } else { Edge.between(bottom, top) }
    plain.deposit(edit expected[row], edge else panic("it has a height"), 0)
  }

  var queue = Queue {}, cells = List.filled(24 * band_rows, i32(0))
  marks: ProofOnly<Marks> = proof_only(Marks { touched: 3, end: 24 * band_rows })
  queued = enqueue(edit queue, 0, starts, deltas, count, i32(pen), marks)
  drain(queue, queued, edit cells, marks)
  for at, cell in cells {
    expect cell == i32.wrap(255 * expected[at % band_rows][at / band_rows])
  }
}

test "a share is exact where an F32 is most likely to round it up" {
  // These are just 1 / width under a whole number, and both are nearly as large as they can be.
  for height in 1000..=subpixels {
    for width in max_width - 400..=max_width {
      for whole in height - 40..=height {
        if (whole * width - 1) % height != 0 { continue }
        part = (whole * width - 1) / height
        expect share(i32(height), i32(part), i32(width)) == whole - 1
        expect share(i32(-height), i32(part), i32(width)) == 1 - whole
      }
    }
  }
}
