// Checks that the queue's division in F32 gives what whole numbers would, in all 275 billion cases.
// That takes a few minutes. Run it after changing `share`, or the limits on a span's size.
//
//     stet build slow/every_share.stet -o tmp/every_share && tmp/every_share
import parallel
import /raster/grid { subpixels }
import /raster/queue { SignedHeight, share }
import /raster/spans { Width, max_width }

simd fn count_wrong(height: SignedHeight, width: Width) -> i32 {
  require width > 0

  var wrong: i32 = 0
  for part in i32(0)..width + 1 {
    // What's left over has the height's sign, and is less than the width.
    rest = height * part - share(height, part, width) * width
    size = if height < 0 { -rest } else { rest }
    wrong +%= if (size < 0) | (size >= width) { 1 } else { 0 }
  }

  wrong
}

fn main() -> u8 {
  heights = List.filled_by(2 * subpixels + 1, i => i32(i - subpixels))
  counts = parallel.map(heights, height => {
    var wrong = 0
    for width in 1..=max_width { wrong += count_wrong(height, i32(width)) }
    wrong
  })

  Console.print("{counts.sum()} shares were wrong")
  if counts.sum() == 0 { 0 } else { 1 }
}
