// Small helpers that tests and checks share. Random inputs are in made_up.stet.
import /lettering { Block, Image, Rect }

// A block whose box is a whole label. It has just one size, unless it's given a `smallest`.
pub fn filling(
  text: Str,
  width: Int,
  height: Int,
  size: F64 = 100.0,
  smallest: F64? = none,
) -> Block {
  box = Rect { left: 0, top: 0, width, height }
  Block { text, box, largest: size, smallest: smallest else size }
}

// Copies some columns and rows out of an image whose rows are `width` long.
pub fn crop(pixels: [u8], width: Int, left: Int, top: Int, columns: Int, rows: Int) -> List<u8> {
  require 0 <= left <= left + columns <= width, 0 <= top <= top + rows
  require (top + rows) * width <= pixels.size

  List.filled_by(columns * rows, at => pixels[(top + at / columns) * width + left + at % columns])
}

pub fn total_ink(image: Image) -> Int { image.pixels.sum(ink => Int(ink)) }
