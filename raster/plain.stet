// The plain version of drawing a label, which flattens every glyph where it stands, and then works
// on one scanline at a time. It's kept apart from the real one so that one slip can't change both,
// and only uses a Canvas to flatten curves and to hold the edges. Only claims and tests call it.
import ../font/font
import ../font/outlines { Spot }
import ../lettering { Block, FittedBlock, Label, PlacedLine }
import ./band { Edge }
import ./canvas { Canvas }
import ./grid { Point }

const pixel = 1024
pub const full = 2 * pixel * pixel

pub fn draw(label: Label, text: Str, size: F64) -> List<u8> {
  require text.char_list().all(char => font.glyphs.has(char))

  fill(edges_of(label, text, size))
}

// Accumulates all of a block's lines together, across the whole label. This knows nothing of boxes,
// so it would show any ink that strays from one.
pub fn draw_blocks(width: Int, height: Int, blocks: [Block], fitted: [FittedBlock]) -> List<u8> {
  var pixels = List.filled(width * height, u8(0))
  for index, block in fitted {
    are_marked = marks(blocks[index], block.lines)
    var canvas = Canvas(width, height), behind = List<BehindBars>()
    for i, line in block.lines {
      label = Label { width, height, left: line.left, baseline: F64(line.baseline) }
      behind.push(add_text(edit canvas, label, line.text, block.size, are_marked[i]))
    }

    for at, ink in fill(canvas, behind) { pixels[at] += ink }
  }

  pixels
}

// Says whether each character of each line is underlined. It's the next like it in the block's
// text.
pub fn marks(block: Block, lines: [PlacedLine]) -> List<List<Bool>> {
  chars = block.text.char_list()
  var next = 0
  lines.map(line => line.text.char_list().map(char => {
    at = next + (chars[next..].find(char) else panic("the lines are from the text"))
    next = at + 1
    block.underlines.any(range => range.start <= at < range.end)
  }))
}

pub fn edges_of(label: Label, text: Str, size: F64) -> Canvas {
  var canvas = Canvas(label.width, label.height)
  _ = add_text(edit canvas, label, text, size, List.filled(text.char_count(), false))
  canvas
}

// A line's underlined glyphs, which their bars hide from `top` to `bottom`.
pub data BehindBars { glyphs: Canvas, top: Int, bottom: Int }

// Adds a line's bars and its other glyphs to the canvas, and returns its underlined glyphs.
pub fn add_text(
  edit canvas: Canvas,
  label: Label,
  text: Str,
  size: F64,
  are_marked: [Bool],
) -> BehindBars {
  scale = size * F64(pixel) / 100.0
  (start, y) = (rounded(label.left * F64(pixel)), rounded(label.baseline * F64(pixel)))
  (top, bottom) = (y + rounded(8.0 * scale), y + rounded(15.0 * scale))
  var pen = 0, glyphs = Canvas(label.width, label.height)
  for i, char in text.char_list() {
    x = start + rounded(F64(pen) * scale)
    pen += font.glyphs.get(char)?.advance else panic("the font has it")
    if are_marked[i] {
      end = start + rounded(F64(pen) * scale)
      canvas.add_line(Point { x, y: top }, Point { x, y: bottom })
      canvas.add_line(Point { x: end, y: bottom }, Point { x: end, y: top })
      add_glyph(edit glyphs, char, Point { x, y }, scale)
    } else {
      add_glyph(edit canvas, char, Point { x, y }, scale)
    }
  }

  BehindBars { glyphs, top, bottom }
}

pub fn add_glyph(edit canvas: Canvas, char: Char, origin: Point, scale: F64) {
  glyph = font.glyphs.get(char) else panic("the font has it")
  for segment in glyph.segments {
    match segment {
      :line(a, b) => canvas.add_line(place(a, origin, scale), place(b, origin, scale))
      :curve(a, b, c) =>
        canvas.add_curve(place(a, origin, scale), place(b, origin, scale), place(c, origin, scale))
    }
  }
}

fn place(spot: Spot, origin: Point, scale: F64) -> Point {
  Point { x: origin.x + rounded(spot.x * scale), y: origin.y - rounded(spot.y * scale) }
}

fn rounded(steps: F64) -> Int { (steps + 0.5).floor().to_int() else panic("it's finite") }

pub fn fill(canvas: Canvas, behind: [BehindBars] = []) -> List<u8> {
  areas(canvas, behind).map(area => u8((area.clamp(0, full) * 255 + full / 2) / full))
}

// How much of each pixel is covered, where `full` is all of it, once.
pub fn areas(canvas: Canvas, behind: [BehindBars] = []) -> List<Int> {
  var found = List<Int>()
  for row in 0..canvas.height {
    var cells = List.filled(canvas.width, 0)
    for edge in canvas.bands[row / 16] { deposit(edit cells, edge, row) }
    for line in behind {
      for edge in line.glyphs.bands[row / 16] {
        deposit(edit cells, edge, row, until: line.top)
        deposit(edit cells, edge, row, after: line.bottom)
      }
    }

    var area = 0
    for cell in cells {
      area += cell
      found.push(area)
    }
  }

  found
}

// The left end, right end and height of the piece of an edge that's in one scanline, and between
// two heights.
pub fn span(
  edge: Edge,
  row: Int,
  after: Int = Int.min_value(),
  until: Int = Int.max_value(),
) -> (Int, Int, Int)? {
  top = max(max(edge.top.y, row * pixel), after)
  bottom = min(min(edge.bottom.y, (row + 1) * pixel), until)
  if top >= bottom { return none }

  (upper, lower) = (x_at(edge, top), x_at(edge, bottom))
  (min(upper, lower), max(upper, lower), bottom - top)
}

// This walks across every pixel that the edge crosses in the row, on the canvas or off it.
pub fn deposit(
  edit cells: [Int],
  edge: Edge,
  row: Int,
  after: Int = Int.min_value(),
  until: Int = Int.max_value(),
) {
  (left, right, whole_height) = span(edge, row, after, until) else return
  for column in left.floor_div(pixel)..=right.floor_div(pixel) {
    from = max(left, column * pixel)
    to = min(right, (column + 1) * pixel)
    var height = whole_height
    if left < right {
      height = height * (to - left) / (right - left) - height * (from - left) / (right - left)
    }

    left_area = height * (from + to - 2 * column * pixel)
    add(edit cells, column, edge.direction * (height * 2 * pixel - left_area))
    add(edit cells, column + 1, edge.direction * left_area)
  }
}

fn x_at(edge: Edge, y: Int) -> Int {
  if y == edge.bottom.y { return edge.bottom.x }
  slope = F64(edge.bottom.x - edge.top.x) / F64(edge.bottom.y - edge.top.y)
  edge.top.x + ((F64(y - edge.top.y) * slope).to_int() else panic("the slope is finite"))
}

// A cell to the left of the canvas would have been summed before the first one.
fn add(edit cells: [Int], column: Int, area: Int) {
  if max(column, 0) < cells.size { cells[max(column, 0)] += area }
}
