# lettering
Draws a line of smooth text at any size, from a tiny ingredient list to a shelf heading, and returns a grayscale image. It comes with its own outline font, Pantry Sans, and doesn't touch files or the network.

Add it to your project with `stet add PATH/TO/THIS/FOLDER labels/lettering`. This example saves two pictures, so if your package.stet has a `limits` block, add `may edit ingredients.pgm, heading.pgm` to it.

```stet
import io
import labels/lettering { Label }

fn main() {
  // A label that's just large enough for its text, which is 9.5 pixels to the em.
  small = lettering.render("Oats (62%), honey, crème fraîche", 9.5)
  io.save("ingredients.pgm", small.to_pgm())

  // A heading that's centered on a label of a fixed size. Whatever runs off it is clipped.
  text = "Jams & Honey"
  left = (800.0 - lettering.measure(text, 120.0).width) / 2.0
  label = Label { width: 800, height: 160, left, baseline: 120.0 }
  io.save("heading.pgm", lettering.render_on(label, text, 120.0).to_pgm())
}
```

| Call | What it does |
|-|-|
| `render(text, size)` | Draws text on a label that just fits it. |
| `render_on(label, text, size)` | Draws text on a label of your size. It can start between pixels, or off the label. |
| `measure(text, size)` | Returns the text's `width`, and the font's `ascent` and `descent`. |
| `has_glyph(char)` | Says whether the font has a character. |
| `image.pixels` | Has `image.height` rows of `image.width` bytes, from the top. 0 is clear and 255 is fully inked. |
| `image.to_pgm()` | Encodes the image as a PGM file, with black ink on white. |

Lengths are in pixels, and capitals are 0.7 of the size. The font has printable ASCII, `àáâãäåçèéêëìíîïñòóôõöùúûü` and their capitals, and `ß € £ ¢ ° µ × – ’`. Its designs and format are in font/glyphs.txt.

A call fails with a `Problem` if the font lacks one of the characters, if the size isn't above 0, or if a length is over a billion pixels, which is the limit of its arithmetic. It sets no limit on memory, so `measure` first if a stranger chooses the size or the text. An image takes a byte for each pixel, and drawing it takes 16 bytes for each visible character, and some kilobytes for each different one. Text over 1,000 pixels takes 64 bytes for each column too, and tens of kilobytes or more for each visible character.

## Demo
    stet build demo/main.stet -o tmp/demo
    tmp/demo Oats                                 # prints it in the terminal
    tmp/demo --size 90 --out label.pgm "Jam €4.75"

## How it works
Curves are flattened into edges on a grid of 1/1024 pixel, within 1/64 pixel of the true outline. Each edge deposits its signed area into a band of 16 scanlines, which are then accumulated side by side, one in each vector lane. The areas are whole numbers, so a letter's edges cancel exactly and can't leave a streak.

Text of up to 1,000 pixels is drawn in 32-bit vector lanes (raster/line.stet). Each different glyph of a line is flattened and cut into scanlines once, and its copies are deposited in a small window of cells that moves along the line. Only the tiles that have ink are accumulated. Larger text goes on a canvas (raster/canvas.stet), which works an edge at a time in 64 bits. Both give the same pixels.

## Speed
bench/print_run.stet draws and reads 60,000 made-up labels, or 8 billion pixels, in about 1.5 s and 1.7 MB on one core of a server that has AVX-512. It takes about a third longer with only AVX2. The package uses one core and keeps nothing between calls. Sharing each label among four cores made that run slower.

## What's proved
- Text is only drawn if the font has every character in it, even those that are off the label. That the table of characters finds the right glyph is only tested.
- An image from `render_on` has the label's width and height, and every image has one byte for each pixel.
- A pixel's accumulated area becomes the nearest level of ink: 0 for none, and 255 for a whole pixel or more. That the area is right is only tested.

## What's only tested
- Images exactly match a plain version that accumulates one scanline at a time (tests/plain.stet). test/many_labels.stet and test/every_size.stet check that with the real vector instructions, for both ways of drawing.
- Solid strokes are fully inked and holes are clear, in every pixel that's 1/64 pixel or more from the outline, and the rest are close to the share that's covered. Every glyph is compared with a separate model of its true outline.
- Clipped text is exactly a crop of the same text on a larger label, and a fitted label loses no ink.
- Valid text and numbers are drawn, and invalid ones are refused without a crash.

Indexes and arithmetic that aren't proved safe are checked at run time, with two exceptions. The cells' sums wrap, and have room for a pixel that's covered four times over, where the font's outlines never overlap. In vector lanes, floats are converted by clamping. The size is checked once so that every value that's kept is in range, and that it is in range is only tested.
