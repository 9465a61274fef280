# lettering
Draws a line of smooth text at any size, from a tiny ingredient list to a shelf heading, and returns a grayscale image. It comes with its own outline font, Pantry Sans, and doesn't touch files or the network.

Add it to your project with `stet add PATH/TO/THIS/FOLDER labels/lettering`. This example saves two pictures, so if your package.stet has a `limits` block, add `may edit ingredients.pgm, heading.pgm` to it.

```stet
import io
import labels/lettering { Label }

fn main() {
  // A label that's just large enough for its text, which is 9.5 pixels to the em.
  small = lettering.render("Oats (62%), honey, crème fraîche", 9.5)
  io.save("ingredients.pgm", small.to_pgm())

  // A heading that's centered on a label of a fixed size. Whatever runs off it is clipped.
  text = "Jams & Honey"
  left = (800.0 - lettering.measure(text, 120.0).width) / 2.0
  label = Label { width: 800, height: 160, left, baseline: 120.0 }
  io.save("heading.pgm", lettering.render_on(label, text, 120.0).to_pgm())
}
```

| Call | What it does |
|-|-|
| `render(text, size)` | Draws text on a label that just fits it. |
| `render_on(label, text, size)` | Draws text on a label of your size. It can start between pixels, or off the label. |
| `measure(text, size)` | Returns the text's `width`, and the font's `ascent` and `descent`. |
| `has_glyph(char)` | Says whether the font has a character. |
| `image.pixels` | Has `image.height` rows of `image.width` bytes, from the top. 0 is clear and 255 is fully inked. |
| `image.to_pgm()` | Encodes the image as a PGM file, with black ink on white. |

Lengths are in pixels, and capitals are 0.7 of the size. The font has printable ASCII, `àáâãäåçèéêëìíîïñòóôõöùúûü` and their capitals, `ß € £ ¢ ° µ × – ’` and the no-break space (U+00A0). Its designs and format are in font/glyphs.txt.

A call fails with a `Problem` if the font lacks one of the characters, if the size isn't above 0, or if a length is over a billion pixels, which is the limit of its arithmetic. It sets no limit on memory, so `measure` first if a stranger chooses the size or the text. An image takes a byte for each pixel, and so does its PGM file. Drawing takes up to 48 bytes for each visible character, and some kilobytes for each different one. Text over 1,000 pixels can take some tens of megabytes more, whatever the label's shape.

## Demo
    stet build demo/main.stet -o tmp/demo
    tmp/demo Oats                                 # prints it in the terminal
    tmp/demo --size 90 --out label.pgm "Jam €4.75"

## How it works
Curves are flattened into edges on a grid of 1/1024 pixel, within 1/64 pixel of the true outline. Each edge deposits its signed area into a band of 16 scanlines, which are then accumulated side by side, one in each vector lane. The areas are whole numbers, so a letter's edges cancel exactly and can't leave a streak.

Text of up to 1,000 pixels is drawn in 32-bit vector lanes (raster/line.stet). Each different glyph of a line is flattened and cut into scanlines once, and its copies are deposited in a small window of cells that moves along the line. Only the tiles that have ink are accumulated. Larger text goes on a canvas (raster/canvas.stet), which works an edge at a time in 64 bits, on a panel of up to 262,144 pixels each way. Both give the same pixels.

## Speed
bench/print_run.stet draws and reads 60,000 made-up labels, or 8 billion pixels, in about 1.5 s and 1.7 MB on one core of a server that has AVX-512. It takes about a third longer with only AVX2. The package uses one core and keeps nothing between calls. Sharing each label among four cores made that run slower.

## What's proved
The claims about whole calls are in lettering.stet. The others are beside the code in raster/, with their lemmas in raster/proofs/.

**Calls**
- `measure` and `render_on` succeed exactly when their numbers are in range and the font has every character, even those that are off the label. A refusal gives a true reason. `render` draws as `render_on` would on a fitted label, and up to a size of 200,000 it only refuses valid text that's over a billion pixels wide.
- The table of characters finds just those that are in font/glyphs.txt, and gives each its own glyph and width. Reading that file's designs is only tested.
- Each character that comes within a pixel of the label's columns is handed to the drawing, as its own glyph, in order and in its place, and nothing else is. That each one is then drawn, and has its shape, is only tested.
- `render`, `render_on` and `measure` always finish, and neither they nor `has_glyph` and `to_pgm` can panic, apart from the one check that's listed last below. That doesn't cover running out of memory.
- An image from `render_on` has the label's width and height, and every image has one byte for each pixel. Its PGM file ends with all of those, in order, as black on white. The file's header is only tested.

**Accumulating**
- On a canvas, accumulating 16 scanlines side by side gives exactly the pixels that one at a time does, and changes none beside its panel. That the panels meet without a seam is only tested.
- In a window, each pixel gets the ink of its own scanline's running sum, and no pixel outside the window changes. A pixel with no ink may just be left as it was. This is proved for a scanline whose cells add up to zero, as closed outlines' do. That they do, and that a pixel that's left was already clear, is only tested.
- The mask of touched tiles has every tile that holds any area, and a sweep empties them all, so nothing but the carry is left for the next window, and nothing for the next slab.
- The three columns that are carried to the next window continue each scanline's running sums, if its outlines have closed by the last of them. That they have is only tested.
- A running sum becomes the nearest level of ink: 0 for none, and 255 for a whole pixel or more. That the areas in it are right is only tested.

**Limits**
- No point, cut, step count or share that's kept is clamped as it's converted from a float, and no span's width is.
- These proofs hold for any glyph that's within its advance, the font's ascent and descent, and 1.01 em of width. The build refuses any other. A line goes to the canvas if an edge is too shallow for a span, or the room for spans runs out. That this font never needs that is only tested.

## What's only tested
- Whole images exactly match a plain version that accumulates one scanline at a time (raster/plain.stet). That's a `tested claim` on `render_on`, which is tried at the tests' smaller calls. Other tests compare larger ones, and checks/many_labels.stet and checks/every_size.stet do so with the real vector instructions, with and without AVX-512, for both ways of drawing. The plain version shares the canvas's flattening of curves.
- The window's division in 32-bit floats gives what whole numbers would. slow/every_share.stet tries every case.
- Solid strokes are fully inked and holes are clear, in every pixel that's 1/64 pixel or more from the outline, and the rest are close to the share that's covered. Every glyph is compared with a separate model of its true outline, and so are lines, where one window hands over to the next.
- Clipped text is exactly a crop of the same text on a larger label, and a fitted label loses no ink.
- Drawing takes little memory besides the image, on labels of any shape (checks/memory.stet).
- The running sums don't overflow. They wrap, and a window's have room for a pixel that's covered four times over. Tests check that no glyph's outlines cross or overlap, and that no pixel of a random line is covered more than 1.01 times.

## What's checked at run time
- On a canvas, adding a slanted edge's area to a cell panics if it overflows. That would take a thousand edges that run the same way through one pixel.
