# lettering
Draws smooth text at any size, from a tiny ingredient list to a shelf heading, and returns a grayscale image. It draws single lines, or sets a whole label, with text that wraps and shrinks to fit its boxes, and can be underlined. It comes with its own outline font, Pantry Sans, and doesn't touch files or the network.

Add it to your project with `stet add PATH/TO/THIS/FOLDER labels/lettering`. This example saves two pictures, so if your package.stet has a `limits` block, add `may edit ingredients.pgm, heading.pgm` to it.

```stet
import io
import labels/lettering { Label }

fn main() {
  // A label that's just large enough for its text, which is 9.5 pixels to the em.
  small = lettering.render("Oats (62%), honey, crème fraîche", 9.5)
  io.save("ingredients.pgm", small.to_pgm())

  // A heading that's centered on a label of a fixed size. Whatever runs off it is clipped.
  text = "Jams & Honey"
  left = (800.0 - lettering.measure(text, 120.0).width) / 2.0
  label = Label { width: 800, height: 160, left, baseline: 120.0 }
  io.save("heading.pgm", lettering.render_on(label, text, 120.0).to_pgm())
}
```

| Call | What it does |
|-|-|
| `render(text, size)` | Draws text on a label that just fits it. |
| `render_on(label, text, size)` | Draws text on a label of your size. It can start between pixels, or off the label. |
| `measure(text, size)` | Returns the text's `width`, and the font's `ascent` and `descent`. |
| `render_label(width, height, blocks)` | Sets a whole label, and returns its `image` and its `blocks`' sizes and lines. |
| `fit_label(width, height, blocks)` | Returns just those sizes and lines, or the same refusal, without drawing. |
| `has_glyph(char)` | Says whether the font has a character. |
| `image.pixels` | Has `image.height` rows of `image.width` bytes, from the top. 0 is clear and 255 is fully inked. |
| `image.to_pgm()` | Encodes the image as a PGM file, with black ink on white. |

Lengths are in pixels, and capitals are 0.7 of the size. The font has printable ASCII, `àáâãäåçèéêëìíîïñòóôõöùúûüœ` and their capitals, `ß € £ ¢ ° µ × – ‘ ’ “ ”`, the no-break space (U+00A0) and the narrow no-break space (U+202F), which is 0.14 of the size wide. It draws the Greek μ (U+03BC) as µ (U+00B5), and the no-break hyphen (U+2011) as a hyphen. Its designs and format are in font/glyphs.txt.

A call for a single line fails with a `Problem` if the font lacks one of the characters, if the size isn't above 0, or if a length is over a billion pixels, which is the limit of its arithmetic. A label of more than 2,147,483,648 pixels (2^31) is refused as `:bad_label`, before any memory is taken for its image. Huge text can still be measured, or clipped to a smaller label. An image takes a byte for each pixel, and so does its PGM file. Drawing takes up to 48 bytes for each visible character, and some kilobytes for each different one. Text over 1,000 pixels can take some tens of megabytes more, whatever the label's shape.

## Whole labels
```stet
import io
import labels/lettering { Block, Rect }

fn main() {
  name = Block {
    text: "Honey & Almond Granola",
    box: Rect { left: 12, top: 8, width: 440, height: 70 },
    largest: 60.0,
    smallest: 20.0,
    align: :center,
    vertical_align: :middle,
  }

  ingredients = Block {
    text: "Ingredients: OATS (62%), honey, sun-dried apricots, ALMONDS.\nNet 500\u{a0}g",
    box: Rect { left: 12, top: 84, width: 440, height: 100 },
    largest: 40.0,
    smallest: 18.5,
  }

  // If the text doesn't fit, this fails and says why. Nothing is ever cut off.
  label = lettering.render_label(464, 196, [name, ingredients])
  io.save("granola.pgm", label.image.to_pgm())
  for block in label.blocks {
    for line in block.lines {
      Console.print("size {block.size}, baseline {line.baseline}: {line.text}")
    }
  }
}
```

With `may edit granola.pgm`, if you have a `limits` block, that prints:

    size 39.75, baseline 57: Honey & Almond Granola
    size 27.5, baseline 110: Ingredients: OATS (62%), honey,
    size 27.5, baseline 143: sun-dried apricots, ALMONDS.
    size 27.5, baseline 176: Net 500 g

A block's `align` is `:left` (the default), `:center` or `:right`, and its `vertical_align` is `:top` (the default), `:middle` or `:bottom`. Its `spacing` is a whole percentage from 114 to 300, and is 120 by default. Each line has its `text`, and its `left` and `baseline` on the label.

**Lines.** A line feed, or a carriage return and line feed, ends a line, and one at the very end starts no new line. Empty lines take their room, and empty text has none. A line may also break at spaces, or after a hyphen (-) between two letters, and takes all that fits by `measure`. Spaces at its ends are dropped. Neither kind of no-break space is ever broken at or dropped, and a line never breaks after a no-break hyphen. The lines give back each character as you wrote it.

**Placing.** The ascent, the descent and the step between baselines (size × spacing / 100) are each rounded up to whole pixels. The text's height is the ascent, a step for each line after the first, and the descent. `:middle` puts half the spare rows above it, rounded down. Lines are aligned by their widths, without rounding. Where two reach into one pixel, both count toward its ink.

**Size.** A block takes the largest size that fits, out of its `largest`, its `smallest` and every multiple of a quarter pixel between.

**Refusals.** Both calls fail with a `Refusal`. That's `:bad_label` if the label is over a single line's limits, or `:bad_block(index, fault)`, where the index counts from 0. With several faults, you get one of them. It prints as, for example, `blocks[1]: it needs a height of 37, even at its smallest size`.

| `Fault` | What's wrong with the block |
|-|-|
| `:negative_side`, `:off_label` | Its box has a negative side, or isn't wholly on the label. |
| `:overlaps(index)` | Its box shares a pixel with that earlier block's. Touching is fine. |
| `:bad_size`, `:bad_spacing`, `:smallest_above_largest` | Its numbers are out of range. |
| `:no_glyph(char)` | The font lacks a character, such as a tab or a lone carriage return. |
| `:too_wide(piece)` | At its smallest size, this is the first unbreakable piece that's too wide. |
| `:too_tall(height)` | At its smallest size, no piece is too wide, but it needs this height. |
| `:bad_underline(index)` | That one of its `underlines`, counted from 0, starts below 0, ends before it starts or ends past the text's end. |

Besides its image and the lines that it returns, a whole label takes up to 16 MB more than drawing its lines would, or some tens of megabytes if its text is far under a pixel. Text that's refused takes none, apart from a copy of the piece that's too wide.

## Underlines
```stet
import io
import labels/lettering { Block, Rect, TextRange }

fn main() {
  ingredients = Block {
    text: "Ingredients: oats, crème fraîche (milk), Brazil nuts.",
    box: Rect { left: 12, top: 8, width: 440, height: 100 },
    largest: 40.0,
    smallest: 18.5,
    underlines: [
      TextRange { start: 13, end: 17 },  // oats
      TextRange { start: 34, end: 38 },  // milk
      TextRange { start: 41, end: 52 },  // Brazil nuts
    ],
  }

  io.save("granola.pgm", lettering.render_label(464, 116, [ingredients]).image.to_pgm())
}
```

A range counts the characters of the text as you gave it, from 0, and doesn't include its `end`. Stet's searches count bytes, so turn a position `at` from one of those into `text[..at].char_count()`. Ranges may come in any order, touch or repeat characters, and an empty one does nothing.

An underline is a solid bar from 0.08 to 0.15 of the fitted size below the baseline, along each character's whole width. An underscore is clear of it, from 0.04 of the size above the baseline to 0.04 below. Dropped spaces and line breaks get no bar, and a range that wraps goes on under the next line. Underlining never changes a block's size, lines or places.

A block with underlines takes up to 32 bytes more for each character that's drawn, however many ranges it has.

## Demo
    stet build demo/main.stet -o tmp/demo
    tmp/demo Oats                                 # prints it in the terminal
    tmp/demo --size 90 --out label.pgm "Jam €4.75"

## How it works
Curves are flattened into edges on a grid of 1/1024 pixel, within 1/64 pixel of the true outline. Each edge deposits its signed area into a band of 16 scanlines, which are then accumulated side by side, one in each vector lane. The areas are whole numbers, so a letter's edges cancel exactly and can't leave a streak.

Text of up to 1,000 pixels is drawn in 32-bit vector lanes (raster/line.stet). Each different glyph of a line is flattened and cut into scanlines once, and its copies are deposited in a small window of cells that moves along the line. Only the tiles that have ink are accumulated. Larger text goes on a canvas (raster/canvas.stet), which works an edge at a time in 64 bits, on a panel of up to 262,144 pixels each way. Both give the same pixels.

A whole label's code is in label/. A block's size is found by halving, and each of its lines is then drawn as a single line and copied into its box. A scanline that two lines share goes on a canvas, so that their areas are added before they're rounded. The scanlines that have bars are then drawn again on a canvas, with a gap in each underlined descender for its bar to fill, so that nothing is covered twice (raster/underline.stet).

## Speed
bench/print_run.stet draws and reads 60,000 made-up labels, or 8 billion pixels, in about 1.5 s and 1.7 MB on one core of a server that has AVX-512. It takes about a third longer with only AVX2. The package uses one core and keeps nothing between calls. Sharing each label among four cores made that run slower.

5,000 whole labels of 464 by 320 with four blocks take about 0.6 s (checks/whole_labels.stet), even with a largest size of a billion. Underlining a few words on each adds about 0.15 s. Each box is compared with every earlier one, which only shows with tens of thousands of blocks on one label: 160,000 take 45 s.

## What's proved
The claims about whole calls are in lettering.stet and label/whole.stet, whose terms are in label/rules.stet. The others are beside the code in label/ and raster/, with their lemmas in each one's proofs/.

The proofs cover refusals, sizes, which characters are to be drawn and underlined, and the step that turns areas into ink. **That the picture then shows each character and bar, whole, with the right shape and in the right place, is only tested.** So is that it matches the plain version.

**Every call**
- Measuring, fitting and drawing always finish. No call can panic, apart from the one check under "What's checked at run time". Running out of memory on a label that's within the limit isn't covered, and stops your program.
- A label of more than 2^31 pixels is always refused, and no other is refused for its area. That the refusal takes no memory for an image is only tested.
- An image has one byte for each pixel, and has the width and height that you asked for. Its PGM file ends with all of those pixels, in order, as black on white. The file's header is only tested.
- Each of the font's characters gets its own glyph and width, and no other character gets any. Reading the designs from font/glyphs.txt is only tested.

**Single lines**
- `measure` and `render_on` succeed exactly when their numbers are in range and the font has every character, even those that are off the label. A refusal gives a true reason.
- `render` draws as `render_on` would on a label that just fits. It refuses valid text exactly when that label would be over the limits.
- Each character that comes within a pixel of the label's columns is sent to be drawn, in order and with its right position, and nothing else is.

**Whole labels**
- A label is only accepted if its numbers are in range, and its boxes are on it and share no pixel. A refusal gives a true reason, for the block that it names, with the first piece that's too wide or the height that's needed.
- A block takes the largest of its allowed sizes that fits, so it's never below the smallest. A size fits if no unbreakable piece is too wide, and the lines are no taller than the box when each takes all the pieces that it has room for. Where a line may or must break is only tested.
- A block's lines have every character of its text, once and in order, leaving aside spaces, line feeds and carriage returns. The font has all that's in them. It's only tested that the lines you get are broken as described above, with empty lines kept and the right spaces dropped, and that a lone carriage return is always refused.
- Each line's width, ascent and descent are inside its box, to within a millionth of a pixel on the right, and each baseline is a step below the last. Alignment within the box is only tested.
- `render_label` gives the same sizes, lines or refusal as `fit_label`. Drawing a block, with or without underlines, changes nothing outside its own box, and the image is clear outside the boxes.

**Underlines**
- A label is only accepted if every range is within its block's text, and a range that a refusal names really is a bad one.
- A character in a block's lines is chosen for underlining exactly if one of your ranges has it, wherever the lines break. Drawing bars under just those is only tested.
- A block takes the same size with its underlines as without them. That it has the same lines and places is only tested.

**Accumulating**

"How it works" says what's drawn on a canvas and what in a window. These rules are about one of those at a time. That the right areas go into it, and that its pixels join up with the rest of the image, is only tested.
- A scanline's running sum of areas becomes the nearest level of ink: 0 for none, and 255 for a whole pixel or more.
- On a canvas, accumulating 16 scanlines side by side gives exactly the pixels that one at a time does, and changes no others.
- In a window, each pixel gets the ink of its own scanline's running sum, and no pixel outside it changes. The next window carries on from those sums, and no other area is left behind to make a streak. This assumes that each sum is back at zero just past its letters, and that a pixel with no ink was already clear. Both are only tested.

**Limits**
- No point or edge of a letter is moved by clamping it to fit a 32-bit lane. A line that wouldn't fit is drawn on a canvas instead. That this font only needs that above 1,000 pixels is only tested.
- If you change the font, the build refuses a glyph that the proofs don't cover: one that's over 1.01 of the size wide, or reaches outside its own width or the font's ascent and descent.

## What's only tested
- Whole images exactly match a plain version that accumulates one scanline at a time (raster/plain.stet). That's a `tested claim` on `render_on`, which is tried at the tests' smaller calls. Other tests compare larger ones, and checks/many_labels.stet and checks/every_size.stet do so with the real vector instructions, with and without AVX-512, for both ways of drawing. The plain version shares the canvas's flattening of curves.
- So do whole labels, with and without underlines, against a plain version that accumulates all of a block's lines together and knows nothing of boxes, so that it would show any ink that a box cut off. That's a `tested claim` on `render_label`, and checks/whole_labels.stet tries it with the real vector instructions.
- A block's size, lines, places and refusal are those of a slow model, which tries every size and every place to break (tests/layout.tests).
- The window's division in 32-bit floats gives what whole numbers would. slow/every_share.stet tries every case.
- Solid strokes are fully inked and holes are clear, in every pixel that's 1/64 pixel or more from the outline, and the rest are close to the share that's covered. Every glyph is compared with a separate model of its true outline, and so are lines, where one window hands over to the next, and bars, where descenders cross them.
- A bar hides no character. Each keeps at least a third of its ink outside the bar.
- Clipped text is exactly a crop of the same text on a larger label, and a fitted label loses no ink.
- Drawing takes little memory besides the image, on labels of any shape (checks/memory.stet).
- A program that adds the package can be released, whichever calls it uses. slow/releases.sh tries each call, all of them together, and the three examples above. It can also `claim terminates` of code that draws, but a release refuses `must terminate` there, since that doesn't see why two of the package's loops end.
- The running sums don't overflow. They wrap, and a window's have room for a pixel that's covered four times over. Tests check that no glyph's outlines cross or overlap, and that no pixel of a random line is covered more than 1.01 times.

## What's checked at run time
- On a canvas, adding a slanted edge's area to a cell panics if it overflows. That would take a thousand edges that run the same way through one pixel.
