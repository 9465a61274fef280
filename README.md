# lettering
Draws smooth text at any size, from a tiny ingredient list to a shelf heading, and returns a grayscale image. It draws single lines, or sets a whole label, with text that wraps and shrinks to fit its boxes, and can be underlined. It comes with its own outline font, Pantry Sans, and doesn't touch files or the network.

Add it to your project with `stet add PATH/TO/THIS/FOLDER labels/lettering`. This example saves two pictures, so if your package.stet has a `limits` block, add `may edit ingredients.pgm, heading.pgm` to it.

```stet
import io
import labels/lettering { Label }

fn main() {
  // A label that's just large enough for its text, which is 9.5 pixels to the em.
  small = lettering.render("Oats (62%), honey, crème fraîche", 9.5)
  io.save("ingredients.pgm", small.to_pgm())

  // A heading that's centered on a label of a fixed size. Whatever runs off it is clipped.
  text = "Jams & Honey"
  left = (800.0 - lettering.measure(text, 120.0).width) / 2.0
  label = Label { width: 800, height: 160, left, baseline: 120.0 }
  io.save("heading.pgm", lettering.render_on(label, text, 120.0).to_pgm())
}
```

| Call | What it does |
|-|-|
| `render(text, size)` | Draws text on a label that just fits it. |
| `render_on(label, text, size)` | Draws text on a label of your size. It can start between pixels, or off the label. |
| `measure(text, size)` | Returns the text's `width`, and the font's `ascent` and `descent`. |
| `render_label(width, height, blocks)` | Sets a whole label, and returns its `image` and its `blocks`' sizes and lines. |
| `fit_label(width, height, blocks)` | Returns just those sizes and lines, or the same refusal, without drawing. |
| `has_glyph(char)` | Says whether the font has a character. |
| `image.pixels` | Has `image.height` rows of `image.width` bytes, from the top. 0 is clear and 255 is fully inked. |
| `image.to_pgm()` | Encodes the image as a PGM file, with black ink on white. |

Lengths are in pixels, and capitals are 0.7 of the size. The font has printable ASCII, `àáâãäåçèéêëìíîïñòóôõöùúûü` and their capitals, `ß € £ ¢ ° µ × – ’` and the no-break space (U+00A0). Its designs and format are in font/glyphs.txt.

A call for a single line fails with a `Problem` if the font lacks one of the characters, if the size isn't above 0, or if a length is over a billion pixels, which is the limit of its arithmetic. It sets no limit on memory, so `measure` first if a stranger chooses the size or the text. An image takes a byte for each pixel, and so does its PGM file. Drawing takes up to 48 bytes for each visible character, and some kilobytes for each different one. Text over 1,000 pixels can take some tens of megabytes more, whatever the label's shape.

## Whole labels
```stet
import io
import labels/lettering { Block, Rect }

fn main() {
  name = Block {
    text: "Honey & Almond Granola",
    box: Rect { left: 12, top: 8, width: 440, height: 70 },
    largest: 60.0,
    smallest: 20.0,
    align: :center,
    vertical_align: :middle,
  }

  ingredients = Block {
    text: "Ingredients: OATS (62%), honey, sun-dried apricots, ALMONDS.\nNet 500\u{a0}g",
    box: Rect { left: 12, top: 84, width: 440, height: 100 },
    largest: 40.0,
    smallest: 18.5,
  }

  // If the text doesn't fit, this fails and says why. Nothing is ever cut off.
  label = lettering.render_label(464, 196, [name, ingredients])
  io.save("granola.pgm", label.image.to_pgm())
  for block in label.blocks {
    for line in block.lines {
      Console.print("size {block.size}, baseline {line.baseline}: {line.text}")
    }
  }
}
```

With `may edit granola.pgm`, if you have a `limits` block, that prints:

    size 39.75, baseline 57: Honey & Almond Granola
    size 27.5, baseline 110: Ingredients: OATS (62%), honey,
    size 27.5, baseline 143: sun-dried apricots, ALMONDS.
    size 27.5, baseline 176: Net 500 g

A block's `align` is `:left` (the default), `:center` or `:right`, and its `vertical_align` is `:top` (the default), `:middle` or `:bottom`. Its `spacing` is a whole percentage from 114 to 300, and is 120 by default. Each line has its `text`, and its `left` and `baseline` on the label.

**Lines.** A line feed, or a carriage return and line feed, ends a line, and one at the very end starts no new line. Empty lines take their room, and empty text has none. A line may also break at spaces, or after a hyphen (-) between two letters, and takes all that fits by `measure`. Spaces at its ends are dropped. A no-break space is never broken at or dropped.

**Placing.** The ascent, the descent and the step between baselines (size × spacing / 100) are each rounded up to whole pixels. The text's height is the ascent, a step for each line after the first, and the descent. `:middle` puts half the spare rows above it, rounded down. Lines are aligned by their widths, without rounding. Where two reach into one pixel, both count toward its ink.

**Size.** A block takes the largest size that fits, out of its `largest`, its `smallest` and every multiple of a quarter pixel between.

**Refusals.** Both calls fail with a `Refusal`. That's `:bad_label` if the label is over a single line's limits, or `:bad_block(index, fault)`, where the index counts from 0. With several faults, you get one of them. It prints as, for example, `blocks[1]: it needs a height of 37, even at its smallest size`.

| `Fault` | What's wrong with the block |
|-|-|
| `:negative_side`, `:off_label` | Its box has a negative side, or isn't wholly on the label. |
| `:overlaps(index)` | Its box shares a pixel with that earlier block's. Touching is fine. |
| `:bad_size`, `:bad_spacing`, `:smallest_above_largest` | Its numbers are out of range. |
| `:no_glyph(char)` | The font lacks a character, such as a tab or a lone carriage return. |
| `:too_wide(piece)` | At its smallest size, this is the first unbreakable piece that's too wide. |
| `:too_tall(height)` | At its smallest size, no piece is too wide, but it needs this height. |
| `:bad_underline(index)` | That one of its `underlines`, counted from 0, starts below 0, ends before it starts or ends past the text's end. |

Besides its image and the lines that it returns, a whole label takes up to 16 MB more than drawing its lines would, or some tens of megabytes if its text is far under a pixel. Text that's refused takes none, apart from a copy of the piece that's too wide.

## Underlines
```stet
import io
import labels/lettering { Block, Rect, TextRange }

fn main() {
  ingredients = Block {
    text: "Ingredients: oats, crème fraîche (milk), Brazil nuts.",
    box: Rect { left: 12, top: 8, width: 440, height: 100 },
    largest: 40.0,
    smallest: 18.5,
    underlines: [
      TextRange { start: 13, end: 17 },  // oats
      TextRange { start: 34, end: 38 },  // milk
      TextRange { start: 41, end: 52 },  // Brazil nuts
    ],
  }

  io.save("granola.pgm", lettering.render_label(464, 116, [ingredients]).image.to_pgm())
}
```

A range counts the characters of the text as you gave it, from 0, and doesn't include its `end`. Stet's searches count bytes, so turn a position `at` from one of those into `text[..at].char_count()`. Ranges may come in any order, touch or repeat characters, and an empty one does nothing.

An underline is a solid bar from 0.08 to 0.15 of the fitted size below the baseline, along each character's whole width. Dropped spaces and line breaks get none, and a range that wraps goes on under the next line. Underlining never changes a block's size, lines or places.

A block with underlines takes up to 32 bytes more for each character that's drawn, however many ranges it has.

## Demo
    stet build demo/main.stet -o tmp/demo
    tmp/demo Oats                                 # prints it in the terminal
    tmp/demo --size 90 --out label.pgm "Jam €4.75"

## How it works
Curves are flattened into edges on a grid of 1/1024 pixel, within 1/64 pixel of the true outline. Each edge deposits its signed area into a band of 16 scanlines, which are then accumulated side by side, one in each vector lane. The areas are whole numbers, so a letter's edges cancel exactly and can't leave a streak.

Text of up to 1,000 pixels is drawn in 32-bit vector lanes (raster/line.stet). Each different glyph of a line is flattened and cut into scanlines once, and its copies are deposited in a small window of cells that moves along the line. Only the tiles that have ink are accumulated. Larger text goes on a canvas (raster/canvas.stet), which works an edge at a time in 64 bits, on a panel of up to 262,144 pixels each way. Both give the same pixels.

A whole label's code is in label/. A block's size is found by halving, and each of its lines is then drawn as a single line and copied into its box. A scanline that two lines share goes on a canvas, so that their areas are added before they're rounded. The scanlines that have bars are then drawn again on a canvas, with a gap in each underlined descender for its bar to fill, so that nothing is covered twice (raster/underline.stet).

## Speed
bench/print_run.stet draws and reads 60,000 made-up labels, or 8 billion pixels, in about 1.5 s and 1.7 MB on one core of a server that has AVX-512. It takes about a third longer with only AVX2. The package uses one core and keeps nothing between calls. Sharing each label among four cores made that run slower.

5,000 whole labels of 464 by 320 with four blocks take about 0.6 s (checks/whole_labels.stet), even with a largest size of a billion. Underlining a few words on each adds about 0.15 s. Each box is compared with every earlier one, which only shows with tens of thousands of blocks on one label: 160,000 take 45 s.

## What's proved
The claims about whole calls are in lettering.stet and label/whole.stet, whose terms are in label/rules.stet. The others are beside the code in label/ and raster/, with their lemmas in each one's proofs/.

**Single lines**
- `measure` and `render_on` succeed exactly when their numbers are in range and the font has every character, even those that are off the label. A refusal gives a true reason. `render` draws as `render_on` would on a fitted label, and up to a size of 200,000 it only refuses valid text that's over a billion pixels wide.
- The table of characters finds just those that are in font/glyphs.txt, and gives each its own glyph and width. Reading that file's designs is only tested.
- Each character that comes within a pixel of the label's columns is handed to the drawing, as its own glyph, in order and in its place, and nothing else is. That each one is then drawn, and has its shape, is only tested.
- `render`, `render_on` and `measure` always finish, and neither they nor `has_glyph` and `to_pgm` can panic, apart from the one check that's listed last below. That doesn't cover running out of memory.
- An image from `render_on` has the label's width and height, and every image has one byte for each pixel. Its PGM file ends with all of those, in order, as black on white. The file's header is only tested.

**Whole labels**
- A block's size is one that it allows, so it's never below the smallest. The text fits at that size, and at no larger one that's allowed. Fitting means that each line in turn takes all the unbreakable pieces that it has room for, and the lines are no taller than the box. Where those pieces begin and end, and which of them end a line, is only tested.
- A block's lines have every character of its text, once and in order, leaving aside spaces, line feeds and carriage returns, and the font has all that's in them. Which spaces are dropped, and that a lone carriage return is always refused, is only tested.
- Each line's width, ascent and descent are inside its box, to within a millionth of a pixel on the right, and each baseline is a step below the last. Alignment within the box is only tested.
- A label is only accepted if its numbers are in range, and its boxes are on it and share no pixel. A refusal gives a true reason, for the block that it names, with the first piece that's too wide or the height that's needed.
- `render_label` gives the same sizes, lines or refusal as `fit_label`. Its image has the label's size, and is clear outside the boxes. Drawing a block changes nothing outside its own box. That its lines are drawn there, whole, is only tested.
- Both always finish, and can't panic, apart from the one check that's listed last below. That doesn't cover running out of memory.

**Underlines**
- A label is only accepted if every range is within its block's text, and a range that a refusal names really isn't.
- Each character of a block's lines is traced, in order, to the same character in its text, and is picked for a bar exactly if a range has that position. That each one picked then gets its bar, in the right place, and no other does, is only tested.
- A block takes the same size with its underlines as without them. That it has the same lines and places is only tested.
- What's proved of whole labels holds with underlines, so they put no ink outside their box.

**Accumulating**
- On a canvas, accumulating 16 scanlines side by side gives exactly the pixels that one at a time does, and changes none beside its panel. That the panels meet without a seam is only tested.
- In a window, each pixel gets the ink of its own scanline's running sum, and no pixel outside the window changes. A pixel with no ink may just be left as it was. This is proved for a scanline whose cells add up to zero, as closed outlines' do. That they do, and that a pixel that's left was already clear, is only tested.
- The mask of touched tiles has every tile that holds any area, and a sweep empties them all, so nothing but the carry is left for the next window, and nothing for the next slab.
- The three columns that are carried to the next window continue each scanline's running sums, if its outlines have closed by the last of them. That they have is only tested.
- A running sum becomes the nearest level of ink: 0 for none, and 255 for a whole pixel or more. That the areas in it are right is only tested.

**Limits**
- No point, cut, step count or share that's kept is clamped as it's converted from a float, and no span's width is.
- These proofs hold for any glyph that's within its advance, the font's ascent and descent, and 1.01 em of width. The build refuses any other. A line goes to the canvas if an edge is too shallow for a span, or the room for spans runs out. That this font never needs that is only tested.

## What's only tested
- Whole images exactly match a plain version that accumulates one scanline at a time (raster/plain.stet). That's a `tested claim` on `render_on`, which is tried at the tests' smaller calls. Other tests compare larger ones, and checks/many_labels.stet and checks/every_size.stet do so with the real vector instructions, with and without AVX-512, for both ways of drawing. The plain version shares the canvas's flattening of curves.
- So do whole labels, with and without underlines, against a plain version that accumulates all of a block's lines together and knows nothing of boxes, so that it would show any ink that a box cut off. That's a `tested claim` on `render_label`, and checks/whole_labels.stet tries it with the real vector instructions.
- A block's size, lines, places and refusal are those of a slow model, which tries every size and every place to break (tests/layout.tests).
- The window's division in 32-bit floats gives what whole numbers would. slow/every_share.stet tries every case.
- Solid strokes are fully inked and holes are clear, in every pixel that's 1/64 pixel or more from the outline, and the rest are close to the share that's covered. Every glyph is compared with a separate model of its true outline, and so are lines, where one window hands over to the next, and bars, where descenders cross them.
- Clipped text is exactly a crop of the same text on a larger label, and a fitted label loses no ink.
- Drawing takes little memory besides the image, on labels of any shape (checks/memory.stet).
- The running sums don't overflow. They wrap, and a window's have room for a pixel that's covered four times over. Tests check that no glyph's outlines cross or overlap, and that no pixel of a random line is covered more than 1.01 times.

## What's checked at run time
- On a canvas, adding a slanted edge's area to a cell panics if it overflows. That would take a thousand edges that run the same way through one pixel.
