# lettering
This package draws the text of labels, from a tiny ingredient list to a shelf heading. You give it some text and a box for each piece. It wraps the text, shrinks it until it fits, and returns a smooth grayscale image, or tells you why it can't. It comes with its own font, Pantry Sans, and doesn't touch files or the network.

## Setting a whole label
Add the package to your project with `stet add PATH/TO/THIS/FOLDER labels/lettering`, and put this in src/main.stet. It saves a picture, so if your package.stet has a `limits` block, add `may edit granola.pgm` to that.

```stet
import io
import labels/lettering { Block, Rect }

fn main() {
  name = Block {
    text: "Honey & Almond Granola",
    box: Rect { left: 12, top: 8, width: 440, height: 70 },
    largest: 60.0,
    smallest: 20.0,
    align: :center,
    vertical_align: :middle,
  }

  ingredients = Block {
    text: "Ingredients: OATS (62%), honey, sun-dried apricots, ALMONDS.\nNet 500\u{a0}g",
    box: Rect { left: 12, top: 84, width: 440, height: 100 },
    largest: 40.0,
    smallest: 18.5,
  }

  // If the text doesn't fit, this fails and says why. Nothing is ever cut off.
  label = lettering.render_label(464, 196, [name, ingredients])
  io.save("granola.pgm", label.image.to_pgm())
  for block in label.blocks {
    for line in block.lines {
      Console.print("size {block.size}, baseline {line.baseline}: {line.text}")
    }
  }
}
```

`stet run` saves the label as granola.pgm, and prints this:

    size 39.75, baseline 57: Honey & Almond Granola
    size 27.5, baseline 110: Ingredients: OATS (62%), honey,
    size 27.5, baseline 143: sun-dried apricots, ALMONDS.
    size 27.5, baseline 176: Net 500 g

The label is 464 pixels wide and 196 tall, and has two blocks of text. Each block takes the largest size that fits its box, from its `largest` down to its `smallest`. All lengths are in pixels, and capitals are 0.7 of the size.

`image.pixels` has a byte for each pixel, row by row from the top, where 0 is clear and 255 is fully inked. `image.to_pgm()` makes a PGM file of it, with black ink on white. To get the sizes and lines without drawing anything, call `fit_label` with the same arguments.

You can also [underline words](#underlining-words), or [draw a single line](#drawing-a-single-line) with `render` or `render_on`.

## What's proved
The proofs cover refusals, sizes, which characters are to be drawn and underlined, and the step that turns areas into ink. **That the picture then shows each character and bar, whole, with the right shape and in the right place, is only tested.**

**Whole labels**
- A label is only accepted if its numbers are in range, and its boxes are on it and share no pixel. A refusal gives a true reason for the block that it names, with the first piece that's too wide or the height that's needed.
- A block takes the largest of its allowed sizes that fits, so it's never below the smallest. A size fits if no unbreakable piece is too wide, and the lines are no taller than the box when each takes all the pieces that it has room for.
- A block's lines have every character of its text, once and in order, leaving aside spaces, line feeds and carriage returns. The font has all that's in them.
- Each line's width, ascent and descent are inside its box, to within a millionth of a pixel on the right, and each baseline is a step below the last.
- `render_label` gives the same sizes, lines or refusal as `fit_label`. Drawing a block changes nothing outside its own box, and the image is clear outside the boxes.

**Underlines**
- A label is only accepted if every range to underline is within its block's text, and a range that a refusal names really is a bad one.
- A character in a block's lines is chosen for underlining exactly if one of your ranges has it, wherever the lines break.
- A block takes the same size with its underlines as without them.

**Single lines**
- `measure` and `render_on` succeed exactly when their numbers are in range and the font has every character, even those that are off the label. A refusal gives a true reason.
- `render` draws as `render_on` would on a label that just fits. It refuses valid text exactly when that label would be over the limits.
- Each character that comes within a pixel of the label's columns is sent to be drawn, in order and with its right position, and nothing else is.

**Every call**
- Measuring, fitting and drawing always finish. They can't panic, apart from one check for overflow. Running out of memory isn't covered. [Limits](#limits) explains both.
- A label of more than 2^31 pixels is always refused, and no other is refused for its area.
- An image has the width and height that you asked for, and one byte for each pixel. Its PGM file ends with all of those pixels, in order, as black on white.
- Each of the font's characters gets its own glyph and width, and no other character gets any.

[How it works](#how-it-works) says just what's proved about turning areas into ink.

## What's only tested
- Solid strokes are fully inked and holes are clear, in every pixel that's 1/64 pixel or more from the outline, and the rest are close to the share that's covered. Tests compare every glyph, and random lines and bars, with a separate model of their true outlines.
- Every image exactly matches a plain version that adds up one scanline at a time, and that would show any ink that a box cut off. The plain version shares the package's flattening of curves.
- Lines break where they should, keep empty lines, drop the right spaces and are aligned in their box. Tests compare sizes, lines, places and refusals with a slow model, which tries every size and every place to break. They also check that a lone carriage return is refused.
- Bars are drawn under just the chosen characters, and never change a block's lines or places. Each character keeps at least a third of its ink outside its bar.
- Clipped text is exactly a crop of the same text on a larger label, and a label that just fits its text loses no ink.
- The font's designs are read correctly, and a PGM file has the right header.
- Drawing takes little memory besides the image, on labels of any shape, and a label that's refused as too large takes none for an image.
- A program that adds the package can be released, whichever calls it uses, unless it draws and says `must terminate` (see [Limits](#limits)).

## Laying out a block
A block's `align` is `:left` (the default), `:center` or `:right`, and its `vertical_align` is `:top` (the default), `:middle` or `:bottom`. Its `spacing` is a whole percentage from 114 to 300, and is 120 by default. Each line that you get back has its `text`, just as you wrote it, and its `left` and `baseline` on the label.

**Size.** A block tries its `largest`, its `smallest` and every multiple of a quarter pixel between.

**Lines.** A line feed, or a carriage return and line feed, ends a line, and one at the very end starts no new line. Empty lines take their room, and empty text has none. A line may also break at spaces, or after a hyphen (-) between two letters, and takes all that fits by `measure`. Spaces at its ends are dropped. Neither kind of no-break space is ever broken at or dropped, and a line never breaks after a no-break hyphen.

**Placing.** The ascent, the descent and the step between baselines (size × spacing / 100) are each rounded up to whole pixels. The text's height is the ascent, a step for each line after the first, and the descent. `:middle` puts half the spare rows above it, rounded down. Lines are aligned by their widths, without rounding. Where two reach into one pixel, their areas are added before they're rounded to a level of ink.

## When a label is refused
`render_label` and `fit_label` fail with a `Refusal`. That's `:bad_label` if the label is over the [limits](#limits), or else `:bad_block(index, fault)`, where the index counts from 0. If there are several faults, you get one of them. A refusal prints as a sentence, such as `blocks[1]: it needs a height of 37, even at its smallest size`.

| `Fault` | What's wrong with the block |
|-|-|
| `:negative_side`, `:off_label` | Its box has a negative side, or isn't wholly on the label. |
| `:overlaps(index)` | Its box shares a pixel with that earlier block's. Touching is fine. |
| `:bad_size`, `:bad_spacing`, `:smallest_above_largest` | Its numbers are out of range. |
| `:no_glyph(char)` | The font lacks a character, such as a tab or a lone carriage return. |
| `:too_wide(piece)` | At its smallest size, this is the first unbreakable piece that's too wide. |
| `:too_tall(height)` | At its smallest size, no piece is too wide, but it needs this height. |
| `:bad_underline(index)` | That one of its `underlines`, counted from 0, starts below 0, ends before it starts or ends past the text's end, even if it's empty. |

## Underlining words
Give a block the ranges of its characters that should be underlined.

```stet
import io
import labels/lettering { Block, Rect, TextRange }

fn main() {
  ingredients = Block {
    text: "Ingredients: oats, crème fraîche (milk), Brazil nuts.",
    box: Rect { left: 12, top: 8, width: 440, height: 100 },
    largest: 40.0,
    smallest: 18.5,
    underlines: [
      TextRange { start: 13, end: 17 },  // oats
      TextRange { start: 34, end: 38 },  // milk
      TextRange { start: 41, end: 52 },  // Brazil nuts
    ],
  }

  io.save("granola.pgm", lettering.render_label(464, 116, [ingredients]).image.to_pgm())
}
```

A range counts the characters of the text as you gave it, from 0, and doesn't include its `end`. Stet's searches count bytes, so turn a position `at` from one of those into `text[..at].char_count()`. Ranges may come in any order, touch or repeat characters, and an empty one does nothing.

An underline is a solid bar from 0.08 to 0.15 of the fitted size below the baseline, along each character's whole width. An underscore is clear of it, from 0.04 of the size above the baseline to 0.04 below. Dropped spaces and line breaks get no bar, and a range that wraps goes on under the next line.

## Drawing a single line
A single line never wraps or shrinks. If you have a `limits` block, this example needs `may edit ingredients.pgm, heading.pgm`.

```stet
import io
import labels/lettering { Label }

fn main() {
  // A label that's just large enough for its text, which is 9.5 pixels to the em.
  small = lettering.render("Oats (62%), honey, crème fraîche", 9.5)
  io.save("ingredients.pgm", small.to_pgm())

  // A heading that's centered on a label of a fixed size. Whatever runs off it is clipped.
  text = "Jams & Honey"
  left = (800.0 - lettering.measure(text, 120.0).width) / 2.0
  label = Label { width: 800, height: 160, left, baseline: 120.0 }
  io.save("heading.pgm", lettering.render_on(label, text, 120.0).to_pgm())
}
```

- `render(text, size)` draws text on a label that just fits it.
- `render_on(label, text, size)` draws it on a label of your size. It can start between pixels, or off the label.
- `measure(text, size)` returns the text's `width`, and the font's `ascent` and `descent`.

These fail with a `Problem` if the font lacks one of the characters, or a number is over the [limits](#limits). The demo draws a line from the command line:

    stet build demo/main.stet -o tmp/demo
    tmp/demo Oats                                 # prints it in the terminal
    tmp/demo --size 90 --out label.pgm "Jam €4.75"

## The font
The font has printable ASCII, `àáâãäåçèéêëìíîïñòóôõöùúûüœ` and their capitals, `ß € £ ¢ ° µ × – ‘ ’ “ ”`, the no-break space (U+00A0) and the narrow no-break space (U+202F), which is 0.14 of the size wide. It draws the Greek μ (U+03BC) as µ (U+00B5), and the no-break hyphen (U+2011) as a hyphen. `has_glyph(char)` says whether it has a character.

Its designs and their format are in font/glyphs.txt. If you change them, the build refuses a glyph that the proofs don't cover, which is one that's over 1.01 of the size wide, or reaches outside its own width or the font's ascent and descent.

## Limits
- A text's size has to be above 0, and a label's sides can't be negative. Neither can be over a billion pixels, which is the limit of the arithmetic, and a line has to start within that distance of the label's corner, each way.
- A label of more than 2,147,483,648 pixels (2^31) is refused as `:bad_label`, before any memory is taken for its image. Huge text can still be measured, or clipped to a smaller label.
- Running out of memory on a label that's within that limit stops your program.
- One check is made at run time. Adding a slanted edge's area on a [canvas](#how-it-works) panics if it overflows, which would take a thousand edges that run the same way through one pixel.
- A release refuses `must terminate` in a program that draws, since that check doesn't see why two of the package's loops end. Such a program can say `claim terminates` instead.

**Memory.** An image takes a byte for each pixel, and so does its PGM file. Drawing a line takes up to 48 bytes for each visible character, and some kilobytes for each different one. Text over 1,000 pixels can take some tens of megabytes more, whatever the label's shape.

Besides its image and the lines that it returns, a whole label takes up to 16 MB more than drawing its lines would, or some tens of megabytes if its text is far under a pixel. Text that's refused takes none, apart from a copy of the piece that's too wide. A block with underlines takes up to 32 bytes more for each character that's drawn, however many ranges it has.

**Speed.** 5,000 whole labels of 464 by 320 with four blocks take about 0.6 s (checks/whole_labels.stet), even with a largest size of a billion. Underlining a few words on each adds about 0.15 s. Each box is compared with every earlier one, which only shows with tens of thousands of blocks on one label: 160,000 take 45 s.

bench/print_run.stet draws and reads 60,000 single lines, or 8 billion pixels, in about 1.5 s and 1.7 MB on one core of a server that has AVX-512. It takes about a third longer with only AVX2. The package keeps nothing between calls, and uses one core, since four made that run slower.

## How it works
Curves are flattened into edges on a grid of 1/1024 pixel, within 1/64 pixel of the true outline. Each edge deposits its signed area into a band of 16 scanlines, which are then accumulated side by side, one in each vector lane. The areas are whole numbers, so a letter's edges cancel exactly and can't leave a streak.

Text of up to 1,000 pixels is drawn in 32-bit lanes, in a small *window* of cells that moves along the line (raster/line_in_windows.stet). Larger text goes on a *canvas*, which works an edge at a time in 64 bits (raster/line_on_canvas.stet). So do the rows that have bars, or that two lines share (label/drawing.stet). Both ways give the same pixels.

These rules are proved of one canvas or window at a time. That the right areas go into it, and that its pixels join up with the rest of the image, is only tested.
- A scanline's running sum of areas becomes the nearest level of ink: 0 for none, and 255 for a whole pixel or more.
- On a canvas, accumulating 16 scanlines side by side gives exactly the pixels that one at a time does, and changes no others.
- In a window, each pixel gets the ink of its own scanline's running sum, and no pixel outside it changes. The next window carries on from those sums, and no other area is left behind to make a streak. This assumes that each sum is back at zero just past its letters, and that a pixel with no ink was already clear. Both are only tested.
- No point or edge of a letter is moved by clamping it to fit a 32-bit lane. A line that wouldn't fit is drawn on a canvas instead. That this font only needs that above 1,000 pixels is only tested.

Two facts about the arithmetic are only tested:
- The window's division in 32-bit floats gives what whole numbers would. slow/every_share.stet tries every case.
- The running sums don't overflow. They wrap, and a window's have room for a pixel that's covered four times over. Tests check that no glyph's outlines cross or overlap, and that no pixel of a random line is covered more than 1.01 times.

## Working on the package
The public calls and their claims are in lettering.stet and label/whole.stet, and the terms that those claims use are in single_line/rules.stet and label/rules.stet. Other claims are beside their code, with their lemmas in each folder's proofs/. The plain version is raster/plain.stet, and a `tested claim` compares it with the tests' smaller calls of `render_on` and `render_label`.

`stet prove --thorough` and `stet test --thorough --scripts` run every check but those in slow/. A module's own tests are beside it, and the rest are in four folders:
- **tests/** has the tests of the package as a whole, their slow models, and the helpers that all tests share.
- **checks/** has programs that need an optimized build. They measure time and memory, and compare the real vector instructions with the plain version.
- **test/** has the scripts that `--scripts` runs. They run the programs in checks/, with and without AVX-512 where that matters, and try the package from a new program.
- **slow/** has checks that take minutes, which you run by hand. Run slow/releases.sh after changing a proof or the font. It releases a program for each call, one with all of them, and the three examples above.
