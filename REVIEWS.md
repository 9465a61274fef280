# Reviews

## 2027-01-07, at f70162d (underlines)
**No bug found.**

### What I tried
All of it went through an optimized build of a separate program that adds the package. 6,000 of the random labels and 2,000 of the lines used a build without AVX-512.

- 27,000 random labels, against a model written from the tickets. They had touching boxes, every alignment, tight spacing, hyphens, CR LF, no-break spaces, and ranges that overlap or wrap. Every size, line, place and refusal agreed.
- The pixels of those that fitted, and of 9,000 single lines, against the true outlines and bars. Labels, and lines under size 300, were within about 4 levels of ink, which is 1/64 pixel. Lines up to size 2,900 were within about 6, where the model's own curves are coarser.
- Underlined descenders above accents, on both sides of size 1,000, and a bar at size 60,000, which takes two panels. There were no seams or dark joins.
- 3,000 clipped lines, each exactly a crop of a larger label. I also looked at every glyph.
- NaN, infinite and tiny sizes, the largest and smallest integers for boxes, spacings and ranges, lone carriage returns and characters that the font lacks. Each was drawn, or refused for a true reason.
- Posters and banners of up to 1.8 billion pixels, 100,000 lines, six million characters, and text far under a pixel, with and without underlines. None took over about 7 s, or more memory than README.md allows.

### For the owner to decide
README.md or NOTES.md gives the rule behind each of these, so I don't count them as bugs.

1. **A label that's too large for memory stops the calling program.** `render("Jam", 1e6)` ends it with "The program ran out of memory", and so does `render_label` on 16,777,216 by 16,777,216. A mistyped size could end a print run. Should there be a limit on pixels, with a refusal?
2. **A size that isn't a multiple of a quarter pixel can be refused when it just fits.** "a\nb" at size 64.4 only, with spacing 250, needs 60 + 161 + 15 = 236 rows by the ticket's rule. On 99 by 236 it's refused as needing 237, since 64.4 is a hair more as a float.
3. **A bar all but hides an underscore.** At size 20, "a_b" with (0, 3) differs from "a b" under the underscore by one row of ink 51. That could matter in a batch code.
4. **Some ordinary ingredient text is refused.** The font lacks œ (as in "œufs", an allergen), curly double quotes, the narrow no-break space, the no-break hyphen and the Greek μ, which looks just like the µ that it has. Each refusal names the character.
5. **Time grows with the square of the number of blocks.** 10,000 on one label took 0.2 s, and 40,000 took 3.5 s. Only a very large sheet set as one label would notice.

## 2027-01-07, at 57f455a (second review)
**One bug found.** It's in shipping a program that uses the package. I found no wrong pixel.

### Bug: a program that sets whole labels can't be released
**Input.** In an empty folder, with stet 20270105-b000e3838:

1. Run `stet new . tool empty` and `stet add PATH/TO/THIS/FOLDER labels/lettering`, and remove src/main.tests.
2. Put README.md's example under "Whole labels" or "Underlines" in src/main.stet, and add `may edit granola.pgm` to the `limits` block in package.stet.
3. Run `stet release`.

**Right answer.** It writes out/main, as it does for README.md's example of single lines. SPEC.md asks for a package that other programs import, and `stet release` is how those are shipped.

**What it did.** It built nothing, and after up to two minutes said `release: FAILED: 6 claims aren't proved`. All six are the package's own: label/blocks.stet:68, label/proofs/wrap.stet:8, 18 and 38, and label/proofs/underlines.stet:31 and 32. A program whose only call is `lettering.fit_label(10, 10, [])` fails too, on the first four.

It made no difference to pass `--fresh --thorough`, to copy the package's proofs/found/ into the program's, or to run `stet prove deps` first, though that passes. `stet build` and `stet test` work in such a program, and `stet prove --thorough` and `stet release` pass in the package's own folder, so the gate doesn't show this. I didn't settle whether the package or the toolchain is at fault.

### What else I tried
- Exact equality with the plain version, on optimized builds, half of them without AVX-512. There were 1.2 million lines at sizes from 0.002 to 1,024, many starting on a tie of the grid; every ordered pair of the 162 characters, at 20 random sizes each; and 970,000 labels, with descenders above accents, tight spacing and underlines. No pixel differed.
- 12,000 crops of 12 by 12 pixels across an outline, against my own model of the true curves. 11,000 were at sizes from 3,000 to a billion, and the rest were up to a billion pixels along a line. The worst pixel was 4.1 levels off, which is about 1/64 pixel.
- 2,000 labels and lines from a separate program, as optimized, development and JavaScript builds. All three gave the same checksum, and so did drawing them through `tasks.map`. I couldn't try ARM, since the toolchain here has no runtime for it.
- The demo, with empty text, text that begins with a minus, invalid UTF-8, bad sizes, and a picture saved through a link, onto a folder or in a missing one. Each was drawn, or refused with a message and a failing exit code.

I have nothing to add to the five questions for the owner above.
