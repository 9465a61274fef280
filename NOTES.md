# Notes

## Open questions
- **How exactly does a pixel have to fit in a stroke or a hole?** Curves are flattened, so an edge can be up to 1/64 of a pixel from the true outline. We take rules 2 and 3 to be about the pixels that clear the outline by that much. One that's closer can be a few levels of gray off: an O of size 400 has 254 in a pixel that's just inside its stroke, if it starts at -134.8808 on a baseline of 279.997. Closing that would take a finer grid, and several times as many edges.
- **Does rule 6 cover text that has hundreds of millions of characters on the label?** Each visible character takes 16 to 48 bytes to draw, so that many can run out of memory even on a small label, if the size is a tiny fraction of a pixel. We take it that no real label has them. Drawing a line in batches would close that.

## Rules that must always hold
1. The image is exactly the one that I'd get by accumulating one scanline at a time.
2. A pixel inside a solid stroke is fully inked.
3. A pixel inside a letter's hole, or anywhere else outside the letters, stays clear.
4. When text runs off the label, what remains looks exactly as it would on a larger label, with no streaks.
5. A pixel on the edge of a letter is as dark as the share of it that the letter covers, at any size.
6. No character is silently left out or swapped, and as long as the label fits in memory, no text or number that I pass crashes my program. I get the label, or the reason why not.

## Other rules
- A line break, a tab or a combining accent is refused like any other character that the font lacks. Accented letters have to be precomposed (NFC).
- A fitted label's height depends only on the size, and its baseline is on a pixel's border, so lines of the same size can be stacked or set side by side.
- Empty text, or a label with a side of 0, gives a blank or empty image and isn't an error.
- There's no kerning or hinting, so a text's width is the sum of its characters' widths and is proportional to its size. The digits are all equally wide.
- Ink is proportional to the covered area, with no gamma correction.
