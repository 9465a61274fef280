# Notes

## Open questions
None.

## Rules that must always hold
The first four hold for single lines and for whole labels, where an underline counts as part of its letters.

1. The image is exactly the one that I'd get by accumulating one scanline at a time.
2. At any size, a pixel is as dark as the share of it that the letters cover. If it's 1/64 pixel or more from an outline, it's fully inked inside a solid stroke, and clear in a letter's hole or anywhere else outside the letters.
3. When text runs off the label, what remains looks exactly as it would on a larger label, with no streaks.
4. No text or number that I pass crashes my program. I get the label, or the reason why not. A label of more than 2^31 pixels is always refused, before any memory is taken for its image. None within that limit is refused for its area, but it has to fit in memory, with some more for each visible character.
5. No character is silently left out or swapped. Every character of a block, except dropped spaces and line breaks, is drawn once, in order and wholly inside its box, as is its underline, or the label is refused.
6. No larger size that I allowed for a block would have fitted, and its size is never below my smallest.
7. Every character that I marked and that's drawn is underlined, wherever its line breaks, and no other is. Underlining never changes a block's size, lines or places.
8. A program that uses the package as documented can be released.

## Other rules
- Accented letters have to be precomposed (NFC). A combining accent, a byte order mark or a line break in a single line is refused like any other character that the font lacks.
- The height of `render`'s label depends only on the size, and its baseline is on a pixel's border, so lines of the same size can be stacked or set side by side.
- Empty text, or a label with a side of 0, gives a blank or empty image and isn't an error.
- There's no kerning or hinting, so a text's width is the sum of its characters' widths and is proportional to its size. The digits are all equally wide.
- There's no gamma correction.
- For breaking after a hyphen, the letters are A to Z in either case, the accented ones, ß, œ, Œ, µ, the Greek μ and ı. Digits, ×, quotes, bare accents, the no-break hyphen and both no-break spaces aren't.
- A line that has only spaces is an empty line, even if it's the whole text or comes after the last line feed. An empty line's left is that of a line with no width.
- A box with a side of 0 has no pixels to share with another, but it still has to be on the label.
- A block's widths, ascent and descent are just what `measure` gives, and its step is worked out in floats in the same way. A size such as 64.4 is a hair above that as a float, so its step at a spacing of 250 is 162 and not 161. Multiples of a quarter pixel are exact.
- A bar runs straight through descenders, with no gap, and the edges where they meet are no darker than the rest.
