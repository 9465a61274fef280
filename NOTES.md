# Notes

## Open questions
- **How exactly does a pixel have to fit in a stroke or a hole?** Curves are flattened, so an edge can be up to 1/64 of a pixel from the true outline. We take rules 2 and 3 to be about the pixels that clear the outline by that much. One that's closer can be a few levels of gray off.

## Rules that must always hold
1. The image is exactly the one that I'd get by accumulating one scanline at a time.
2. A pixel inside a solid stroke is fully inked.
3. A pixel inside a letter's hole, or anywhere else outside the letters, stays clear.
4. When text runs off the label, what remains looks exactly as it would on a larger label, with no streaks.
5. A pixel on the edge of a letter is as dark as the share of it that the letter covers, at any size.
6. No character is silently left out or swapped, and as long as the label fits in memory, no text or number that I pass crashes my program. I get the label, or the reason why not.
