# Notes

## Open questions
- **Which fonts?** The spec doesn't name a format. The program takes FIGlet fonts (.flf), which carry
  their own rules for merging strokes, and draws as FIGlet does.
- **Is a font that has only capitals ambiguous everywhere?** Taken strictly it is, and nothing in it
  could be replaced. So a small letter that's drawn just like its capital is read as the capital.
  Any other look-alikes, such as O and 0, are ambiguous.
- **How wide is the screen?** A file doesn't say. It's 80 columns, or as wide as the old banner's
  longest line if that's more, unless `--width` gives it.

## Rules that must always hold
1. A reading that's called exact, drawn again, gives the banner's strokes character for character.
2. A banner that can be read in two ways is flagged, and isn't replaced unless I say how it reads.
3. If a new banner doesn't fit between its marks and on the screen, its file isn't touched.
4. A replacement changes the banner's strokes and nothing else: the comment marks and the rest of the
   file stay as they were.
5. New strokes never end the comment or the quotes that they're in, so my script still runs as it did.
6. Listing and dry runs write nothing, and a crash leaves a file all old or all new.
