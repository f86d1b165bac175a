# Notes

## Open questions
- **Is a mirror image a copy?** SPEC.md only speaks of turning and scaling, so it isn't. No answer is mirrored, the sheet says so, and a mirror image that turns up by chance is left alone. About one usual sky in thirteen has one. They could be broken up too, but that would change what those seeds make.
- **What does the tolerance measure?** SPEC.md doesn't say. Stars count as a copy if the pattern can be laid over them in *any* way, at a stated size, with each of its stars within the tolerance of its own star in the sky. The anchors may be off by as much as the rest.
- **Does a symmetric pattern appear more than once?** A square fits its own four stars in four ways. That counts as one appearance, since the stars are the same.
- **How far is a visible distance?** SPEC.md doesn't say. With the rest of a decoy lined up, its last star is off by more than `--miss`, which is at least 16. If the pattern is nudged to share that error out, some star is still off by more than twice the tolerance, and by more than 5, which is about 1 mm on A4. A higher floor would make easier puzzles.
- **Should a huge order be refused at once?** The maker tries until the sky is full, so that it can say how much fitted. That can take minutes, as with `--stars 12 --tolerance 1 --field 99999`. A cap on the stars would be quick, but would refuse some orders that can be met.

## Rules that must always hold
1. Every pattern, exactly as its card draws it, is really in the sky, at one of the stated sizes, where the key shows it.
2. No pattern is there a second time, within the stated sizes and tolerance.
3. Every decoy has one star out of place, by a distance that I can see.
4. Breaking up an accidental copy never takes a star from a real answer.
5. The sky and the key show the same stars, and the sky doesn't give the answers away.
6. The same seed and options make the same puzzle.
7. The key marks every star of every decoy, and never draws a decoy as it does an answer.

## Other rules
- Shapes that are nearly copies are treated as accidents too. With the anchors pinned, that's any whose other stars are within three tolerances and one unit. So a supplied pattern that's part of another, or very nearly, may be refused.
- An accident loses its newest field star, which is replaced elsewhere. An answer or a decoy is never planted where it would make one.
- The order is met in full or refused, and a refusal saves nothing. The maker gives up after a fixed number of tries, so near the limit another seed may work. At the usual settings, six patterns or 200 field stars fit, and ten patterns seldom do.
- All stars are more than 16 units apart. Answers and decoys share no stars.
- A pattern is refused if two of its stars would be 9 or less apart on its card, where their dots would blur. Fewer patterns have larger cards.
- The anchors of every answer and decoy are drawn bright, as is about one field star in ten. Brightness is only a hint, and plays no part in matching.
- A decoy's stray star is off by between one and about one and a half times `--miss`. Its empty place may be outside the sky, but is always on the page and clear of the cards.
- In the key, a decoy's star that's on none of its pattern's lines has a dotted ring in the pattern's color, and so does such a stray star, where it really is. A star is on a line if the pen joins it to another, and not if a line merely passes over it. Only a key with such a ring has the note about it, which comes last.
- A decoy is passed over if resizing the pattern, or laying it on another way, would hide its miss. So a star that's far from all the others may never be the stray.
- Answers try to keep away from each other, so they're a little likelier than decoys to be near the edge or in an open patch.
- A pattern's name may have a colon, but not one with stars after it. A long name is drawn smaller, to fit its card.
- `--miss` is at least 16, and at least six times `--tolerance`. `--min-size` is less than `--max-size`.
- The output folder is made if it's missing, and an earlier sky and key there are replaced, unless either is read-only. They stay until both new pictures are written, so a full disk spares them. A run that's cut short after that may leave a sky with no key, but never with the wrong one.
