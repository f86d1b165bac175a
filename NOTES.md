# Notes

## Open questions
- **Is a mirror image a copy?** SPEC.md only speaks of turning and scaling, so it isn't. No answer is mirrored, the sheet says so, and a mirror image that turns up by chance is left alone.
- **What does the tolerance measure?** SPEC.md doesn't say. Stars count as a copy if the pattern can be laid over them in *any* way, at a stated size, with each of its stars within the tolerance of its own star in the sky. The anchors may be off by as much as the rest.
- **Does a symmetric pattern appear more than once?** A square fits its own four stars in four ways. That counts as one appearance, since the stars are the same.

## Rules that must always hold
1. Every pattern on the sheet is really in the sky, at one of the stated sizes, where the key shows it.
2. No pattern is there a second time, within the stated sizes and tolerance.
3. Every decoy has one star out of place, by a distance that I can see.
4. Breaking up an accidental copy never takes a star from a real answer.
5. The sky and the key show the same stars, and the sky doesn't give the answers away.
6. The same seed and options make the same puzzle.
