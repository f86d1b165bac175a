# Notes

## Open questions
- **Whose decoy is it, with more than six patterns?** There are six colors, so the seventh pattern has the first one's, and only their shapes tell their decoys apart. More colors, or a number on each decoy, would change keys that have to stay as they are.

## Rules that must always hold
1. Every pattern, exactly as its card draws it, is really in the sky, at one of the stated sizes, where the key shows it.
2. No pattern is there a second time, within the stated sizes and tolerance.
3. Every decoy has one star out of place, by a distance that I can see.
4. Breaking up an accidental copy never takes a star from a real answer.
5. The sky and the key show the same stars, and the sky doesn't give the answers away.
6. The same seed and options make the same puzzle, and a seed still makes the sky that it always has.
7. The key marks every star of every decoy, and never draws a decoy as it does an answer.
8. Every pattern that I supply is pictured as I drew it, on a card that I can see.

## Other rules
- A mirror image isn't a copy. No answer is mirrored, the sheet says so, and one that turns up by chance stays. About one usual sky in thirteen has one.
- Stars count as a copy if the pattern can be laid over them in *any* way, at a stated size, with each of its stars within the tolerance of its own star in the sky. The anchors may be off by as much as the rest.
- A symmetric pattern that fits its own stars in several ways, as a square does, appears once.
- A decoy's miss is visible if, with the rest of it lined up, its last star is off by more than `--miss`. If the pattern is nudged to share that error out, some star is still off by more than twice the tolerance, and by more than 5, which is about 1 mm on A4.
- Shapes that are nearly copies are treated as accidents too. With the anchors pinned, that's any whose other stars are within three tolerances and one unit. So a supplied pattern that's part of another, or very nearly, may be refused.
- An accident loses its newest field star, which is replaced elsewhere. An answer or a decoy is never planted where it would make one.
- The order is met in full or refused, and a refusal saves nothing. The maker gives up after a fixed number of tries, so near the limit another seed may work. At the usual settings, six patterns or 200 field stars fit, and ten patterns seldom do.
- A huge order isn't refused at once. The maker tries until the sky is full, so that it can say how many stars fitted.
- All stars are more than 16 units apart. Answers and decoys share no stars.
- A pattern is refused if two of its stars would be 9 or less apart on its card, where their dots would blur. Fewer patterns have larger cards.
- The anchors of every answer and decoy are drawn bright, as is about one field star in ten. Brightness is only a hint, and plays no part in matching.
- A decoy's stray star is off by between one and about one and a half times `--miss`. Its empty place may be outside the sky, but is always on the page and clear of the cards.
- Both pictures have a card for each pattern: the file's, in its order, and then the invented ones. The cards are on the page, clear of each other, the chart and the notes.
- In the key, an answer is solid and a decoy is dotted, each in its own card's color.
- In the key, a decoy's star that's on none of its pattern's lines has a dotted ring in the pattern's color, and so does such a stray star, where it really is. A star is on a line if the pen joins it to another, and not if a line merely passes over it. The ring is a little wider than an answer's. Only a key with such a ring has the note about it, which comes last.
- A decoy is passed over if resizing the pattern, or laying it on another way, would hide its miss. So a star that's far from all the others may never be the stray.
- Answers try to keep away from each other, so they're a little likelier than decoys to be near the edge or in an open patch.
- A pattern's name may have a colon, but not one with stars after it. A long name is drawn smaller, to fit its card.
- `--miss` is at least 16, and at least six times `--tolerance`. `--min-size` is less than `--max-size`.
- The output folder is made if it's missing, and an earlier sky and key there are replaced, unless either is read-only. They stay until both new pictures are written, so a full disk spares them. A run that's cut short after that may leave a sky with no key, but never with the wrong one.
