# Notes

## Open questions
None.

## Rules that must always hold
1. Every pattern, exactly as its card draws it, is really in the sky, at one of the stated sizes, where the key shows it. Only with `--mirror` may it be flipped over.
2. No pattern is there a second time, within the stated sizes and tolerance. With `--mirror`, a mirror image counts.
3. Every decoy has one star out of place, by a distance that I can see. It misses by more than `--miss` whichever way its pattern is lined up on it at a stated size.
4. Breaking up an accidental copy never takes a star from a real answer.
5. The sky and the key show the same stars, and the sky doesn't give the answers away.
6. The same seed and options make the same puzzle, and a seed still makes the sky that it always has, unless a decoy in that sky broke rule 3, or nearly did.
7. The key marks every star of every decoy, and never draws a decoy as it does an answer. No number hides any part of the ring at a decoy's empty place.
8. Every pattern that I supply is pictured as I drew it, on a card that I can see.
9. An atlas star looks the same on its card, in its answer and in every decoy, even as the stray, so brightness never tells an answer from a decoy.
10. A real constellation has the shape that I see overhead, never mirrored.
11. What the notes and the legend say is true of the pictures as they come out on the page.

## Other rules
- Without `--mirror`, a mirror image isn't a copy. No answer or decoy is mirrored, the sheet says so, and one that turns up by chance stays. About one usual sky in thirteen has one.
- Stars count as a copy if the pattern can be laid over them in *any* way, at a stated size, with each of its stars within the tolerance of its own star in the sky. The anchors may be off by as much as the rest.
- A symmetric pattern that fits its own stars in several ways, as a square does, appears once.
- A decoy's miss is visible if, with the rest of it lined up, its last star is off by more than `--miss`. If the pattern is nudged to share that error out, some star is still off by more than twice the tolerance, and by more than 5, which is about 1 mm on A4.
- Shapes that are nearly copies are treated as accidents too. With the anchors pinned, that's any whose other stars are within three tolerances and one unit. So a supplied pattern that's part of another, or very nearly, may be refused.
- An accident loses its newest field star, which is replaced elsewhere. An answer or a decoy is never planted where it would make one.
- The order is met in full or refused, and a refusal saves nothing. The maker gives up after a fixed number of tries, so near the limit another seed may work. At the usual settings, six patterns or 200 field stars fit, and ten patterns seldom do.
- A huge order isn't refused at once. The maker tries until the sky is full, so that it can say how many stars fitted.
- All stars are more than 16 units apart. Answers and decoys share no stars.
- A pattern is refused if two of its stars would be 9 or less apart on its card, or two bright ones 10 or less, where their dots would blur. Fewer patterns have larger cards.
- The anchors of every answer and decoy are drawn bright, unless the pattern is from an atlas. About one field star in ten is bright too. Brightness is only a hint, and plays no part in matching.
- A decoy's stray star is off by between one and about one and a half times `--miss`. Its empty place may be outside the sky, but is always on the page and clear of the cards.
- Both pictures have a card for each pattern: the file's, in its order, and then the invented ones. The cards are on the page, clear of each other, the chart and the notes.
- In the key, an answer is solid and a decoy is dotted, each in its own card's color. There are six colors, so the seventh pattern has the first one's.
- Two stars that the pen joins again, in either direction, have one line, on the card and in the key. Where a decoy's lines run along each other, as when the pen goes partway back, their dots are in step, so the gaps stay open.
- In the key, an answer's number is just beyond one of its anchors. If decoys' empty places are in the way at both, it's beside any of the answer's stars, and only farther out if there's no room there either.
- In the key, a decoy's star that's on none of its pattern's lines has a dotted ring in the pattern's color, and so does such a stray star, where it really is. A star is on a line if the pen joins it to another, and not if a line merely passes over it. The ring is a little wider than an answer's. Only a key with such a ring has the note about it, which comes last.
- A decoy is passed over if resizing the pattern, or laying it on another way, would hide its miss. So a star that's far from all the others may never be the stray.
- Answers try to keep away from each other, so they're a little likelier than decoys to be near the edge or in an open patch.
- A pattern's name may have slashes and a colon, but not a colon with stars of either kind after it, even a single star. So two lines that are joined by mistake are refused, whether spaces or slashes part their stars. A long name is drawn smaller, to fit its card.
- `--miss` is at least 16, and at least six times `--tolerance`. `--min-size` is less than `--max-size`.
- The output folder is made if it's missing, and an earlier sky and key there are replaced, unless either is read-only. They stay until both new pictures are written, so a full disk spares them. A run that's cut short after that may leave a sky with no key, but never with the wrong one.

### Atlas patterns and picking
- An angle is plain digits, with any number of decimals, and only a declination has a sign. Angles are compared exactly. A magnitude is read as an `x` or a `y` is, to about 16 digits.
- A star needs its magnitude where it's first named.
- Two right ascensions at a pole are two stars in one place, and are refused as too close. So is a pattern that's only millionths of an arcsecond across, whose shape would be lost to rounding.
- A span that's halfway between two tenths is rounded up, so 90.05 is refused.
- An atlas pattern is flattened stereographically about the mean direction of its distinct stars, and is then hidden as that `x,y` drawing would be, except that `--mirror` doesn't flip it. Magnitudes never move a star.
- If an atlas pattern is hidden, every dot on the sheet has a radius of 2, 3 or 4, in place of 2.6, 3.1 or 3.6. The sky's notes then don't say that the bright stars are the farthest apart. Atlas lines that aren't picked change nothing.
- Such a sheet has its legend under the notes, which are set closer to make room, since a decoy's empty place may be in any corner of the chart. A card's span is under its name, and takes no room from its stars.
- On such a sheet, every card's dots and bright marks come out on the page within 2% of their size in the sky, even on an `x,y` or invented pattern's card. From seven cards on, the rest of a card is shrunk, and the order is also refused if two of those dots would overlap. So Orion fits among eight cards, and not among nine.
- A bright mark's points don't count as its dot. On a small card they may reach a neighbor, the heading or past the card's edge, and are never cut off.
- `--pick` goes by the exact name, and makes the puzzle that a file of just those lines would. Every line still has to be valid.

### With `--mirror`
- Each answer and each decoy has its own even chance of being a mirror image, unless it's from an atlas. That's drawn from the seed once, before any place is tried. A sheet may happen to have none.
- A mirror image of any pattern is a copy, even of one from an atlas, since the sheet says that it may be. So one that turns up by chance is broken up, and a decoy has to miss its pattern's mirror image too.
- Two supplied patterns that are mirror images of each other are refused, as two that are alike are. A pattern that's its own mirror image appears once.
- The cards are those that the seed makes without `--mirror`, except that an invented shape is passed over if it's too like another pattern's mirror image. The sky is a different one.
- In the sky's first note, "but it is never mirrored." becomes "and it may be mirrored," even if every pattern is from an atlas and so none is flipped. The key and the printed lines don't say which figures are flipped.
