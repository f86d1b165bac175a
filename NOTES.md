# Notes

## Open questions
None.

## Rules that must always hold
1. Every pattern, exactly as its card draws it, is really in the sky, at one of the stated sizes, where the key shows it. Only with `--mirror` may it be flipped over.
2. No pattern is there a second time, within the stated sizes and tolerance. With `--mirror`, a mirror image counts.
3. Every decoy has one star out of place, by a distance that I can see. It misses by more than `--miss` whichever way its pattern is lined up on it at a stated size.
4. Breaking up an accidental copy never takes a star from a real answer.
5. The sky and the key show the same stars, and the sky doesn't give the answers away.
6. The same seed and options make the same puzzle, and a seed still makes the sky that it always has, unless a decoy in that sky broke rule 3, or nearly did.
7. The key marks every star of every decoy, and never draws a decoy as it does an answer. No number hides any part of the ring at a decoy's empty place.
8. Every pattern that I supply is pictured as I drew it, on a card that I can see.
9. An atlas star looks the same on its card, in its answer and in every decoy, even as the stray, so brightness never tells an answer from a decoy.
10. A real constellation has the shape that I see overhead, never mirrored.
11. What the notes and the legend say is true of the pictures as they come out on the page.

## Other rules
A pattern's anchors are its two farthest stars.

### Copies and decoys
- In a copy, each of the pattern's stars has a star of its own, and the anchors may be off by as much as the rest.
- A pattern that fits its own stars in several ways appears once. That goes for a square, and with `--mirror` for a pattern that's its own mirror image.
- Without `--mirror`, the sheet says that a pattern is never mirrored, and a mirror image that turns up by chance stays. About one usual sky in thirteen has one.
- Shapes that are nearly copies are treated as accidents too. With the anchors pinned, that's any whose other stars are within three tolerances and one unit. So a supplied pattern that's part of another, or very nearly, may be refused.
- An accident loses its newest field star, which is replaced elsewhere. An answer or a decoy is never planted where it would make one.
- A decoy's stray star is off by at most about one and a half times `--miss`. Its empty place may be outside the sky, but is always on the page and clear of the cards.
- A decoy is passed over if nudging or resizing the pattern, or laying it on another way, would hide its miss. So a star that's far from all the others may never be the stray.
- Answers are a little likelier than decoys to be near the edge or in an open patch.

### Cards and marks
- A long name is drawn smaller, to fit its card.
- The cards share one panel, in rows and columns, clear of each other, the chart and the notes. From seven cards on they're shrunk. Their shape changes with their number, so more cards can give a pattern more room. Orion is refused among nine or ten cards, and fits among eight or eleven.
- An order is refused if two stars would blur on a card. They do if they're 9 or less apart before the card is shrunk, or 10 or less if both are bright, or if their dots would overlap as they come out on the page.
- About one field star in ten is bright. Brightness is only a hint, and plays no part in matching.
- If an atlas pattern is hidden, every dot on the sheet has a radius of 2, 3 or 4, in place of 2.6, 3.1 or 3.6. On every card, even an `x,y` or invented pattern's, the marks then come out within 2% of their size in the sky. On any other sheet, they shrink with their card.
- A bright mark's points don't count as its dot. On a small card they may reach a neighbor, the heading or past the card's edge, and are never cut off.
- On a sheet with an atlas pattern, the sky's notes don't say that the bright stars are the farthest apart. The legend is under the notes, which are set closer to make room. A card's span is under its name, and takes no room from its stars.

### The key
- Where a decoy's lines run along each other, as when the pen goes partway back, their dots are in step, so the gaps stay open.
- An answer's number is just beyond one of its anchors. If decoys' empty places are in the way at both, it's beside any of the answer's stars, and only farther out if there's no room there either.
- A decoy's star is on a line if the pen joins it to another, and not if a line merely passes over it. One that's on no line has its dotted ring where it really is, even if it's the stray. The ring has the pattern's color, and is a little wider than an answer's. Only a key with such a ring has the note about it, which comes last.

### Options, refusals and saving
- `--miss` is at least 16, and at least six times `--tolerance`. `--min-size` is less than `--max-size`.
- The maker gives up after a fixed number of tries, so near the limit another seed may work. It tries even a huge order until the sky is full, so that it can say how many stars fitted. At the usual settings, six patterns or 200 field stars fit, and ten patterns seldom do.
- `--pick` makes the puzzle that a file of just those lines would. Every line still has to be valid.
- The output folder is made if it's missing, and an earlier sky and key there are replaced, unless either is read-only. A run that's cut short may leave a sky with no key.

### Files of patterns
- A pattern's name may have slashes and a colon, but not a colon with stars of either kind after it, even a single star. So two lines that are joined by mistake are refused, whether spaces or slashes part their stars.
- An angle is plain digits, with any number of decimals, and only a declination has a sign. Angles are compared exactly. A magnitude is read as an `x` or a `y` is, to about 16 digits, and a star needs one where it's first named.
- Two right ascensions at a pole are two stars in one place, and are refused as too close. So is a pattern that's only millionths of an arcsecond across, whose shape would be lost to rounding.
- A span that's halfway between two tenths is rounded up, so 90.05 is refused.
- An atlas pattern is flattened stereographically about the mean direction of its distinct stars, and is then hidden as that `x,y` drawing would be, except that `--mirror` doesn't flip it. Magnitudes never move a star.

### With `--mirror`
- Whether a figure is flipped is drawn from the seed once, before any place is tried. A sheet may happen to have none, and neither the key nor the printed lines say which are.
- The sky's notes say that a pattern may be mirrored even if every pattern is from an atlas. So an atlas pattern's mirror image is a copy too, which is broken up, and which its decoys have to miss.
- An invented shape is passed over if it's too like another pattern's mirror image. Otherwise a seed has the cards that it has without `--mirror`, in a different sky.
