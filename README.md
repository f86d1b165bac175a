# Find the Hidden Constellation

Makes star-field searches for a cloudy night. It turns and resizes small star patterns, buries them among near misses, and breaks up any copy that appears by accident. It saves `sky.svg`, with the patterns pictured alongside, and `key.svg`, with their lines joined.

## Running it

    stet build
    tmp/main -o tmp/tonight
    tmp/main -o tmp/easy --seed 7 --invent 2 --decoys 1 --field 15
    tmp/main -o tmp/handout --theme paper patterns/northern.txt

The first invents three patterns and prints the seed that makes them again. The last hides three real constellations, in black on white. `--help` lists the options, which include the sizes, the tolerance and how far a decoy misses. The sky is 1000 units wide, and a pattern's size is the distance between its two farthest stars.

To supply patterns, write one on each line of a file, as a name and the `x,y` of at least three stars:

    # Any unit will do, and y grows upward.
    Kite: 0,0 2,3 0,4 -1,3 0,0
    Cross: 0,6 0,3 0,-5 / -4,2 0,3 4,4

Lines join the stars in order, and a slash lifts the pen. Name a star again to go back to it. Two stars that are joined again still have just one line. A star may be on no line, and the key then gives it a dotted ring in each decoy.

The key has six colors. From the seventh pattern on they repeat, and only their shapes tell those patterns' decoys apart.

It exits with 1 if it can't make the puzzle, and says what to change. It exits with 2 for a wrong option or pattern file, and with 3 if it can't save. A hopeless order can take minutes to be refused.

## A harder sheet

    tmp/main -o tmp/hard --mirror

With `--mirror`, each answer and each decoy has an even chance of being flipped over, and the sky's notes say that a pattern may be mirrored. The cards show the patterns as usual. A mirror image then counts as a copy, so none is left by accident, and two patterns can't be mirror images of each other. To make a sheet again, give `--mirror` as well as its seed.

A pattern from an atlas is never flipped, so that it looks as it does overhead. Any `x,y` drawing may be, including the sketches in patterns/northern.txt.

## Real constellations

patterns/atlas.txt has eight, which is more than one sky usually holds. To pick three:

    tmp/main -o tmp/real --pick Orion --pick Cassiopeia --pick Leo patterns/atlas.txt

The others are Big Dipper, Southern Cross, Summer Triangle, Great Square and Lyra. `--pick` works on any file and needs the exact name, as in `--pick "Big Dipper"`. The cards keep the file's order.

To add your own, give each star's right ascension, declination and magnitude:

    Belt: 5h32m00.4s,-0d17m57s,2.2 5h36.2m,-1d12m,1.7 5.679h,-1.94d,1.8

Seconds, or minutes and seconds, may be left off, and only an angle's last part may have decimals. When you go back to a star, you may leave off its magnitude. A pattern may span up to 90.0 degrees. A file may mix atlas and `x,y` patterns, but a line may not.

The card shows the pattern as you see it overhead, with north up and east left, and gives its span. A star is bright if its magnitude is under 1.5, or it's one of its pattern's two brightest. The rest are large dots under 2.5, medium dots under 3.5, and otherwise small. A legend on both pictures says so. However small the cards are, their marks keep the size that they have in the sky, so a close pair such as Orion's belt may be refused on a sheet of many patterns.

## What's proved, checked and tested

**Proved,** for calls that return. These are about what the program works out. That the saved pictures show it is only tested.
- The search misses no copy of a pattern at any angle, position or stated size, even if every star is off by the whole tolerance (src/search.stet). src/pose.stet defines a copy. With `--mirror`, a mirror image is a copy too, here and below.
- Breaking up accidental copies only removes field stars, and leaves no copy but the answers. Filling the field changes no answer or decoy (src/sky.stet, src/maker.stet).
- A finished puzzle has the numbers of decoys and field stars that you asked for, and is checked by your sizes, tolerance, `--miss` and `--mirror`. If the order is refused, nothing is saved (src/maker.stet, src/main.stet). It's only tested that an order ever succeeds, that `--invent` and `--stars` are obeyed, and that `--mirror` flips anything.
- Every pattern that's read from your file is hidden, or just those that `--pick` names. They come first, unchanged and in the file's order. An unknown name is refused (src/main.stet). That every line is read, and read as you drew it, is only tested.
- No pattern has two lines between the same two stars (src/pattern.stet). That it keeps one is only tested.
- A card's stars are laid out exactly to scale, and the same way up as the pattern (src/cards.stet).
- An atlas pattern's marks follow its magnitudes, by the rule above. A tie for the two brightest goes to the star that's named first (src/magnitude.stet). That each star gets its own magnitude from the file is only tested.
- An atlas star has its own mark in its answer and in every decoy, even as the stray (src/star_marks.stet). That its card has the same mark is only tested.
- No answer's number is within 19 units of a decoy's empty place, which is room for both marks (src/badges.stet). That a number stays beside its answer is only tested.
- The way that a star is drawn doesn't tell an answer from a decoy (src/chart.stet). Both have the same marks: by magnitude for an atlas pattern, or else bright for the two farthest stars. Any other star that isn't bright gets its size from its place, whatever it belongs to. The rest of the sky's page doesn't depend on where any star is (src/sheet.stet). A figure's place can still be a slight hint, since answers try to keep away from each other.

**Checked on every run,** before anything is drawn, by a check that's proved to pass only if these hold (src/puzzle.stet). They're about the puzzle in memory, and not the saved pictures.
- Each answer is a copy of its pattern, and no copy uses any other star.
- No answer or decoy is laid on mirrored without `--mirror`, or if its pattern is from an atlas.
- Each decoy has all its stars in place but one, and no star at all is within `--miss` of the empty place.
- No decoy fits its pattern even at twice the tolerance, or within 5 units (a bright dot's radius), at any size up to the sky's width. With `--mirror`, nor does it fit the mirror image.
- The stars to draw are exactly the answers, the decoys and the field, listed by position. All are inside the sky and more than 16 apart, so no two figures share one.

**Also checked on every run,** by checks that are themselves only tested:
- If a pattern can be laid on its decoy another way, at a stated size and with all but one star lined up, the last still misses by more than `--miss` (src/refit.stet). With `--mirror`, that includes flipping it. That's measured with two stars lined up exactly, so nudging the pattern can bring the last a little nearer.
- No two dots on a card overlap (src/blur.stet). Both pictures are drawn before either is saved.

**Only tested:**
- That the pictures show the puzzle. test/solve.py solves saved skies by a different method, from the cards and the chart alone, and compares what it finds with the key. It also checks the decoys, the bright stars, the badges, the ruler, the theme and the numbers that the sheet states.
- That the key marks every star of every decoy, and draws answers solid and decoys dotted, each in its card's color (test/solve.py).
- That every small ring in the key is clear of the numbers, and that a decoy's lines keep their gaps wherever the pen goes back (test/key.py).
- That both pictures' cards have the file's names, shapes and lines, in its order, and are on the page with nothing over them (test/cards.py).
- That an atlas pattern has its real shape and span, is never mirrored, and is hidden just as its `x,y` drawing is. test/atlas.py flattens patterns by another method, across 0h and around both poles too, and compares the two puzzles. It also checks every star's mark, and its size on the page among up to 41 cards, and that the spans and the legend are clear of everything else. On a small card, though, the tip of a bright mark may touch the span.
- That a seed repeats its puzzle, and that figures come at all angles and sizes.
- That `--mirror` flips each answer and decoy about half the time, whatever the others do, and flips no card. test/mirror.py solves mirrored skies.
- Reading options and patterns, inventing patterns, and fitting names on cards.
- Saving, and that a kill, a power cut, a failing disk or a second run never leaves a sky with the wrong key. A full disk leaves the earlier sky and key as they were.
