# Find the Hidden Constellation

Makes star-field searches for a cloudy night. It turns and resizes small star patterns, buries them among near misses, and breaks up any copy that appears by accident. It saves `sky.svg`, with the patterns pictured alongside, and `key.svg`, with their lines joined.

## Running it

    stet build
    tmp/main -o tmp/tonight
    tmp/main -o tmp/easy --seed 7 --invent 2 --decoys 1 --field 15
    tmp/main -o tmp/handout --theme paper patterns/northern.txt

The first invents three patterns and prints the seed that makes them again. The last hides three real constellations, in black on white. `--help` lists the options, which include the sizes, the tolerance and how far a decoy misses. The sky is 1000 units wide, and a pattern's size is the distance between its two farthest stars.

To supply patterns, write one on each line of a file, as a name and the `x,y` of at least three stars:

    # Any unit will do, and y grows upward.
    Kite: 0,0 2,3 0,4 -1,3 0,0
    Cross: 0,6 0,3 0,-5 / -4,2 0,3 4,4

Lines join the stars in order, and a slash lifts the pen. Name a star again to go back to it. A star may be on no line, and the key then gives it a dotted ring in each decoy.

The key has six colors. From the seventh pattern on they repeat, and only their shapes tell those patterns' decoys apart.

It exits with 1 if it can't make the puzzle, and says what to change. It exits with 2 for a wrong option or pattern file, and with 3 if it can't save. A hopeless order can take minutes to be refused.

## A harder sheet

    tmp/main -o tmp/hard --mirror

With `--mirror`, each answer and each decoy has an even chance of being flipped over, and the sky's notes say that a pattern may be mirrored. The cards show the patterns as usual. A mirror image then counts as a copy, so none is left by accident, and two patterns can't be mirror images of each other. To make a sheet again, give `--mirror` as well as its seed.

A pattern from an atlas is never flipped, so that it looks as it does overhead. Any `x,y` drawing may be, including the sketches in patterns/northern.txt.

## Real constellations

patterns/atlas.txt has eight, which is more than one sky usually holds. To pick three:

    tmp/main -o tmp/real --pick Orion --pick Cassiopeia --pick Leo patterns/atlas.txt

The others are Big Dipper, Southern Cross, Summer Triangle, Great Square and Lyra. `--pick` works on any file and needs the exact name, as in `--pick "Big Dipper"`. The cards keep the file's order.

To add your own, give each star's right ascension, declination and magnitude:

    Belt: 5h32m00.4s,-0d17m57s,2.2 5h36.2m,-1d12m,1.7 5.679h,-1.94d,1.8

Seconds, or minutes and seconds, may be left off, and only an angle's last part may have decimals. When you go back to a star, you may leave off its magnitude. A pattern may span up to 90.0 degrees. A file may mix atlas and `x,y` patterns, but a line may not.

The card shows the pattern as you see it overhead, with north up and east left, and gives its span. A star is bright if its magnitude is under 1.5, or it's one of its pattern's two brightest. The rest are large dots under 2.5, medium dots under 3.5, and otherwise small. A legend on both pictures says so.

## What's proved, checked and tested

**Proved,** for calls that return:
- The search, which tries pairs of stars as anchors, misses no copy at any angle, position or stated size, even if every star is off by the whole tolerance (src/search.stet). src/pose.stet defines a copy, with its turn and shift as exact fractions. With `--mirror`, a mirror image is a copy too, here and below.
- Breaking up accidental copies only removes field stars, and leaves no copy but the answers. It changes no answer or decoy, and nor does the rest of filling the field (src/sky.stet, src/maker.stet).
- If the maker finds a sky, that has every pattern it was given, and the limits, the numbers of decoys and field stars, and the choice of `--mirror` in the options. If it refuses, nothing is saved (src/maker.stet, src/main.stet). That it ever finds one is only tested.
- The parser gets the file's whole text. All the patterns that it returns, or just those that `--pick` names, come first in the puzzle that's drawn, unchanged and in their order. An unknown name is refused (src/main.stet). That the parser reads them as you drew them is only tested.
- The places worked out for a card's stars are the pattern exactly to scale, the same way up (src/sheet.stet). Writing them into the SVG is only tested.
- The marks that are chosen for a list of magnitudes follow the rule above, and a tie goes to the first (src/magnitude.stet). That each star gets its own magnitude from the file is only tested.
- The chart chooses an atlas star's own mark for it in its answer and in every decoy, even as the stray (src/chart.stet). The card's marks, and writing any mark into the SVG, are only tested.
- The sky's chart is the same for any two puzzles with the same stars, field and marked stars, whichever figures are the answers, if both or neither use an atlas. An atlas pattern marks all its stars, and any other marks its anchors. A star that's neither bright nor from an atlas has a size that depends only on its place (src/chart.stet). The page around the chart doesn't depend on where any star is (src/sheet.stet). Putting the two together is only tested.

**Checked on every run,** before anything is drawn, by a check that's proved to pass only if these hold (src/puzzle.stet). They're about the puzzle in memory, and not the saved pictures.
- Each answer is a copy of its pattern, and no copy uses any other star.
- No answer or decoy is laid on mirrored without `--mirror`, or if its pattern is from an atlas.
- Each decoy has all its stars in place but one, and no star at all is within `--miss` of the empty place.
- No decoy fits its pattern even at twice the tolerance, or within 5 units (a bright dot's radius), at any size up to the sky's width. With `--mirror`, nor does it fit the mirror image.
- The stars to draw are exactly the answers, the decoys and the field, listed by position. All are inside the sky and more than 16 apart, so no two figures share one.

**Also checked on every run,** by checks that are themselves only tested:
- A decoy misses by more than `--miss` in the other ways that its pattern lines up with all but one of its stars, at a stated size (src/refit.stet). With `--mirror`, those include mirrored ways. Without it, this check can overlook a fit at the very end of the sizes, as NOTES.md explains.
- No two dots on a card overlap (src/sheet.stet). Both pictures are drawn before either is saved.

**Only tested:**
- That the pictures show the puzzle. test/solve.py solves saved skies by a different method, from the cards and the chart alone, and compares what it finds with the key. It also checks the decoys, the bright stars, the badges, the ruler, the theme and the numbers that the sheet states.
- That the key marks every star of every decoy, and draws answers solid and decoys dotted, each in its card's color (test/solve.py).
- That both pictures' cards have the file's names, shapes and lines, in its order, and are on the page with nothing over them (test/cards.py).
- That an atlas pattern has its real shape and span, is never mirrored, and is hidden just as its `x,y` drawing is. test/atlas.py flattens patterns by another method, across 0h and around both poles too, and compares the two puzzles. It also checks every star's mark, and that the spans and the legend are clear of everything else.
- That a seed repeats its puzzle, and that figures come at all angles and sizes.
- That `--mirror` flips each answer and decoy about half the time, whatever the others do, and flips no card. test/solve.py solves mirrored skies too.
- Reading options and patterns, inventing patterns, and fitting names on cards.
- Saving, and that a kill, a power cut, a failing disk or a second run never leaves a sky with the wrong key. A full disk leaves the earlier sky and key as they were.
