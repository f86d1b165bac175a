# Find the Hidden Constellation

This program makes star-field searches, for an astronomy club to do on a cloudy night. It turns and resizes small star patterns, and hides each one exactly once among other stars. It saves two pictures to print. `sky.svg` is the puzzle, with a card beside the sky for each pattern to find, and `key.svg` shows the solution.

## The parts of a puzzle

- The **sky** is a disc that's 1000 units wide. All distances are in those units.
- A pattern's **size** is the distance between its two farthest stars. It's hidden at a size from 160 to 320, unless you set `--min-size` and `--max-size`.
- The **tolerance** is how far a star may be from its place and still count. It's 4, unless you set `--tolerance`.
- A **copy** is a group of stars that a pattern fits, at any angle and an allowed size, with every star within the tolerance. The one copy that's hidden on purpose is the pattern's **answer**.
- A **decoy** is a group of stars that would be a copy, except that one **stray** star is out of place. The spot where that star should have been is the **empty place**. Each pattern has two decoys, unless you set `--decoys`.
- The **miss** is the distance that a stray star has to be off by. It's off by more than 30, unless you set `--miss`.
- The **field** is all the stars that belong to no answer or decoy. There are 40, unless you set `--field`. If one of them makes a copy by accident, it's removed and replaced elsewhere.

## Making a puzzle

Build the program, and give it a folder to save in:

    stet build
    tmp/main -o tmp/tonight --seed 5

It invents three patterns, hides them, and prints:

    Seed 5: hid 3 patterns and 6 decoys among 85 stars.
    Removed 1 star to break up accidental copies.
    Saved sky.svg and key.svg in tmp/tonight

Open the two pictures in a browser to see or print them. The same seed and options always make the same puzzle. If you leave out `--seed`, you get a new puzzle, and its seed is printed.

The first command below makes an easier puzzle. The second hides sketches of three real constellations, in black on white. `--help` lists all the options.

    tmp/main -o tmp/easy --seed 7 --invent 2 --decoys 1 --field 15
    tmp/main -o tmp/handout --theme paper patterns/northern.txt

In the key, solid lines join each answer and dotted lines join each decoy, in their card's color. A small ring marks each empty place.

If the program can't make the puzzle, it says what to change and exits with 1. It exits with 2 for a wrong option or file of patterns, and with 3 if it can't save.

## Your own patterns

Write one pattern on each line of a file, as a name and the `x,y` of at least three stars. Then name that file in the command, as in the last example.

    # Any unit will do, and y grows upward.
    Kite: 0,0 2,3 0,4 -1,3 0,0
    Cross: 0,6 0,3 0,-5 / -4,2 0,3 4,4

Lines join the stars in order, and a slash lifts the pen. Name a star again to go back to it. Two stars that are joined again still have just one line. A star may be on no line, and the key then gives it a dotted ring in each decoy.

## Real constellations

A pattern can also come from a star atlas, which lists real stars' places and their magnitudes. A lower magnitude is a brighter star. The file patterns/atlas.txt has eight, which is more than one sky usually holds, so this picks three:

    tmp/main -o tmp/real --pick Orion --pick Cassiopeia --pick Leo patterns/atlas.txt

The others are Big Dipper, Southern Cross, Summer Triangle, Great Square and Lyra. `--pick` works on any file and needs the exact name, as in `--pick "Big Dipper"`. The cards keep the file's order.

To add your own, give each star's right ascension, declination and magnitude:

    Belt: 5h32m00.4s,-0d17m57s,2.2 5h36.2m,-1d12m,1.7 5.679h,-1.94d,1.8

Seconds, or minutes and seconds, may be left off, and only an angle's last part may have decimals. When you go back to a star, you may leave off its magnitude. A pattern may span up to 90.0 degrees. A file may mix atlas and `x,y` patterns, but a line may not.

The card shows the pattern as you see it overhead, with north up and east left, and gives its span, which is the widest angle between two of its stars. A star is bright if its magnitude is under 1.5, or it's one of its pattern's two brightest. The rest are large dots under 2.5, medium dots under 3.5, and otherwise small. A legend on both pictures explains these marks. However small the cards are, their marks keep the size that they have in the sky, so a close pair such as Orion's belt may be refused on a sheet of many patterns.

## A harder sheet

    tmp/main -o tmp/hard --mirror

With `--mirror`, each answer and each decoy has an even chance of being flipped over, and the sky's notes say that a pattern may be mirrored. The cards show the patterns as usual. A mirror image then counts as a copy, so none is left by accident, and two patterns can't be mirror images of each other. To make a sheet again, give `--mirror` as well as its seed.

A pattern from an atlas is never flipped, so that it looks as it does overhead. Any `x,y` drawing may be, including the sketches in patterns/northern.txt.

## Limits

- A line that starts with `#` is a comment, even if it was meant as a name.
- Some editors put an invisible byte order mark at the start of a file. It's skipped only there, so joining such files can spoil a name or a comment.
- A chance shape that's just outside the tolerance or the sizes may stay in the sky, and the key doesn't mark it.
- A key doesn't say whether it's for a `--mirror` sheet.
- The key has six colors. From the seventh pattern on they repeat, and only their shapes tell those patterns' decoys apart.
- A refusal that says "found no place" can also mean that one pattern is too like part of another.
- Orion, Leo and Summer Triangle together are usually refused, and `--decoys 1` helps.
- A hopeless order can take minutes to be refused.

## What's proved and what's only tested

A proof covers every input, and a test covers only the cases that it tries. The proofs are about the puzzle that the program works out, in a run that doesn't crash or hang. It's only tested that the saved pictures show that puzzle. With `--mirror`, a mirror image counts as a copy in all that follows.

### Proved

- The search for copies misses none, at any angle, position or allowed size, even if every star is off by the whole tolerance (src/search.stet).
- Breaking up accidental copies removes only field stars, and leaves no copy but the answers. Filling the field changes no answer or decoy (src/sky.stet, src/maker.stet).
- A finished puzzle has the numbers of decoys and field stars that you asked for, and is checked by your sizes, tolerance, miss and `--mirror`. Nothing is saved unless a puzzle was finished (src/maker.stet, src/main.stet).
- Once your file has been read, all its patterns are hidden, or just those that `--pick` names. They come first, unchanged and in the file's order. An unknown name is refused (src/main.stet).
- No pattern has two lines between the same two stars (src/pattern.stet).
- A card's stars are laid out exactly to scale, and the same way up as the pattern (src/cards.stet).
- An atlas pattern's marks follow the magnitudes that were read, by the rule above. A tie for the two brightest goes to the star that's named first (src/magnitude.stet).
- A decoy has the same bright stars as its answer, which are the two farthest apart. In an atlas pattern, every star instead has its own mark in both, even as the stray. Any other star that isn't bright gets its size from its place, whatever it belongs to (src/star_marks.stet).
- Nothing in the way that the puzzle's page is drawn tells an answer from a decoy (src/chart.stet, src/sheet.stet). Where they are can still be a slight hint, since answers try to keep away from each other.
- The key numbers each answer, and no number is within 19 units of an empty place, which leaves room for the small ring (src/badges.stet).

### Checked on every run

Before anything is drawn, the puzzle goes through a check that's proved to pass only if these rules hold (src/puzzle.stet):

- Each answer is a copy of its pattern, and no copy uses any other star.
- No answer or decoy is laid on mirrored without `--mirror`, or if its pattern is from an atlas.
- Each decoy has all its stars in place but one, and no star at all is within the miss of its empty place.
- No decoy fits its pattern even at twice the tolerance, or within 5 units, at any size up to the sky's width.
- The stars to draw are exactly the answers, the decoys and the field, listed by position. All are inside the sky and more than 16 apart, so no answers or decoys share one.

Two more checks are made on every run, but are themselves only tested:

- If a pattern can be laid on its decoy another way, at an allowed size and with all but one star in place, the last is still off by more than the miss (src/refit.stet). That's measured with two stars lined up exactly, so nudging the pattern can bring the last a little nearer.
- No two stars blur together on a card (src/blur.stet).

### Only tested

- Ordinary orders succeed, a seed repeats its puzzle, and patterns are hidden at all angles and sizes.
- The options are read correctly, and the patterns that are invented follow `--invent` and `--stars`.
- Every line of your file is read, with the stars, lines and magnitudes that you wrote.
- The pictures show the puzzle. test/solve.py and test/mirror.py solve saved skies by a different method, from the cards and the stars alone, and compare what they find with the key. They also check the decoys, the bright stars, the ruler, the theme and the numbers that the sheet states.
- The key marks every star of every decoy, and draws answers solid and decoys dotted, each in its card's color. Each small ring is at its empty place, and each number is beside its answer and clear of those rings. A decoy's lines keep their gaps wherever the pen goes back (test/solve.py, test/key.py).
- Both pictures' cards have the file's names, shapes and lines, in its order, and are on the page with nothing over them (test/cards.py). A long name fits on its card.
- An atlas pattern has its real shape and span, even across 0h or around a pole, and is hidden just as its `x,y` drawing is. Its stars have the same marks on its card as in the sky, among up to 41 cards. The spans and the legend are clear of everything else, except that the tip of a bright mark may touch the span on a small card (test/atlas.py).
- `--mirror` flips each answer and decoy about half the time, whatever the others do, and flips no card.
- A kill, a power cut, a failing disk or a second run never leaves a sky with the wrong key. A full disk leaves the earlier sky and key as they were.
