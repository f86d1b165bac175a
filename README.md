# Find the Hidden Constellation

Makes star-field searches for a cloudy night. It turns and resizes small star patterns, buries them among near misses, and breaks up any copy that appears by accident. It saves `sky.svg`, with the patterns pictured alongside, and `key.svg`, with their lines joined.

## Running it

    stet build
    tmp/main -o tmp/tonight
    tmp/main -o tmp/easy --seed 7 --invent 2 --decoys 1 --field 15
    tmp/main -o tmp/handout --theme paper patterns/northern.txt

The first invents three patterns and prints the seed that makes them again. The last hides three real constellations, in black on white. `--help` lists the options, which include the sizes, the tolerance and how far a decoy misses. The sky is 1000 units wide, and a pattern's size is the distance between its two farthest stars.

To supply patterns, write one on each line of a file, as a name and the `x,y` of at least three stars:

    # Any unit will do, and y grows upward.
    Kite: 0,0 2,3 0,4 -1,3 0,0
    Cross: 0,6 0,3 0,-5 / -4,2 0,3 4,4

Lines join the stars in order, and a slash lifts the pen. Name a star again to go back to it.

It exits with 1 if it can't make the puzzle, and says what to change. It exits with 2 for a wrong option or pattern file, and with 3 if it can't save.

## What's proved, checked and tested

**Proved,** for calls that return:
- The search, which tries pairs of stars as anchors, misses no copy at any angle, position or stated size, even if every star is off by the whole tolerance (src/search.stet). src/pose.stet defines a copy, with its turn and shift as exact fractions.
- Breaking up accidental copies changes no answer or decoy, and leaves every answer's stars in the sky (src/sky.stet).

**Checked on every run,** before anything is drawn, by a check that's proved to pass only if these hold (src/puzzle.stet):
- Each answer is a copy of its pattern, and no copy uses any other star.
- Each decoy has all its stars in place but one, and no star at all is within `--miss` of the empty place.
- No decoy fits its pattern even at twice the tolerance, at any size up to the sky's width.

**Only tested:** that the maker finds a sky with all that was ordered, that stars keep apart, that a seed repeats its puzzle, reading and inventing patterns, and drawing and saving the pictures. test/solve.py solves saved skies by a different method, from the picture alone, and compares what it finds with the key.
