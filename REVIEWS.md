# Reviews

## 2027-01-08, at 87a4cbb

I found two small bugs, both in how the key is drawn. I found no missing answer, second copy, panic or lost file.

### What I tried
- 12,000 random orders, two thirds with `--mirror`, of symmetric, nearly symmetric, straight, clustered and atlas patterns, at many sizes and tolerances. About 8,300 made a sky, and the rest were refused. I solved each from its picture with test/solve.py's fitting, and measured its decoys.
- 100 seeds each of README.md's orders and of every atlas pattern, and the keys of 1,000 usual seeds, with and without `--mirror`. I looked at some in a browser.
- About 60 odd files, with control characters, other scripts, joined and repeated lines, extreme numbers and the pole. Also a file that's cut short, a pipe, 20,000 patterns, and a saved sky as the input.
- The options' limits, saving through links and over the input, and four runs at once in one folder.

### Bugs, worst first
1. **An answer's number can hide a decoy's empty place.**
   - Input: `tmp/main -o out --seed 224`. Seeds 457, 699 and 741 do it too, so it's about one usual key in 250.
   - Right: all six small rings can be seen. The key says "A small empty ring shows where each decoy's stray star should have been."
   - Got: five. The ring at 864,329, for a decoy of The Sleeping Eel, is wholly under badge 1 at 863,330. The line from that stray star ends at another pattern's number.
2. **A decoy's line can be all but solid if the pen goes back along it.**
   - Input: `tmp/main -o out --seed 1 --theme paper --decoys 4 p.txt`, with `Cross: 0,6 0,3 -4,2 0,3 4,4 0,3 0,-5 0,3 0,6`. README.md says "Name a star again to go back to it."
   - Right: decoys are as dotted as they are when the same lines are drawn with slashes. NOTES.md says that a decoy is dotted, and the key says "Solid lines join the real constellations."
   - Got: on some lines the gaps shrink from 4 units to about 1, or 0.2 mm on A4. One decoy's whole crossbar looks nearly solid, like the line to its empty place. The answer is still bolder, and has its rings.

### Gaps for the owner to decide
- **A decoy can miss by less than the sheet says.** With `--seed 276 --stars 3 --invent 2 --miss 60 --field 0`, the sheet says "more than 60", and one misses by 36, as NOTES.md warns. Supplied triangles do it too. With `--mirror`, the largest shortfall that I saw was about one tolerance, which nudging the pattern explains.
- **`--mirror` flips no atlas pattern,** though the ticket gives each answer and decoy a chance. `--mirror --pick Orion patterns/atlas.txt` says "it may be mirrored" and never is. Yet the sketches of real constellations in patterns/northern.txt are flipped, despite rule 10.
- **`--mirror` can change an invented card,** though the ticket says that the cards don't change. Of seeds 1 to 1,000, that's 420 and 763.
- **A key doesn't say whether it's for the mirrored sheet.** `--seed 1` with and without `--mirror` makes keys with the same heading and cards, for different skies. A club that prints both could mix them up.
- **Some joined lines still lose a pattern without a warning.** `A: 0,0/1,0/0,2 B: 0,0 1,0 0,3` hides only B, under a long name. So do two atlas lines joined in that way.
- **With a small tolerance, a shape that looks like a second copy can stay.** With `--seed 2 --tolerance 1 --stars 4`, the third pattern fits other stars to within 2.6, the smallest dot's radius. The key doesn't mark them. Only decoys have to be off by more than 5.
- **A hopeless order is slow to be refused,** as README.md warns. `--seed 1 --mirror --stars 12 --field 5000` took two minutes.
