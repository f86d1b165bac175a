# Reviews

## 2027-01-08, at 87a4cbb

I found two small bugs, both in how the key is drawn. I found no missing answer, second copy, panic or lost file.

### What I tried
- 12,000 random orders, two thirds with `--mirror`, of symmetric, nearly symmetric, straight, clustered and atlas patterns, at many sizes and tolerances. About 8,300 made a sky, and the rest were refused. I solved each from its picture with test/solve.py's fitting, and measured its decoys.
- 100 seeds each of README.md's orders and of every atlas pattern, and the keys of 1,000 usual seeds, with and without `--mirror`. I looked at some in a browser.
- About 60 odd files, with control characters, other scripts, joined and repeated lines, extreme numbers and the pole. Also a file that's cut short, a pipe, 20,000 patterns, and a saved sky as the input.
- The options' limits, saving through links and over the input, and four runs at once in one folder.

### Bugs, worst first
1. **An answer's number can hide a decoy's empty place.**
   - Input: `tmp/main -o out --seed 224`. Seeds 457, 699 and 741 do it too, so it's about one usual key in 250.
   - Right: all six small rings can be seen. The key says "A small empty ring shows where each decoy's stray star should have been."
   - Got: five. The ring at 864,329, for a decoy of The Sleeping Eel, is wholly under badge 1 at 863,330. The line from that stray star ends at another pattern's number.
2. **A decoy's line can be all but solid if the pen goes back along it.**
   - Input: `tmp/main -o out --seed 1 --theme paper --decoys 4 p.txt`, with `Cross: 0,6 0,3 -4,2 0,3 4,4 0,3 0,-5 0,3 0,6`. README.md says "Name a star again to go back to it."
   - Right: decoys are as dotted as they are when the same lines are drawn with slashes. NOTES.md says that a decoy is dotted, and the key says "Solid lines join the real constellations."
   - Got: on some lines the gaps shrink from 4 units to about 1, or 0.2 mm on A4. One decoy's whole crossbar looks nearly solid, like the line to its empty place. The answer is still bolder, and has its rings.

### Gaps for the owner to decide
- **A decoy can miss by less than the sheet says.** With `--seed 276 --stars 3 --invent 2 --miss 60 --field 0`, the sheet says "more than 60", and one misses by 36, as NOTES.md warns. Supplied triangles do it too. With `--mirror`, the largest shortfall that I saw was about one tolerance, which nudging the pattern explains.
- **`--mirror` flips no atlas pattern,** though the ticket gives each answer and decoy a chance. `--mirror --pick Orion patterns/atlas.txt` says "it may be mirrored" and never is. Yet the sketches of real constellations in patterns/northern.txt are flipped, despite rule 10.
- **`--mirror` can change an invented card,** though the ticket says that the cards don't change. Of seeds 1 to 1,000, that's 420 and 763.
- **A key doesn't say whether it's for the mirrored sheet.** `--seed 1` with and without `--mirror` makes keys with the same heading and cards, for different skies. A club that prints both could mix them up.
- **Some joined lines still lose a pattern without a warning.** `A: 0,0/1,0/0,2 B: 0,0 1,0 0,3` hides only B, under a long name. So do two atlas lines joined in that way.
- **With a small tolerance, a shape that looks like a second copy can stay.** With `--seed 2 --tolerance 1 --stars 4`, the third pattern fits other stars to within 2.6, the smallest dot's radius. The key doesn't mark them. Only decoys have to be off by more than 5.
- **A hopeless order is slow to be refused,** as README.md warns. `--seed 1 --mirror --stars 12 --field 5000` took two minutes.

## 2027-01-08, a second review, at b08d8ff

I found three more small bugs, and none makes a puzzle's answer wrong. The code hasn't changed, so the review above still stands.

### What I tried
- 1,000 random orders without `--mirror`, against a build of a43d43d, from before that option. Every picture, printed line and refusal was the same.
- Sheets of 7 to 60 patterns, 1,500 field stars (26 seconds), the largest seed and sizes, and printing to PDF. I measured the cards' marks as they come out on the page.
- Every choice of one, two or three atlas patterns, on three seeds, with and without `--mirror`. I also paired them with README.md's patterns, Scorpius and the Little Dipper.
- 4,800 skies searched as a member would, from pairs of bright stars, for shapes that the key doesn't explain.
- Guessing the answer without matching it. In 300 usual skies, the outermost or loneliest of a pattern's three figures is its answer 39% of the time, so the hint is as slight as README.md says.
- About 60 odd files and options, including files joined by `cat`. Also a size limit while saving, and a folder where the key or its draft goes. No saved file was lost.

### Bugs, worst first
1. **With seven or more patterns, an atlas star's dot on its card doesn't match the sky or the legend.**
   - Input: `tmp/main -o out --seed 1 --tolerance 1 --decoys 1 --invent 1 patterns/atlas.txt`, which has nine cards.
   - Right: Cassiopeia's three dots have radii of 4, 3 and 3 on its card, as in the sky. Rule 9 says that an atlas star "looks the same on its card, in its answer and in every decoy", and the legend says that it's for the cards.
   - Got: 2.7, 2.0 and 2.0 on the page, while the legend's dots are still 4, 3 and 2. So its star of magnitude 2.3 reads as "under 3.5", and those of 2.7 and 3.4 as "3.5 or fainter". Every card is affected, in both pictures. With seven or eight cards it's milder: 3.4, 2.6 and 2.6.
2. **After two files are joined, a line that's commented out can be hidden as a pattern.**
   - Input: `printf 'Kite: 0,0 2,3 0,4 -1,3\r\n' > a.txt`, and `printf '\xef\xbb\xbf# Hook: 0,0 0,6 2,8 5,7 3,4\r\n' > b.txt`, which starts with a byte order mark, as some Windows editors' files do. Then `cat a.txt b.txt > p.txt` and `tmp/main -o out --seed 1 p.txt`.
   - Right: only Kite is hidden, or line 2 is refused. By itself, b.txt "has no patterns".
   - Got: "hid 2 patterns", with a card named "# Hook". If that line isn't a comment, `--pick Hook` fails with `no pattern is named "Hook": the file has "Kite", "Hook"`, where the mark can't be seen.
3. **A refusal can give the wrong reason.**
   - Input: `tmp/main -o out --seed 1 --max-size 218 p.txt`, with the atlas's Orion and then README.md's Belt.
   - Right: it says that Orion makes an extra copy of Belt, as it does with `--max-size 220`. README.md promises to say what to change.
   - Got: "found no place for Orion with its stars inside the sky and over 16 apart: try other sizes, or fewer patterns". Yet Orion has room, as `--pick Orion` shows, and larger sizes are refused too. A 14-star Scorpius with Belt does the same at the usual sizes.

### Gaps for the owner to decide
- **An accident can be a nearer miss than any decoy, and the key doesn't show it.** In 479 of 1,000 skies with `--stars 4`, a pattern fits two bright stars with only one star out of place, by 30 or less. With `--seed 677`, the third pattern can be nudged to within 6 of 228,391, 264,568, 200,484 and 110,482. The sheet allows 4, and says that a decoy is off by more than 30, so a member could fairly claim it. At the usual settings, it's 18 skies in 1,000.
- **A copy just outside the stated sizes stays, even if it's all bright.** With `--seed 1 --pick "Summer Triangle" patterns/atlas.txt`, three bright stars fit to within 2 at a size of 340, where the sheet allows 320. They're at 512,802, 446,603 and 209,848, and only the ruler rules them out.
- **Some picks of three from the atlas are usually refused.** Orion, Summer Triangle and Leo failed for 34 of 40 seeds, and for only one with `--decoys 1`. Every refused three that I saw had Summer Triangle. README.md warns only that eight are too many.
- **A pattern whose name starts with `#` is skipped without a warning,** as in `#1 Kite: 0,0 2,3 0,4 -1,3`.
