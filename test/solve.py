#!/usr/bin/env python3
"""Solves the built program's puzzles, on usual orders and on hard ones. mirror.py has more."""
import random

from drawings import lopsided, random_drawings, regular
from solution import check_puzzle

for seed in range(4):
    check_puzzle(f"--seed {seed}", patterns=3, decoys=2)
    check_puzzle(f"--seed {seed} --theme paper", regular, patterns=2, decoys=2)
    check_puzzle(f"--seed {seed} --stars 4 --decoys 1 --tolerance 6 --miss 40", patterns=3, decoys=1)

check_puzzle("--seed 5", patterns=3, decoys=2)
for theme in ("night", "paper"):
    check_puzzle(f"--seed 5 --invent 6 --theme {theme}", patterns=6, decoys=2)

check_puzzle("--seed 1 --stars 9 --min-size 500 --max-size 700 --decoys 1", patterns=3, decoys=1)
check_puzzle("--seed 1 --invent 1 --field 250", patterns=1, decoys=2)

# When cards were rounded to whole units, one of these missed its answer, and one had extra copies.
check_puzzle("--seed 23 --tolerance 1", patterns=3, decoys=2)
triangles = "--stars 3 --decoys 3 --max-size 560 --tolerance 2 --miss 16"
check_puzzle(f"--seed 35 {triangles}", patterns=3, decoys=3)

# One of this key's empty places used to be off the page.
wide = "--tolerance 6 --miss 96 --min-size 40 --max-size 1000"
check_puzzle(f"--seed 883237 {wide} --decoys 4 --field 0 --invent 1 --stars 8", patterns=1, decoys=4)

# Small cards and large answers magnify any error in a card the most.
for seed in range(4):
    large = "--invent 6 --min-size 900 --max-size 1000 --tolerance 1 --decoys 1 --field 0"
    check_puzzle(f"--seed {seed} {large}", patterns=6, decoys=1)

# Triangles, and patterns that are symmetric but for one star, fit their decoys in several ways.
for seed in range(4):
    for tolerance, miss in [(1, 16), (1, 100), (4, 30), (4, 60)]:
        limits = f"--seed {seed} --tolerance {tolerance} --miss {miss} --field 0"
        check_puzzle(f"{limits} --stars 3 --invent 2", patterns=2, decoys=2)
        check_puzzle(limits, lopsided, patterns=2, decoys=2)

# These seeds try a decoy that a triangle's short side fits, at the very end of the stated sizes.
for seed in 276, 273, 320, 798:
    check_puzzle(f"--seed {seed} --stars 3 --invent 2 --miss 60 --field 0", patterns=2, decoys=2)

# Any of a pattern's stars may be on no line, whether it's an anchor, the stray or neither.
for seed in range(30):
    rng = random.Random(seed)
    patterns, decoys = rng.randint(1, 3), rng.randint(1, 3)
    drawings = random_drawings(patterns, rng)
    options = f"--decoys {decoys} --field 5 --theme {rng.choice(['night', 'paper'])}"
    check_puzzle(f"--seed {seed} {options}", drawings, patterns=patterns, decoys=decoys)
