#!/usr/bin/env python3
"""Solves the puzzles that the built program makes with --mirror."""
from drawings import lopsided, regular
from picture import marks
from program import shipped_file
from solution import check_puzzle, source
from solver import is_flipped

# A mirror image counts here, whether it's an answer, an accident or another way to fit a decoy.
for seed in range(6):
    check_puzzle(f"--mirror --seed {seed}", patterns=3, decoys=2)
    check_puzzle(f"--mirror --seed {seed}", shipped_file("northern.txt"), patterns=3, decoys=2)
    check_puzzle(f"--mirror --seed {seed}", regular, patterns=2, decoys=2)
    check_puzzle(f"--mirror --seed {seed} --stars 4 --invent 1 --field 100", patterns=1, decoys=2)
    for tolerance, miss in [(1, 16), (1, 100), (4, 30), (4, 60)]:
        limits = f"--mirror --seed {seed} --tolerance {tolerance} --miss {miss} --field 0"
        check_puzzle(f"{limits} --stars 3 --invent 2", patterns=2, decoys=2)
        check_puzzle(limits, lopsided, patterns=2, decoys=2)

# The Hook's answer and each of its decoys are mirrored about half the time, and its card never is.
hook, options = "Hook: 0,0 0,6 2,8 5,7 3,4\n", "--field 0 --theme paper"
[plain] = marks(check_puzzle(f"--seed 1 {options}", hook, patterns=1, decoys=2), "card")
flips = []
for seed in range(1, 201):
    key = check_puzzle(f"--mirror --seed {seed} {options}", hook, patterns=1, decoys=2)
    assert source(*marks(key, "card")) == source(plain)
    flips.append([is_flipped(plain, figure) for figure in marks(key, "answer") + marks(key, "decoy")])

# The margin is three standard deviations.
counts = list(map(sum, zip(*flips)))
assert len(counts) == 3 and all(abs(count - 100) <= 21 for count in counts), counts
