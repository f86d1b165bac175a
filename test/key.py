#!/usr/bin/env python3
"""Checks that the marks in the built program's keys don't spoil each other.

solve.py checks that they're the right marks, in the right places.
"""
import random

from pens import check_numbers
from picture import empty_places_in, lines_in, marks
from program import run


def check_crowded_key(arguments, decoys):
    key = run(arguments).key
    assert len(empty_places_in(key)) == decoys
    check_numbers(key)


def has_ink(line, ends, spot):
    """Whether one of a dotted line's dots, with its round ends, covers the spot."""
    start, end = ends
    length = abs(end - start)
    dot, gap = map(float, line.get("stroke-dasharray").split())
    seen = (spot - start) / (end - start) * length
    nearest = seen.real - (seen.real + float(line.get("stroke-dashoffset", 0))) % (dot + gap)
    return any(
        abs(seen - min(max(seen.real, first, 0), first + dot, length)) <= float(line.get("stroke-width")) / 2
        for first in (nearest, nearest + dot + gap)
        if -dot <= first <= length
    )


def check_gaps(key):
    """Each of a decoy's lines is about as dotted among the others as it would be alone."""
    for decoy in marks(key, "decoy"):
        lines = list(zip(decoy.findall("{*}line"), lines_in(decoy)))
        for line, (start, end) in lines:
            spots = [start + (end - start) * step / 200 for step in range(200)]
            gaps = [spot for spot in spots if not has_ink(line, (start, end), spot)]
            filled = sum(any(has_ink(*other, spot) for other in lines) for spot in gaps) / len(gaps)

            # Lines that meet or cross have to share a little.
            assert filled <= 0.15, f"{filled:.0%} of the gaps from {start} to {end} are filled"


def check_wandering_pen(stars, seed):
    """The pen goes to each star, and on at random, so it often goes back."""
    rng = random.Random(seed)
    words = rng.sample(stars.split(), len(stars.split())) + rng.choices(stars.split(), k=6)
    drawing = " ".join(word + " /" * (rng.random() < 0.15) for word in words)
    order = f"--seed {seed} --decoys 4 --field 0 {'--mirror' * (seed % 2)}"
    check_gaps(run(order, f"Any: {drawing}\n").key)


# In these, the spot that's clearest of stars is a decoy's empty place.
for seed in 224, 457, 699, 741:
    check_crowded_key(f"--seed {seed}", decoys=6)

# The more decoys there are, the more of an answer's clear spots they take.
for seed in range(30):
    mirror = "--mirror" * (seed % 2)
    order = f"--seed {seed} --invent 4 --stars 7 --decoys 8 --tolerance 1 --miss {16 + seed} {mirror}"
    check_crowded_key(order, decoys=32)

for seed in range(20):
    check_wandering_pen("0,0 0,6 2,8 5,7 3,4", seed)

# Where stars are in a row, or very nearly, the pen can go back along a line to a different star.
check_gaps(run("--seed 1 --theme paper --decoys 4", "Cross: 0,6 0,-5 0,3 -4,2 0,3 4,4\n").key)
for seed in range(20):
    check_wandering_pen("0,0 2,1 6,3.02 10,5 3,6", seed)
