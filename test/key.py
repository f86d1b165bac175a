#!/usr/bin/env python3
"""Checks that the marks in the built program's keys don't spoil each other.

solve.py checks that they're the right marks, in the right places.
"""
import os
import subprocess

from picture import center, marks, read_picture, rings_in


def key_for(arguments):
    print("checking", arguments, flush=True)
    subprocess.run([os.environ["PROGRAM"], "-o", "out", *arguments.split()], check=True)
    return read_picture("out/key.svg")


def check_numbers(key, rings):
    """Each number is beside its answer, and hides no part of the ring at a decoy's empty place."""
    places = [ring for miss in marks(key, "miss") for ring in rings_in(miss)]
    assert len(places) == rings
    for badge, answer in zip(key.findall("*[@class='badge']"), marks(key, "answer"), strict=True):
        [disc] = rings_in(badge)
        assert min(abs(center(star) - center(disc)) for star in rings_in(answer)) < 40
        for ring in places:
            reach = float(disc.get("r")) + float(ring.get("r")) + float(ring.get("stroke-width")) / 2
            assert abs(center(ring) - center(disc)) > reach, f"a number hides {center(ring)}"


# In these, the spot that's clearest of stars is a decoy's empty place.
for seed in 224, 457, 699, 741:
    check_numbers(key_for(f"--seed {seed}"), rings=6)

# The more decoys there are, the more of an answer's clear spots they take.
for seed in range(30):
    mirror = "--mirror" * (seed % 2)
    order = f"--seed {seed} --invent 4 --stars 7 --decoys 8 --tolerance 1 --miss {16 + seed} {mirror}"
    check_numbers(key_for(order), rings=32)
