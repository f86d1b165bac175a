#!/usr/bin/env python3
"""Solves the built program's puzzles from sky.svg alone, and compares the result with key.svg.

It shares no method with the program. It builds up groups of stars whose distances could fit, and
then fits the pattern to each group by least squares. If some pose puts every star within the
tolerance, the best fit's root mean square error is within it too, so no copy gets past.
"""
import cmath
import math
import os
import re
import subprocess
import xml.etree.ElementTree as ElementTree
from itertools import combinations


def marks(element, kind):
    return element.findall(f".//*[@class='{kind}']")


def center(circle):
    return complex(float(circle.get("cx")), float(circle.get("cy")))


def stars_in(element):
    return [center(circle) for circle in marks(element, "star")]


def lines_in(element):
    return [
        tuple(complex(float(line.get("x" + end)), float(line.get("y" + end))) for end in "12")
        for line in element.findall(".//{*}line")
    ]


def size_of(stars):
    return max(abs(a - b) for a, b in combinations(stars, 2))


def mean(values, weights):
    return sum(value * weight for value, weight in zip(values, weights)) / sum(weights)


def errors_of_best_fit(pattern, stars, weights, low=0, high=math.inf):
    """Returns how far off each star is under the best turn, shift and scale from `low` to `high`."""
    own = [star - mean(pattern, weights) for star in pattern]
    seen = [star - mean(stars, weights) for star in stars]
    turn = mean([b * a.conjugate() for a, b in zip(own, seen)], weights)
    scale = abs(turn) / mean([abs(a) ** 2 for a in own], weights)
    turn = cmath.rect(min(max(scale, low), high), cmath.phase(turn))
    return [abs(a * turn - b) for a, b in zip(own, seen)]


def root_mean_square(errors, weights):
    return mean([error**2 for error in errors], weights) ** 0.5


def best_fit(pattern, stars):
    """Returns the root mean square error of the best turn, scale and shift."""
    weights = [1] * len(stars)
    return root_mean_square(errors_of_best_fit(pattern, stars, weights), weights)


def fits(pattern, stars, low, high, tolerance):
    """Whether some pose puts every star within the tolerance, and not just their mean.

    It shifts weight to the worst stars (Lawson's method) until it has such a pose, or until even the
    mean is too large, which shows that there's none.
    """
    weights = [1] * len(stars)
    for _ in range(10_000):
        errors = errors_of_best_fit(pattern, stars, weights, low, high)
        if max(errors) <= tolerance:
            return True
        if root_mean_square(errors, weights) > tolerance:
            return False
        weights = [weight * error / mean(errors, weights) for weight, error in zip(weights, errors)]
    raise AssertionError(f"too close to call: {stars}")


def copies(pattern, sky, low, high, tolerance, chosen=()):
    """Yields the copies that start with `chosen`, at a scale from `low` to `high`."""
    if len(chosen) == len(pattern):
        if best_fit(pattern, chosen) <= tolerance:
            yield chosen
        return
    for star in sky:
        least, most = low, high
        for own, other in zip(pattern, chosen):
            length = abs(pattern[len(chosen)] - own)
            least = max(least, (abs(star - other) - 2 * tolerance) / length)
            most = min(most, (abs(star - other) + 2 * tolerance) / length)
        if least <= most and star not in chosen:
            yield from copies(pattern, sky, least, most, tolerance, chosen + (star,))


def check(arguments, patterns, decoys):
    print("checking", arguments, flush=True)
    subprocess.run([os.environ["PROGRAM"], "-o", "out", *arguments.split()], check=True)
    sheet, key = (ElementTree.parse(f"out/{name}.svg").getroot() for name in ("sky", "key"))
    stated = re.search(
        r"from (\d+) to (\d+).*within (\d+).*more than (\d+)", " ".join(sheet.itertext()), re.S
    )
    smallest, largest, tolerance, miss = map(int, stated.groups())

    sky = stars_in(sheet.find(".//*[@id='stars']"))
    assert sky == stars_in(key.find(".//*[@id='stars']"))
    assert sky == sorted(sky, key=lambda star: (star.real, -star.imag)), "the order gives a hint"
    assert len(marks(sheet, "card")) == len(marks(key, "answer")) == patterns
    assert len(marks(key, "miss")) == patterns * decoys

    for index, card in enumerate(marks(sheet, "card")):
        pattern = stars_in(card)
        limits = smallest / size_of(pattern), largest / size_of(pattern), tolerance
        found = list(copies(pattern, sky, *limits))
        answer = marks(key, "answer")[index]
        ringed = frozenset(center(ring) for ring in answer.findall("{*}circle"))
        assert {frozenset(copy) for copy in found} == {ringed}, found
        assert any(fits(pattern, copy, *limits) for copy in found), "the card misses its answer"
        assert lines_in(answer) in [
            [tuple(copy[pattern.index(end)] for end in line) for line in lines_in(card)]
            for copy in found
        ]

        for number in range(index * decoys, (index + 1) * decoys):
            [(stray, place)] = lines_in(marks(key, "miss")[number])
            stars = {end for line in lines_in(marks(key, "decoy")[number]) for end in line}
            assert stray in stars and stars <= set(sky)
            # The key rounds the empty place to whole units.
            assert min(abs(star - place) for star in sky) > miss - 0.5**0.5
            mended = copies(pattern, stars - {stray} | {place}, *limits)
            assert any(fits(pattern, copy, *limits) for copy in mended), "it's no near miss"
            loose = 0, 1000 / size_of(pattern), 2 * tolerance
            assert not any(fits(pattern, copy, *loose) for copy in copies(pattern, stars, *loose))


with open("regular.txt", "w") as file:
    file.write("Square & <co>: 0,0 1,0 1,1 0,1 0,0\nBelt: 0,0 1,0 2,0\n")

for seed in range(4):
    check(f"--seed {seed}", patterns=3, decoys=2)
    check(f"--seed {seed} regular.txt --theme paper", patterns=2, decoys=2)
    check(f"--seed {seed} --stars 4 --decoys 1 --tolerance 6 --miss 40", patterns=3, decoys=1)

check("--seed 1 --stars 9 --min-size 500 --max-size 700 --decoys 1", patterns=3, decoys=1)
check("--seed 1 --invent 1 --field 250", patterns=1, decoys=2)

# When cards were rounded to whole units, one of these missed its answer, and one had extra copies.
check("--seed 23 --tolerance 1", patterns=3, decoys=2)
check("--seed 35 --stars 3 --decoys 3 --max-size 560 --tolerance 2 --miss 16", patterns=3, decoys=3)

# Small cards and large answers magnify any error in a card the most.
for seed in range(4):
    large = "--invent 6 --min-size 900 --max-size 1000 --tolerance 1 --decoys 1 --field 0"
    check(f"--seed {seed} {large}", patterns=6, decoys=1)
