#!/usr/bin/env python3
"""Solves the built program's puzzles from sky.svg alone, and compares the result with key.svg.

It shares no method with the program. It builds up groups of stars whose distances could fit, and
then fits the pattern to each group by least squares. If some pose puts every star within the
tolerance, the best fit's root mean square error is within it too, so no copy gets past.
"""
import os
import re
import subprocess
import xml.etree.ElementTree as ElementTree
from itertools import combinations


def marks(element, kind):
    return element.findall(f".//*[@class='{kind}']")


def center(circle):
    return complex(float(circle.get("cx")), float(circle.get("cy")))


def stars_in(element):
    return [center(circle) for circle in marks(element, "star")]


def lines_in(element):
    return [
        tuple(complex(float(line.get("x" + end)), float(line.get("y" + end))) for end in "12")
        for line in element.findall(".//{*}line")
    ]


def size_of(stars):
    return max(abs(a - b) for a, b in combinations(stars, 2))


def best_fit(pattern, stars):
    """Returns the root mean square error of the best turn, scale and shift."""
    own = [star - sum(pattern) / len(pattern) for star in pattern]
    seen = [star - sum(stars) / len(stars) for star in stars]
    turn = sum(b * a.conjugate() for a, b in zip(own, seen)) / sum(abs(a) ** 2 for a in own)
    return (sum(abs(a * turn - b) ** 2 for a, b in zip(own, seen)) / len(own)) ** 0.5


def copies(pattern, sky, low, high, tolerance, chosen=()):
    """Yields the copies that start with `chosen`, at a scale from `low` to `high`."""
    if len(chosen) == len(pattern):
        if best_fit(pattern, chosen) <= tolerance:
            yield chosen
        return
    for star in sky:
        least, most = low, high
        for own, other in zip(pattern, chosen):
            length = abs(pattern[len(chosen)] - own)
            least = max(least, (abs(star - other) - 2 * tolerance) / length)
            most = min(most, (abs(star - other) + 2 * tolerance) / length)
        if least <= most and star not in chosen:
            yield from copies(pattern, sky, least, most, tolerance, chosen + (star,))


def check(arguments, patterns, decoys):
    print("checking", arguments, flush=True)
    subprocess.run([os.environ["PROGRAM"], "-o", "out", *arguments.split()], check=True)
    sheet, key = (ElementTree.parse(f"out/{name}.svg").getroot() for name in ("sky", "key"))
    stated = re.search(
        r"from (\d+) to (\d+).*within (\d+).*more than (\d+)", " ".join(sheet.itertext()), re.S
    )
    smallest, largest, tolerance, miss = map(int, stated.groups())

    sky = stars_in(sheet.find(".//*[@id='stars']"))
    assert sky == stars_in(key.find(".//*[@id='stars']"))
    assert sky == sorted(sky, key=lambda star: (star.real, -star.imag)), "the order gives a hint"
    assert len(marks(sheet, "card")) == len(marks(key, "answer")) == patterns
    assert len(marks(key, "miss")) == patterns * decoys

    for index, card in enumerate(marks(sheet, "card")):
        pattern = stars_in(card)
        limits = smallest / size_of(pattern), largest / size_of(pattern), tolerance
        found = list(copies(pattern, sky, *limits))
        answer = marks(key, "answer")[index]
        ringed = frozenset(center(ring) for ring in answer.findall("{*}circle"))
        assert {frozenset(copy) for copy in found} == {ringed}, found
        assert lines_in(answer) in [
            [tuple(copy[pattern.index(end)] for end in line) for line in lines_in(card)]
            for copy in found
        ]

        for number in range(index * decoys, (index + 1) * decoys):
            [(stray, place)] = lines_in(marks(key, "miss")[number])
            stars = {end for line in lines_in(marks(key, "decoy")[number]) for end in line}
            assert stray in stars and stars <= set(sky)
            # The key rounds the empty place to whole units.
            assert min(abs(star - place) for star in sky) > miss - 0.5**0.5
            assert any(copies(pattern, stars - {stray} | {place}, *limits)), "it's no near miss"


with open("regular.txt", "w") as file:
    file.write("Square & <co>: 0,0 1,0 1,1 0,1 0,0\nBelt: 0,0 1,0 2,0\n")

for seed in range(4):
    check(f"--seed {seed}", patterns=3, decoys=2)
    check(f"--seed {seed} regular.txt --theme paper", patterns=2, decoys=2)
    check(f"--seed {seed} --stars 4 --decoys 1 --tolerance 6 --miss 40", patterns=3, decoys=1)

check("--seed 1 --stars 9 --min-size 500 --max-size 700 --decoys 1", patterns=3, decoys=1)
check("--seed 1 --invent 1 --field 250", patterns=1, decoys=2)
