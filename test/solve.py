#!/usr/bin/env python3
"""Solves the built program's puzzles from sky.svg alone, and compares the result with key.svg."""
import argparse
import math
import random
import xml.etree.ElementTree as ElementTree

from page import check_page, check_stated_numbers
from pens import check_colors_and_notes, check_dotted_rings, check_numbers, check_pens
from picture import center, chart_of, ends_of, lines_in, marks, rings_in, size_of, stars_in
from program import run, shipped_file
from solver import best_pose, copies, fits, is_flipped


def bright_stars_in(element):
    return {center(circle) for circle in marks(element, "star") if float(circle.get("r")) > 4}


def source(*elements):
    return [ElementTree.tostring(element) for element in elements]


def scales_and_tolerance(pattern, order):
    return order.min_size / size_of(pattern), order.max_size / size_of(pattern), order.tolerance


def ways_over(pattern, order):
    """Returns the pattern, and then its mirror image if that counts too."""
    return [pattern, [star.conjugate() for star in pattern]] if order.mirror else [pattern]


def is_drawn_like(card, figure, lines, bright):
    """Whether stars in the card's order have the card's lines, and its bright stars."""
    seen = dict(zip(stars_in(card), figure))
    has_lines = lines == [(seen[start], seen[end]) for start, end in lines_in(card)]
    return has_lines and all(seen[star] in bright for star in bright_stars_in(card))


def check_answer(card, answer, chart, order):
    """Returns the answer's stars."""
    pattern = stars_in(card)
    anchors = bright_stars_in(card)
    assert len(anchors) == 2 and math.isclose(size_of(anchors), size_of(pattern)), "wrong anchors"

    limits = scales_and_tolerance(pattern, order)
    found = [
        (way, copy) for way in ways_over(pattern, order) for copy in copies(way, stars_in(chart), *limits)
    ]
    ringed = frozenset(center(ring) for ring in answer.findall("{*}circle"))
    assert {frozenset(copy) for _, copy in found} == {ringed}, found
    assert any(fits(way, copy, *limits) for way, copy in found), "the card misses its answer"
    assert any(is_drawn_like(card, copy, lines_in(answer), bright_stars_in(chart)) for _, copy in found)
    return ringed


def check_every_miss(pattern, stars, order):
    """Whichever of a decoy's stars the pattern is fitted to, the last is off by the stated miss."""
    low, high, tolerance = scales_and_tolerance(pattern, order)
    for odd in pattern:
        rest = [own for own in pattern if own != odd]
        for chosen in copies(rest, stars, low, high, tolerance):
            place = best_pose(rest, chosen, [1] * len(rest), low, high)
            worst = max(abs(place(own) - star) for own, star in zip(rest, chosen))
            if worst <= tolerance:
                # The last place is only known as well as the rest fit, and to the nearest unit.
                doubt = 2 * worst * size_of(pattern) / size_of(rest) + 0.5**0.5
                [spare] = stars - set(chosen)
                miss = abs(place(odd) - spare)
                assert miss > order.miss - doubt, f"a decoy misses by only {miss:.1f}"


def check_decoy(card, decoy, miss, chart, order):
    """Returns the decoy's stars."""
    pattern, sky, lines = stars_in(card), stars_in(chart), lines_in(decoy)
    ringed = [center(ring) for ring in rings_in(decoy)]
    stars = ends_of(lines) | set(ringed)
    assert len(stars) == len(pattern), f"the key marks {len(stars)} of a decoy's {len(pattern)} stars"
    assert len(ringed) == len(stars - ends_of(lines)), "a star has a ring that it doesn't need"

    [(stray, place)] = lines_in(miss)
    assert stray in stars and stars <= set(sky)
    assert center(miss.find("{*}circle")) == place
    assert 5 <= place.real <= 1155 and 5 <= place.imag <= 1195, "it's off the page, or under a card"

    # The key rounds the empty place to whole units.
    assert min(abs(star - place) for star in sky) > order.miss - 0.5**0.5
    assert abs(stray - place) <= 1.5 * order.miss + 0.5**0.5

    limits = scales_and_tolerance(pattern, order)
    figures = [
        [stray if star == place else star for star in mended]
        for way in ways_over(pattern, order)
        for mended in copies(way, stars - {stray} | {place}, *limits)
        if fits(way, mended, *limits)
    ]
    assert figures, "it's no near miss"
    assert any(is_drawn_like(card, figure, lines, bright_stars_in(chart)) for figure in figures)

    loose = 0, 1000 / size_of(pattern), max(2 * order.tolerance, 5)
    for way in ways_over(pattern, order):
        check_every_miss(way, stars, order)
        assert not any(fits(way, copy, *loose) for copy in copies(way, stars, *loose))
    return stars


def read_order(arguments):
    parser = argparse.ArgumentParser()
    usual = {"seed": None, "field": 40, "min-size": 160, "max-size": 320, "tolerance": 4, "miss": 30}
    for name, default in usual.items():
        parser.add_argument(f"--{name}", type=int, default=default)
    parser.add_argument("--theme", default="night")
    parser.add_argument("--mirror", action="store_true")
    return parser.parse_known_args(arguments.split())[0]


def check(arguments, drawings=None, *, patterns, decoys):
    """Returns the key."""
    _, sheet, key = run(arguments, drawings)
    order = read_order(arguments)
    check_page(sheet, order)
    check_page(key, order)
    check_stated_numbers(sheet, order, patterns * decoys)
    check_colors_and_notes(key)
    check_dotted_rings(key)
    check_numbers(key)

    chart, cards = chart_of(sheet), marks(sheet, "card")
    sky = stars_in(chart)
    assert source(chart, *cards) == source(chart_of(key), *marks(key, "card"))
    assert sky == sorted(sky, key=lambda star: (star.real, -star.imag)), "the order gives a hint"

    answers = marks(key, "answer")
    near_misses = list(zip(marks(key, "decoy"), marks(key, "miss"), strict=True))
    assert len(cards) == len(answers) == patterns
    assert len(near_misses) == patterns * decoys

    planted = []
    for index, card in enumerate(cards):
        planted += check_answer(card, answers[index], chart, order)
        own_misses = near_misses[index * decoys : (index + 1) * decoys]
        check_pens(card, answers[index], own_misses)
        for decoy, miss in own_misses:
            planted += check_decoy(card, decoy, miss, chart, order)
    assert len(planted) == len(set(planted)) == len(sky) - order.field
    return key


regular = "Square & <co>: 0,0 1,0 1,1 0,1 0,0\nBelt: 0,0 1,0 2,0\n"

for seed in range(4):
    check(f"--seed {seed}", patterns=3, decoys=2)
    check(f"--seed {seed} --theme paper", regular, patterns=2, decoys=2)
    check(f"--seed {seed} --stars 4 --decoys 1 --tolerance 6 --miss 40", patterns=3, decoys=1)

check("--seed 5", patterns=3, decoys=2)
for theme in ("night", "paper"):
    check(f"--seed 5 --invent 6 --theme {theme}", patterns=6, decoys=2)

check("--seed 1 --stars 9 --min-size 500 --max-size 700 --decoys 1", patterns=3, decoys=1)
check("--seed 1 --invent 1 --field 250", patterns=1, decoys=2)

# When cards were rounded to whole units, one of these missed its answer, and one had extra copies.
check("--seed 23 --tolerance 1", patterns=3, decoys=2)
check("--seed 35 --stars 3 --decoys 3 --max-size 560 --tolerance 2 --miss 16", patterns=3, decoys=3)

# One of this key's empty places used to be off the page.
wide = "--tolerance 6 --miss 96 --min-size 40 --max-size 1000"
check(f"--seed 883237 {wide} --decoys 4 --field 0 --invent 1 --stars 8", patterns=1, decoys=4)

# Small cards and large answers magnify any error in a card the most.
for seed in range(4):
    large = "--invent 6 --min-size 900 --max-size 1000 --tolerance 1 --decoys 1 --field 0"
    check(f"--seed {seed} {large}", patterns=6, decoys=1)

# Triangles, and patterns that are symmetric but for one star, fit their decoys in several ways.
lopsided = "House: 0,0 4,0 4,4 0,4 0,0 1.5,1.8\nSword: 0,0 5,0 10,0 / 5,0 3.5,1\n"

for seed in range(4):
    for tolerance, miss in [(1, 16), (1, 100), (4, 30), (4, 60)]:
        limits = f"--seed {seed} --tolerance {tolerance} --miss {miss} --field 0"
        check(f"{limits} --stars 3 --invent 2", patterns=2, decoys=2)
        check(limits, lopsided, patterns=2, decoys=2)

# These seeds try a decoy that a triangle's short side fits, at the very end of the stated sizes.
for seed in 276, 273, 320, 798:
    check(f"--seed {seed} --stars 3 --invent 2 --miss 60 --field 0", patterns=2, decoys=2)


def with_random_strokes(stars, rng):
    """Returns a drawing of the stars in strokes of any length, some of which go back to a star."""
    words = rng.sample(stars, len(stars))
    for _ in range(rng.randrange(3)):
        words.insert(rng.randrange(len(words) + 1), rng.choice(stars))
    lifts = rng.choice([0.2, 0.5, 1])
    return " ".join(word + " /" * (rng.random() < lifts) for word in words)


# Any of a pattern's stars may be on no line, whether it's an anchor, the stray or neither.
shapes = ["0,0 3,1 6,0 4,-3 8,4", "0,0 -3.6,-0.5 2.5,-1.5 5.7,0.1 3.7,2.6 5,3.7", "0,0 2,0 5,0 1,3"]
for seed in range(30):
    rng = random.Random(seed)
    patterns, decoys = rng.randint(1, 3), rng.randint(1, 3)
    drawings = "".join(
        f"Shape {index}: {with_random_strokes(shape.split(), rng)}\n"
        for index, shape in enumerate(rng.sample(shapes, patterns))
    )
    options = f"--decoys {decoys} --field 5 --theme {rng.choice(['night', 'paper'])}"
    check(f"--seed {seed} {options}", drawings, patterns=patterns, decoys=decoys)


# A mirror image counts here, whether it's an answer, an accident or another way to fit a decoy.
for seed in range(6):
    check(f"--mirror --seed {seed}", patterns=3, decoys=2)
    check(f"--mirror --seed {seed}", shipped_file("northern.txt"), patterns=3, decoys=2)
    check(f"--mirror --seed {seed}", regular, patterns=2, decoys=2)
    check(f"--mirror --seed {seed} --stars 4 --invent 1 --field 100", patterns=1, decoys=2)
    for tolerance, miss in [(1, 16), (1, 100), (4, 30), (4, 60)]:
        limits = f"--mirror --seed {seed} --tolerance {tolerance} --miss {miss} --field 0"
        check(f"{limits} --stars 3 --invent 2", patterns=2, decoys=2)
        check(limits, lopsided, patterns=2, decoys=2)

# The Hook's answer and each of its decoys are mirrored about half the time, and its card never is.
hook, options = "Hook: 0,0 0,6 2,8 5,7 3,4\n", "--field 0 --theme paper"
[plain] = marks(check(f"--seed 1 {options}", hook, patterns=1, decoys=2), "card")
flips = []
for seed in range(1, 201):
    key = check(f"--mirror --seed {seed} {options}", hook, patterns=1, decoys=2)
    assert source(*marks(key, "card")) == source(plain)
    flips.append([is_flipped(plain, figure) for figure in marks(key, "answer") + marks(key, "decoy")])

# The margin is three standard deviations.
counts = list(map(sum, zip(*flips)))
assert len(counts) == 3 and all(abs(count - 100) <= 21 for count in counts), counts
