"""Solves a puzzle from its sky.svg alone, and compares the result with its key.svg."""
import argparse
import math
import xml.etree.ElementTree as ElementTree

from page import check_page, check_stated_numbers
from pens import check_colors_and_notes, check_dotted_rings, check_numbers, check_pens
from picture import center, chart_of, ends_of, lines_in, marks, rings_in, size_of, stars_in
from program import run
from solver import best_pose, copies, fits


def bright_stars_in(element):
    return {center(circle) for circle in marks(element, "star") if float(circle.get("r")) > 4}


def source(*elements):
    return [ElementTree.tostring(element) for element in elements]


def scales_and_tolerance(pattern, order):
    return order.min_size / size_of(pattern), order.max_size / size_of(pattern), order.tolerance


def ways_over(pattern, order):
    """Returns the pattern, and then its mirror image if that counts too."""
    return [pattern, [star.conjugate() for star in pattern]] if order.mirror else [pattern]


def is_drawn_like(card, figure, lines, bright):
    """Whether stars in the card's order have the card's lines, and its bright stars."""
    seen = dict(zip(stars_in(card), figure))
    has_lines = lines == [(seen[start], seen[end]) for start, end in lines_in(card)]
    return has_lines and all(seen[star] in bright for star in bright_stars_in(card))


def check_answer(card, answer, chart, order):
    """Returns the answer's stars."""
    pattern = stars_in(card)
    anchors = bright_stars_in(card)
    assert len(anchors) == 2 and math.isclose(size_of(anchors), size_of(pattern)), "wrong anchors"

    limits = scales_and_tolerance(pattern, order)
    found = [
        (way, copy) for way in ways_over(pattern, order) for copy in copies(way, stars_in(chart), *limits)
    ]
    ringed = frozenset(center(ring) for ring in answer.findall("{*}circle"))
    assert {frozenset(copy) for _, copy in found} == {ringed}, found
    assert any(fits(way, copy, *limits) for way, copy in found), "the card misses its answer"
    assert any(is_drawn_like(card, copy, lines_in(answer), bright_stars_in(chart)) for _, copy in found)
    return ringed


def check_every_miss(pattern, stars, order):
    """Whichever of a decoy's stars the pattern is fitted to, the last is off by the stated miss."""
    low, high, tolerance = scales_and_tolerance(pattern, order)
    for odd in pattern:
        rest = [own for own in pattern if own != odd]
        for chosen in copies(rest, stars, low, high, tolerance):
            place = best_pose(rest, chosen, [1] * len(rest), low, high)
            worst = max(abs(place(own) - star) for own, star in zip(rest, chosen))
            if worst <= tolerance:
                # The last place is only known as well as the rest fit, and to the nearest unit.
                doubt = 2 * worst * size_of(pattern) / size_of(rest) + 0.5**0.5
                [spare] = stars - set(chosen)
                miss = abs(place(odd) - spare)
                assert miss > order.miss - doubt, f"a decoy misses by only {miss:.1f}"


def check_decoy(card, decoy, miss, chart, order):
    """Returns the decoy's stars."""
    pattern, sky, lines = stars_in(card), stars_in(chart), lines_in(decoy)
    ringed = [center(ring) for ring in rings_in(decoy)]
    stars = ends_of(lines) | set(ringed)
    assert len(stars) == len(pattern), f"the key marks {len(stars)} of a decoy's {len(pattern)} stars"
    assert len(ringed) == len(stars - ends_of(lines)), "a star has a ring that it doesn't need"

    [(stray, place)] = lines_in(miss)
    assert stray in stars and stars <= set(sky)
    assert center(miss.find("{*}circle")) == place
    assert 5 <= place.real <= 1155 and 5 <= place.imag <= 1195, "it's off the page, or under a card"

    # The key rounds the empty place to whole units.
    assert min(abs(star - place) for star in sky) > order.miss - 0.5**0.5
    assert abs(stray - place) <= 1.5 * order.miss + 0.5**0.5

    limits = scales_and_tolerance(pattern, order)
    figures = [
        [stray if star == place else star for star in mended]
        for way in ways_over(pattern, order)
        for mended in copies(way, stars - {stray} | {place}, *limits)
        if fits(way, mended, *limits)
    ]
    assert figures, "it's no near miss"
    assert any(is_drawn_like(card, figure, lines, bright_stars_in(chart)) for figure in figures)

    loose = 0, 1000 / size_of(pattern), max(2 * order.tolerance, 5)
    for way in ways_over(pattern, order):
        check_every_miss(way, stars, order)
        assert not any(fits(way, copy, *loose) for copy in copies(way, stars, *loose))
    return stars


def read_order(arguments):
    parser = argparse.ArgumentParser()
    usual = {"seed": None, "field": 40, "min-size": 160, "max-size": 320, "tolerance": 4, "miss": 30}
    for name, default in usual.items():
        parser.add_argument(f"--{name}", type=int, default=default)
    parser.add_argument("--theme", default="night")
    parser.add_argument("--mirror", action="store_true")
    return parser.parse_known_args(arguments.split())[0]


def check_puzzle(arguments, drawings=None, *, patterns, decoys):
    """Runs an order for this many patterns, with this many decoys each, and returns its key."""
    _, sheet, key = run(arguments, drawings)
    order = read_order(arguments)
    check_page(sheet, order)
    check_page(key, order)
    check_stated_numbers(sheet, order, patterns * decoys)
    check_colors_and_notes(key)
    check_dotted_rings(key)
    check_numbers(key)

    chart, cards = chart_of(sheet), marks(sheet, "card")
    sky = stars_in(chart)
    assert source(chart, *cards) == source(chart_of(key), *marks(key, "card"))
    assert sky == sorted(sky, key=lambda star: (star.real, -star.imag)), "the order gives a hint"

    answers = marks(key, "answer")
    near_misses = list(zip(marks(key, "decoy"), marks(key, "miss"), strict=True))
    assert len(cards) == len(answers) == patterns
    assert len(near_misses) == patterns * decoys

    planted = []
    for index, card in enumerate(cards):
        planted += check_answer(card, answers[index], chart, order)
        own_misses = near_misses[index * decoys : (index + 1) * decoys]
        check_pens(card, answers[index], own_misses)
        for decoy, miss in own_misses:
            planted += check_decoy(card, decoy, miss, chart, order)
    assert len(planted) == len(set(planted)) == len(sky) - order.field
    return key
