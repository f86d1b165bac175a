#!/usr/bin/env python3
"""Compares the built program's atlas puzzles with those of the same patterns as x,y drawings.

It flattens them by the textbook's spherical trigonometry, where the program uses vectors. solve.py
and cards.py check the puzzles of x,y drawings.
"""
import random
import re
from itertools import accumulate, combinations
from math import acos, asin, atan2, cos, degrees, hypot, radians, sin, tau
from typing import NamedTuple

from layout import Box, box_around, box_of, boxes_in, check_layout, scale_of, view_of
from picture import center, chart_of, labels_in, lines_in, marks, rings_in, stars_in
from program import Refused, run, shipped_file
from solver import is_flipped


class Pattern(NamedTuple):
    """An x,y pattern has no span or radii."""

    name: str
    drawing: str
    span: str = ""
    radii: str = ""


def read_angle(text):
    size = sum(float(part) / 60**i for i, part in enumerate(re.findall(r"[\d.]+", text)))
    return radians(size * (15 if "h" in text else -1 if "-" in text else 1))


def read_place(word):
    return tuple(map(read_angle, word.split(",")[:2]))


def cosine_between(a, b):
    return sin(a[1]) * sin(b[1]) + cos(a[1]) * cos(b[1]) * cos(a[0] - b[0])


def mean_direction(places):
    x = sum(cos(up) * cos(around) for around, up in places)
    y = sum(cos(up) * sin(around) for around, up in places)
    return atan2(y, x), atan2(sum(sin(up) for _, up in places), hypot(x, y))


def flatten(place, middle):
    turn, scale = place[0] - middle[0], 2 / (1 + cosine_between(place, middle))
    east = cos(place[1]) * sin(turn)
    north = cos(middle[1]) * sin(place[1]) - sin(middle[1]) * cos(place[1]) * cos(turn)
    return f"{-east * scale},{north * scale}"


def radii_for(magnitudes):
    radii = ["5432"[sum(each >= limit for limit in (1.5, 2.5, 3.5))] for each in magnitudes]
    for _, index in sorted((each, index) for index, each in enumerate(magnitudes))[:2]:
        radii[index] = "5"
    return "".join(radii)


def read_pattern(row):
    name, drawing = row.split(": ")
    if "h" not in drawing:
        return Pattern(name, drawing)

    words = drawing.split()
    stars = {read_place(word): float(word.split(",")[2]) for word in words if word.count(",") == 2}
    middle = mean_direction(stars)
    flat = " ".join(word if word == "/" else flatten(read_place(word), middle) for word in words)
    span = degrees(acos(min(cosine_between(*pair) for pair in combinations(stars, 2))))
    return Pattern(name, flat, f"{span:.1f}", radii_for(stars.values()))


def radii_in(element):
    return {center(star): star.get("r") for star in marks(element, "star")}


def with_new_dots(radii):
    return {star: {"2.6": "2", "3.1": "3", "3.6": "4", "5": "5"}[old] for star, old in radii.items()}


def radii_due(plain, pattern):
    """Returns the radii that the stars on a pattern's card have in the sky."""
    return pattern.radii or "".join(with_new_dots(radii_in(plain)).values())


def bright_marks_in(element):
    """Yields each bright star's place, and the way from there to each corner of its mark."""
    for path, dot in zip(element, element[1:]):
        if path.tag.endswith("path"):
            numbers = list(map(float, re.findall(r"-?[\d.]+", path.get("d"))))
            corners = accumulate(map(complex, numbers[::2], numbers[1::2]))
            yield center(dot), [corner - center(dot) for corner in corners]


def check_marks(card, radii, page):
    """As they come out on the page, a card's marks are whole, and are the sky's to within 2%."""
    scale = scale_of(card)
    for written, due in zip(radii_in(card).values(), radii, strict=True):
        shown = float(written) * scale
        assert abs(shown / int(due) - 1) <= 0.02, f"a dot of {due} comes out as {shown:.2f}"

    (_, in_sky), *_ = bright_marks_in(chart_of(page))
    for star, corners in bright_marks_in(card):
        for corner, due in zip(corners, in_sky, strict=True):
            assert abs(corner * scale / due - 1) <= 0.02, "a bright mark has another size"
            is_on_card = view_of(card).holds(box_around(star + corner, 0.01))
            assert is_on_card or card.get("overflow") == "visible", "a bright mark is cut off"


def check_card_is_like_drawing(card, plain, pattern, page):
    """The card is the x,y drawing's, but for its marks and its span."""
    for star, other in zip(stars_in(card), stars_in(plain), strict=True):
        assert star == other, f"{pattern.name} is bent, turned or mirrored"
    assert lines_in(card) == lines_in(plain)

    radii = radii_due(plain, pattern)
    check_marks(card, radii, page)
    if len(marks(page, "card")) <= 6:
        assert "".join(radii_in(card).values()) == radii
    assert len(card.findall("{*}path")) == radii.count("5"), "a bright star has no points"
    span = [f"{pattern.span}° across"] if pattern.span else []
    assert labels_in(card) == labels_in(plain) + span

    heading = [box for label in card.findall("{*}text") for box in boxes_in(label)]
    heading.append(next(boxes_in(marks(card, "badge")[0])))
    assert all(map(view_of(card).holds, heading))
    assert not any(a.overlaps(b) for a, b in combinations(heading, 2)), "the heading is crowded"
    assert not any(box_around(star, 11).overlaps(box) for star in stars_in(card) for box in heading)


def expected_chart(plain_key, patterns):
    """Returns each star's radius. The key's lines say which star of a decoy is which."""
    radii = with_new_dots(radii_in(chart_of(plain_key)))
    cards, answers, decoys = (marks(plain_key, kind) for kind in ("card", "answer", "decoy"))
    each = len(decoys) // len(cards)
    for index, pattern in enumerate(patterns):
        own = dict(zip(stars_in(cards[index]), pattern.radii))
        for figure in [answers[index], *decoys[index * each : (index + 1) * each]] if own else []:
            for drawn, seen in zip(lines_in(cards[index]), lines_in(figure), strict=True):
                radii.update(zip(seen, (own[end] for end in drawn)))
    return radii


def check_legend(page):
    [legend] = marks(page, "legend")
    heading, *meanings = legend.findall("{*}text")
    assert "cards with degrees" in heading.text
    assert list(zip(radii_in(legend).values(), (meaning.text for meaning in meanings))) == [
        ("5", "under 1.5, or one of its pattern's two brightest"),
        ("4", "under 2.5"),
        ("3", "under 3.5"),
        ("2", "3.5 or fainter"),
    ]
    for star, meaning in zip(stars_in(legend), meanings):
        assert box_around(star, 20).overlaps(next(boxes_in(meaning))), "a mark is far from its words"

    own = [box_around(star, 11) for star in stars_in(legend)]
    own += [box for label in [heading, *meanings] for box in boxes_in(label)]
    assert all(map(view_of(page).holds, own)), "the legend is off the page"
    assert not any(a.overlaps(b) for a, b in combinations(own, 2)), "the legend is crowded"

    # Some key could have a decoy's empty place anywhere in this square.
    cards = marks(page, "card")
    rest = [Box(10, 0, 1140, 1140), *map(box_of, cards)]
    rest += [box for layer in page if layer not in [legend, *cards] for box in boxes_in(layer)]
    assert not any(a.overlaps(b) for a in own for b in rest), "the legend overlaps a mark"


def would_overlap(plain, pattern):
    """Whether two stars on the x,y drawing's card are too close for the dots that the sky has."""
    dots = zip(stars_in(plain), map(int, radii_due(plain, pattern)))
    return any(abs(a - b) * scale_of(plain) < r + s for (a, r), (b, s) in combinations(dots, 2))


def run_as_drawings(patterns, arguments):
    return run(arguments, "\n".join(f"{each.name}: {each.drawing}" for each in patterns))


def with_invented(patterns, cards):
    return patterns + [Pattern("An invented pattern", "")] * (len(cards) - len(patterns))


def check_like_drawings(rows, arguments):
    patterns = list(map(read_pattern, rows))
    printed, *pages = run(arguments, "\n".join(rows))
    before, *plain_pages = run_as_drawings(patterns, arguments)
    spans = [f"{each.name} spans {each.span} degrees." for each in patterns if each.span]
    assert printed == before[:-1] + spans + before[-1:]

    chart = expected_chart(plain_pages[1], patterns)
    for page, plain in zip(pages, plain_pages):
        assert list(radii_in(chart_of(page)).items()) == list(chart.items())
        assert len(chart_of(page).findall("{*}path")) == list(chart.values()).count("5")
        for kind in "answer", "decoy", "miss":
            for figure, other in zip(marks(page, kind), marks(plain, kind), strict=True):
                assert lines_in(figure) == lines_in(other)
                assert list(map(center, rings_in(figure))) == list(map(center, rings_in(other)))

        cards = marks(page, "card")
        for each in zip(cards, marks(plain, "card"), with_invented(patterns, cards), strict=True):
            check_card_is_like_drawing(*each, page)
        check_layout(page)
        check_legend(page)


def check_or_refused(rows, arguments):
    """The order is refused just if two dots would overlap on a card. Returns whether it was met."""
    patterns = list(map(read_pattern, rows))
    cards = marks(run_as_drawings(patterns, arguments).sky, "card")
    if not any(map(would_overlap, cards, with_invented(patterns, cards))):
        check_like_drawings(rows, arguments)
        return True

    try:
        run(arguments, "\n".join(rows))
    except Refused as refusal:
        exit_code, message = refusal.args
        assert exit_code == 1 and "would blur together" in message, message
        return False
    raise AssertionError(f"two dots overlap: {arguments} {rows}")


def write_angle(size, letter, rng):
    whole, tenths = divmod(int(size * 36_000), 36_000)
    minutes = f"{whole}{letter}{tenths / 600:.3f}m"
    seconds = f"{whole:02}{letter}{tenths // 600:02}m{tenths % 600 / 10}s"
    return rng.choice([f"{whole + tenths / 36_000:.5f}{letter}", minutes, seconds])


def random_row(name, rng):
    """Returns a ring of stars that are well apart, often around a pole or across 0h."""
    around = rng.choice([0, rng.uniform(0, tau)])
    up = radians(rng.choice([90, -90, 85, -85, 0, rng.uniform(-90, 90)]))
    reach, count = radians(rng.choice([5, 15, 44])), rng.randint(5, 8)
    words = []
    for step in rng.sample(range(count), count):
        bearing, distance = (step + rng.random() / 2) * tau / count, reach * rng.uniform(0.5, 1)
        north, east = sin(distance) * cos(bearing), sin(distance) * sin(bearing)
        declination = degrees(asin(sin(up) * cos(distance) + cos(up) * north))
        hours = degrees(around + atan2(east, cos(up) * cos(distance) - sin(up) * north)) % 360 / 15
        sign = "-" if declination < 0 else rng.choice(["", "+"])
        place = f"{write_angle(hours, 'h', rng)},{sign}{write_angle(abs(declination), 'd', rng)}"
        words.append(f"{place},{rng.choice([-1, 1.49, 1.5, 2.49, 2.5, 3.49, 3.5, 6])}")
    return f"{name}: {' '.join(words)}"


shipped = shipped_file("atlas.txt").splitlines()[1:]
assert len(shipped) == 8
for row in shipped:
    check_like_drawings([row], "--seed 1")

# These have small cards, and then the longest rulers.
check_like_drawings(shipped, "--seed 1 --max-size 700 --tolerance 1 --decoys 0 --field 0")
check_like_drawings(shipped[2:3], "--seed 1 --min-size 996 --max-size 1000 --decoys 1 --field 0")

# Among nine cards, Cassiopeia's dots come out on the page as they do in the sky.
_, *pages = run("--seed 1 --invent 8 --decoys 0 --field 0", shipped[2])
for page in pages:
    card = marks(page, "card")[0]
    radii = [round(float(radius) * scale_of(card), 1) for radius in radii_in(card).values()]
    assert radii == [4, 5, 5, 3, 3], radii

# The cards are laid out by their number, and these have every size down to a third of the usual.
roomy = "--max-size 700 --tolerance 1 --decoys 0 --field 0"
were_met = set()
for count in 6, 7, 9, 11, 13, 16, 19, 21, 25, 29, 33, 41:
    for seed, row in enumerate([shipped[3], shipped[1], shipped[7]][: 3 if count < 20 else 1]):
        were_met.add(check_or_refused([row], f"--seed {seed} --invent {count - 1} {roomy}"))
assert were_met == {True, False}

for seed in range(40):
    rng = random.Random(seed)
    rows = [random_row(f"Ring {index}", rng) for index in range(rng.randint(1, 3))]
    if seed % 2:
        rows.insert(rng.randint(0, len(rows)), "Kite: 0,0 2,3 0,4 -1,3 0,0 1,-2")
    options = f"--invent {rng.randint(0, 1)} --theme {rng.choice(['night', 'paper'])}"
    check_like_drawings(rows, f"--seed {seed} --decoys {rng.randint(0, 3)} --tolerance 2 {options}")

# With --mirror, a drawing may be flipped, but the real constellations beside it never are.
flipped = set()
for seed in range(20):
    rows = [shipped[0], shipped[7], "Hook: 0,0 0,6 2,8 5,7 3,4"]
    key = run(f"--seed {seed} --mirror --decoys 1", "\n".join(rows)).key
    for card, *figures in zip(*(marks(key, kind) for kind in ("card", "answer", "decoy")), strict=True):
        flipped.update(labels_in(card)[1] for figure in figures if is_flipped(card, figure))
assert flipped == {"Hook"}, flipped
