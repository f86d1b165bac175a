#!/usr/bin/env python3
"""Compares the cards in both of the built program's pictures with the file of patterns, and checks
that each card can be seen.

solve.py goes on from there, and finds each card's pattern in the sky.
"""
import random

from layout import box_around, box_of, boxes_in, check_layout, view_of
from picture import color_distance, labels_in, lines_in, marks, size_of, stars_in
from program import run, shipped_file


def read_drawings(text):
    """Yields each pattern's name, stars and lines, with none twice. As on the page, y grows downward."""
    for row in text.splitlines():
        if row and not row.startswith("#"):
            name, _, drawing = row.rpartition(":")
            strokes = [list(map(read_star, stroke.split())) for stroke in drawing.split("/")]
            stars = list(dict.fromkeys(star for stroke in strokes for star in stroke))
            lines = [(a, b) for stroke in strokes for a, b in zip(stroke, stroke[1:]) if a != b]
            yield name, stars, [line for i, line in enumerate(lines) if set(line) not in map(set, lines[:i])]


def read_star(word):
    x, y = word.split(",")
    return complex(float(x), -float(y))


def check_drawing(card, name, stars, lines):
    """The card has the drawing's name and lines, and its stars are only moved and resized."""
    assert labels_in(card)[1:] == [name], f"{name}'s card says {labels_in(card)}"

    shown = stars_in(card)
    assert len(shown) == len(stars), f"{name} has {len(shown)} stars"
    size = size_of(shown)
    scale = size / size_of(stars)
    for own, star in zip(stars, shown):
        # A drawing is rounded to 10,000 steps across. That affects both stars, and the scale.
        error = abs((own - stars[0]) * scale - (star - shown[0]))
        assert error <= 3 * size / 10_000, f"{name} is bent"

    places = dict(zip(stars, shown))
    assert lines_in(card) == [(places[a], places[b]) for a, b in lines], f"{name} has other lines"


def check_card_is_readable(card):
    """The card shows all that's on it, with the pattern large, and clear of its name."""
    view, box = view_of(card), box_of(card)
    assert abs(view.width / view.height * box.height / box.width - 1) < 0.02, "it has another shape"
    assert view.width <= 1.02 * box.width or min(view.width, view.height) <= 225, "it's shrunk"

    [background], [name] = card.findall("{*}rect"), card.findall("{*}text")
    [badge] = marks(card, "badge")
    assert background is card[0], "the background is on top"
    for ink in [name, *marks(card, "star")]:
        assert color_distance(ink.get("fill"), background.get("fill")) > 200, "a mark is faint"

    # A bright star's points reach 11 from its center.
    stars = [box_around(star, 11) for star in stars_in(card)]
    heading = [*boxes_in(badge), *boxes_in(name)]
    assert all(map(view.holds, stars + heading)), "a mark is off its card"
    assert not any(star.overlaps(mark) for star in stars for mark in heading), "a star is covered"

    across = size_of([star.x for star in stars]) / view.width
    down = size_of([star.y for star in stars]) / view.height
    assert max(across, down) > 0.5, "the pattern is too small"


def check_cards(arguments, text=None, invented=0):
    drawings = list(read_drawings(text or ""))
    made = run(arguments, text)
    for page in made.sky, made.key:
        cards, count = marks(page, "card"), len(drawings) + invented
        assert len(cards) == count, f"there are {len(cards)} cards for {count} patterns"
        for card, drawing in zip(cards, drawings):
            check_drawing(card, *drawing)

        check_layout(page)
        for card in cards:
            check_card_is_readable(card)


def random_drawing(rng):
    """Returns stars that are well apart, at any place and in any unit, joined in any way."""
    cells = rng.sample([(x, y) for x in range(5) for y in range(5)], rng.choice([5, 6, 8, 13, 20]))
    left, bottom = rng.choice([0, -2, -9, 1000]), rng.choice([0, -2, -9, 1000])
    unit, form = rng.choice([(1, ".1f"), (1, "+.3f"), (100, ".0f"), (1e-6, "e"), (1e9, "E")])
    words = [
        ",".join(format((at + rng.uniform(-0.15, 0.15)) * unit, form) for at in (left + x, bottom + y))
        for x, y in cells
    ]
    for _ in range(rng.randrange(4)):
        words.insert(rng.randrange(len(words) + 1), rng.choice(words))
    lifts = rng.choice([0, 0.3, 1])
    return " ".join(word + " /" * (rng.random() < lifts) for word in words)


def random_file(count, rng):
    words = "Ursa minor BIG Boötes 北斗 M45 #7 Half-Moon St. Orion's <b> & A/B two: so,".split()
    text, newline = "", rng.choice(["\n", "\r\n", "\r"])
    for number in rng.sample(range(100), count):
        text += rng.choice(["", "", "\n", "# Old: 0,0 1,0 0,2\n", "# Notes\n" * 10_000])
        name = " ".join([str(number), *rng.sample(words, rng.randrange(8))])
        text += f"{name}: {random_drawing(rng)}\n"
    return text.replace("\n", newline)


check_cards("--seed 1", shipped_file("northern.txt"))
check_cards("--seed 5 --invent 6", invented=6)
check_cards("--seed 5", invented=3)

# The cards are laid out by their number. With decoys, the notes are at their longest.
for count in [*range(1, 16), 19, 25, 33, 41]:
    roomy = f"--stars 7 --max-size 700 --tolerance 1 --decoys {int(count < 10)} --field 0"
    check_cards(f"--seed 1 --invent {count} {roomy}", invented=count)

for seed, count in enumerate([*range(1, 13)] * 2 + [20]):
    rng = random.Random(seed)
    text = random_file(count, rng)
    invented, theme = rng.choice([0, 0, 2]), rng.choice(["night", "paper"])
    roomy = f"--max-size 700 --tolerance 1 --decoys {int(count < 5)} --field 0"
    check_cards(f"--seed {seed} {roomy} --invent {invented} --theme {theme}", text, invented)
