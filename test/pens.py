"""Checks the colors, dashes, rings and numbers that a key is drawn with."""
from itertools import combinations

from picture import center, color_distance, empty_places_in, labels_in, marks, rings_in


def is_solid(mark):
    return mark.get("stroke-dasharray", "none") == "none"


def is_dotted(mark):
    """Whether a line or a ring has short dots and clear gaps, once round ends have lengthened them."""
    if is_solid(mark):
        return False
    dot, gap = map(float, mark.get("stroke-dasharray").split())
    ends = float(mark.get("stroke-width")) if mark.get("stroke-linecap") == "round" else 0
    return 1 <= dot + ends <= 4 and 2 <= gap - ends <= 6


def color_of(card):
    [badge] = marks(card, "badge")
    return badge.get("fill")


def strokes_in(*groups):
    return [mark for group in groups for mark in group.findall(".//{*}line") + rings_in(group)]


def check_pens(card, answer, near_misses):
    """An answer is bold and solid and a decoy is dotted, and both have their card's color."""
    decoys, misses = zip(*near_misses)
    for mark in strokes_in(*marks(card, "lines"), answer, *decoys, *misses):
        assert mark.get("stroke") == color_of(card), "a mark doesn't have its card's color"
        assert mark.get("fill") == "none" and 1 <= float(mark.get("stroke-width")) <= 3

    assert all(map(is_dotted, strokes_in(*decoys))), "a decoy isn't dotted"
    for mark in strokes_in(answer):
        assert is_solid(mark) and float(mark.get("stroke-width")) >= 2, "an answer isn't solid"
    for mark in strokes_in(*misses):
        assert is_solid(mark) and float(mark.get("stroke-width")) < 2, "a miss isn't fine and solid"

    assert all(10 <= float(ring.get("r")) < 16 for ring in rings_in(answer))
    assert all(3 <= float(ring.get("r")) <= 6 for miss in misses for ring in rings_in(miss))


def check_colors_and_notes(key):
    """The key's marks show up on the sky, in colors that differ, and mean what its notes say."""
    [dial] = marks(key, "dial")
    colors = [color_of(card) for card in marks(key, "card")]
    assert all(color_distance(color, dial.get("fill")) > 200 for color in colors), "a color is faint"
    assert all(color_distance(*pair) > 40 for pair in combinations(colors[:6], 2)), "colors are alike"

    layers = [layer.get("class") for layer in key]
    assert not {"answer", "decoy", "miss"} & set(layers[: layers.index("dial")]), "the sky is on top"

    text = " ".join(labels_in(key))
    for meaning in (
        "Solid lines join the real constellations.",
        "Dotted lines join the decoys.",
        "A small empty ring shows where each decoy's stray star should have been.",
    ):
        assert meaning in text, meaning


def check_dotted_rings(key):
    """They stand out from the other rings without the help of color, and the notes explain them."""
    dotted = [ring for decoy in marks(key, "decoy") for ring in rings_in(decoy)]
    assert dotted == [ring for ring in rings_in(key) if is_dotted(ring)]
    assert all(10 <= float(ring.get("r")) < 16 for ring in dotted), "it won't fit around one star"

    note = "A dotted ring marks a decoy's star that is on no line."
    labels = labels_in(key)
    assert labels[-1] == note if dotted else note not in labels


def check_numbers(key):
    """A number and a color tie each card to its answer.

    The number is beside the answer, and hides no part of the ring at a decoy's empty place.
    """
    cards, answers, badges = marks(key, "card"), marks(key, "answer"), key.findall("*[@class='badge']")
    for number, (card, answer, badge) in enumerate(zip(cards, answers, badges, strict=True), 1):
        [on_card] = marks(card, "badge")
        for each in (badge, on_card):
            assert labels_in(each) == [str(number)] and each.get("fill") == answer.get("stroke")

        [disc] = rings_in(badge)
        assert min(abs(center(star) - center(disc)) for star in rings_in(answer)) < 40
        for ring in empty_places_in(key):
            reach = float(disc.get("r")) + float(ring.get("r")) + float(ring.get("stroke-width")) / 2
            assert abs(center(ring) - center(disc)) > reach, f"a number hides {center(ring)}"
