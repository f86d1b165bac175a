"""Measures the room that marks take on a saved page, and checks where the cards are."""
from itertools import combinations
from typing import NamedTuple

from picture import center, lines_in, marks, rings_in


class Box(NamedTuple):
    x: float
    y: float
    width: float
    height: float

    def overlaps(self, other):
        across = self.x < other.x + other.width and other.x < self.x + self.width
        return across and self.y < other.y + other.height and other.y < self.y + self.height

    def holds(self, other):
        across = self.x <= other.x < other.x + other.width <= self.x + self.width
        return across and self.y <= other.y < other.y + other.height <= self.y + self.height


def box_of(element):
    return Box(*(float(element.get(name, 0)) for name in Box._fields))


def view_of(svg):
    return Box(*map(float, svg.get("viewBox").split()))


def scale_of(svg):
    """How many of the page's units one of a card's own comes out as."""
    box, view = box_of(svg), view_of(svg)
    return min(box.width / view.width, box.height / view.height)


def box_around(spot, radius):
    return Box(spot.real - radius, spot.imag - radius, 2 * radius, 2 * radius)


def boxes_in(element):
    """Yields the room that each ring, line and label takes. A label's width is a guess."""
    for ring in rings_in(element):
        yield box_around(center(ring), float(ring.get("r")))
    for a, b in lines_in(element):
        yield Box(min(a.real, b.real), min(a.imag, b.imag), abs((a - b).real), abs((a - b).imag))
    for label in element.iter("{http://www.w3.org/2000/svg}text"):
        x, y, size = (float(label.get(name)) for name in ("x", "y", "font-size"))
        width = len(label.text) * size * 0.45
        before = {"start": 0, "middle": width / 2, "end": width}[label.get("text-anchor")]
        yield Box(x - before, y - size * 0.8, width, size)


def check_layout(page):
    """The cards are on the page, and clear of each other, the chart, the notes and all the rest."""
    cards = marks(page, "card")
    boxes = [box_of(card) for card in cards]
    assert all(map(view_of(page).holds, boxes)), "a card is off the page"
    assert not any(a.overlaps(b) for a, b in combinations(boxes, 2)), "a card covers another"
    assert boxes == sorted(boxes, key=lambda box: (box.y, box.x)), "they aren't in reading order"

    rest = [box for layer in page if layer not in cards for box in boxes_in(layer)]
    assert not any(card.overlaps(box) for card in boxes for box in rest), "a card overlaps a mark"
    for label in page.findall("{*}text"):
        assert all(map(view_of(page).holds, boxes_in(label))), f"{label.text} is off the page"

    # They're of one size, and have at least a tenth of the page between them.
    [(width, height)] = {(box.width, box.height) for box in boxes}
    assert width * height * len(boxes) >= view_of(page).width * view_of(page).height / 10
    assert 1 / 3 < width / height < 3

    [_title, background, *_] = page
    assert page.findall("{*}rect") == [background], "the background is on top"
    hiding = {"opacity", "fill-opacity", "stroke-opacity", "display", "visibility", "style"}
    assert not any(hiding & set(element.attrib) for element in page.iter())
