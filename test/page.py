"""Checks that a page's ruler, theme and notes are true to the order."""
from picture import chart_of, ends_of, labels_in, lines_in, marks, size_of, stars_in


def check_page(page, order):
    """The ruler is true, nothing distorts the stars, and the theme is the one that was asked for."""
    bars = [size_of({end.real for end in ends_of(lines_in(bar))}) for bar in marks(page, "ruler")]
    assert bars == [order.min_size, order.max_size]

    ticks = marks(page, "dial")[0].findall("{*}path")
    assert page.findall(".//*[@transform]") == ticks
    assert not any("preserveAspectRatio" in element.attrib for element in page.iter())

    def is_light(element):
        return int(element.get("fill")[1:3], 16) > 127

    is_paper = order.theme == "paper"
    assert all(is_light(back) == is_paper for back in page.findall(".//{*}rect") + marks(page, "dial"))
    assert all(is_light(ink) != is_paper for ink in marks(page, "star") + page.findall("{*}text"))


def check_stated_numbers(sheet, order, decoys):
    text = " ".join(labels_in(sheet))
    for stated in (
        f"Sky no. {order.seed} · {len(stars_in(chart_of(sheet)))} stars",
        "and it may be mirrored." if order.mirror else "but it is never mirrored.",
        f"from {order.min_size} to {order.max_size}.",
        f"within {order.tolerance} of",
        f"Beware of {decoys} decoy",
        f"more than {order.miss}.",
    ):
        assert stated in text, stated
