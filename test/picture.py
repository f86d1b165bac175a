"""Reads the marks in a saved sky or key. A place on the page is a complex number."""
import math
import xml.etree.ElementTree as ElementTree
from itertools import combinations


def read_picture(path):
    """Returns the page, with each mark given the pen that it inherits from its groups."""
    page = ElementTree.parse(path).getroot()
    for parent in page.iter():
        for name, value in parent.items():
            if name.startswith(("fill", "stroke")):
                for child in parent:
                    child.attrib.setdefault(name, value)
    return page


def marks(element, kind):
    return element.findall(f".//*[@class='{kind}']")


def chart_of(page):
    return page.find(".//*[@id='stars']")


def center(circle):
    return complex(float(circle.get("cx")), float(circle.get("cy")))


def stars_in(element):
    return [center(circle) for circle in marks(element, "star")]


def lines_in(element):
    return [
        tuple(complex(float(line.get("x" + end)), float(line.get("y" + end))) for end in "12")
        for line in element.findall(".//{*}line")
    ]


def ends_of(lines):
    return {end for line in lines for end in line}


def rings_in(element):
    return element.findall(".//{*}circle")


def empty_places_in(key):
    """Returns the small rings that show where the decoys' stray stars should have been."""
    return [ring for miss in marks(key, "miss") for ring in rings_in(miss)]


def labels_in(element):
    return [label.text for label in element.findall(".//{*}text")]


def size_of(stars):
    return max(abs(a - b) for a, b in combinations(stars, 2))


def color_distance(first, second):
    return math.dist(bytes.fromhex(first[1:]), bytes.fromhex(second[1:]))
