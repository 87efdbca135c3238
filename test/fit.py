#!/usr/bin/env python3
"""Checks that the built program's pages fit on the paper, and that their words fit on them.

A page asks for Helvetica or Arial. A computer that has neither usually draws it in DejaVu Sans,
which is wider, so that's the font that words are measured in.
"""
import itertools
import re
import xml.etree.ElementTree as ElementTree
from typing import NamedTuple

from helpers.program import SITE_COUNTS, SIZES, Size, make_class_set, make_puzzle, pages_in
from helpers.reading import SVG

# These are in millimeters.
PAPERS = {"A4": (210, 297), "Letter": (215.9, 279.4)}
MARGIN = 12.7

# DejaVu Sans's characters by their widths, in hundredths of the font's size.
WIDTHS = {
    "normal": {
        27: "'", 28: "ijl", 29: "IJ", 32: " ,.·", 34: ":", 35: "f", 39: "t()", 40: "!", 41: "r",
        50: "–", 52: "sz", 55: "c", 56: "L", 58: "Fk", 59: "vxy", 60: "P", 61: "TYao", 62: "e",
        63: "ESbdghnpqu", 64: "0123456789", 66: "K", 68: "AV", 69: "BRXZ", 70: "C", 73: "U",
        75: "HN", 77: "DG", 79: "OQ", 82: "w", 86: "M", 91: "Ơ", 97: "m", 99: "W", 100: "@",
        107: "Œ", 109: "Щ", 163: "ᙱ",
    },
    "bold": {
        31: "'", 34: "ijl", 35: " ", 37: "IJ", 38: ",.·", 40: ":", 44: "f", 46: "!", 48: "t",
        49: "r", 50: "–", 58: "z", 59: "c", 60: "s", 64: "L", 65: "vxy", 67: "ak", 68: "EFTe",
        69: "o", 70: "0123456789", 71: "hnu", 72: "SYbdgpq", 73: "CPZ", 76: "B", 77: "AKRVX",
        81: "U", 82: "G", 83: "D", 84: "HN", 85: "OQ", 92: "w", 100: "M", 104: "m", 110: "W",
    },
}

# On a screen, each character may be rounded to whole pixels, which makes a line a little longer.
ROUNDING = 1.02


class Area(NamedTuple):
    left: float
    top: float
    right: float
    bottom: float

    def meets(self, other):
        across = self.left < other.right and other.left < self.right
        return across and self.top < other.bottom and other.top < self.bottom

    def holds(self, other):
        across = self.left <= other.left and other.right <= self.right
        return across and self.top <= other.top and other.bottom <= self.bottom

    def widened(self, by):
        return self._replace(left=self.left - by, right=self.right + by)


def placed(element, x=0, y=0):
    """Each element, with how far its groups have moved it."""
    if move := re.match(r"translate\((-?\d+) (-?\d+)\)", element.get("transform", "")):
        x, y = x + int(move[1]), y + int(move[2])
    yield element, x, y
    for child in element:
        yield from placed(child, x, y)


def box_area(rect, x, y):
    left, top = x + int(rect.get("x", 0)), y + int(rect.get("y", 0))
    return Area(left, top, left + int(rect.get("width")), top + int(rect.get("height")))


def text_area(text, x, y):
    size, widths = int(text.get("font-size")), WIDTHS[text.get("font-weight")]
    by_character = {character: width for width in widths for character in widths[width]}
    width = sum(by_character[character] for character in text.text) * size / 100 * ROUNDING
    share_on_left = {"start": 0, "middle": 0.5, "end": 1}[text.get("text-anchor")]
    left, baseline = x + int(text.get("x")) - width * share_on_left, y + int(text.get("y"))
    return Area(left, baseline - 0.76 * size, left + width, baseline + 0.24 * size)


def misfit_words(page):
    """Words have to be on the page, wholly in or out of each box, and a space from other words."""
    elements = list(placed(page))
    boxes = [box_area(rect, x, y) for rect, x, y in elements if rect.tag == SVG + "rect"]
    texts = [
        (text.text, text_area(text, x, y)) for text, x, y in elements if text.tag == SVG + "text"
    ]
    left, top, width, height = map(int, page.get("viewBox").split())
    whole_page = Area(left, top, left + width, top + height)
    for words, area in texts:
        if not whole_page.holds(area):
            yield f"'{words}' runs off the page"
        elif any(box.meets(area) and not box.holds(area) for box in boxes):
            yield f"'{words}' crosses the edge of a box"
    for (words, area), (other_words, other) in itertools.combinations(texts, 2):
        if area.widened(4).meets(other):
            yield f"'{words}' runs into '{other_words}'"


def misfit_papers(page):
    """A page has to fit inside each paper's margins, without being shrunk."""
    width, height = (float(page.get(side).removesuffix("mm")) for side in ("width", "height"))
    for name, (paper_width, paper_height) in PAPERS.items():
        if width > paper_width - 2 * MARGIN or height > paper_height - 2 * MARGIN:
            yield f"{width} by {height} mm doesn't fit on {name}"


def pages(seed, size):
    """Makes a puzzle, and returns its sheet and its key."""
    return [ElementTree.parse(path).getroot() for path in make_puzzle(seed, size)]


def class_pages(seed, size):
    """Makes a class set whose names are as wide as can be, and returns all of its pages."""
    names = [letter * 40 for letter in "@WmOoŒЩiƠ"] + ["ᙱ" * 25, "ᙱ" * 26]
    files = make_class_set(seed, size, names).files()
    return [ElementTree.fromstring(page) for file in files for page in pages_in(file)]


problems = {}


def measure(make_pages, seed, size):
    for page in make_pages(seed, size):
        for problem in [*misfit_papers(page), *misfit_words(page)]:
            problems.setdefault(problem, (seed, size))


# Puzzle 1002 with 4 sites and 7 groups has the longest banner, and 2**63 - 1 the longest foot.
for seed, size in itertools.product([0, 1, 1002, 2**63 - 1], SIZES):
    measure(pages, seed, size)

# The longest numbers leave the least room for names on the marking page.
for seed, sites in itertools.product([0, 2**63 - 20], SITE_COUNTS):
    measure(class_pages, seed, Size(sites, groups=7))

# The most bees give the longest numbers, and lengthen each foot.
for make_pages, sites in itertools.product([pages, class_pages], SITE_COUNTS):
    measure(make_pages, 2**63 - 1, Size(sites, groups=7, bees=84))

assert not problems, "".join(f"\n{recipe}: {problem}" for problem, recipe in problems.items())
