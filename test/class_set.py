#!/usr/bin/env python3
"""Checks the built program's class sets against the pages that it makes one at a time.

It solves each number's own sheet by brute force, and deals the puzzles by the written rule.
"""
import itertools
import re
import xml.etree.ElementTree as ElementTree
from typing import NamedTuple

from helpers.program import Size, make_class_set, make_puzzle, pages_in
from helpers.reading import SVG, Sheet, parts

BRACKETS = {4: 3, 5: 30, 6: 90, 7: 315, 8: 315}
NAMES = ["Zoë O'Neil", 'Sam & <Jo> "&amp;"', "</svg><!--", *(f"Pupil {n}" for n in range(4, 41))]


def written(sheet, seating):
    """The bracket in parentheses, by the lines that the sheet draws."""

    def order(side):
        initials = re.findall("[A-H]", side)
        return -len(initials), min(initials)

    sides = {seat: site[0] for seat, site in zip(sheet.seats, seating)}
    for left, right, winner in sheet.votes:
        sides[winner] = "({} {})".format(*sorted([sides[left], sides[right]], key=order))
    return sides[winner]


class Puzzle(NamedTuple):
    number: int
    pages: list
    sheet: Sheet
    seating: tuple
    answer: str


def alone(number, size):
    pages = [ElementTree.parse(path).getroot() for path in make_puzzle(number, size)]
    sheet = Sheet(pages[0])
    seatings = itertools.permutations(sheet.sites)
    seating = next(seating for seating in seatings if sheet.play(seating)[1] == sheet.outsider)
    return Puzzle(number, pages, sheet, seating, written(sheet, seating))


def deal(count, number, size):
    dealt = []
    while len(dealt) < count:
        puzzle = alone(number, size)
        if all(puzzle.answer != other.answer for other in dealt[-(BRACKETS[size.sites] - 1) :]):
            dealt.append(puzzle)
        number = (number + 1) % 2**63
    return dealt


def check_booklet(html, names, own_pages):
    """The file holds those pages, each with its name, and nothing else but its heading."""
    pages, rest = pages_in(html), html
    for page in pages:
        rest = rest.replace(page, "", 1)
    assert re.fullmatch(
        r'<!doctype html><html lang="en"><head><meta charset="utf-8">'
        r"<title>(Sheets|Keys): Rig the Order of Voting</title><style>[^<]*</style></head>"
        r"<body></body></html>",
        rest.replace("\n", ""),
    )
    assert not re.search(r"href|src=|url\(|@import|<!--", html)
    for source, name, own in zip(pages, names, own_pages, strict=True):
        *drawing, label = ElementTree.fromstring(source)
        assert (label.tag, label.text, len(label)) == (SVG + "text", name, 0)
        assert list(map(ElementTree.tostring, drawing)) == list(map(ElementTree.tostring, own))


def check(count, seed, size):
    print(count, seed, size)
    names, brackets = NAMES[:count], BRACKETS[size.sites]
    made = make_class_set(seed, size, names, timeout=120)
    sheets, keys, marking = made.files()
    assert ("repeat" in made.warnings) == (count > brackets)

    dealt = deal(count, seed, size)
    assert size.bees is None or all(puzzle.sheet.bees == size.bees for puzzle in dealt)
    rows = [[name, str(p.number), p.sheet.outsider, p.answer] for name, p in zip(names, dealt)]
    assert [line.split("\t") for line in made.gradebook] == rows
    check_booklet(sheets, names, [puzzle.pages[0] for puzzle in dealt])
    check_booklet(keys, names, [puzzle.pages[1] for puzzle in dealt])

    page = ElementTree.fromstring(marking)
    table = [row.findall(SVG + "text") for row in parts(page, "columns") + parts(page, "pupil")]
    headings = ["Name", "Puzzle", "Named site", "Answer"]
    assert [[cell.text for cell in row] for row in table] == [headings, *rows]
    assert len({tuple(cell.get("x") for cell in row) for row in table}) == 1
    foot = f"Class set · seed {seed} · {size.in_words()}"
    assert page.find(SVG + "text").text == foot

    for (my_place, mine), (their_place, theirs) in itertools.permutations(enumerate(dealt), 2):
        if abs(my_place - their_place) < brackets:
            assert mine.sheet.play(theirs.seating)[1] != mine.sheet.outsider


check(1, 7, Size(sites=6, groups=5))
check(40, 1, Size(sites=4, groups=3))
check(40, 34, Size(sites=5, groups=4))
check(40, 100, Size(sites=6, groups=6))
check(8, 5, Size(sites=7, groups=3))
check(40, 2**63 - 20, Size(sites=8, groups=7))

# These have more, as many and fewer pupils than bees.
check(40, 1, Size(sites=4, groups=3, bees=12))
check(34, 34, Size(sites=5, groups=4, bees=18))
check(28, 7, Size(sites=6, groups=5, bees=28))
check(3, 2**63 - 2, Size(sites=8, groups=7, bees=84))
