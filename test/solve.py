#!/usr/bin/env python3
"""Solves the built program's sheets as a reader would, and marks its keys.

It shares nothing with the program. It takes the ballots from where their words are printed and the
bracket's shape from the lines that are drawn, and then tries every way to fill that bracket.
"""
import hashlib
import itertools
import math
import os
import re
import subprocess
import xml.etree.ElementTree as ElementTree

SVG = "{http://www.w3.org/2000/svg}"
FLOWERS = ["Clover", "Thistle", "Poppy", "Lilac", "Sage", "Aster", "Violet"]
ORDINALS = ["1st", "2nd", "3rd", "4th", "5th", "6th", "7th", "8th"]


def parts(element, name):
    return [group for group in element.iter(SVG + "g") if group.get("class") == name]


def placed_words(element):
    texts = element.iter(SVG + "text")
    return sorted((int(text.get("y")), int(text.get("x")), text.text) for text in texts)


def words(element):
    """The words from top to bottom, and then from left to right."""
    return [word for _, _, word in placed_words(element)]


def ends(line):
    points = [tuple(map(int, point.split(","))) for point in line.get("points").split()]
    return points[0], points[-1]


def frame(element):
    """The left, top, right and bottom of the first box."""
    rect = next(element.iter(SVG + "rect"))
    x, y, width, height = (int(rect.get(name)) for name in ("x", "y", "width", "height"))
    return x, y, x + width, y + height


def outlet(element):
    """The middle of a box's bottom edge, where its line starts."""
    left, _, right, bottom = frame(element)
    return (left + right) // 2, bottom


def words_beside(box, texts):
    """The words of those texts that are level with the box."""
    _, top, _, bottom = frame(box)
    return [text.text for text in texts if top < int(text.get("y")) < bottom]


def is_bold(text):
    return text.get("font-weight") == "bold"


def brightness(color):
    return sum(bytes.fromhex(color.removeprefix("#")))


def read_ballots(page):
    """Each group's size and ranking. A site's rank is the label that's printed beside it."""
    [ballots] = parts(page, "ballots")
    labels = ballots.findall(SVG + "text")
    groups = []
    for card in parts(ballots, "ballot"):
        _, size, *ranking = words(card)
        ranks = {words(chip)[0]: words_beside(chip, labels) for chip in parts(card, "site")}
        assert [ranks[site] for site in ranking] == [[rank] for rank in ORDINALS[: len(labels)]]
        groups.append((int(size.removesuffix(" bees")), ranking))
    return groups


def read_votes(bracket):
    """Each vote as (left box, right box, winner's box), from the first round to the final."""
    box_height = 30
    feeders = {}
    for line in bracket.iter(SVG + "polyline"):
        start, (x, y) = ends(line)
        feeders.setdefault((x, y + box_height), []).append(start)
    votes = [(*sorted(starts), box) for box, starts in feeders.items()]
    return sorted(votes, key=lambda vote: (vote[2][1], vote[2][0]))


def crowned(bracket):
    """The champion's box, and the site in it."""
    [champion] = parts(bracket, "champion")
    [chip] = parts(champion, "site")
    return outlet(chip), words(chip)[0]


class Sheet:
    def __init__(self, page):
        self.ballots = read_ballots(page)
        self.sites = sorted(self.ballots[0][1])
        assert all(sorted(ranking) == self.sites for _, ranking in self.ballots)

        self.tally = {
            (a, b): sum(size for size, ranks in self.ballots if ranks.index(a) < ranks.index(b))
            for a, b in itertools.permutations(self.sites, 2)
        }
        self.first_choices = {
            site: sum(size for size, ranking in self.ballots if ranking[0] == site)
            for site in self.sites
        }
        self.favorite = max(self.sites, key=self.first_choices.get)
        self.bees = sum(size for size, _ in self.ballots)
        [self.outsider] = [site for site in self.sites if f"Make the {site} win." in words(page)]

        [bracket] = parts(page, "bracket")
        assert sorted(words(bracket)) == sorted([self.outsider, "The new nest!"])
        self.votes = read_votes(bracket)
        self.seats = [outlet(seat) for seat in parts(bracket, "seat")]
        assert len(self.seats) == len(self.sites) == len(self.votes) + 1
        assert crowned(bracket) == (self.votes[-1][2], self.outsider)

    def beats(self, a, b):
        return self.tally[a, b] > self.tally[b, a]

    def play(self, seating):
        """Returns the site in each box, the champion, and who met whom on which row."""
        boxes, contests = dict(zip(self.seats, seating)), set()
        for left, right, winner in self.votes:
            a, b = boxes[left], boxes[right]
            boxes[winner] = a if self.beats(a, b) else b
            contests.add((winner[1], min(a, b), max(a, b)))
        return boxes, boxes[winner], frozenset(contests)

    def brackets_won(self):
        won = {site: set() for site in self.sites}
        for seating in itertools.permutations(self.sites):
            _, champion, contests = self.play(seating)
            won[champion].add(contests)
        return won


def mark_bracket(sheet, bracket):
    """Checks each box, line and tally of one of the key's brackets, and returns its champion."""
    assert read_votes(bracket) == sheet.votes
    entrants = {outlet(entrant): entrant for entrant in parts(bracket, "entrant")}
    seating = [words(entrants[seat])[0] for seat in sheet.seats]
    assert sorted(seating) == sheet.sites

    boxes, champion, _ = sheet.play(seating)
    for left, right, _ in sheet.votes:
        for box, other in (left, right), (right, left):
            entrant, site, rival = entrants[box], boxes[box], boxes[other]
            assert words(entrant) == [site, str(sheet.tally[site, rival])]

            tally, line = entrant.find(SVG + "text"), entrant.find(SVG + "polyline")
            box_left, _, box_right, _ = frame(entrant)
            assert box_left < int(tally.get("x")) < box_right and ends(line)[0] == box

            # The winner has the bold tally and the heavy, dark line, which is drawn on top.
            wins = sheet.beats(site, rival)
            rival_line = entrants[other].find(SVG + "polyline")
            assert is_bold(tally) == wins
            assert (int(line.get("stroke-width")) > int(rival_line.get("stroke-width"))) == wins
            assert (brightness(line.get("stroke")) < brightness(rival_line.get("stroke"))) == wins
            assert (list(entrants).index(box) > list(entrants).index(other)) == wins
    assert crowned(bracket) == (sheet.votes[-1][2], champion)
    return champion


def mark_grid(sheet, page):
    """Checks each tally against its row and column, and returns the pairings that are shown."""
    by_initial = {site[0]: site for site in sheet.sites}
    badges = parts(parts(page, "columns")[0], "site")
    columns = {outlet(badge)[0]: by_initial[words(badge)[0]] for badge in badges}
    pairings = set()
    for row in parts(page, "row"):
        [chip] = parts(row, "site")
        [site] = words(chip)
        for cell in parts(row, "tally"):
            rival = columns[outlet(cell)[0]]
            [text] = cell.findall(SVG + "text")
            score = f"{sheet.tally[site, rival]}–{sheet.tally[rival, site]}"
            assert words_beside(chip, [text]) == [score] and int(text.get("x")) == outlet(cell)[0]
            assert is_bold(text) == sheet.beats(site, rival)
            pairings.add((site, rival))
    return pairings


def mark_totals(sheet, key, won):
    """Checks each total against the heading above it and the site that it's level with."""
    wins = {a: sum(sheet.beats(a, b) for b in sheet.sites if b != a) for a in sheet.sites}
    expected = {
        ("First", "choices"): sheet.first_choices,
        ("Pairings", "won"): wins,
        ("Brackets", "won"): {site: len(won[site]) for site in sheet.sites},
    }
    chips = [parts(row, "site")[0] for row in parts(key, "row")]
    for column in parts(key, "totals"):
        texts = column.findall(SVG + "text")
        assert len({text.get("x") for text in texts}) == 1
        totals = expected.pop(tuple(words(column)[:2]))
        shown = {words(chip)[0]: words_beside(chip, texts) for chip in chips}
        assert shown == {site: [str(total)] for site, total in totals.items()}
    assert not expected


def sections(page):
    """The heading, hint and kind of each figure, from the top. None may run into the next."""
    found, bottom = [], frame(parts(page, "header")[0])[3]
    _header, *moved = page.findall(SVG + "g")
    for heading, figure in zip(moved[::2], moved[1::2], strict=True):
        for group in heading, figure:
            x, y = map(int, re.findall(r"-?\d+", group.get("transform")))
            boxes = [frame(rect) for rect in group.iter(SVG + "rect")]
            assert all(x + left >= 0 and x + right <= 760 for left, _, right, _ in boxes)
            assert y + min(top for _, top, _, _ in boxes) >= bottom
            bottom = y + max(box[3] for box in boxes)
        [drawing] = figure
        found.append((*words(heading), drawing.get("class")))
    assert bottom < int(page.find(SVG + "text").get("y")) <= 1020
    return found


def proofread_sheet(sheet, page):
    """Accounts for every word on the sheet, so that none can give the answer away."""
    fans = sheet.first_choices[sheet.outsider]
    support = f"Just {fans} bees rank it first" if fans else "No bee ranks it first"
    assert words(parts(page, "header")[0]) == [
        "Rig the Order of Voting",
        f"{sheet.bees} scout bees will choose a nest, two sites at a time."
        " You decide the order of the votes.",
        f"Make the {sheet.outsider} win.",
        f"{support}, but exactly one bracket will do it."
        " Swapping a vote's two sides changes nothing.",
    ]
    assert sections(page) == [
        (
            "1. Read the ballots",
            "Offered two sites, every bee votes for the one that is higher on its group's ballot.",
            "ballots",
        ),
        (
            "2. Count the pairings you need",
            "Votes for the row's site, then the column's. One pairing is done for you.",
            "tallies",
        ),
        (
            "3. Fill the bracket",
            "Write a different site in each shaded box. The winner of each vote moves down.",
            "bracket",
        ),
    ]
    names = [words(card)[0] for card in parts(page, "ballot")]
    assert names == [f"{flower} scouts" for flower in FLOWERS[: len(names)]]

    # The sites are in alphabetical order, and not in the answer's.
    grid = [word for word in words(parts(page, "tallies")[0]) if "–" not in word]
    assert grid == [site[0] for site in sheet.sites] + sheet.sites
    assert sum("–" in word for word in words(page)) == 2

    # Nor does any seat stand out.
    seats = [seat.find(SVG + "rect") for seat in parts(page, "seat")]
    assert len({(seat.get("fill"), seat.get("stroke"), seat.get("width")) for seat in seats}) == 1


def proofread_key(sheet, key, bracket_count):
    assert words(parts(key, "header")[0]) == [
        "Key: Rig the Order of Voting",
        f"None of the {sheet.bees} bees ever changes its mind."
        " Only the order of the votes changes.",
        f"The {sheet.outsider} wins just 1 of the {bracket_count} brackets.",
        "An answer is right if it has the same contests in the same rounds,"
        " whichever side each is written on.",
    ]
    assert sections(key) == [
        (
            "The answer",
            "Under each site is the number of bees that vote for it in that contest.",
            "bracket",
        ),
        (
            "Every tally",
            "Votes for the row's site, then the column's. The row's wins are in bold.",
            "tallies",
        ),
        (
            "The same bees, in another order",
            f"Now the {sheet.favorite} wins."
            f" It has the most first choices, with {sheet.first_choices[sheet.favorite]}.",
            "bracket",
        ),
    ]


def looks(chip):
    """A site's color and picture."""
    return chip.find(SVG + "rect").get("fill"), ElementTree.tostring(chip.find(SVG + "g")[0])


def options_for(seed, site_count, group_count, bees=None):
    options = ["--seed", str(seed), "--sites", str(site_count), "--groups", str(group_count)]
    return options + (["--bees", str(bees)] if bees else [])


def size_in_words(site_count, group_count, bees=None):
    return f"{site_count} sites · {group_count} groups" + (f" · {bees} bees" if bees else "")


def check(seed, site_count, group_count, bees=None):
    """Makes a puzzle, checks both of its pages and returns its sheet."""
    options = options_for(seed, site_count, group_count, bees)
    print(*options)
    paths = subprocess.check_output([os.environ["PROGRAM"], *options], text=True, timeout=60)
    page, key = (ElementTree.parse(path).getroot() for path in paths.splitlines())
    sheet = Sheet(page)
    assert (len(sheet.sites), len(sheet.ballots)) == (site_count, group_count)
    assert sheet.bees == bees if bees else sheet.bees % 2 == 1

    # The spec's promises.
    assert all(votes != sheet.tally[b, a] for (a, b), votes in sheet.tally.items())
    assert sheet.first_choices[sheet.outsider] < max(sheet.first_choices.values())
    won = sheet.brackets_won()
    assert len(won[sheet.outsider]) == 1

    # The bracket is as even as it can be, so no seat skips more than the first round.
    rounds = math.ceil(math.log2(site_count))
    assert len({y for _, _, (_, y) in sheet.votes}) == rounds
    assert len({y for _, y in sheet.seats}) == (1 if site_count == 2**rounds else 2)

    assert mark_grid(sheet, page) == {("Attic", "Barrel"), ("Barrel", "Attic")}
    assert mark_grid(sheet, key) == set(sheet.tally)
    champions = [mark_bracket(sheet, bracket) for bracket in parts(key, "bracket")]
    assert champions == [sheet.outsider, sheet.favorite]

    mark_totals(sheet, key, won)

    proofread_sheet(sheet, page)
    proofread_key(sheet, key, sum(map(len, won.values())))
    for printed in page, key:
        footer = [text.text for text in printed.findall(SVG + "text")]
        assert footer == [f"Puzzle {seed} · {size_in_words(site_count, group_count, bees)}"]

    # Someone who goes by the colors or the pictures reads the same sites.
    chips = {(words(chip)[0][0], *looks(chip)) for chip in parts(page, "site") + parts(key, "site")}
    assert [len(set(values)) for values in zip(*chips)] == [len(chips)] * 3 == [site_count] * 3
    return sheet


if __name__ == "__main__":
    fingerprint = hashlib.sha256()
    for site_count, group_count in itertools.product(range(4, 9), range(3, 8)):
        for seed in range(2 if site_count == 8 else 6):
            sheet = check(seed, site_count, group_count)
            fingerprint.update(repr((sheet.outsider, sheet.ballots)).encode())

    # Sheets that have been printed need their keys, so these numbers have to keep their puzzles.
    assert fingerprint.hexdigest()[:16] == "fddd843d813c2bc0", "a number gives a different puzzle"
