#!/usr/bin/env python3
"""Solves the built program's sheets as a reader would, and marks its keys.

It shares nothing with the program. It takes the ballots from where their words are printed and the
bracket's shape from the lines that are drawn, and then tries every way to fill that bracket.
"""
import hashlib
import itertools
import os
import subprocess
import xml.etree.ElementTree as ElementTree

SVG = "{http://www.w3.org/2000/svg}"
ORDINALS = ["1st", "2nd", "3rd", "4th", "5th", "6th", "7th", "8th"]


def parts(element, name):
    return [group for group in element.iter(SVG + "g") if group.get("class") == name]


def placed_words(element):
    texts = element.iter(SVG + "text")
    return sorted((int(text.get("y")), int(text.get("x")), text.text) for text in texts)


def words(element):
    """The words from top to bottom, and then from left to right."""
    return [word for _, _, word in placed_words(element)]


def ends(line):
    points = [tuple(map(int, point.split(","))) for point in line.get("points").split()]
    return points[0], points[-1]


def frame(element):
    """The left, top, right and bottom of the first box."""
    rect = next(element.iter(SVG + "rect"))
    x, y, width, height = (int(rect.get(name)) for name in ("x", "y", "width", "height"))
    return x, y, x + width, y + height


def outlet(element):
    """The middle of a box's bottom edge, where its line starts."""
    left, _, right, bottom = frame(element)
    return (left + right) // 2, bottom


def words_beside(box, texts):
    """The words of those texts that are level with the box."""
    _, top, _, bottom = frame(box)
    return [text.text for text in texts if top < int(text.get("y")) < bottom]


def is_bold(text):
    return text.get("font-weight") == "bold"


def brightness(color):
    return sum(bytes.fromhex(color.removeprefix("#")))


def read_ballots(page):
    """Each group's size and ranking. A site's rank is the label that's printed beside it."""
    [ballots] = parts(page, "ballots")
    labels = ballots.findall(SVG + "text")
    groups = []
    for card in parts(ballots, "ballot"):
        _, size, *ranking = words(card)
        ranks = {words(chip)[0]: words_beside(chip, labels) for chip in parts(card, "site")}
        assert [ranks[site] for site in ranking] == [[rank] for rank in ORDINALS[: len(labels)]]
        groups.append((int(size.removesuffix(" bees")), ranking))
    return groups


def read_votes(bracket):
    """Each vote as (left box, right box, winner's box), from the first round to the final."""
    box_height = 30
    feeders = {}
    for line in bracket.iter(SVG + "polyline"):
        start, (x, y) = ends(line)
        feeders.setdefault((x, y + box_height), []).append(start)
    votes = [(*sorted(starts), box) for box, starts in feeders.items()]
    return sorted(votes, key=lambda vote: (vote[2][1], vote[2][0]))


def crowned(bracket):
    """The champion's box, and the site in it."""
    [champion] = parts(bracket, "champion")
    [chip] = parts(champion, "site")
    return outlet(chip), words(chip)[0]


class Sheet:
    def __init__(self, page):
        self.ballots = read_ballots(page)
        self.sites = sorted(self.ballots[0][1])
        assert all(sorted(ranking) == self.sites for _, ranking in self.ballots)

        self.tally = {
            (a, b): sum(size for size, ranks in self.ballots if ranks.index(a) < ranks.index(b))
            for a, b in itertools.permutations(self.sites, 2)
        }
        self.first_choices = {
            site: sum(size for size, ranking in self.ballots if ranking[0] == site)
            for site in self.sites
        }
        [self.outsider] = [site for site in self.sites if f"Make the {site} win." in words(page)]

        [bracket] = parts(page, "bracket")
        assert sorted(words(bracket)) == sorted([self.outsider, "The new nest!"])
        self.votes = read_votes(bracket)
        self.seats = [outlet(seat) for seat in parts(bracket, "seat")]
        assert len(self.seats) == len(self.sites) == len(self.votes) + 1
        assert crowned(bracket) == (self.votes[-1][2], self.outsider)

    def beats(self, a, b):
        return self.tally[a, b] > self.tally[b, a]

    def play(self, seating):
        """Returns the site in each box, the champion, and who met whom on which row."""
        boxes, contests = dict(zip(self.seats, seating)), set()
        for left, right, winner in self.votes:
            a, b = boxes[left], boxes[right]
            boxes[winner] = a if self.beats(a, b) else b
            contests.add((winner[1], min(a, b), max(a, b)))
        return boxes, boxes[winner], frozenset(contests)

    def brackets_won(self):
        won = {site: set() for site in self.sites}
        for seating in itertools.permutations(self.sites):
            _, champion, contests = self.play(seating)
            won[champion].add(contests)
        return won


def mark_bracket(sheet, bracket):
    """Checks each box, line and tally of one of the key's brackets, and returns its champion."""
    assert read_votes(bracket) == sheet.votes
    entrants = {outlet(entrant): entrant for entrant in parts(bracket, "entrant")}
    seating = [words(entrants[seat])[0] for seat in sheet.seats]
    assert sorted(seating) == sheet.sites

    boxes, champion, _ = sheet.play(seating)
    for left, right, _ in sheet.votes:
        for box, other in (left, right), (right, left):
            entrant, site, rival = entrants[box], boxes[box], boxes[other]
            assert words(entrant) == [site, str(sheet.tally[site, rival])]

            tally, line = entrant.find(SVG + "text"), entrant.find(SVG + "polyline")
            box_left, _, box_right, _ = frame(entrant)
            assert box_left < int(tally.get("x")) < box_right and ends(line)[0] == box

            # The winner has the bold tally and the heavy, dark line, which is drawn on top.
            wins = sheet.beats(site, rival)
            rival_line = entrants[other].find(SVG + "polyline")
            assert is_bold(tally) == wins
            assert (int(line.get("stroke-width")) > int(rival_line.get("stroke-width"))) == wins
            assert (brightness(line.get("stroke")) < brightness(rival_line.get("stroke"))) == wins
            assert (list(entrants).index(box) > list(entrants).index(other)) == wins
    assert crowned(bracket) == (sheet.votes[-1][2], champion)
    return champion


def mark_grid(sheet, page):
    """Checks each tally against its row and column, and returns the pairings that are shown."""
    by_initial = {site[0]: site for site in sheet.sites}
    badges = parts(parts(page, "columns")[0], "site")
    columns = {outlet(badge)[0]: by_initial[words(badge)[0]] for badge in badges}
    pairings = set()
    for row in parts(page, "row"):
        [chip] = parts(row, "site")
        [site] = words(chip)
        for cell in parts(row, "tally"):
            rival = columns[outlet(cell)[0]]
            [text] = cell.findall(SVG + "text")
            score = f"{sheet.tally[site, rival]}–{sheet.tally[rival, site]}"
            assert words_beside(chip, [text]) == [score] and int(text.get("x")) == outlet(cell)[0]
            assert is_bold(text) == sheet.beats(site, rival)
            pairings.add((site, rival))
    return pairings


def mark_totals(sheet, key, won):
    """Checks each total against the heading above it and the site that it's level with."""
    wins = {a: sum(sheet.beats(a, b) for b in sheet.sites if b != a) for a in sheet.sites}
    expected = {
        ("First", "choices"): sheet.first_choices,
        ("Pairings", "won"): wins,
        ("Brackets", "won"): {site: len(won[site]) for site in sheet.sites},
    }
    chips = [parts(row, "site")[0] for row in parts(key, "row")]
    for column in parts(key, "totals"):
        texts = column.findall(SVG + "text")
        assert len({text.get("x") for text in texts}) == 1
        totals = expected.pop(tuple(words(column)[:2]))
        shown = {words(chip)[0]: words_beside(chip, texts) for chip in chips}
        assert shown == {site: [str(total)] for site, total in totals.items()}
    assert not expected


def check(seed, site_count, group_count):
    """Makes a puzzle, checks both of its pages and returns its sheet."""
    options = ["--seed", str(seed), "--sites", str(site_count), "--groups", str(group_count)]
    print(*options)
    paths = subprocess.check_output([os.environ["PROGRAM"], *options], text=True, timeout=60)
    page, key = (ElementTree.parse(path).getroot() for path in paths.splitlines())
    sheet = Sheet(page)
    assert (len(sheet.sites), len(sheet.ballots)) == (site_count, group_count)

    # The spec's promises.
    assert all(votes != sheet.tally[b, a] for (a, b), votes in sheet.tally.items())
    assert sheet.first_choices[sheet.outsider] < max(sheet.first_choices.values())
    won = sheet.brackets_won()
    assert len(won[sheet.outsider]) == 1

    assert mark_grid(sheet, page) == {("Attic", "Barrel"), ("Barrel", "Attic")}
    assert mark_grid(sheet, key) == set(sheet.tally)
    favorite = max(sheet.sites, key=sheet.first_choices.get)
    champions = [mark_bracket(sheet, bracket) for bracket in parts(key, "bracket")]
    assert champions == [sheet.outsider, favorite]

    mark_totals(sheet, key, won)
    total = sum(map(len, won.values()))
    assert f"The {sheet.outsider} wins just 1 of the {total} brackets." in words(key)
    bees = sum(size for size, _ in sheet.ballots)
    assert any(line.startswith(f"{bees} scout bees") for line in words(page))
    return sheet


fingerprint = hashlib.sha256()
for site_count, group_count in itertools.product(range(4, 9), range(3, 8)):
    for seed in range(2 if site_count == 8 else 6):
        sheet = check(seed, site_count, group_count)
        fingerprint.update(repr((sheet.outsider, sheet.ballots)).encode())

# Sheets that have been printed need their keys, so these numbers have to keep their puzzles.
assert fingerprint.hexdigest()[:16] == "fddd843d813c2bc0", "a number gives a different puzzle"
