"""Checks every part of a puzzle's sheet and key against what a reader of the sheet works out."""
import math
import re
import xml.etree.ElementTree as ElementTree

from .program import make_puzzle
from .reading import SVG, Sheet, crowned, ends, frame, outlet, parts, read_votes
from .reading import words, words_beside

FLOWERS = ["Clover", "Thistle", "Poppy", "Lilac", "Sage", "Aster", "Violet"]


def is_bold(text):
    return text.get("font-weight") == "bold"


def brightness(color):
    return sum(bytes.fromhex(color.removeprefix("#")))


def mark_bracket(sheet, bracket):
    """Checks each box, line and tally of one of the key's brackets, and returns its champion."""
    assert read_votes(bracket) == sheet.votes
    entrants = {outlet(entrant): entrant for entrant in parts(bracket, "entrant")}
    seating = [words(entrants[seat])[0] for seat in sheet.seats]
    assert sorted(seating) == sheet.sites

    boxes, champion, _ = sheet.play(seating)
    for left, right, _ in sheet.votes:
        for box, other in (left, right), (right, left):
            entrant, site, rival = entrants[box], boxes[box], boxes[other]
            assert words(entrant) == [site, str(sheet.tally[site, rival])]

            tally, line = entrant.find(SVG + "text"), entrant.find(SVG + "polyline")
            box_left, _, box_right, _ = frame(entrant)
            assert box_left < int(tally.get("x")) < box_right and ends(line)[0] == box

            # The winner has the bold tally and the heavy, dark line, which is drawn on top.
            wins = sheet.beats(site, rival)
            rival_line = entrants[other].find(SVG + "polyline")
            assert is_bold(tally) == wins
            assert (int(line.get("stroke-width")) > int(rival_line.get("stroke-width"))) == wins
            assert (brightness(line.get("stroke")) < brightness(rival_line.get("stroke"))) == wins
            assert (list(entrants).index(box) > list(entrants).index(other)) == wins
    assert crowned(bracket) == (sheet.votes[-1][2], champion)
    return champion


def mark_grid(sheet, page):
    """Checks each tally against its row and column, and returns the pairings that are shown."""
    by_initial = {site[0]: site for site in sheet.sites}
    badges = parts(parts(page, "columns")[0], "site")
    columns = {outlet(badge)[0]: by_initial[words(badge)[0]] for badge in badges}
    pairings = set()
    for row in parts(page, "row"):
        [chip] = parts(row, "site")
        [site] = words(chip)
        for cell in parts(row, "tally"):
            rival = columns[outlet(cell)[0]]
            [text] = cell.findall(SVG + "text")
            score = f"{sheet.tally[site, rival]}–{sheet.tally[rival, site]}"
            assert words_beside(chip, [text]) == [score] and int(text.get("x")) == outlet(cell)[0]
            assert is_bold(text) == sheet.beats(site, rival)
            pairings.add((site, rival))
    return pairings


def mark_totals(sheet, key, won):
    """Checks each total against the heading above it and the site that it's level with."""
    wins = {a: sum(sheet.beats(a, b) for b in sheet.sites if b != a) for a in sheet.sites}
    expected = {
        ("First", "choices"): sheet.first_choices,
        ("Pairings", "won"): wins,
        ("Brackets", "won"): {site: len(won[site]) for site in sheet.sites},
    }
    chips = [parts(row, "site")[0] for row in parts(key, "row")]
    for column in parts(key, "totals"):
        texts = column.findall(SVG + "text")
        assert len({text.get("x") for text in texts}) == 1
        totals = expected.pop(tuple(words(column)[:2]))
        shown = {words(chip)[0]: words_beside(chip, texts) for chip in chips}
        assert shown == {site: [str(total)] for site, total in totals.items()}
    assert not expected


def sections(page):
    """The heading, hint and kind of each figure, from the top. None may run into the next."""
    found, bottom = [], frame(parts(page, "header")[0])[3]
    _header, *moved = page.findall(SVG + "g")
    for heading, figure in zip(moved[::2], moved[1::2], strict=True):
        for group in heading, figure:
            x, y = map(int, re.findall(r"-?\d+", group.get("transform")))
            boxes = [frame(rect) for rect in group.iter(SVG + "rect")]
            assert all(x + left >= 0 and x + right <= 760 for left, _, right, _ in boxes)
            assert y + min(top for _, top, _, _ in boxes) >= bottom
            bottom = y + max(box[3] for box in boxes)
        [drawing] = figure
        found.append((*words(heading), drawing.get("class")))
    assert bottom < int(page.find(SVG + "text").get("y")) <= 1020
    return found


def proofread_sheet(sheet, page):
    """Accounts for every word on the sheet, so that none can give the answer away."""
    fans = sheet.first_choices[sheet.outsider]
    support = f"Just {fans} bees rank it first" if fans else "No bee ranks it first"
    assert words(parts(page, "header")[0]) == [
        "Rig the Order of Voting",
        f"{sheet.bees} scout bees will choose a nest, two sites at a time."
        " You decide the order of the votes.",
        f"Make the {sheet.outsider} win.",
        f"{support}, but exactly one bracket will do it."
        " Swapping a vote's two sides changes nothing.",
    ]
    assert sections(page) == [
        (
            "1. Read the ballots",
            "Offered two sites, every bee votes for the one that is higher on its group's ballot.",
            "ballots",
        ),
        (
            "2. Count the pairings you need",
            "Votes for the row's site, then the column's. One pairing is done for you.",
            "tallies",
        ),
        (
            "3. Fill the bracket",
            "Write a different site in each shaded box. The winner of each vote moves down.",
            "bracket",
        ),
    ]
    names = [words(card)[0] for card in parts(page, "ballot")]
    assert names == [f"{flower} scouts" for flower in FLOWERS[: len(names)]]

    # The sites are in alphabetical order, and not in the answer's.
    grid = [word for word in words(parts(page, "tallies")[0]) if "–" not in word]
    assert grid == [site[0] for site in sheet.sites] + sheet.sites
    assert sum("–" in word for word in words(page)) == 2

    # Nor does any seat stand out.
    seats = [seat.find(SVG + "rect") for seat in parts(page, "seat")]
    assert len({(seat.get("fill"), seat.get("stroke"), seat.get("width")) for seat in seats}) == 1


def proofread_key(sheet, key, bracket_count):
    assert words(parts(key, "header")[0]) == [
        "Key: Rig the Order of Voting",
        f"None of the {sheet.bees} bees ever changes its mind."
        " Only the order of the votes changes.",
        f"The {sheet.outsider} wins just 1 of the {bracket_count} brackets.",
        "An answer is right if it has the same contests in the same rounds,"
        " whichever side each is written on.",
    ]
    assert sections(key) == [
        (
            "The answer",
            "Under each site is the number of bees that vote for it in that contest.",
            "bracket",
        ),
        (
            "Every tally",
            "Votes for the row's site, then the column's. The row's wins are in bold.",
            "tallies",
        ),
        (
            "The same bees, in another order",
            f"Now the {sheet.favorite} wins."
            f" It has the most first choices, with {sheet.first_choices[sheet.favorite]}.",
            "bracket",
        ),
    ]


def looks(chip):
    """A site's color and picture."""
    return chip.find(SVG + "rect").get("fill"), ElementTree.tostring(chip.find(SVG + "g")[0])


def check(seed, size):
    """Makes a puzzle, checks both of its pages and returns its sheet."""
    print(seed, size)
    page, key = (ElementTree.parse(path).getroot() for path in make_puzzle(seed, size))
    sheet = Sheet(page)
    assert (len(sheet.sites), len(sheet.ballots)) == (size.sites, size.groups)
    assert sheet.bees == size.bees if size.bees else sheet.bees % 2 == 1

    # The spec's promises.
    assert all(votes != sheet.tally[b, a] for (a, b), votes in sheet.tally.items())
    assert sheet.first_choices[sheet.outsider] < max(sheet.first_choices.values())
    won = sheet.brackets_won()
    assert len(won[sheet.outsider]) == 1

    # The bracket is as even as it can be, so no seat skips more than the first round.
    rounds = math.ceil(math.log2(size.sites))
    assert len({y for _, _, (_, y) in sheet.votes}) == rounds
    assert len({y for _, y in sheet.seats}) == (1 if size.sites == 2**rounds else 2)

    assert mark_grid(sheet, page) == {("Attic", "Barrel"), ("Barrel", "Attic")}
    assert mark_grid(sheet, key) == set(sheet.tally)
    champions = [mark_bracket(sheet, bracket) for bracket in parts(key, "bracket")]
    assert champions == [sheet.outsider, sheet.favorite]

    mark_totals(sheet, key, won)

    proofread_sheet(sheet, page)
    proofread_key(sheet, key, sum(map(len, won.values())))
    for printed in page, key:
        footer = [text.text for text in printed.findall(SVG + "text")]
        assert footer == [f"Puzzle {seed} · {size.in_words()}"]

    # Someone who goes by the colors or the pictures reads the same sites.
    chips = {(words(chip)[0][0], *looks(chip)) for chip in parts(page, "site") + parts(key, "site")}
    assert [len(set(values)) for values in zip(*chips)] == [len(chips)] * 3 == [size.sites] * 3
    return sheet
