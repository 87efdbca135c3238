#!/usr/bin/env python3
"""Makes a puzzle with every total that --bees allows, at every size, and reads its sheet."""
import hashlib
import os
import xml.etree.ElementTree as ElementTree
from concurrent.futures import ThreadPoolExecutor

from helpers.checking import check
from helpers.program import BEE_RANGES, SIZES_WITH_BEES, make_puzzle
from helpers.reading import SVG, Sheet


def read_sheet(seed, size):
    paths = make_puzzle(seed, size)
    stem = f"./bees-{seed}-{size.sites}x{size.groups}x{size.bees}"
    assert paths == [f"{stem}-sheet.svg", f"{stem}-key.svg"]

    page = ElementTree.parse(paths[0]).getroot()
    assert page.find(SVG + "text").text == f"Puzzle {seed} · {size.in_words()}"
    for path in paths:
        os.remove(path)

    sheet = Sheet(page)
    group_sizes = {group_size for group_size, _ in sheet.ballots}
    assert (len(sheet.sites), len(group_sizes), sheet.bees) == (size.sites, size.groups, size.bees)
    assert len(sheet.ballots) == size.groups and group_sizes <= set(range(3, 16))
    assert all(2 * votes != size.bees for votes in sheet.tally.values()), size
    return sheet.outsider, sheet.ballots


with ThreadPoolExecutor(4) as pool:
    puzzles = list(pool.map(read_sheet, range(len(SIZES_WITH_BEES)), SIZES_WITH_BEES))

# Sheets that have been printed need their keys, so these feet have to keep their puzzles.
fingerprint = hashlib.sha256(repr(puzzles).encode()).hexdigest()[:16]
assert fingerprint == "1e1fca98c20e6ee8", "a foot gives a different puzzle"

# Solving takes longer, so it's kept for the ends of each range, and one even total between.
for size in SIZES_WITH_BEES:
    if size.bees in BEE_RANGES[size.groups] or size.bees == 10 * size.groups:
        check(1, size)
