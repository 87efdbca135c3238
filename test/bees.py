#!/usr/bin/env python3
"""Makes a puzzle with every total that --bees allows, at every size, and reads its sheet."""
import hashlib
import os
import subprocess
import xml.etree.ElementTree as ElementTree
from concurrent.futures import ThreadPoolExecutor

from helpers.checking import check, options_for
from helpers.reading import SVG, Sheet

RANGES = {3: (12, 42), 4: (18, 54), 5: (25, 65), 6: (33, 75), 7: (42, 84)}
SIZES = [
    (site_count, group_count, bees)
    for site_count in range(4, 9)
    for group_count, (fewest, most) in RANGES.items()
    for bees in range(fewest, most + 1)
]


def read_sheet(seed, size):
    site_count, group_count, bees = size
    command = [os.environ["PROGRAM"], *options_for(seed, *size)]
    paths = subprocess.check_output(command, text=True, timeout=60).splitlines()
    stem = f"./bees-{seed}-{site_count}x{group_count}x{bees}"
    assert paths == [f"{stem}-sheet.svg", f"{stem}-key.svg"]

    page = ElementTree.parse(paths[0]).getroot()
    foot = f"Puzzle {seed} · {site_count} sites · {group_count} groups · {bees} bees"
    assert page.find(SVG + "text").text == foot
    for path in paths:
        os.remove(path)

    sheet = Sheet(page)
    group_sizes = {group_size for group_size, _ in sheet.ballots}
    assert (len(sheet.sites), len(group_sizes), sheet.bees) == size
    assert len(sheet.ballots) == group_count and group_sizes <= set(range(3, 16))
    assert all(2 * votes != bees for votes in sheet.tally.values()), size
    return sheet.outsider, sheet.ballots


if __name__ == "__main__":
    with ThreadPoolExecutor(4) as pool:
        puzzles = list(pool.map(read_sheet, range(len(SIZES)), SIZES))

    # Sheets that have been printed need their keys, so these feet have to keep their puzzles.
    fingerprint = hashlib.sha256(repr(puzzles).encode()).hexdigest()[:16]
    assert fingerprint == "1e1fca98c20e6ee8", "a foot gives a different puzzle"

    # Solving takes longer, so it's kept for the ends of each range, and one even total between.
    for site_count, group_count, bees in SIZES:
        if bees in RANGES[group_count] or bees == 10 * group_count:
            check(1, site_count, group_count, bees)
