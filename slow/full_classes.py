#!/usr/bin/env python3
"""Deals 40 pupils their puzzles with every total that --bees allows, at every size.

A class is only dealt if enough different answers turn up, and with 4 or 5 sites it needs them all.
This takes about six minutes on four cores.
Run it in an empty folder, with $PROGRAM set to the built program.
"""
import re
import sys
import tempfile
import time
from concurrent.futures import ThreadPoolExecutor
from pathlib import Path

sys.path.insert(0, str(Path(__file__).parent.parent / "test"))
from helpers.program import SIZES_WITH_BEES, make_class_set, pages_in

BALLOT_SIZE = re.compile(r">(\d+) bees</text>")
NAMES = [f"Pupil {n}" for n in range(40)]


def seconds_to_deal(size):
    with tempfile.TemporaryDirectory(dir=".") as folder:
        start = time.monotonic()
        made = make_class_set(1, size, NAMES, folder, timeout=120)
        seconds = time.monotonic() - start
        sheets = pages_in(made.files()[0])

    assert [sum(map(int, BALLOT_SIZE.findall(sheet))) for sheet in sheets] == [size.bees] * 40, size
    return seconds


with ThreadPoolExecutor(4) as pool:
    seconds, size = max(zip(pool.map(seconds_to_deal, SIZES_WITH_BEES), SIZES_WITH_BEES))
print(f"The slowest was {size}, at {seconds:.1f} seconds.")
