#!/usr/bin/env python3
"""Deals 40 pupils their puzzles with every total that --bees allows, at every size.

A class is only dealt if enough different answers turn up, and with 4 or 5 sites it needs them all.
This takes about six minutes on four cores.
Run it in an empty folder, with $PROGRAM set to the built program.
"""
import os
import re
import subprocess
import sys
import time
from concurrent.futures import ThreadPoolExecutor
from pathlib import Path

sys.path.insert(0, str(Path(__file__).parent.parent / "test"))
from bees import SIZES
from helpers.checking import options_for

BALLOT_SIZE = re.compile(r">(\d+) bees</text>")


def seconds_to_deal(size):
    command = [os.environ["PROGRAM"], *options_for(1, *size), "--class", "list.txt"]
    start = time.monotonic()
    outcome = subprocess.run(command, capture_output=True, text=True, timeout=120, check=True)
    seconds = time.monotonic() - start

    paths = [Path(path) for path in outcome.stdout.splitlines()[-3:]]
    sheets = paths[0].read_text(encoding="utf-8").split("<svg ")[1:]
    assert [sum(map(int, BALLOT_SIZE.findall(sheet))) for sheet in sheets] == [size[2]] * 40, size
    for path in paths:
        path.unlink()
    return seconds


Path("list.txt").write_text("".join(f"Pupil {n}\n" for n in range(40)))
with ThreadPoolExecutor(4) as pool:
    seconds, size = max(zip(pool.map(seconds_to_deal, SIZES), SIZES))
print(f"The slowest was {size}, at {seconds:.1f} seconds.")
