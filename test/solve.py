#!/usr/bin/env python3
"""Solves the built program's sheets at every size, as a reader would, and marks its keys."""
import hashlib

from helpers.checking import check
from helpers.program import SIZES

fingerprint = hashlib.sha256()
for size in SIZES:
    for seed in range(2 if size.sites == 8 else 6):
        sheet = check(seed, size)
        fingerprint.update(repr((sheet.outsider, sheet.ballots)).encode())

# Sheets that have been printed need their keys, so these numbers have to keep their puzzles.
assert fingerprint.hexdigest()[:16] == "fddd843d813c2bc0", "a number gives a different puzzle"
