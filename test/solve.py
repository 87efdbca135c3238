#!/usr/bin/env python3
"""Solves the built program's sheets at every size, as a reader would, and marks its keys."""
import hashlib
import itertools

from helpers.checking import check

fingerprint = hashlib.sha256()
for site_count, group_count in itertools.product(range(4, 9), range(3, 8)):
    for seed in range(2 if site_count == 8 else 6):
        sheet = check(seed, site_count, group_count)
        fingerprint.update(repr((sheet.outsider, sheet.ballots)).encode())

# Sheets that have been printed need their keys, so these numbers have to keep their puzzles.
assert fingerprint.hexdigest()[:16] == "fddd843d813c2bc0", "a number gives a different puzzle"
