"""Runs the built program, $PROGRAM, and reads back what it saves."""
import os
import subprocess
from pathlib import Path
from typing import NamedTuple

SITE_COUNTS = range(4, 9)
GROUP_COUNTS = range(3, 8)

# The fewest and the most bees for each number of groups, from the table in README.md.
BEE_RANGES = {3: (12, 42), 4: (18, 54), 5: (25, 65), 6: (33, 75), 7: (42, 84)}


class Size(NamedTuple):
    """All that's asked of a puzzle but its number. With no `bees`, the total is left to chance."""

    sites: int
    groups: int
    bees: int | None = None

    def options(self):
        options = ["--sites", str(self.sites), "--groups", str(self.groups)]
        return options + (["--bees", str(self.bees)] if self.bees else [])

    def in_words(self):
        """As at the foot of a page."""
        words = f"{self.sites} sites · {self.groups} groups"
        return words + (f" · {self.bees} bees" if self.bees else "")


SIZES = [Size(sites, groups) for sites in SITE_COUNTS for groups in GROUP_COUNTS]
SIZES_WITH_BEES = [
    Size(sites, groups, bees)
    for sites in SITE_COUNTS
    for groups, (fewest, most) in BEE_RANGES.items()
    for bees in range(fewest, most + 1)
]


class ClassSet(NamedTuple):
    gradebook: list[str]
    paths: list[Path]  # of the sheets, the keys and the marking page
    warnings: str

    def files(self):
        return [path.read_text(encoding="utf-8") for path in self.paths]


def run(seed, size, *more, folder=".", timeout=60):
    """Returns the lines that a successful run prints, and its standard error."""
    command = [os.environ["PROGRAM"], "--seed", str(seed), *size.options(), *more]
    ended = subprocess.run(
        command, cwd=folder, capture_output=True, encoding="utf-8", timeout=timeout
    )
    assert ended.returncode == 0, f"{command} exited with {ended.returncode}: {ended.stderr}"

    # splitlines won't do, since it would also cut a name at a character such as U+2028.
    return ended.stdout.removesuffix("\n").split("\n"), ended.stderr


def make_puzzle(seed, size):
    """Returns the paths of the sheet and the key, as they're printed."""
    return run(seed, size)[0]


def make_class_set(seed, size, names, folder=".", timeout=60):
    """Saves the names as list.txt in the folder, and makes their set there."""
    Path(folder, "list.txt").write_text("\n".join(names), encoding="utf-8")
    lines, warnings = run(seed, size, "--class", "list.txt", folder=folder, timeout=timeout)
    return ClassSet(lines[:-3], [Path(folder, path) for path in lines[-3:]], warnings)


def pages_in(file):
    """Cuts a file's text into the SVG of each page."""
    return ["<svg " + rest[: rest.index("</svg>")] + "</svg>" for rest in file.split("<svg ")[1:]]
