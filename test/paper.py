#!/usr/bin/env python3
"""Prints a class set in Chromium, and counts the sheets of paper that each file takes."""
import re
from pathlib import Path

from helpers import chromium
from helpers.program import Size, make_class_set

# The widths are in points.
PAPERS = {"A4": 595, "Letter": 612}


def printed_widths(path, paper):
    """Chromium has no option for the paper, so a copy of the file asks for it."""
    source = path.read_text(encoding="utf-8")
    request = f"<style>@page {{ size: {paper} }}</style>"
    copy, pdf = Path(f"{paper}-{path.name}"), Path(f"{paper}-{path.name}.pdf")
    end = "</head>" if path.suffix == ".html" else "</svg>"
    copy.write_text(source.replace(end, request + end), encoding="utf-8")

    chromium.run(f"--print-to-pdf={pdf}", copy, timeout=120)
    widths = re.findall(rb"/MediaBox \[0 0 ([\d.]+)", pdf.read_bytes())
    return [round(float(width)) for width in widths]


chromium.skip_if_missing()
made = make_class_set(7, Size(sites=6, groups=5), [f"Pupil {n}" for n in range(40)])
for path, count in zip(made.paths, [40, 40, 1]):
    for paper, width in PAPERS.items():
        assert printed_widths(path, paper) == [width] * count, (path, paper)
