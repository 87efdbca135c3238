#!/usr/bin/env python3
"""Checks that what's on the built program's pages fits in the room that it has.

A page asks for Helvetica or Arial. A computer that has neither usually draws it in DejaVu Sans,
which is wider, so that's the font that words are measured in.
"""
import os
import subprocess
import xml.etree.ElementTree as ElementTree

SVG = "{http://www.w3.org/2000/svg}"

# DejaVu Sans's characters by their widths, in hundredths of the font's size.
WIDTHS = {
    "normal": {
        27: "'", 28: "ijl", 29: "IJ", 32: " ,.·", 34: ":", 35: "f", 39: "t", 40: "!", 41: "r",
        50: "–", 52: "sz", 55: "c", 56: "L", 58: "Fk", 59: "vxy", 60: "P", 61: "TYao", 62: "e",
        63: "ESbdghnpqu", 64: "0123456789", 66: "K", 68: "AV", 69: "BRXZ", 70: "C", 73: "U",
        75: "HN", 77: "DG", 79: "OQ", 82: "w", 86: "M", 97: "m", 99: "W",
    },
    "bold": {
        31: "'", 34: "ijl", 35: " ", 37: "IJ", 38: ",.·", 40: ":", 44: "f", 46: "!", 48: "t",
        49: "r", 50: "–", 58: "z", 59: "c", 60: "s", 64: "L", 65: "vxy", 67: "ak", 68: "EFTe",
        69: "o", 70: "0123456789", 71: "hnu", 72: "SYbdgpq", 73: "CPZ", 76: "B", 77: "AKRVX",
        81: "U", 82: "G", 83: "D", 84: "HN", 85: "OQ", 92: "w", 100: "M", 104: "m", 110: "W",
    },
}


def text_width(text):
    widths = WIDTHS[text.get("font-weight")]
    by_character = {character: width for width in widths for character in widths[width]}
    return sum(by_character[character] for character in text.text) * int(text.get("font-size")) / 100


def pages(seed, site_count, group_count):
    """Makes a puzzle, and returns its sheet and its key."""
    options = ["--seed", str(seed), "--sites", str(site_count), "--groups", str(group_count)]
    paths = subprocess.check_output([os.environ["PROGRAM"], *options], text=True, timeout=60)
    return [ElementTree.parse(path).getroot() for path in paths.splitlines()]


sheet, _ = pages(1002, 4, 7)
[rule] = [text for text in sheet.iter(SVG + "text") if text.text.startswith("Just 13 bees")]
assert int(rule.get("x")) + text_width(rule) <= 760, "the puzzle's rule runs off the sheet"
