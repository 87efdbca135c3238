#!/usr/bin/env python3
"""Makes names of every character in DejaVu Sans, and checks that each is whole and clear.

Chromium measures their ink in that font, with its ligatures, joined forms and piles of accents.
"""
import html
import itertools
import json
import random
import re
import shutil
import subprocess
import tempfile
import unicodedata
from concurrent.futures import ThreadPoolExecutor
from pathlib import Path

from helpers import chromium
from helpers.program import Size, make_class_set, pages_in

FONT = "DejaVu Sans"
TEXT = re.compile(r'<text x="(\d+)" y="(-?\d+)" font-size="([\d.]+)"[^>]*>([^<]*)</text>')

# These are in the pages' units.
PAGE_WIDTH, PAGE_MARGIN, STRIP_TOP, TITLE_TOP, ROW_HEIGHT, SPACE = 760, 20, -28, 14, 20, 4

# At the marking page's usual size, a name meets its number once it's this many sizes wide.
ROW_EMS = 32.5

# Accents are tried on letters of each script, and on the tallest and deepest letters.
LETTERS = "WaOẲḋḓꟾИΑשسﺄېߊກງᖎ~"


def font_characters():
    command = ["fc-list", f":fullname={FONT}", "--format=%{charset} "]
    spans = [span.split("-") for span in subprocess.check_output(command, text=True).split()]
    codes = {code for span in spans for code in range(int(span[0], 16), int(span[-1], 16) + 1)}

    # The others are tidied out of a name.
    kept = (c for c in map(chr, sorted(codes)) if c not in '"\ufeff\u200b')
    return [c for c in kept if unicodedata.category(c) not in ("Cc", "Zs")]


def ink(names):
    """How far each name reaches to the left, to the right, up and down, at a size of 1."""
    script = """
        const pen = document.createElement("canvas").getContext("2d");
        pen.font = `1000px "${font}"`;
        document.body.textContent = JSON.stringify(names.map(name => pen.measureText(name)).map(m =>
            [m.actualBoundingBoxLeft, Math.max(m.width, m.actualBoundingBoxRight),
             m.actualBoundingBoxAscent, m.actualBoundingBoxDescent]));
    """
    data = f"const [font, names] = {json.dumps([FONT, names])};".replace("<", r"\u003c")
    Path("ink.html").write_text(f"<body><script>{data}{script}</script>")
    page = chromium.run("--dump-dom", "ink.html", timeout=300)
    reaches = json.loads(re.search(rb"<body>(.*)</body>", page)[1])
    return {name: [n / 1000 for n in reach] for name, reach in zip(names, reaches, strict=True)}


def awkward_names(characters):
    accents = [c for c in characters if unicodedata.category(c)[0] == "M"]
    names = {c * 40 for c in characters}

    # The shortest run of each character that has to be printed smaller.
    for c, (_, width, _, _) in ink(characters).items():
        if width * 40 > ROW_EMS:
            names.add(c * int(ROW_EMS / width + 1))
    for accent in accents:
        for letter in LETTERS:
            names |= {letter + accent * count for count in (1, 2, 3, 39)} | {(letter + accent) * 20}
        names.add("A" + (accent + "\u2060") * 19)

    # Marks that belong together may be stacked or joined.
    for pair in itertools.product([c for c in accents if "\u0590" <= c <= "\u0eff"], repeat=2):
        if abs(ord(pair[0]) - ord(pair[1])) < 48:
            names |= {letter + "".join(pair) for letter in "aﺄېຟ"}

    draw = random.Random(1)
    for _ in range(2000):
        pool = draw.sample(characters, 2) + [draw.choice(LETTERS)] + draw.sample(accents, 2)
        names.add("".join(draw.choices(pool[: draw.randint(2, 5)], k=draw.randint(1, 40))))
    return sorted(names)


def class_set(seed, names):
    with tempfile.TemporaryDirectory(dir=".") as folder:
        return make_class_set(seed, Size(sites=4, groups=3), names, folder).files()


def name_area(text, name):
    """The left, right, top and bottom of a name's ink, where it's printed."""
    x, y, size = map(float, text[:3])
    assert html.unescape(text[3]) == name
    left, right, up, down = (size * reach for reach in INK[name])
    return x - left, x + right, y - up, y + down


def check(seed, names):
    """Returns how far each name's ink reaches up and down from the top of its marking row."""
    *booklets, marking = class_set(seed, names)
    for booklet in booklets:
        for name, page in zip(names, pages_in(booklet), strict=True):
            [text] = TEXT.findall(page[page.rindex("<text") :])
            left, right, top, bottom = name_area(text, name)
            assert 0 <= left and right <= PAGE_WIDTH, f"{name!a} runs off the side of its page"
            assert STRIP_TOP <= top, f"{name!a} runs off the top of its page"
            assert bottom <= TITLE_TOP, f"{name!a} runs into the title"

    heights = []
    for name, row in zip(names, marking.split('<g class="pupil">')[1:], strict=True):
        text, number = TEXT.findall(row)[:2]
        left, right, top, bottom = name_area(text, name)
        assert -PAGE_MARGIN <= left, f"{name!a} runs off the marking page"
        assert right + SPACE <= int(number[0]), f"{name!a} runs into its number"
        row_top = int(re.search(r'<rect x="0" y="(\d+)"', row)[1])
        heights.append((top - row_top, bottom - row_top, name))
    return heights


chromium.skip_if_missing()
if not (shutil.which("fc-list") and font_characters()):
    chromium.skip_script(f"{FONT} isn't installed")

NAMES = awkward_names(font_characters())
INK = ink(NAMES)

# The longest numbers leave the least room on the marking page, so every other class has them.
classes = [NAMES[at : at + 80][half::2] for at in range(0, len(NAMES), 80) for half in (0, 1)]
with ThreadPoolExecutor(4) as pool:
    rows = sum(pool.map(check, [7, 2**62] * len(classes), filter(None, classes)), [])

# Any two of these could be neighbors on the marking page.
top, _, tallest = min(rows)
_, bottom, deepest = max(rows, key=lambda row: row[1])
assert bottom <= top + ROW_HEIGHT, f"{deepest!a} runs into {tallest!a} on the row below"
