#!/usr/bin/env python3
"""Looks at a puzzle with finds as look.py does, and then at what only finds have."""
import itertools
import re
import sys
import xml.etree.ElementTree as xml

sys.dont_write_bytecode = True
import browser
import looking
import program
from looking import PAPERS, WHITE, grid
from measuring import corners, moved


def check_decorations_differ(finds_pages):
    """Even in one glaze, no find looks like the one with its letter on another plate's page."""
    room = finds_pages[0][0].find("{*}g")
    for group, _ in room:
        places = [moved(room, moved(group, p)) for p in looking.well_inside(corners(group[-1]))]
        for (_, a), (_, b) in itertools.combinations(finds_pages, 2):
            differing = sum(not looking.is_same(a.at(p), b.at(p)) for p in places)
            assert differing > len(places) / 4, "two plates' finds look alike"


def check_blank(page, seen):
    """The mat has a line to write the letter on."""
    [prompt] = [text for text in page.findall(".//{*}text") if text.text.endswith("the letter")]
    start = complex(96, float(prompt.get("y")) + 1)
    for x in range(18):
        assert looking.is_on_line(seen, start + x, lambda color: max(color) < 170)
    assert all(seen.at(p) == WHITE for p in grid(start - 6j, start + 18 - 1j, 0.5))


def check_longest_words(folder):
    """They stay inside the narrower paper's margins, with the longest name and in a wide font."""
    names = ["finds-1.svg", "mat.svg", "key-1.svg", "key-2.svg"]
    for name in names:
        page = xml.parse(f"{folder}/{name}")
        page.getroot().set("font-family", "DejaVu Sans, Verdana, sans-serif")
        for text in page.findall("{*}text"):
            text.text = re.sub(r"([Tt]he) \w+ \w+ plate", r"\1 terracotta butterfly plate", text.text)
            text.text = re.sub(r"shard \d+, which is find .", "shard 129, which is find D", text.text)
        page.write(name)

    for name, seen in zip(names, browser.draw(names, *PAPERS["a4"])):
        margin = grid(complex(seen.width - 10, 0), 2 * seen.center - 0.2 - 0.2j, 0.2)
        assert all(seen.at(place) == WHITE for place in margin), f"{name} runs into the margin"


browser.skip_without_chromium()
pages = looking.check_puzzle(3, 3, 6, "letter", "--one-glaze", "--finds", "4")
check_decorations_differ([pages[f"finds-{plate}.svg"] for plate in (1, 2, 3)])
check_blank(*pages["mat.svg"])
check_longest_words(program.make(999999, 2, 16, "--one-glaze", "--finds", "4").folder)
for paper in PAPERS:
    looking.check_longest_footer(paper, "--finds", "4")
