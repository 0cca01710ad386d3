#!/usr/bin/env python3
"""Checks puzzles with finds as restore.py does, and then the finds, from the SVG files alone."""
import glob
import itertools
import math
import re
import sys
import xml.etree.ElementTree as xml

sys.dont_write_bytecode = True
import measuring
import program
from measuring import check_scissors, check_sheet, corners, cracks, distance, edges, label, strokes


def area(outline):
    return sum((a.conjugate() * b).imag for a, b in edges(outline)) / 2


def read_finds(folder, paintings):
    """Checks that the finds pages differ only in their plates, and returns each letter's outline."""
    assert len(glob.glob(f"{folder}/finds-*.svg")) == len(paintings)
    without_plates = set()
    for at in range(1, len(paintings) + 1):
        name, key = f"{folder}/finds-{at}.svg", xml.parse(f"{folder}/key-{at}.svg")
        page, plate = xml.parse(name).getroot(), key.find("{*}g/{*}use").get("href")
        finds = {label(tag): corners(group[-1]) for group, tag in page.find("{*}g")}
        on_plate = {letter: (plate, outline) for letter, outline in finds.items()}
        assert check_sheet(name, on_plate, paintings, label) == list("ABCD"[:len(finds)])

        title = key.find("{*}title").text.replace("Key", "Finds")
        assert page.find("{*}text").text == title
        page.remove(page.find("{*}defs"))
        without_plates.add(xml.tostring(page, "unicode").replace(title, "").replace(plate, ""))
    assert len(without_plates) == 1, "the finds pages differ in more than their plates"
    return finds


def check_answer(folder, finds, gap):
    """One find has the gap's outline, and just the key gives its letter."""
    [right] = [letter for letter, outline in finds.items() if outline == gap]
    for name in glob.glob(f"{folder}/*.svg"):
        with open(name) as page:
            told = re.findall(r"is missing shard \d+, which is find (\w+)", page.read())
        assert told == ([right] if "/key-" in name else []), f"{name} names {told}"


def courses_of(outline, real):
    """Returns the way that a find's outline takes between the ends of each of the gap's cracks."""
    onward, courses = dict(edges(outline)), []
    for crack in real:
        path = [crack[0]]
        while path[-1] != crack[-1]:
            path.append(onward[path[-1]])
        courses.append(tuple(path))
    return courses


def rim_of(outline, its_cracks):
    return set(edges(outline)) - {stroke for crack in its_cracks for stroke in strokes(crack)}


def check_shapes(finds, gap, real):
    """`real` is the cracks around the gap."""
    assert area(gap) <= math.pi * 85 ** 2 / 4, "the missing shard is over a quarter of its plate"
    rim = rim_of(gap, real)
    assert rim, "the missing shard doesn't reach the rim"

    for outline in set(finds.values()) - {gap}:
        check_scissors(outline)
        measuring.check_middle(outline)
        assert area(outline) > 0 and all(abs(p) < 85.01 for p in outline), "a find leaves the plate"
        assert rim_of(outline, courses_of(outline, real)) == rim, "a find has another rim"

    for a, b in itertools.permutations(finds.values(), 2):
        assert max(distance(p, edges(b)) for p in a) >= 4, "two finds are too alike"


def check(seed, plate_count, printed_each, count, *more):
    run = program.make(seed, plate_count, printed_each, "--finds", str(count), *more)
    puzzle = measuring.read_puzzle(run)
    measuring.check_plates(puzzle, plate_count, printed_each)

    finds = read_finds(puzzle.folder, puzzle.paintings)
    assert len(set(finds.values())) == count
    incomplete, gap = puzzle.shards[puzzle.withheld]
    check_answer(puzzle.folder, finds, gap)
    neighbors = measuring.printed_on(puzzle, incomplete)
    real = [crack for neighbor in neighbors for crack in cracks([gap, neighbor])]
    check_shapes(finds, gap, real)

    false = [course for find in set(finds.values()) - {gap} for course in courses_of(find, real)]
    measuring.check_none_match(measuring.real_cracks(puzzle) + false)


check(96, 2, 3, 4, "--paper", "letter")  # Its finds are nearly a quarter of a plate each.
check(191, 2, 3, 4)  # One of its false finds once covered most of the middle.
check(7, 8, 3, 2, "--one-glaze")
check(8, 3, 9, 3)
check(9, 8, 16, 4, "--paper", "letter")  # This is the largest puzzle.
