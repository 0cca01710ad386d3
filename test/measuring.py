"""Reads a puzzle from its SVG files alone, and measures it. The other scripts import this.

Places are complex numbers, in millimeters. Nothing here is shared with the program.
"""
import cmath
import collections
import functools
import glob
import itertools
import math
import re
import xml.etree.ElementTree as xml

# `shards` has each number's plate and outline, and `paintings` each plate's painting. `withheld` is
# the missing shard's number.
Puzzle = collections.namedtuple("Puzzle", "folder code shards paintings withheld")


def corners(polygon):
    return tuple(complex(*map(float, pair.split(","))) for pair in polygon.get("points").split())


def moved(group, place):
    """Applies a group's transform. Nothing may be flipped, and only a number's tag may be scaled."""
    steps = r"translate\((\S+) (\S+)\)(?: rotate\((\S+)\))?(?: scale\(([\d.]+)\))?"
    match = re.fullmatch(steps, group.get("transform"))
    assert match and (not match[4] or group.get("class") == "tag"), group.get("transform")
    x, y, degrees, scale = match.groups()
    turn = cmath.rect(float(scale or 1), math.radians(float(degrees or 0)))
    return place * turn + complex(float(x), float(y))


def strokes(path):
    return list(zip(path, path[1:]))


def edges(outline):
    return strokes(outline + outline[:1])


def distance(place, lines):
    return min(
        abs(a + (b - a) * min(1, max(0, ((place - a) / (b - a)).real)) - place) for a, b in lines
    )


def is_inside(place, outline):
    return abs(sum(cmath.phase((b - place) / (a - place)) for a, b in edges(outline))) > math.pi


def label(tag):
    return tag.find("{*}text").text


def number(tag):
    return int(label(tag))


def read_key(folder):
    """Returns each number's plate and outline, each plate's painting, and the withheld numbers."""
    shards, paintings, withheld = {}, {}, []
    for name in glob.glob(f"{folder}/key-*.svg"):
        page = xml.parse(name).getroot()
        plate = page.find("{*}g/{*}use").get("href")
        paintings[plate] = xml.tostring(page.find(f"{{*}}defs/*[@id='{plate[1:]}']"))
        tags = page.findall(".//*[@class='tag']")
        for kind in ["printed", "withheld"]:
            for outline in map(corners, page.find(f".//*[@class='{kind}']")):
                [tag] = [tag for tag in tags if is_inside(moved(tag, 0), outline)]
                assert number(tag) not in shards, "a number is used twice"
                assert distance(moved(tag, 0), edges(outline)) > 6.99, "a shard is too narrow"
                shards[number(tag)] = (plate, outline)
                if kind == "withheld":
                    withheld.append(number(tag))
    return shards, paintings, withheld


def check_sheet(name, shards, paintings, read=number):
    """Returns the numbers on the sheet, or whatever else is `read` from its tags."""
    page = xml.parse(name).getroot()
    width, height = map(float, page.get("viewBox").split()[2:])
    assert (page.get("width"), page.get("height")) == (f"{width:g}mm", f"{height:g}mm")
    room, numbers, placed = page.find("{*}g"), [], []
    for group, tag in room:
        clip, clipped, line = group
        plate, outline = shards[read(tag)]
        assert corners(clip[0]) == corners(line) == outline, "the key has another shape"
        assert clipped.get("clip-path") == f"url(#{clip.get('id')})"
        assert clipped[0].get("href") == plate, "the key has another plate"
        assert xml.tostring(page.find(f"{{*}}defs/*[@id='{plate[1:]}']")) == paintings[plate]
        assert abs(cmath.phase(moved(group, 1) - moved(group, 0))) > math.radians(19)

        on_page = tuple(moved(room, moved(group, corner)) for corner in outline)
        tag_center = moved(room, moved(tag, 0))
        assert is_inside(tag_center, on_page), "a number is off its shard"
        assert distance(tag_center, edges(on_page)) > 6.98, "a shard is too narrow"
        assert all(10 < p.real < width - 10 and 24 < p.imag < height - 15 for p in on_page)
        numbers.append(read(tag))
        placed.append(on_page)

    ids = [element.get("id") for element in page.iter() if element.get("id")]
    assert len(ids) == len(set(ids)), "an id is used twice"
    for a, b in itertools.permutations(placed, 2):
        lines = edges(b)
        assert all(distance(p, lines) >= 3 and not is_inside(p, b) for p in a), "shards touch"
    return numbers


def check_cover(outlines):
    for x, y in itertools.product(range(-90, 90, 5), repeat=2):
        place = complex(x + 0.1234, y + 0.5678)
        if abs(abs(place) - 85) > 0.1:
            layers = sum(is_inside(place, outline) for outline in outlines)
            assert layers == (abs(place) < 85), f"{layers} shards cover {place}"

    # Not even a hair is lost between the samples: an edge is on the rim, or has an exact partner.
    every_edge = [edge for outline in outlines for edge in edges(outline)]
    assert len(every_edge) == len(set(every_edge))
    for a, b in set(every_edge) - {(b, a) for a, b in every_edge}:
        assert abs((a + b) / 2) > 84.9, "an edge has no neighbor"


def check_scissors(outline):
    for (a, b), (_, c) in edges(tuple(edges(outline))):
        assert abs(cmath.phase((a - b) / (c - b))) > math.radians(29.99), "a point is too sharp"

    places, walked = [], 0
    for a, b in edges(outline):
        steps = math.ceil(abs(b - a) / 1.5)
        places += [(a + (b - a) * i / steps, walked + abs(b - a) * i / steps) for i in range(steps)]
        walked += abs(b - a)
    for (p, to_p), (q, to_q) in itertools.combinations(places, 2):
        around = min(to_q - to_p, walked - (to_q - to_p))
        assert abs(p - q) > min(6, around / 4) - 0.01, f"a neck is {abs(p - q):.2f} mm wide"


def cracks(outlines):
    for a, b in itertools.combinations(outlines, 2):
        onward = dict(set(edges(a)) & {(to, start) for start, to in edges(b)})
        for start in set(onward) - set(onward.values()):
            path = [start]
            while path[-1] in onward:
                path.append(onward[path[-1]])
            yield tuple(path)


def check_joined(outlines):
    joined, loose = outlines[:1], outlines[1:]
    for outline in joined:
        neighbors = [other for other in loose if any(cracks([outline, other]))]
        joined += neighbors
        loose = [other for other in loose if other not in neighbors]
    assert not loose, "a plate's printed shards don't join into one piece"


def check_middle(gap):
    """Measures how much of the middle 70 mm an outline covers, in strips 0.05 mm high."""
    covered = 0
    for y in (-34.9751 + row * 0.05 for row in range(1400)):
        reach = math.sqrt(35 ** 2 - y ** 2)
        for a, b in edges(gap):
            if (a.imag > y) != (b.imag > y):
                x = (a + (b - a) * (y - a.imag) / (b.imag - a.imag)).real
                covered += min(reach, max(-reach, x)) * math.copysign(0.05, b.imag - a.imag)
    assert abs(covered) <= math.pi * 35 ** 2 / 2, "the gap is over half of its plate's middle"


@functools.cache
def leveled(path):
    """Returns the path with its two farthest corners level about 0, and the distance between them."""
    a, b = max(itertools.combinations(path, 2), key=lambda pair: abs(pair[0] - pair[1]))
    return [(p - (a + b) / 2) * abs(b - a) / (b - a) for p in path], abs(b - a)


def can_be_laid_together(a, b):
    """Tells whether one crack can be laid within 1.5 mm of another. It may say so up to 1.505."""
    (fixed, span), (loose, loose_span) = leveled(a), leveled(b)
    if abs(span - loose_span) > 3:
        return False
    fixed_lines, loose_lines = strokes(fixed), strokes(loose)
    fixed, loose = sorted(fixed, key=abs, reverse=True), sorted(loose, key=abs, reverse=True)
    arm = abs(loose[0])

    def gaps(turn, shift):
        """Yields each corner's gap, and how far that corner is from the pivot."""
        for p in loose:
            yield distance(p * turn + shift, fixed_lines), abs(p)
        for p in fixed:
            yield distance((p - shift) / turn, loose_lines), abs(p - shift)

    # A cell is a range of angles and a square of shifts, each as its middle and half its width.
    # The pivot is between two corners, so it lands no farther out than a fixed corner and a gap.
    cells = [(0, math.pi, 0, abs(fixed[0]) + 1.5)]
    while cells:
        angle, swing, shift, slide = cells.pop()
        widest = 0
        for gap, lever in gaps(cmath.rect(1, angle), shift):
            if gap - lever * swing - slide * math.sqrt(2) > 1.5:
                break
            widest = max(widest, gap)
        else:
            if widest <= 1.505:
                return True
            if swing * arm > slide:
                cells += [(angle + way * swing / 2, swing / 2, shift, slide) for way in (-1, 1)]
            else:
                quarters = (1 + 1j, 1 - 1j, -1 + 1j, -1 - 1j)
                cells += [(angle, swing, shift + way * slide / 2, slide / 2) for way in quarters]
    return False


def from_rim(crack):
    """Yields the crack from each end that's on the rim, turned until that end is at 85."""
    for path in (crack, crack[::-1]):
        if abs(path[0]) > 84.99:
            yield [p * abs(path[0]) / path[0] for p in path]


def lies_along(path, other):
    """Tells whether all of a path is within 1.5 mm of another. It may say so up to 1.505."""
    lines = strokes(other)
    steps = ((a, b, math.ceil(abs(b - a) / 0.01)) for a, b in strokes(path))
    between = (a + (b - a) * i / count for a, b, count in steps for i in range(count))
    return all(distance(p, lines) <= 1.5 for p in itertools.chain(reversed(path), between))


def fit_at_rim(a, b):
    pairs = itertools.product(from_rim(a), from_rim(b))
    return any(lies_along(p, q) or lies_along(q, p) for p, q in pairs)


def read_code(folder, recipe):
    """Returns the code that ends every page's footer."""
    [footer] = {xml.parse(name).findall("{*}text")[-1].text for name in glob.glob(f"{folder}/*.svg")}
    match = re.fullmatch(f".* · Made with {recipe} · Puzzle ([0-9A-F]{{6}})", footer)
    assert match, f"a footer has no code: {footer}"
    return match[1]


def read_puzzle(run):
    """Reads the key, and checks that the sheets have each of its shards but one, and no other."""
    xml.parse(f"{run.folder}/mat.svg")
    shards, paintings, withheld = read_key(run.folder)
    sheets = glob.glob(f"{run.folder}/sheet-*.svg")
    printed = [number for name in sheets for number in check_sheet(name, shards, paintings)]
    assert sorted(printed) + withheld == sorted(shards) == list(range(1, len(shards) + 1))
    assert len(withheld) == 1
    return Puzzle(run.folder, read_code(run.folder, run.recipe), shards, paintings, withheld[0])


def outlines_on(puzzle, plate):
    return [outline for owner, outline in puzzle.shards.values() if owner == plate]


def printed_on(puzzle, plate):
    return [
        outline for number, (owner, outline) in puzzle.shards.items()
        if owner == plate and number != puzzle.withheld
    ]


def check_plates(puzzle, plate_count, printed_each):
    assert len(puzzle.paintings) == plate_count
    check_middle(puzzle.shards[puzzle.withheld][1])
    for plate in puzzle.paintings:
        outlines, printed = outlines_on(puzzle, plate), printed_on(puzzle, plate)
        assert len(printed) == printed_each
        check_cover(outlines)
        check_joined(printed)
        for outline in outlines:
            check_scissors(outline)
        ends = [end for crack in cracks(outlines) for end in (crack[0], crack[-1])]
        assert any(ends.count(end) >= 3 and abs(end) < 84.9 for end in ends), "no crack branches"


def real_cracks(puzzle):
    return [crack for plate in puzzle.paintings for crack in cracks(outlines_on(puzzle, plate))]


def check_none_match(every_crack):
    assert can_be_laid_together(every_crack[0], tuple(p * 1j + 5 for p in every_crack[0]))
    for a, b in itertools.combinations(every_crack, 2):
        assert not can_be_laid_together(a, b), f"two cracks match: {a} {b}"
        assert not fit_at_rim(a, b), f"two cracks match at the rim: {a} {b}"
