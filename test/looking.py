"""Has a browser draw a puzzle's pages, and checks what a child would see.

measuring.py checks the outlines in the files. This checks that there's ink where they say.
"""
import cmath
import collections
import colorsys
import glob
import itertools
import math
import os
import xml.etree.ElementTree as xml

import browser
import program
from measuring import corners, distance, edges, is_inside, label, moved, number

PAPERS = {"a4": (210, 297), "letter": (215.9, 279.4)}
WHITE = (255, 255, 255)

# What people call a color, by the hue in degrees at which the name ends.
HUES = [
    (12, "red"), (36, "terracotta"), (62, "yellow"), (155, "green"), (195, "turquoise"),
    (250, "blue"), (310, "purple"), (335, "pink"), (360, "red"),
]

# `bare` is the page drawn again with nothing on top of the plate's painting.
Key = collections.namedtuple("Key", "page seen bare")


def is_black(color):
    return max(color) < 70


def is_red(color):
    return color[0] > 180 and max(color[1:]) < 60


def is_same(a, b):
    return all(abs(x - y) <= 8 for x, y in zip(a, b))


def grid(low, high, step):
    for row in range(math.ceil((high.imag - low.imag) / step)):
        for column in range(math.ceil((high.real - low.real) / step)):
            yield low + complex(column, row) * step


def along(outline):
    for a, b in edges(outline):
        steps = math.ceil(abs(b - a))
        yield from (a + (b - a) * i / steps for i in range(steps))


def around(radius, count=720):
    return [cmath.rect(radius, math.tau * i / count) for i in range(count)]


def is_on_line(seen, place, is_ink):
    """A pixel that a thin line only partly covers is paler, so this tries those beside it too."""
    return any(is_ink(seen.at(place + nudge)) for nudge in around(0.1, 4))


def well_inside(outline):
    """Returns places on a shard that are clear of the lines around it."""
    xs, ys = [p.real for p in outline], [p.imag for p in outline]
    places = grid(complex(min(xs), min(ys)) + 0.123j, complex(max(xs), max(ys)), 2)
    lines = edges(outline)
    return [p for p in places if is_inside(p, outline) and distance(p, lines) > 1.5]


def words(page):
    return [text.text for text in page.findall(".//{*}text[@x]")]


def check_words(page, seen):
    """Each line of text shows, and nothing reaches the border that a printer can't print."""
    for text in page.findall(".//{*}text[@x]"):
        start = complex(float(text.get("x")), float(text.get("y")))
        inked = sum(max(seen.at(p)) < 170 for p in grid(start - 2j, start + 20, 0.2))
        assert inked > 80, f"can't read: {text.text}"
    for place in grid(0j, 2 * seen.center, 0.5):
        if not (9 < place.real < seen.width - 9 and 9 < place.imag < seen.height - 9):
            assert seen.at(place) == WHITE, f"there's ink in the margin at {place}"


def check_tag(seen, center, scale, is_ground):
    """A number stands out on its disc, with a line under it to say which way is up."""
    disc = [center + p for p in around(2.9 * scale, 12) if abs(p.imag) > 1]
    assert all(is_ground(seen.at(place)) for place in disc), "a number's disc is the wrong color"

    def inked(low, high, contrast):
        colors = [seen.at(p) for p in grid(center + low * scale, center + high * scale, 0.1)]
        return sum(abs(color[1] - seen.at(disc[0])[1]) > contrast for color in colors) / len(colors)

    assert 0.05 < inked(-1.5 - 1.2j, 1.5 + 0.9j, 80) < 0.6, "a number can't be read"

    # Chromium can draw this hairline pale when it's exactly centered on a row of pixels.
    below, above = inked(-1 + 1.4j, 1 + 2j, 20), inked(-1 - 2.2j, 1 - 1.6j, 20)
    assert below > 0.2 and above == 0, "a number isn't upright"


def check_painting(seen, on_page, places, bare):
    """The decoration at these places on a plate is what's seen where `on_page` puts them."""
    compared = 0
    for place in places:
        color = bare.at(bare.center + place)
        if all(bare.at(bare.center + place + p) == color for p in around(0.2, 4) + around(0.4, 8)):
            assert is_same(seen.at(on_page(place)), color), f"the decoration differs at {place}"
            compared += 1
    return compared


def check_key(key):
    """The plate is in the middle of the page, at full size and face up."""
    seen, center = key.seen, key.seen.center
    tags = [moved(tag, 0) for tag in key.page.findall(".//*[@class='tag']")]
    gaps = list(map(corners, key.page.find(".//*[@class='withheld']")))
    for outline in list(map(corners, key.page.find(".//*[@class='printed']"))) + gaps:
        [tag] = [tag for tag in tags if is_inside(tag, outline)]
        places = [p for p in well_inside(outline) if abs(p - tag) > 5.5]
        if outline in gaps:
            for place in along(outline):
                assert is_on_line(seen, center + place, is_red), "the gap isn't outlined in red"
            assert all(min(seen.at(center + p)) > 180 for p in places), "the gap isn't faded"
            check_tag(seen, center + tag, 1.4, is_red)
            continue

        for place in along(outline):
            if all(distance(place, edges(gap)) > 1 for gap in gaps):
                assert is_on_line(seen, center + place, is_black), f"no crack is drawn at {place}"
        check_painting(seen, lambda p: center + p, places, key.bare)
        check_tag(seen, center + tag, 1.4, is_black)

    assert all(key.bare.at(center + p) != WHITE for p in around(84.6)), "a plate is too small"
    assert all(seen.at(center + p) == WHITE for p in around(86)), "a plate is too large"


def check_sheet(page, seen, keys):
    """Each shard has a line to cut along, with the key's decoration inside it and none outside."""
    room, placed, compared = page.find("{*}g"), [], 0
    for group, tag in room:
        def on_page(place):
            return moved(room, moved(group, place))

        outline, tag_center = corners(group[-1]), moved(room, moved(tag, 0))
        for place in map(on_page, along(outline)):
            assert is_on_line(seen, place, is_black), f"there's no line to cut along at {place}"
        places = [p for p in well_inside(outline) if abs(on_page(p) - tag_center) > 4]
        compared += check_painting(seen, on_page, places, keys[group[1][0].get("href")].bare)
        check_tag(seen, tag_center, 1, lambda color: color == WHITE)
        placed.append(tuple(map(on_page, outline)))

    assert compared > 10 * len(placed)
    for place in grid(24j, complex(seen.width, seen.height - 15), 2):
        if seen.at(place) != WHITE:
            assert any(
                is_inside(place, outline) or distance(place, edges(outline)) < 0.6
                for outline in placed
            ), f"there's ink outside the shards at {place}"


def check_mat(page, seen, plate_count):
    """A rebuilt plate just fills the ring."""
    between_words = grid(52j, complex(seen.width, seen.height - 32), 0.25)
    ink = [place for place in between_words if max(seen.at(place)) < 200]
    assert ink, "the mat has no ring"
    xs, ys = [p.real for p in ink], [p.imag for p in ink]
    center = complex(min(xs) + max(xs), min(ys) + max(ys)) / 2
    assert all(abs(abs(p - center) - 85) < 0.6 for p in ink), "the ring isn't 170 mm across"
    assert len({int(math.degrees(cmath.phase(p - center)) // 5) for p in ink}) >= 72
    assert any(f"from {plate_count} plates" in line for line in words(page))


def palette(bare):
    """Returns the plate's background, its main color and its accent, which all show near the rim."""
    return [bare.at(bare.center + radius) for radius in (82.2, 81, 84)]


def check_bands(bare):
    """Three bands have a pattern all the way around. Returns the radius that they leave inside."""
    def colors(radius):
        return [bare.at(bare.center + place) for place in around(radius)]

    wash = palette(bare)[0]
    radii = [step / 4 for step in range(4 * 30, 4 * 82)]
    runs = itertools.groupby(radii, lambda radius: colors(radius).count(wash) < 20)
    painted = [list(run) for is_painted, run in runs if is_painted]
    bands = [run for run in painted if run[-1] - run[0] > 8]
    assert len(bands) == 3, f"a plate has {len(bands)} bands"
    for band in bands:
        rings = [colors(radius) for radius in band[4:-4]]
        for start in range(0, 720, 30):
            arcs = [ring[start:start + 30] for ring in rings]
            plain = sum(all(is_same(arc[0], color) for color in arc) for arc in arcs)
            assert plain < len(arcs) / 2, "a band has no pattern"
    return round(bands[0][0])


def color_name(color):
    if max(color) - min(color) < 22:
        return "gray"
    hue = 360 * colorsys.rgb_to_hsv(*color)[0]
    return next(name for end, name in HUES if hue < end)


def sketch(bare, radius):
    """Returns the picture within this radius, drawn as in sketches.txt."""
    marks = dict(zip(palette(bare) + [WHITE], " #+."))

    def mark(place):
        color = bare.at(bare.center + place * radius)
        return marks[min(marks, key=lambda each: math.dist(each, color))] if abs(place) < 1 else " "

    def cell(column, row):
        corner = complex(column / 24 - 1, row / 12 - 1)
        seen = [mark(corner + complex(x / 72, y / 72)) for x in range(3) for y in range(6)]
        return max(" #+.", key=seen.count)

    return ["".join(cell(column, row) for column in range(48)) for row in range(24)]


def picture_name(bare, radius):
    """Returns the name of the one sketch that the picture agrees with."""
    with open(os.path.join(os.path.dirname(__file__), "sketches.txt")) as file:
        _, *sketches = file.read().split("\n== ")

    seen, names = sketch(bare, radius), []
    for name, *rows in map(str.splitlines, sketches):
        pairs = zip("".join(seen), "".join(row.ljust(48) for row in rows))
        alike = [a == b for a, b in pairs if a + b != "  "]
        if sum(alike) > 0.8 * len(alike):
            names.append(name)
    assert len(names) == 1, "\n".join([f"this picture looks like {names}:"] + seen)
    return names[0]


def plate_name(bare):
    """Names a plate by how it looks, as in "blue fish"."""
    wash, main, _ = palette(bare)
    assert color_name(wash) == color_name(main), "a plate isn't plainly of one color"
    return f"{color_name(main)} {picture_name(bare, check_bands(bare) - 2)}"


def check_answer(keys, is_one_glaze, letter):
    """Every page of the key names the plate that's drawn with a gap, and the number in that gap."""
    names = [plate_name(key.bare) for key in keys]
    assert len({name.split()[0] for name in names}) == (1 if is_one_glaze else len(keys))
    assert len({name.split()[1] for name in names}) == len(keys)

    [(incomplete, missing)] = [
        (name, number(tag))
        for name, key in zip(names, keys)
        for tag in key.page.findall(".//*[@class='tag']")
        if is_red(key.seen.at(key.seen.center + moved(tag, 0) - 4j))
    ]
    answer = f"The {incomplete} plate is missing shard {missing}"
    if letter:
        answer += f", which is find {letter}"
    for at, (name, key) in enumerate(zip(names, keys)):
        assert words(key.page)[:2] == [
            f"Key {at + 1} of {len(keys)}: the {name} plate",
            f"{answer}, outlined in red." if name == incomplete else f"Complete. {answer}.",
        ], f"the {name} plate's page says {words(key.page)}"


def without_overlay(name):
    page = xml.parse(name)
    del page.find("{*}g")[1:]
    page.write(f"{name}.bare")
    return f"{name}.bare"


def check_longest_footer(paper, *more):
    """It stays inside the margins even in a wide font, with a code that's all of the widest digit."""
    run = program.make(-2 ** 63, 8, 16, "--paper", paper, "--one-glaze", *more)
    name = f"{run.folder}/mat.svg"
    page = xml.parse(name)
    footer = page.findall("{*}text")[-1]
    footer.text = footer.text[:-6] + "DDDDDD"
    footer.set("font-family", "DejaVu Sans, Verdana, sans-serif")
    page.write(name)

    [seen] = browser.draw([name], *PAPERS[paper])
    check_words(page.getroot(), seen)
    foot = grid(complex(0, seen.height - 15), 2 * seen.center - 0.1 - 0.1j, 0.1)
    xs = [place.real for place in foot if seen.at(place) != WHITE]
    assert 9.9 < min(xs) and max(xs) < seen.width - 10, f"a footer is from {min(xs)} to {max(xs)}"


def right_letter(pages):
    """Returns the letter of the find with the outline of the key's gap, if there are finds."""
    [gap] = [corners(gap) for page in pages for gap in page.findall(".//*[@class='withheld']/*")]
    shards = [shard for page in pages for shard in page.findall(".//*[@class='shard']")]
    return next((label(tag) for group, tag in shards if corners(group[-1]) == gap), None)


def check_puzzle(seed, plate_count, printed_each, paper, *more):
    """Returns each page's elements, and how it was drawn, by the file's name."""
    folder = program.make(seed, plate_count, printed_each, "--paper", paper, *more).folder
    names = sorted(glob.glob(f"{folder}/*.svg"))
    key_names = [name for name in names if "/key-" in name]
    drawn = names + [without_overlay(name) for name in key_names]
    prints = dict(zip(drawn, browser.draw(drawn, *PAPERS[paper])))
    pages = {name: xml.parse(name).getroot() for name in names}
    keys = {}
    for name in key_names:
        plate = pages[name].find("{*}g/{*}use").get("href")
        keys[plate] = Key(pages[name], prints[name], prints[f"{name}.bare"])

    for name, page in pages.items():
        check_words(page, prints[name])
        if "/sheet-" in name or "/finds-" in name:
            check_sheet(page, prints[name], keys)
    for key in keys.values():
        check_key(key)
    check_answer(list(keys.values()), "--one-glaze" in more, right_letter(pages.values()))
    check_mat(pages[f"{folder}/mat.svg"], prints[f"{folder}/mat.svg"], plate_count)
    return {os.path.basename(name): (page, prints[name]) for name, page in pages.items()}
