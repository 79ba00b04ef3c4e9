#!/usr/bin/env python3
"""Checks the rules on the text that the built program prints."""
import re
import xml.etree.ElementTree as ET
import zlib
from pathlib import Path

from program import COLORWAYS, run

SVG = "{http://www.w3.org/2000/svg}"
SPAN = 6000


def points(path):
    numbers = [int(n) for n in re.findall(r"-?\d+", path)]
    x = y = 0
    for dx, dy in zip(numbers[::2], numbers[1::2]):
        x, y = x + dx, y + dy
        yield x, y


def check_nothing_fades(text):
    assert not re.search(r"opacity|visibility|display|<set|<mask|<script|<style", text)
    # The only clip is the trim at the edges, and check_trimmed says that it hides none of the piece.
    assert text.count("<clipPath") == text.count("clip-path=") == 1
    styles = re.findall(r"style='([^']*)'", text)
    assert styles[0] == "clip-path:inset(0) view-box" and len(styles) == text.count("style=")
    assert set(styles[1:]) == {"all:unset!important", "transition:initial!important"}
    animations = [e for e in ET.fromstring(text).iter() if "attributeName" in e.attrib]
    assert {e.get("attributeName") for e in animations} == {"transform", "d"}
    assert {(e.get("dur"), e.get("repeatCount")) for e in animations} == {("60s", "indefinite")}
    # Nothing is scaled. Only twenty legs, three ropes and four parts of the calf's head change shape.
    assert sum(e.get("type") == "scale" for e in animations) == 0
    assert sum(e.get("attributeName") == "d" for e in animations) == 27


def check_trimmed(text, size=(1200, 800), unit=""):
    """All that's painted is trimmed to one still rectangle, which is exactly the piece."""
    svg = ET.fromstring(text)
    assert [e.tag for e in svg] == [f"{SVG}title", f"{SVG}clipPath", f"{SVG}g"], "it isn't trimmed"
    _, edges, painted = svg
    [rectangle] = edges
    left, top, width, height = svg.get("viewBox").split()
    assert (left, top) == ("0", "0")
    # One side is whole, and the other is the nearest float.
    across, down = float(width), float(height)
    assert across == down * size[0] / size[1] or down == across * size[1] / size[0]
    asked = {"width": f"{size[0]}{unit}", "height": f"{size[1]}{unit}"}
    assert svg.attrib == {**asked, "viewBox": svg.get("viewBox")}
    assert (rectangle.tag, rectangle.attrib) == (f"{SVG}rect", {"width": width, "height": height})
    assert list(edges.attrib) == ["id"] and len(rectangle) == 0
    assert painted.attrib == {
        "clip-path": f"url(#{edges.get('id')})",
        "style": "clip-path:inset(0) view-box",
    }
    assert not any("attributeName" in e.attrib for e in painted)


def check_feet(text):
    moving = ET.fromstring(text).findall(f".//{SVG}defs/{SVG}symbol/{SVG}g")
    camels = [g for g in moving if len(g.findall(f"{SVG}path/{SVG}animate")) == 4]
    assert len(camels) == 5
    for camel in camels:
        # The road is the first thing printed that shifts exactly as the camel does.
        road = next(g for g in moving if g[0].attrib == camel[0].attrib)
        crest = {(x % SPAN, y) for x, y in points(road[1].get("d"))}
        for leg in camel.findall(f"{SVG}path/{SVG}animate"):
            soles = [list(points(shape))[:2] for shape in leg.get("values").split(";")]
            down = [all((x % SPAN, y) in crest for x, y in sole) for sole in soles]
            assert 0.6 < sum(down) / len(down) < 0.8
            for i in range(1, len(soles)):
                assert not (down[i - 1] and down[i]) or soles[i - 1] == soles[i]


def check_ids(texts):
    """Any of these can share a page: each refers only to its own ids, and no other has them."""
    taken = set()
    for text in texts:
        ids = re.findall(r" id='([^']*)'", text)
        assert len(set(ids)) == len(ids)
        assert set(re.findall(r"(?:href='|url\()#([^')]*)", text)) == set(ids)
        assert taken.isdisjoint(ids), f"two cloths both have the id {min(taken & set(ids))}"
        taken.update(ids)


cloths = [run(f"--seed {seed}") for seed in range(20)]
cloths.append(run(f"--seed {2**64 - 1} --repeats 16"))
for text in cloths:
    check_nothing_fades(text)
    check_feet(text)
    check_trimmed(text)

yardage = [run(f"--seed {n} --repeats {n}") for n in range(2, 16)]
for text in yardage:
    check_trimmed(text)

# These include the largest, the longest and the smallest pieces.
orders = []
for size, repeats in [((19998, 13332), 16), ((20000, 834), 1), ((1875, 20000), 1), ((1, 1), 10)]:
    for unit in ["", "mm"]:
        for at in ["", "--at 0:00", "--at 6:31"]:
            text = run(f"--size {size[0]}x{size[1]}{unit} --repeats {repeats} {at}")
            check_trimmed(text, size, unit)
            assert ("<animate" in text) == (not at)
            orders.append(text)

# The largest piece again, in every colorway.
dyed = []
for name in COLORWAYS:
    for at in ["", "--at oasis"]:
        text = run(f"--seed 7 --size 19998x13332mm --repeats 16 --colorway {name} {at}")
        check_trimmed(text, (19998, 13332), "mm")
        dyed.append(text)

check_ids(cloths + yardage + orders + dyed + [run("--at 21:00"), run("--size 1200x800mm")])

# The optimized program has to keep its cloths too. src/pinned.tests says when a sum may change.
assert zlib.crc32("".join(cloths + yardage).encode()) == 0x15804876, "a seed's cloth has changed"

assert len({text.split("</title>")[1] for text in cloths}) == len(cloths)

# The other scripts use what's printed, so a saved file has to be the same. Each replaces the last.
for arguments in [
    "--seed 3",
    f"--seed {2**64 - 1} --repeats 16",
    "--seed 8 --size 1200x900mm --repeats 2 --at 14:45",
    "--seed 8 --colorway kola --size 900x400 --repeats 2",
]:
    assert run(f"{arguments} --out saved.svg") == ""
    assert Path("saved.svg").read_bytes() == run(arguments).encode()
