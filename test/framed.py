#!/usr/bin/env python3
"""Has Chromium show the built program's cloth in frames, and checks which pixels are painted."""
import os
import subprocess
from pathlib import Path

from browser import differences, held_at, screenshot, skip_without_chromium

skip_without_chromium()
faults = []

# The page shows this much around a frame, and it has to stay bare too.
BORDER = 10


def saved(name, arguments):
    command = [os.environ["PROGRAM"], *arguments.split(), "--out", name]
    assert subprocess.check_output(command) == b""
    return Path(name).read_text()


def placed(left, top, width, height):
    return f"position:absolute; left:{left}px; top:{top}px; width:{width}px; height:{height}px"


def as_image(_text, style):
    return f"<img src='cloth.svg' style='{style}'>"


def check_frame(name, text, show, frame, cloth):
    """The cloth has to be in the frame's middle, just as a frame of its own size would show it."""
    page = [side + 2 * BORDER for side in frame]
    left, top = ((outer - inner) // 2 for outer, inner in zip(page, cloth))
    rows = screenshot(show(text, placed(BORDER, BORDER, *frame)), *page, text)
    alphas = [row[3::4] for row in rows]
    inside = b"".join(row[left:left + cloth[0]] for row in alphas[top:top + cloth[1]])
    scraps = sum(len(row) - row.count(0) for row in alphas) - (len(inside) - inside.count(0))
    if scraps:
        faults.append(f"{name}: {scraps} pixels are painted outside the cloth")
    if holes := len(inside) - inside.count(255):
        faults.append(f"{name}: the page shows through {holes} pixels of the cloth")

    fitted = screenshot(as_image(text, placed(left, top, *cloth)), *page, text)
    if unlike := differences(rows, fitted):
        faults.append(f"{name}: {unlike} channels differ from a frame of three to two")


def check_tiles(name, text, tile):
    page = (2 * tile[0] + BORDER, 2 * tile[1] + BORDER)
    background = f"background: url(cloth.svg) 0 0 / {tile[0]}px {tile[1]}px"
    rows = screenshot(f"<div style='{placed(0, 0, *page)}; {background}'></div>", *page, text)
    if holes := sum(len(row) // 4 - row[3::4].count(255) for row in rows):
        faults.append(f"{name}: the page shows through {holes} pixels of the tiles")


for name, arguments, frame, cloth in [
    ("wide.svg", "--seed 1", (1920, 1080), (1620, 1080)),
    ("tall.svg", "--seed 7", (1080, 1920), (1080, 720)),
    ("banner.svg", "--seed 8 --repeats 2", (1300, 500), (750, 500)),
    ("bolt.svg", "--seed 18446744073709551615 --repeats 16", (480, 500), (480, 320)),
]:
    check_frame(name, held_at(saved(name, arguments), 0), as_image, frame, cloth)

check_tiles("tile.svg", saved("tile.svg", ""), (690, 460))

assert not faults, "\n".join(faults)
