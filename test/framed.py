#!/usr/bin/env python3
"""Has Chromium show the built program's cloth in frames, and checks which pixels are painted."""
import random

from browser import screenshot, skip_without_chromium
from checks import check_frame, check_neighbors, run_all
from pages import BORDER, as_image, held_at, pasted, pasted_with_overflow, pasted_without_styles
from program import run


def check_tiles(name, text, width, zoom):
    """The page holds one whole tile, and its seams with the tiles beside and below it."""
    page = (width + BORDER, 2 * width // 3 + BORDER)
    background = f"background: url(cloth.svg) 0 0 / {width}px auto"
    tiles = f"<div style='position: fixed; inset: 0; {background}'></div>"
    rows = screenshot(tiles, *page, text, zoom)
    holes = sum(len(row) // 4 - row[3::4].count(255) for row in rows)
    assert holes == 0, f"{name}: the page shows through {holes} pixels of the tiles"


def usual_piece_checks():
    """Shows what's made with no options, on a page that forbids inline styles and as a background."""
    tile = held_at(run(""), 0)
    yield check_frame, "the usual piece without styles", tile, pasted_without_styles, (480, 120), (180, 120)
    for zoom in [1, 1.1]:
        yield check_tiles, f"the usual piece at zoom {zoom}", tile, 690, zoom


def drawn_checks(rng):
    """Draws a cloth, a moment and a size for each way of showing it, in a wide and a tall frame."""
    for show in [as_image, pasted, pasted_with_overflow]:
        for across, down in [(2, 0), (0, 2)]:
            arguments = f"--seed {rng.getrandbits(64)} --repeats {rng.randint(1, 4)}"
            seconds, third, margin = rng.uniform(0, 60), rng.randint(60, 200), rng.randint(1, 300)
            size = (3 * third, 2 * third)
            frame = (size[0] + across * margin, size[1] + down * margin)
            name = f"{arguments} at {seconds:.1f} s, {show.__name__} in {frame}"
            text = held_at(run(arguments), seconds)
            yield check_frame, name, text, show, frame, size
            zoomed = (rng.randint(200, 500), rng.choice([1.1, 1.25, 1.5, 1.75]))
            for width, zoom in [(size[0], 1), zoomed]:
                yield check_tiles, f"{arguments}, {width} wide at zoom {zoom}", text, width, zoom


if __name__ == "__main__":
    skip_without_chromium()
    neighbors = [held_at(run(each), 21) for each in ["-s 1", "-s 7", "-s 1 -r 2"]]
    together = (check_neighbors, "other seeds and repeats", neighbors, (450, 400))
    run_all([*usual_piece_checks(), *drawn_checks(random.Random(1)), together])
