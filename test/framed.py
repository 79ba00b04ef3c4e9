#!/usr/bin/env python3
"""Has Chromium show the built program's cloth in frames, and checks which pixels are painted."""
import random
import re
from concurrent.futures import ProcessPoolExecutor

from browser import differences, held_at, screenshot, skip_without_chromium
from program import run

# The page shows this much around a frame, and it has to stay bare too.
BORDER = 10

# Forbids inline styles in the rest of the page.
POLICY = "<meta http-equiv='Content-Security-Policy' content=\"style-src-attr 'none'\">"
STRICT = f"<script>document.head.innerHTML = `{POLICY}`</script>"


def placed(left, top, width, height):
    return f"position:absolute; left:{left}px; top:{top}px; width:{width}px; height:{height}px"


def as_image(_text, style):
    return f"<img src='cloth.svg' style='{style}'>"


def pasted(text, style):
    return f"<style>svg {{ {style} }}</style>{text}"


def pasted_with_overflow(text, style):
    return pasted(text, style + "; overflow: visible")


def pasted_without_styles(text, style):
    """The page forbids the cloth's own style, which leaves the trimming to its clipPath."""
    return STRICT + pasted(text, style)


def check_frame(name, text, show, frame, cloth):
    """The cloth has to be in the frame's middle, just as a frame of its own size would show it."""
    page = [side + 2 * BORDER for side in frame]
    left, top = ((outer - inner) // 2 for outer, inner in zip(page, cloth))
    rows = screenshot(show(text, placed(BORDER, BORDER, *frame)), *page, text)
    alphas = [row[3::4] for row in rows]
    inside = b"".join(row[left:left + cloth[0]] for row in alphas[top:top + cloth[1]])
    scraps = sum(len(row) - row.count(0) for row in alphas) - (len(inside) - inside.count(0))
    assert scraps == 0, f"{name}: {scraps} pixels are painted outside the cloth"
    holes = len(inside) - inside.count(255)
    assert holes == 0, f"{name}: the page shows through {holes} pixels of the cloth"

    untrimmed = re.sub(" (clip-path|style)='[^']*'", "", text)
    fitted = screenshot(as_image(untrimmed, placed(left, top, *cloth)), *page, untrimmed)
    unlike = differences(rows, fitted)
    assert unlike == 0, f"{name}: {unlike} channels differ from a frame of its own shape"


def check_tiles(name, text, width, zoom):
    """The page holds one whole tile, and its seams with the tiles beside and below it."""
    page = (width + BORDER, 2 * width // 3 + BORDER)
    background = f"background: url(cloth.svg) 0 0 / {width}px auto"
    tiles = f"<div style='position: fixed; inset: 0; {background}'></div>"
    rows = screenshot(tiles, *page, text, zoom)
    holes = sum(len(row) // 4 - row[3::4].count(255) for row in rows)
    assert holes == 0, f"{name}: the page shows through {holes} pixels of the tiles"


def check_neighbors(texts):
    """Cloths that are pasted into one page have to look as each does alone."""
    style = "<style>svg { float: left; width: 450px; height: 400px }</style>"
    rows = screenshot(style + "".join(texts), 450 * len(texts), 400)
    for i, text in enumerate(texts):
        part = [row[4 * 450 * i:4 * 450 * (i + 1)] for row in rows]
        alone = [row[:4 * 450] for row in screenshot(style + text, 450 * len(texts), 400)]
        unlike = differences(part, alone)
        assert unlike == 0, f"cloth {i + 1} of a page differs from itself in {unlike} channels"


def ticket_checks():
    for name, arguments, frame, cloth in [
        ("wide.svg", "--seed 1", (1920, 1080), (1620, 1080)),
        ("tall.svg", "--seed 7", (1080, 1920), (1080, 720)),
        ("banner.svg", "--seed 8 --repeats 2", (1300, 500), (750, 500)),
        ("bolt.svg", "--seed 18446744073709551615 --repeats 16", (480, 500), (480, 320)),
    ]:
        yield check_frame, name, held_at(run(arguments), 0), as_image, frame, cloth

    tile = held_at(run(""), 0)
    yield check_frame, "tile.svg without styles", tile, pasted_without_styles, (480, 120), (180, 120)
    for zoom in [1, 1.1]:
        yield check_tiles, f"tile.svg at zoom {zoom}", tile, 690, zoom


def drawn_checks(rng):
    """Draws a cloth, a moment and a size for each way of showing it, in a wide and a tall frame."""
    for show in [as_image, pasted, pasted_with_overflow]:
        for across, down in [(2, 0), (0, 2)]:
            arguments = f"--seed {rng.getrandbits(64)} --repeats {rng.randint(1, 4)}"
            seconds, third, margin = rng.uniform(0, 60), rng.randint(60, 200), rng.randint(1, 300)
            cloth = (3 * third, 2 * third)
            frame = (cloth[0] + across * margin, cloth[1] + down * margin)
            name = f"{arguments} at {seconds:.1f} s, {show.__name__} in {frame}"
            text = held_at(run(arguments), seconds)
            yield check_frame, name, text, show, frame, cloth
            zoomed = (rng.randint(200, 500), rng.choice([1.1, 1.25, 1.5, 1.75]))
            for width, zoom in [(cloth[0], 1), zoomed]:
                yield check_tiles, f"{arguments}, {width} wide at zoom {zoom}", text, width, zoom


def run_all(checks):
    with ProcessPoolExecutor(4) as pool:
        jobs = [pool.submit(*check) for check in checks]

    faults = [str(job.exception()) for job in jobs if job.exception()]
    assert not faults, "\n".join(faults)


if __name__ == "__main__":
    skip_without_chromium()
    neighbors = [held_at(run(each), 21) for each in ["-s 1", "-s 7", "-s 1 -r 2"]]
    checks = [*ticket_checks(), *drawn_checks(random.Random(1)), (check_neighbors, neighbors)]
    run_all(checks)
