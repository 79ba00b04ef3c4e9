#!/usr/bin/env python3
"""Has Chromium show the built program's pieces of several sizes, alone and together."""
from browser import differences, screenshot, skip_without_chromium
from checks import check_frame, check_neighbors, run_all
from pages import as_image, held_at, pasted
from program import run


def shown(arguments, width, height):
    """Shows an image at the size that it gives itself."""
    return screenshot("<img src='cloth.svg'>", width, height, held_at(run(arguments), 17))


def check_parts(seed):
    """Each piece has to match its part of a larger one, whose repeats are also 240 by 160."""
    bolt = shown(f"-s {seed} -r 4 --size 960x640", 960, 640)
    # The first two are whole numbers of repeats, so their opposite edges fall on the same cloth.
    for width, height, repeats in [(480, 160, 1), (240, 480, 1), (334, 160, 1), (480, 402, 2)]:
        rows = shown(f"-s {seed} -r {repeats} --size {width}x{height}", width, height)
        left, top = 240 - (width - 240 * repeats) // 2, 160 - (height - 160 * repeats) // 2
        part = [row[4 * left:4 * (left + width)] for row in bolt[top:top + height]]
        unlike = differences([row[:4 * width] for row in rows], part)
        assert unlike == 0, f"{width}x{height} of seed {seed} is off the cloth in {unlike} channels"


def frame_checks():
    screen = held_at(run("--seed 1 --size 1920x1080"), 0)
    fabric = run("--seed 8 --size 1200x900mm --repeats 2 --at 14:45")
    phone = run("--size 1080x1920 --repeats 6 --at 21:00")
    odd = run("--seed 7 --size 497x113 --at oasis")
    yield check_frame, "a piece for a screen", screen, as_image, (480, 400), (480, 270)
    yield check_frame, "a still for fabric", fabric, pasted, (600, 300), (400, 300)
    yield check_frame, "a still for a phone", phone, as_image, (500, 320), (180, 320)
    yield check_frame, "a still of an odd size", odd, pasted, (497, 213), (497, 113)


if __name__ == "__main__":
    skip_without_chromium()
    stills = ["--at oasis", "--at 6:31", "--at oasis --size 900x300"]
    neighbors = [run(each) for each in stills]
    neighbors += [held_at(run(each), 40) for each in ["", "--size 600x900"]]
    together = (check_neighbors, "times and sizes of one seed", neighbors, (450, 400))
    run_all([(check_parts, 7), together, *frame_checks()])
