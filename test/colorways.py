#!/usr/bin/env python3
"""Has Chromium show one piece in every colorway, pasted into one page."""
from browser import skip_without_chromium
from checks import check_neighbors, run_all
from pages import held_at
from program import COLORWAYS, run


def in_each_colorway(arguments):
    return [run(f"{arguments} --size 300x200 --colorway {name}") for name in COLORWAYS]


if __name__ == "__main__":
    skip_without_chromium()
    stills = in_each_colorway("--seed 8 --at oasis")
    moving = [held_at(text, 40) for text in in_each_colorway("--seed 7")]
    run_all([
        (check_neighbors, "a still in each colorway", stills, (300, 200)),
        (check_neighbors, "a moving piece in each colorway", moving, (300, 200)),
    ])
