#!/usr/bin/env python3
"""Has Chromium show one piece in every colorway, pasted into one page."""
from browser import screenshot, skip_without_chromium
from checks import run_all
from pages import held_at
from program import COLORWAYS, run

WIDTH, HEIGHT = 300, 200


def shown(texts):
    """Returns the pixels of each piece, when they're stacked on a page."""
    rows = screenshot("<style>svg { display: block }</style>" + "".join(texts), WIDTH, HEIGHT * len(texts))
    return [rows[top:top + HEIGHT] for top in range(0, len(rows), HEIGHT)]


def check_colorways(texts):
    """Colorways are closer than `differences` can tell, so these pixels have to match exactly."""
    blank = f"<svg width='{WIDTH}' height='{HEIGHT}'></svg>"
    together = shown(texts)
    for i, text in enumerate(texts):
        alone = shown([text if j == i else blank for j in range(len(texts))])
        assert together[i] == alone[i], f"{COLORWAYS[i]} looks different beside the other colorways"


def in_each_colorway(arguments):
    return [run(f"{arguments} --size {WIDTH}x{HEIGHT} --colorway {name}") for name in COLORWAYS]


if __name__ == "__main__":
    skip_without_chromium()
    stills = in_each_colorway("--seed 8 --at oasis")
    moving = [held_at(text, 40) for text in in_each_colorway("--seed 7")]
    run_all([(check_colorways, stills), (check_colorways, moving)])
