#!/usr/bin/env python3
"""Has Chromium show a page that holds the same cloth twice, with the first copy hidden."""
import random

from browser import differences, held_at, screenshot, skip_without_chromium
from framed import BORDER, pasted, placed, run_all, saved


def check_twin(name, text, hiding):
    """A cloth has to look as it does alone, after a copy of itself that's put in `hiding`."""
    alone = pasted(text, placed(BORDER, BORDER, 480, 120))
    page = (480 + 2 * BORDER, 120 + 2 * BORDER)
    unlike = differences(screenshot(hiding.format(text) + alone, *page), screenshot(alone, *page))
    assert unlike == 0, f"{name} after a copy in {hiding} differs from itself in {unlike} channels"


def twin_checks(rng):
    """Tries each way that a page can hide a copy, on a drawn cloth at a drawn moment."""
    styles = [
        "display: none", "visibility: hidden", "visibility: collapse", "content-visibility: hidden",
        "opacity: 0", "transform: scale(0)",
    ]
    hidings = [f"<div style='{style}'>{{}}</div>" for style in styles]
    hidings += ["<dialog>{}</dialog>", "<details><summary style='display: block'></summary>{}</details>"]
    first = held_at(saved("twin.svg", "--seed 1"), 21)
    for hiding in hidings[:2]:
        yield check_twin, "--seed 1", first, hiding

    for hiding in hidings:
        arguments = f"--seed {rng.getrandbits(64)} --repeats {rng.randint(1, 3)}"
        text = held_at(saved("twin.svg", arguments), rng.uniform(0, 60))
        yield check_twin, arguments, text, hiding


if __name__ == "__main__":
    skip_without_chromium()
    run_all(list(twin_checks(random.Random(2))))
