#!/usr/bin/env python3
"""Has Chromium show a pasted cloth on a page whose stylesheet isn't meant to touch its shapes."""
import random

from browser import screenshot, skip_without_chromium
from checks import run_all
from pages import BORDER, RESET, held_at, placed
from program import COLORWAYS, run

# Resets that spare SVG, and common rules that could catch whatever a cloth's shapes are kept in.
SHEETS = [
    RESET,
    f"@layer reset {{ {RESET} }}",
    RESET.replace("all: unset; display: revert", "all: initial !important; display: revert !important"),
    RESET + "svg:not(:root) { overflow: hidden }",
    "* { overflow: hidden; margin: 0; padding: 0; box-sizing: border-box }",
    "svg { display: block; max-width: 100%; height: auto; fill: currentColor }",
]


def check_sheet(name, text, css):
    """The cloth has to have the pixels that it has alone. Its frame leaves room for it to spill."""
    frame = placed(BORDER, BORDER, 400, 300)
    alone = f"<style>body > svg {{ {frame}; overflow: visible !important }}</style>{text}"
    page = (400 + 2 * BORDER, 300 + 2 * BORDER)
    is_same = screenshot(f"<style>{css}</style>{alone}", *page) == screenshot(alone, *page)
    assert is_same, f"{name} looks different under {css}"


def drawn_checks(rng):
    """Tries a drawn still and a drawn moving piece under each stylesheet."""
    for css in SHEETS:
        for is_still in [True, False]:
            arguments = f"--seed {rng.getrandbits(64)} --repeats {rng.randint(1, 3)} --colorway {rng.choice(COLORWAYS)}"
            arguments += f" --size {rng.randint(300, 900)}x{rng.randint(200, 600)}{rng.choice(['', 'mm'])}"
            if is_still:
                arguments += f" --at {rng.randrange(24)}:{rng.randrange(60):02}"
            text = run(arguments)
            yield check_sheet, arguments, text if is_still else held_at(text, rng.uniform(0, 60)), css


if __name__ == "__main__":
    skip_without_chromium()
    oasis = run("--seed 7 --size 300x200 --at oasis")
    run_all([(check_sheet, "the oasis", oasis, RESET), *drawn_checks(random.Random(5))])
