#!/usr/bin/env python3
"""Has Chromium show a page that holds the same cloth twice, with one copy hidden or paused."""
import random

from browser import differences, opened, screenshot, skip_without_chromium
from checks import run_all
from pages import BORDER, held_at, pasted, placed
from program import run


def check_twin(name, text, hiding):
    """A cloth has to look as it does alone, after a copy of itself that's put in `hiding`."""
    alone = pasted(text, placed(BORDER, BORDER, 480, 120))
    page = (480 + 2 * BORDER, 120 + 2 * BORDER)
    unlike = differences(screenshot(hiding.format(text) + alone, *page), screenshot(alone, *page))
    assert unlike == 0, f"{name} after a copy in {hiding} differs from itself in {unlike} channels"


PAUSE = """
const copies = [...document.querySelectorAll("svg")];
const places = svg => [...svg.querySelectorAll("use")].map(use => use.getBBox().x).join();
const wait = async () => { for (let i = 0; i < 10; i++) await new Promise(requestAnimationFrame); };
copies[paused].pauseAnimations();
await wait();
const before = copies.map(places);
await wait();
return copies.map((svg, i) => places(svg) != before[i]);
"""


def check_pause(first, second, paused, expected):
    """`expected` says whether each copy still moves, once one of them is paused."""
    with opened(first + second, 300, 420) as tab:
        moving = tab.run(f"const paused = {paused}; {PAUSE}")
    assert moving == expected, f"with copy {paused + 1} paused, {moving} move and not {expected}"


def pause_checks():
    """README.md says that copies share the first one's clock, unless the second is renamed."""
    text = run("--seed 1 --size 300x200")
    renamed = text.replace("dunes", "twin")
    yield check_pause, text, text, 0, [False, False]
    yield check_pause, text, text, 1, [True, True]
    yield check_pause, text, renamed, 0, [False, True]
    yield check_pause, text, renamed, 1, [True, False]


def twin_checks(rng):
    """Tries each way that a page can hide a copy, on a drawn cloth at a drawn moment."""
    styles = [
        "display: none", "visibility: hidden", "visibility: collapse", "content-visibility: hidden",
        "opacity: 0", "transform: scale(0)",
    ]
    hidings = [f"<div style='{style}'>{{}}</div>" for style in styles]
    hidings += ["<dialog>{}</dialog>", "<details><summary style='display: block'></summary>{}</details>"]
    first = held_at(run("--seed 1"), 21)
    for hiding in hidings[:2]:
        yield check_twin, "--seed 1", first, hiding

    for hiding in hidings:
        arguments = f"--seed {rng.getrandbits(64)} --repeats {rng.randint(1, 3)}"
        text = held_at(run(arguments), rng.uniform(0, 60))
        yield check_twin, arguments, text, hiding


if __name__ == "__main__":
    skip_without_chromium()
    run_all([*twin_checks(random.Random(2)), *pause_checks()])
