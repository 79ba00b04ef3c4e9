#!/usr/bin/env python3
"""Has Chromium play a pasted cloth in real time, on a page that has a stylesheet of its own."""
import random

from browser import opened, skip_without_chromium
from checks import run_all
from pages import RESET, STRICT
from program import COLORWAYS, run

CALM = "@media (prefers-reduced-motion: reduce) { * { transition-duration: 0.01ms !important } }"

# None of these asks for a shape to change.
SHEETS = [
    CALM,
    "* { transition: all .3s }",
    "* { transition-delay: 1s !important }",
    """*, ::before, ::after {
      animation-duration: 1ms !important; animation-iteration-count: 1 !important;
      transition: all 1ms allow-discrete !important;
    }""",
    "@layer reset { * { transition-duration: 0.01ms !important } }",
]

PLAY = """
const pasted = document.querySelector("svg");
const apart = document.querySelector("div").shadowRoot.querySelector("svg");
let transitions = 0;
addEventListener("transitionrun", () => transitions++);
for (const svg of [pasted, apart]) svg.setCurrentTime(start);
for (let frames = 0; frames < 10 || pasted.getCurrentTime() < end; frames++) {
  await new Promise(requestAnimationFrame);
}
return transitions;
"""


def check_playing(name, text, css, size, start, end, is_strict=False):
    """The cloth has to match a copy that plays over it in a shadow root, out of the page's reach.

    It's never paused, since that would let a part that has fallen behind catch up. The copy is
    subtracted from it, so one screenshot has both in the same frame, and is black where they agree.
    """
    over = "div { position: absolute; top: 0; mix-blend-mode: difference }"
    apart = f"<div><template shadowrootmode='open'>{text}</template></div>"
    with opened(f"{STRICT if is_strict else ''}<style>{css}{over}</style>{text}{apart}", *size) as tab:
        transitions = tab.run(f"const start = {start}, end = {end}; {PLAY}")
        rows = tab.screenshot(size[1])

    unlike = sum(any(row[at:at + 3]) for row in rows for at in range(0, len(row), 4))
    assert unlike == 0, f"{name} differs from itself in {unlike} pixels, under {css}"

    # Even those that don't show can take three quarters of the frames. A strict page does
    # start them, but only in the <defs>, since Chromium still styles what a <use> shows.
    assert (transitions > 0) == is_strict, f"{name} starts {transitions} transitions, under {css}"


def reduced_motion_checks():
    """Plays up to the oasis under the usual rule for reduced motion, alone and with a reset."""
    yield check_playing, "--seed 1", run("--seed 1"), CALM, (1200, 800), 0, 21
    arguments = "--seed 8 --colorway kola --size 900x400 --repeats 2"
    text = run(arguments)
    yield check_playing, arguments, text, CALM + RESET, (900, 400), 15, 21
    yield check_playing, f"{arguments} on a strict page", text, CALM + RESET, (900, 400), 15, 21, True


def drawn_checks(rng):
    """Plays a drawn piece under each stylesheet. Between them, they start all round the day."""
    for i, css in enumerate(SHEETS):
        size = (rng.randint(300, 600), rng.randint(200, 400))
        arguments = f"--seed {rng.getrandbits(64)} --repeats {rng.randint(1, 2)}"
        arguments += f" --size {size[0]}x{size[1]} --colorway {rng.choice(COLORWAYS)}"
        start = 60 * (i + rng.random()) / len(SHEETS)
        yield check_playing, arguments, run(arguments), css, size, start, start + 3


if __name__ == "__main__":
    skip_without_chromium()
    run_all([*reduced_motion_checks(), *drawn_checks(random.Random(4))])
