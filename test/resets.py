#!/usr/bin/env python3
"""Has Chromium show a pasted cloth on a page whose stylesheet isn't meant to touch its shapes."""
from browser import screenshot, skip_without_chromium
from framed import BORDER, pasted_with_overflow, placed, run_all, saved

RESET = """*:where(:not(html, iframe, canvas, img, svg, video, audio):not(svg *, symbol *)) {
  all: unset; display: revert
}"""


def check_sheet(name, text, css):
    """The cloth has to have the pixels that it has alone. Its frame leaves room for it to spill."""
    alone = pasted_with_overflow(text, placed(BORDER, BORDER, 400, 300))
    page = (400 + 2 * BORDER, 300 + 2 * BORDER)
    is_same = screenshot(f"<style>{css}</style>{alone}", *page) == screenshot(alone, *page)
    assert is_same, f"{name} looks different under {css}"


def ticket_checks():
    yield check_sheet, "reset.svg", saved("reset.svg", "--seed 7 --size 300x200 --at oasis"), RESET


if __name__ == "__main__":
    skip_without_chromium()
    run_all(list(ticket_checks()))
