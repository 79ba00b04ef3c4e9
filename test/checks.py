"""The checks that several scripts make, and a way to run checks side by side."""
import re
from concurrent.futures import ProcessPoolExecutor

from browser import differences, screenshot
from pages import BORDER, as_image, placed


def run_all(checks):
    """Each check is a function followed by its arguments. All that fail are reported."""
    with ProcessPoolExecutor(4) as pool:
        jobs = [pool.submit(*check) for check in checks]

    faults = [str(job.exception()) for job in jobs if job.exception()]
    assert not faults, "\n".join(faults)


def check_frame(name, text, show, frame, size):
    """The piece has to show at `size` in the frame's middle, just as in a frame of that size."""
    page = [side + 2 * BORDER for side in frame]
    left, top = ((outer - inner) // 2 for outer, inner in zip(page, size))
    rows = screenshot(show(text, placed(BORDER, BORDER, *frame)), *page, text)
    alphas = [row[3::4] for row in rows]
    inside = b"".join(row[left:left + size[0]] for row in alphas[top:top + size[1]])
    scraps = sum(len(row) - row.count(0) for row in alphas) - (len(inside) - inside.count(0))
    assert scraps == 0, f"{name}: {scraps} pixels are painted outside the piece"
    holes = len(inside) - inside.count(255)
    assert holes == 0, f"{name}: the page shows through {holes} pixels of the piece"

    untrimmed = re.sub(" (clip-path|style)='[^']*'", "", text)
    fitted = screenshot(as_image(untrimmed, placed(left, top, *size)), *page, untrimmed)
    unlike = differences(rows, fitted)
    assert unlike == 0, f"{name}: {unlike} channels differ from a frame of its own shape"


def check_neighbors(texts):
    """Cloths that are pasted into one page have to look as each does alone."""
    style = "<style>svg { float: left; width: 450px; height: 400px }</style>"
    rows = screenshot(style + "".join(texts), 450 * len(texts), 400)
    for i, text in enumerate(texts):
        part = [row[4 * 450 * i:4 * 450 * (i + 1)] for row in rows]
        alone = [row[:4 * 450] for row in screenshot(style + text, 450 * len(texts), 400)]
        unlike = differences(part, alone)
        assert unlike == 0, f"cloth {i + 1} of a page differs from itself in {unlike} channels"
