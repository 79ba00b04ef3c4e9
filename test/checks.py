"""The checks that several scripts make, and a way to run checks side by side."""
import re
from concurrent.futures import ProcessPoolExecutor

from browser import differences, screenshot
from pages import BORDER, as_image, placed


def run_all(checks):
    """Each check is a function followed by its arguments. All that fail are reported."""
    with ProcessPoolExecutor(4) as pool:
        jobs = [pool.submit(*check) for check in checks]

    faults = [str(job.exception()) for job in jobs if job.exception()]
    assert not faults, "\n".join(faults)


def check_frame(name, text, show, frame, size):
    """The piece has to show at `size` in the frame's middle, just as in a frame of that size."""
    page = [side + 2 * BORDER for side in frame]
    left, top = ((outer - inner) // 2 for outer, inner in zip(page, size))
    rows = screenshot(show(text, placed(BORDER, BORDER, *frame)), *page, text)
    alphas = [row[3::4] for row in rows]
    inside = b"".join(row[left:left + size[0]] for row in alphas[top:top + size[1]])
    scraps = sum(len(row) - row.count(0) for row in alphas) - (len(inside) - inside.count(0))
    assert scraps == 0, f"{name}: {scraps} pixels are painted outside the piece"
    holes = len(inside) - inside.count(255)
    assert holes == 0, f"{name}: the page shows through {holes} pixels of the piece"

    untrimmed = re.sub(" (clip-path|style)='[^']*'", "", text)
    fitted = screenshot(as_image(untrimmed, placed(left, top, *size)), *page, untrimmed)
    unlike = differences(rows, fitted)
    assert unlike == 0, f"{name}: {unlike} channels differ from a frame of its own shape"


def side_by_side(texts, width, height):
    """Returns the pixels of each piece, when they're pasted in a row of frames."""
    style = f"<style>svg {{ float: left; width: {width}px; height: {height}px }}</style>"
    rows = screenshot(style + "".join(texts), width * len(texts), height)
    return [[row[4 * width * i:4 * width * (i + 1)] for row in rows] for i in range(len(texts))]


def check_neighbors(name, texts, frame):
    """Pieces that are pasted into one page have to look as each does alone.

    Colorways are closer than `differences` can tell, so the pixels have to match exactly. For that,
    a piece keeps its place on the page when it's alone, and the other frames are left empty.
    """
    together = side_by_side(texts, *frame)
    for i, text in enumerate(texts):
        alone = side_by_side([text if j == i else "<svg></svg>" for j in range(len(texts))], *frame)
        assert any(map(any, alone[i])), f"{name}: piece {i + 1} doesn't show"
        assert together[i] == alone[i], f"{name}: piece {i + 1} looks different beside the others"
