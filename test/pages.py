"""Ways to put a piece on a page, and styles that the page may have."""

# The page shows this much around a frame, and it has to stay bare too.
BORDER = 10

# Forbids inline styles in the rest of the page.
POLICY = "<meta http-equiv='Content-Security-Policy' content=\"style-src-attr 'none'\">"
STRICT = f"<script>document.head.innerHTML = `{POLICY}`</script>"

# The main rule of "The New CSS Reset", which is written to leave SVG alone.
RESET = """*:where(:not(html, iframe, canvas, img, svg, video, audio):not(svg *, symbol *)) {
  all: unset; display: revert
}"""


def held_at(text, seconds):
    """An image can't be paused, so this starts its day at `seconds` and ends it at once.

    It's also slowed a million times, so that it makes no difference when the screenshot is taken.
    """
    assert "dur='60s'" in text
    timing = f"dur='60000000s' begin='-{round(seconds * 1e6)}s' end='1ms' fill='freeze'"
    return text.replace("dur='60s'", timing)


def placed(left, top, width, height):
    return f"position:absolute; left:{left}px; top:{top}px; width:{width}px; height:{height}px"


def as_image(_text, style):
    return f"<img src='cloth.svg' style='{style}'>"


def pasted(text, style):
    return f"<style>svg {{ {style} }}</style>{text}"


def pasted_with_overflow(text, style):
    return pasted(text, style + "; overflow: visible")


def pasted_without_styles(text, style):
    """The page forbids the cloth's own style, which leaves the trimming to its clipPath."""
    return STRICT + pasted(text, style)
