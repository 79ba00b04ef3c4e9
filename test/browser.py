"""Starts Chromium to run a script, take a screenshot or play a page, and reads its pixels."""
import base64
import json
import os
import shutil
import struct
import subprocess
import sys
import tempfile
import threading
import zlib
from contextlib import contextmanager
from pathlib import Path

# The window's size includes its toolbars, which would hide the bottom of a small page.
TOOLBARS = 200

CHROMIUM = ["chromium", "--headless", "--no-sandbox", "--user-data-dir=profile"]
BARE = "<!doctype html><body style='margin:0'>"


def skip_without_chromium():
    if not shutil.which("chromium"):
        Path(os.environ["SKIP_FILE"]).write_text("Chromium isn't installed")
        sys.exit(0)


@contextmanager
def page_file(html):
    """Writes a page in a folder of its own, which is where Chromium keeps its profile too."""
    with tempfile.TemporaryDirectory(dir=".", ignore_cleanup_errors=True) as name:
        page = Path(name).resolve() / "page.html"
        page.write_text(html)
        yield page


def load(page, flags):
    """Returns what Chromium prints, once it has done what the flags ask."""
    command = [*CHROMIUM, *flags, page.as_uri()]
    return subprocess.run(command, cwd=page.parent, capture_output=True, text=True, check=True, timeout=300).stdout


def report_of(script):
    """Runs a script, and returns the text that it puts in place of the whole page."""
    with page_file(f"<script>{script}</script>") as page:
        shown = load(page, ["--virtual-time-budget=60000", "--dump-dom"]).strip()

    assert shown.startswith("<html>") and shown.endswith("</html>"), shown[:1500]
    return shown.removeprefix("<html>").removesuffix("</html>")


def screenshot(body, width, height, cloth="", zoom=1):
    """Returns rows of RGBA bytes, which are transparent wherever nothing is painted.

    The page can load `cloth` as cloth.svg.
    Hold every cloth still, because Chromium sometimes hangs on a screenshot of one that's playing.
    """
    with page_file(BARE + body) as page:
        page.with_name("cloth.svg").write_text(cloth)
        load(page, [
            "--hide-scrollbars", "--default-background-color=00000000", f"--force-device-scale-factor={zoom}",
            f"--window-size={width},{height + TOOLBARS}", "--screenshot=page.png",
        ])
        rows = decode(page.with_name("page.png").read_bytes(), round(height * zoom))

    assert len(rows[0]) >= 4 * int(width * zoom)
    return rows


class Tab:
    """A page that's running in real time, and is driven over the DevTools protocol."""

    def __init__(self, chromium):
        self.chromium, self.unread, self.session = chromium, b"", {}
        target = self.call("Target.createTarget", url="about:blank")
        self.session = self.call("Target.attachToTarget", **target, flatten=True)

    def call(self, method, **params):
        request = {"id": 1, "method": method, "params": params, **self.session}
        self.chromium.stdin.write(json.dumps(request).encode() + b"\0")
        self.chromium.stdin.flush()
        while True:
            while b"\0" not in self.unread:
                more = self.chromium.stdout.read1()
                assert more, f"Chromium didn't answer {method}"
                self.unread += more
            message, self.unread = self.unread.split(b"\0", 1)
            reply = json.loads(message)
            if "id" in reply:
                assert "result" in reply, reply
                return reply["result"]

    def run(self, script):
        """Runs the body of an async function, and returns its result."""
        expression = f"(async () => {{ {script} }})()"
        reply = self.call("Runtime.evaluate", expression=expression, awaitPromise=True, returnByValue=True)
        assert "exceptionDetails" not in reply, reply
        return reply["result"].get("value")

    def screenshot(self, height):
        return decode(base64.b64decode(self.call("Page.captureScreenshot")["data"]), height)


@contextmanager
def opened(body, width, height):
    """Opens a page for a visitor who has asked for reduced motion."""
    with page_file(BARE + body) as page:
        # Chromium reads requests from descriptor 3, and answers on 4. It quits when 3 is closed.
        flags = "--hide-scrollbars --remote-debugging-pipe"
        command = f"exec {' '.join(CHROMIUM)} {flags} 3<&0 4>&1 </dev/null >/dev/null 2>&1"
        pipes = {"stdin": subprocess.PIPE, "stdout": subprocess.PIPE}
        with subprocess.Popen(command, shell=True, cwd=page.parent, **pipes) as chromium:
            deadline = threading.Timer(300, chromium.kill)
            deadline.daemon = True
            deadline.start()
            tab = Tab(chromium)
            screen = {"width": width, "height": height, "deviceScaleFactor": 1, "mobile": False}
            tab.call("Emulation.setDeviceMetricsOverride", **screen)
            tab.call("Emulation.setEmulatedMedia", features=[{"name": "prefers-reduced-motion", "value": "reduce"}])
            tab.call("Page.navigate", url=page.as_uri())
            tab.run("if (document.readyState != 'complete') await new Promise(resolve => onload = resolve);")
            yield tab
        deadline.cancel()


def decode(png, height):
    width, _, depth, kind = struct.unpack(">IIBB", png[16:26])
    assert depth == 8
    channels = {2: 3, 6: 4}[kind]
    at, packed = 8, b""
    while at < len(png):
        size, name = struct.unpack(">I4s", png[at:at + 8])
        if name == b"IDAT":
            packed += png[at + 8:at + 8 + size]
        at += size + 12

    data, stride = zlib.decompress(packed), 1 + width * channels
    rows, row = [], bytes(stride - 1)
    for at in range(0, height * stride, stride):
        row = unfiltered(data[at], data[at + 1:at + stride], row, channels)
        rgba = bytearray(b"\xff" * 4 * width)
        for channel in range(channels):
            rgba[channel::4] = row[channel::channels]
        rows.append(rgba)
    return rows


def paeth(left, up, corner):
    from_left, from_up, from_corner = abs(up - corner), abs(left - corner), abs(left + up - 2 * corner)
    if from_left <= from_up and from_left <= from_corner:
        return left
    return up if from_up <= from_corner else corner


PREDICTORS = [
    lambda left, up, corner: 0,
    lambda left, up, corner: left,
    lambda left, up, corner: up,
    lambda left, up, corner: (left + up) // 2,
    paeth,
]


def unfiltered(kind, errors, above, channels):
    predict, row = PREDICTORS[kind], bytearray(channels)
    for error, up, corner in zip(errors, above, bytes(channels) + above):
        row.append((error + predict(row[-channels], up, corner)) & 255)
    return row[channels:]


def differences(first, second):
    """Counts the channels that differ by more than antialiasing explains."""
    unlike = [(a, b) for a, b in zip(first, second, strict=True) if a != b]
    return sum(abs(x - y) > 96 for a, b in unlike for x, y in zip(a, b, strict=True))
