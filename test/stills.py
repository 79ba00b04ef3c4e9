#!/usr/bin/env python3
"""Has Chromium play the built program's cloth to a moment, and compares each point with a still's."""
import json
import random

from browser import report_of, skip_without_chromium
from program import run

SCRIPT = """
// Lists the paths' points in pixels, as the browser has placed them.
function paths(svg) {
  const scale = svg.width.baseVal.value / svg.viewBox.baseVal.width;
  return [...svg.querySelectorAll("path")].map(path => {
    let matrix = new DOMMatrix();
    for (let node = path; node != svg; node = node.parentNode) {
      for (const {matrix: {a, b, c, d, e, f}} of [...node.transform.animVal].reverse()) {
        matrix = new DOMMatrix([a, b, c, d, e, f]).multiply(matrix);
      }
    }
    return [...getComputedStyle(path).d.matchAll(/[ML] ([^ ]+) ([^ "]+)/g)].map(([, x, y]) => {
      const at = matrix.transformPoint({x: +x, y: +y});
      return [at.x * scale, at.y * scale];
    });
  }).flat();
}

async function pasted(text) {
  const holder = document.body.appendChild(document.createElement("div"));
  holder.innerHTML = text;
  await new Promise(resolve => setTimeout(resolve));
  return holder.firstElementChild;
}

onload = async () => {
  const playing = await pasted(moving), gaps = [];
  playing.pauseAnimations();
  for (const [seconds, text] of stills) {
    const still = await pasted(text);
    playing.setCurrentTime(seconds);
    const held = paths(still), played = paths(playing);
    const apart = played.map(([x, y], i) => Math.hypot(x - held[i]?.[0], y - held[i]?.[1]));
    gaps.push([held.length, played.length, apart.reduce((a, b) => Math.max(a, b))]);
    still.remove();
  }
  document.documentElement.textContent = JSON.stringify(gaps);
};
"""


def check_stills(seed, times):
    stills = [
        (((hour - 21) % 24 * 60 + minute) / 24, run(f"-s {seed} --at {hour}:{minute:02}"))
        for hour, minute in times
    ]
    moving = run(f"-s {seed}")
    gaps = json.loads(report_of(f"const moving = {json.dumps(moving)}, stills = {json.dumps(stills)};{SCRIPT}"))
    for time, (held, played, gap) in zip(times, gaps, strict=True):
        assert held == played > 10_000, f"seed {seed} at {time} has {held} points of {played}"
        assert gap < 0.5, f"seed {seed} at {time} is {gap} pixels off"


if __name__ == "__main__":
    skip_without_chromium()

    # These are the loop's ends, the patches' journeys, the calf's turns and a step of the sand.
    TIMES = [(21, 0), (20, 59), (3, 50), (5, 6), (5, 30), (6, 31), (7, 10), (14, 45)]
    rng = random.Random(3)
    for seed in [7, 8, rng.getrandbits(64)]:
        check_stills(seed, TIMES + [(rng.randrange(24), rng.randrange(60)) for _ in range(2)])
