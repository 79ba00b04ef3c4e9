#!/usr/bin/env python3
"""Has Chromium draw the built program's cloth, and compares pixels across edges and the loop."""
from browser import report_of, skip_without_chromium
from program import run

# A canvas can't seek in an image, so the page has the browser play the cloth to a moment, copies
# the animated values into a still, and draws that.
SCRIPT = """
async function draw(text, seconds, repeats) {
  document.body.innerHTML = text;
  const svg = document.body.firstElementChild;
  await new Promise(resolve => setTimeout(resolve));
  svg.pauseAnimations();
  svg.setCurrentTime(seconds);
  const animations = [...svg.querySelectorAll("animate, animateTransform")];
  const values = animations.map(({tagName, parentNode}) => {
    if (tagName == "animate") return getComputedStyle(parentNode).d.slice(6, -2);
    const {a, b, c, d, e, f} = parentNode.transform.animVal[0].matrix;
    return `matrix(${[a, b, c, d, e, f]})`;
  });
  animations.forEach((animation, i) => {
    animation.parentNode.setAttribute(animation.getAttribute("attributeName"), values[i]);
    animation.remove();
  });

  // A shape that crosses an edge is antialiased differently, so lift the trim and leave a margin.
  // framed.py checks that the trim changes nothing inside the edges.
  const trimmed = svg.querySelector("[clip-path]");
  for (const name of ["clip-path", "style"]) trimmed.removeAttribute(name);
  const width = 900 * repeats + 200, height = 600 * repeats + 200;
  svg.setAttribute("viewBox", `-2000 -2000 ${20 * width} ${20 * height}`);
  svg.setAttribute("width", width);
  svg.setAttribute("height", height);
  const image = new Image();
  image.src = "data:image/svg+xml," + encodeURIComponent(svg.outerHTML);
  await new Promise(resolve => image.onload = resolve);
  const context = new OffscreenCanvas(width, height).getContext("2d");
  context.drawImage(image, 0, 0);
  return (column, row) => context.getImageData(100 + 900 * column, 100 + 600 * row, 900, 600).data;
}

// Counts the channels that differ by more than antialiasing explains.
const differences = (a, b) => a.filter((value, i) => Math.abs(value - b[i]) > 96).length;

onload = async () => {
  const faults = [];
  const at = async seconds => (await draw(single, seconds, 1))(0, 0);
  const first = await at(0);
  const jump = differences(first, await at(59.9999));
  if (jump > 0) faults.push(`the loop jumps in ${jump} channels`);
  for (const seconds of [2.2, 17, 21, 25, 42]) {
    const one = await at(seconds), four = await draw(double, seconds, 2);
    if (differences(first, one) < 20000) faults.push(`nothing has moved at ${seconds} s`);
    // Yardage is drawn straight through its inner edges, so a repeat that matches it has no seam.
    for (const [column, row] of [[0, 0], [1, 0], [0, 1], [1, 1]]) {
      const seam = differences(one, four(column, row));
      if (seam > 0) faults.push(`repeat ${column},${row} is off in ${seam} channels at ${seconds} s`);
    }
  }
  document.documentElement.textContent = faults.join("; ") || "the cloth is whole";
};
"""

if __name__ == "__main__":
    skip_without_chromium()
    for seed in [1, 7]:  # The wind blows right on one, and left on the other.
        single, double = run(f"-s {seed} -r 1"), run(f"-s {seed} -r 2")
        verdict = report_of(f"const single = `{single}`, double = `{double}`;{SCRIPT}")
        assert verdict == "the cloth is whole", verdict[:1500]
