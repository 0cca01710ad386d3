"""Has Chromium draw SVG pages, and reads colors off them. Places are in millimeters."""
import base64
import json
import os
import re
import shutil
import subprocess
import sys

PIXELS_PER_MM = 5
CHROMIUM = shutil.which("chromium") or shutil.which("chromium-browser")

# Reports each picture's own size in CSS pixels, and then its pixels, as runs of one color. They go
# in comments, since laying out that much text would take minutes.
REPORT = """<script>onload = () => {
  const reports = [...document.images].map(image => {
    const { width, height } = image, canvas = new OffscreenCanvas(width, height).getContext("2d")
    canvas.drawImage(image, 0, 0, width, height)
    const pixels = new Uint32Array(canvas.getImageData(0, 0, width, height).data.buffer), runs = []
    for (let start = 0, end = 1; start < pixels.length; end++) {
      if (pixels[end] === pixels[start]) continue
      runs.push([pixels[start], end - start])
      start = end
    }
    return JSON.stringify([image.naturalWidth, image.naturalHeight, runs])
  })
  document.body.replaceChildren(...reports.map(report => document.createComment(report)))
}</script>"""


class Print:
    """A page as it would come out of a printer."""

    def __init__(self, width, height, colors):
        self.width, self.height, self.colors = width, height, colors
        self.columns, self.rows = round(width * PIXELS_PER_MM), round(height * PIXELS_PER_MM)
        self.center = complex(width, height) / 2

    def at(self, place):
        column = int(place.real / self.width * self.columns)
        row = int(place.imag / self.height * self.rows)
        assert 0 <= column < self.columns and 0 <= row < self.rows, f"{place} is off the page"
        start = 4 * (row * self.columns + column)
        return tuple(self.colors[start:start + 3])


def draw(names, width, height):
    """Returns a Print of each file, all of which have to be of this size."""
    size = f"width={round(width * PIXELS_PER_MM)} height={round(height * PIXELS_PER_MM)}"
    with open("draw.html", "w") as page:
        for name in names:
            with open(name, "rb") as file:
                svg = base64.b64encode(file.read()).decode()
            page.write(f"<img {size} src='data:image/svg+xml;base64,{svg}'>")
        page.write(REPORT)

    # Chromium's sandbox doesn't start as root, and it only opens the pages that we've just made.
    options = ["--headless", "--no-sandbox", "--disable-gpu", "--disable-background-networking"]
    options += [f"--user-data-dir={os.path.abspath('profile')}", "--dump-dom", "draw.html"]
    report = subprocess.run([CHROMIUM, *options], capture_output=True, check=True, timeout=120)

    prints = []
    for across, down, runs in map(json.loads, re.findall(rb"<!--(.*?)-->", report.stdout)):
        for css_pixels, mm in [(across, width), (down, height)]:
            assert abs(css_pixels - mm / 25.4 * 96) <= 1, "a page isn't the paper's size"
        colors = b"".join(pixel.to_bytes(4, sys.byteorder) * count for pixel, count in runs)
        prints.append(Print(width, height, colors))
    assert len(prints) == len(names), "Chromium couldn't draw the pages"
    return prints


def skip_without_chromium():
    if not CHROMIUM:
        with open(os.environ["SKIP_FILE"], "w") as reason:
            reason.write("Chromium isn't installed")
        sys.exit()
