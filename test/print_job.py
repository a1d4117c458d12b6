#!/usr/bin/env python3
"""Prints from Chromium's defaults, on A4 and on Letter, and measures each page of the PDF."""
import base64
import json
import os
import re
import shutil
import subprocess
import sys
import time
import zlib
from pathlib import Path

from program import run

PAPERS = {"A4": (210, 297), "Letter": (215.9, 279.4)}
MM_PER_POINT = 25.4 / 72
FILL = r"(\S+) (\S+) (\S+) rg\n"

# The browser reads commands from descriptor 3 and answers on 4. It can look up no host.
START = """exec timeout 120 "$0" --headless --no-sandbox --remote-debugging-pipe \
    --user-data-dir=profile --host-resolver-rules='MAP * ~NOTFOUND' 3<&0 4>&1 >/dev/null 2>&1"""


class Browser:
    def __init__(self, program):
        pipes = {"stdin": subprocess.PIPE, "stdout": subprocess.PIPE}
        self.process = subprocess.Popen(["sh", "-c", START, program], **pipes)
        self.unread, self.session = b"", {}
        tab = self.call("Target.createTarget", url="about:blank")
        self.session = self.call("Target.attachToTarget", **tab, flatten=True)

    def send(self, method, **params):
        message = {"id": 1, "method": method, "params": params, **self.session}
        self.process.stdin.write(json.dumps(message).encode() + b"\0")
        self.process.stdin.flush()

    def wait_for(self, is_wanted):
        while True:
            while b"\0" not in self.unread:
                more = self.process.stdout.read1(1 << 20)
                assert more, "the browser has stopped"
                self.unread += more
            text, self.unread = self.unread.split(b"\0", 1)
            if is_wanted(message := json.loads(text)):
                return message

    def call(self, method, **params):
        self.send(method, **params)
        return self.wait_for(lambda message: "id" in message)["result"]

    def open(self, path):
        self.call("Page.navigate", url=path.resolve().as_uri())
        loaded = "location.protocol == 'file:' && document.readyState == 'complete'"
        while not self.call("Runtime.evaluate", expression=loaded)["result"]["value"]:
            time.sleep(0.05)

    def print(self, width, height):
        printed = self.call("Page.printToPDF", paperWidth=width / 25.4, paperHeight=height / 25.4)
        return base64.b64decode(printed["data"])

    def close(self):
        self.send("Browser.close")
        self.process.wait()


def pages_of(pdf):
    """Returns each page's drawing commands."""
    numbers = re.findall(rb"/Type /Page\b.*?/Contents (\d+) 0 R", pdf, re.S)
    pattern = rb"\n%b 0 obj\n.*?stream\n(.*?)\nendstream"
    streams = [re.search(pattern % number, pdf, re.S) for number in numbers]
    return [zlib.decompress(stream[1]).decode("latin-1") for stream in streams]


def sheets_on(page):
    """Returns the left edge, the top edge and the scale of each sheet's white background. The edges
    are in millimeters from the paper's bottom left corner."""
    frames, found = [(0j, 1, 1)], []
    for line in page.splitlines():
        origin, across, down = frames[-1]
        match line.split():
            case ["q"]:
                frames.append(frames[-1])
            case ["Q"]:
                frames.pop()
            case [a, _, _, d, x, y, "cm"]:
                origin += complex(float(x) * across, float(y) * down)
                frames[-1] = origin, across * float(a), down * float(d)
            case ["0", "0", "210", "279", "re"]:
                found.append([MM_PER_POINT * each for each in (origin.real, origin.imag, across)])
    return found


def disc_colors_on(page):
    """Only the discs are filled with a color that is paler than the footer, and not white."""
    fills = [bytes(round(255 * float(each)) for each in fill) for fill in re.findall(FILL, page)]
    return [fill.hex() for fill in fills if 150 < min(fill) < 255]


def check_job(browser, stock):
    """It's printed away from the other files, so it can't be relying on them. Returns its scale on
    each paper."""
    sheets = [sheet.read_text() for sheet in sorted(stock.glob("toys-*.svg"))]
    browser.open((stock / "toys.html").rename("toys.html"))
    scales = {}
    for paper, (width, height) in PAPERS.items():
        pages = pages_of(browser.print(width, height))
        assert len(pages) == len(sheets), f"{len(sheets)} sheets took {len(pages)} of {paper}"
        for page, sheet in zip(pages, sheets):
            [(left, top, scale)] = sheets_on(page)
            assert abs(scale - 1) < 0.001, f"{paper} is printed at a scale of {scale}"
            assert abs(left - (width - 210) / 2) < 0.5 and abs(top - height) < 0.5, (left, top)
            assert disc_colors_on(page) == re.findall(r'fill="#(\w{6})"', sheet), "wrong discs"
        scales[paper] = scale
    return scales


def check_alone(browser, file, job_scales):
    """It takes one page, which holds all of it, at the size that it would have in a job."""
    browser.open(file)
    for paper, (width, height) in PAPERS.items():
        pages = pages_of(browser.print(width, height))
        [(left, top, scale)] = sheets_on(pages[0])
        for wanted in (1, job_scales[paper]):
            assert abs(scale - wanted) < 0.001, f"{file} is printed on {paper} at {scale:.1%}"
        assert len(pages) == 1, f"{file} took {len(pages)} of {paper}"
        assert -0.5 < left < width - 209.5 and 278.5 < top < height + 0.5, (file, left, top)


chromium = shutil.which("chromium")
if chromium is None:
    Path(os.environ["SKIP_FILE"]).write_text("Chromium isn't installed")
    sys.exit()

run("made/stock", "--seed 1 --count 41")
run("made/usual", "--seed 7")
run("made/smallest", "--seed 1 --discs 2 --rings 2 --spokes 4")
run("made/largest", "--seed 1 --discs 6 --rings 6 --spokes 24 --low 0 --high 99 --hint")

browser = Browser(chromium)
try:
    job_scales = check_job(browser, Path("made/stock"))
    for file in sorted(Path("made").glob("*/*.svg")):
        check_alone(browser, file, job_scales)
finally:
    browser.close()
