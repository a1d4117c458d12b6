#!/usr/bin/env python3
"""Makes the same toys with and without --hint. Once the hints are rubbed out, the two runs have to
match byte for byte, so --hint changes no cut, number, answer or row of the key."""
import re
from pathlib import Path

from program import run

# The rim's words are printed a letter at a time, each on a line of its own.
LETTERS = [*map(re.escape, "HINT:BLUEDISC(2NDLOWEST),ARROWTO"), "[A-Z]"]
HINT = "".join(f"<g [^\n]*>{letter}</text></g>\n" for letter in LETTERS)


def files_in(folder):
    return {file.name: file.read_text() for file in Path(folder).iterdir()}


def check(options):
    plain_lines, lines = run("plain", options), run("hinted", f"{options} --hint")
    plain, hinted = files_in("plain"), files_in("hinted")
    assert lines[:-2] + lines[-1:] == plain_lines and hinted.keys() == plain.keys()

    for name, text in hinted.items():
        text, hints = re.subn(HINT, "", text)
        text, footers = re.subn(" --hint", "", text)
        assert text == plain[name], f"{name} has changed"
        assert hints == text.count(">Disc 1 of "), f"a base in {name} has no hint"
        assert footers == text.count(">Made with "), f"a footer in {name} has no --hint"


check("--seed 7")
check("--seed 1 --discs 6 --rings 6 --spokes 24 --low 0 --high 99")
check("--seed 1 --count 3 --discs 6 --rings 2 --spokes 5 --high 4 --no-windows")
check("--seed 1 --count 200")
