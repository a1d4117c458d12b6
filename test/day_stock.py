#!/usr/bin/env python3
"""Does what the stall would with a stock, knowing only the saved pictures: cuts the shared sheets
apart, checks each toy as if it were made alone, and solves it from its row of the key. What the
stock should hold is worked out from the rules, by making one toy at a time."""
import glob
import itertools
import re
from dataclasses import replace
from pathlib import Path as File
from typing import NamedTuple

import picture
from answer_sheet import caption_of
from page_layout import is_inside_margin, read_down
from paper_disc import radius_on_page
from picture import Dashes, Drawing, Label, Path, brightness, is_black, winding
from pinned_toy import check_captions_solve
from program import LAST_SEED, GaveUp, Recipe, run
from visitor_sheets import check_sheets

MIDDLE = 279 / 2


class Toy(NamedTuple):
    recipe: Recipe
    sheets: list
    letters: list


def read_all(pattern):
    return [picture.read(name) for name in sorted(glob.glob(pattern))]


def toys_made_alone(recipe, count):
    toys = []
    for tried in itertools.count(recipe.seed):
        alone = replace(recipe, seed=tried % (LAST_SEED + 1))
        try:
            run("alone", alone.options())
        except GaveUp:
            continue
        answer = picture.read("alone/answer.svg")
        letters = [caption_of(answer, number)[1][-1] for number in range(2, recipe.discs + 1)]
        if letters not in [toy.letters for toy in toys]:
            toys.append(Toy(alone, read_all("alone/discs-*.svg"), letters))
        if len(toys) == count:
            return toys


def is_short(sheet):
    return all(disc.frame.origin.imag + radius_on_page(disc) < 130.1 for disc in sheet.discs)


def expected_order(toys):
    """Returns, for each page, the toys that have a sheet on it."""
    order = []
    for pair in (toys[at : at + 2] for at in range(0, len(toys), 2)):
        shares = len(pair) == 2 and all(is_short(toy.sheets[-1]) for toy in pair)
        for toy in pair:
            order += [[toy]] * (len(toy.sheets) - shares)
        order += [pair] * shares
    return order


def cut_apart(page):
    """Returns a shared sheet's two halves, or any other sheet whole."""
    if not page.all(Dashes):
        return [page]
    [line] = page.all(Dashes)
    assert line.ends == [complex(10, MIDDLE), complex(200, MIDDLE)] and is_black(line.stroke)

    halves = Drawing(page.frame), Drawing(page.frame)
    for label in (mark for mark in page.marks if mark is not line):
        assert abs(label.middle.imag - MIDDLE) > label.size / 2 + 2, "words are near the line"
        halves[label.middle.imag > MIDDLE].marks.append(label)
    for disc in page.discs:
        assert abs(disc.frame.origin.imag - MIDDLE) > radius_on_page(disc) + 4, "a disc is near it"
        halves[disc.frame.origin.imag > MIDDLE].discs.append(disc)
    return halves


def lines_of_words(page):
    labels = sorted(page.all(Label), key=lambda label: (label.middle.imag, label.middle.real))
    return [list(line) for _, line in itertools.groupby(labels, lambda label: label.middle.imag)]


def fills_behind(page, label):
    return [path.fill for path in page.all(Path) if winding(path.lines[0], label.middle)]


def read_key(page, title, footer):
    """Returns each row's puzzle number, with what its letters tell the stall to do."""
    first, *directions, names, [corner], colors = lines_of_words(page)[:6]
    *rows, last = lines_of_words(page)[6:]
    assert read_down(first + sum(directions, []) + [corner] + last) == [
        title,
        "Set the discs in order from disc 2 upward. "
        "Hold the lower ones still, and point each arrow to its letter.",
        "Turn higher discs aside if they cover an arrow. A puzzle's number is on its top disc.",
        "Puzzle",
        footer,
    ]

    for number, (name, color) in enumerate(zip(names, colors, strict=True), 2):
        assert name.text == f"Disc {number}" and name.middle.real == color.middle.real
        assert [picture.color_name(fill) for fill in fills_behind(page, color)] == [color.text]

    for index, row in enumerate(rows):
        assert [each.middle.real for each in row] == [each.middle.real for each in [corner, *names]]
        assert all(each.size >= 3.5 and is_black(each.color) for each in row)
        for fills in (fills_behind(page, label) for label in row):
            assert len(fills) == index % 2 and all(brightness(fill) > 0.85 for fill in fills)

    labels = page.all(Label)
    assert page.marks == [mark for mark in page.marks if isinstance(mark, (Label, Path))]
    assert not page.discs and all(label.degrees == 0 for label in labels)
    assert all(is_inside_margin(point, 9.9) for label in labels for point in label.corners())
    for a, b in itertools.combinations(labels, 2):
        apart = a.middle - b.middle
        reach = (a.corners()[0] - a.middle) + (b.corners()[0] - b.middle)
        assert abs(apart.real) > reach.real + 1 or abs(apart.imag) > reach.imag + 1, "words touch"

    def captions(letters):
        return [f"{color.text} arrow to {each.text}" for color, each in zip(colors, letters)]

    return [(int(number.text), captions(letters)) for number, *letters in rows]


def check_print_job():
    """It has the visitors' sheets in order, and beyond them no words and nothing to fetch."""
    job = File("stock/toys.html").read_text()
    sheets = [File(name).read_text() for name in sorted(glob.glob("stock/toys-*.svg"))]
    unstyled = [sheet.replace(f"<style>{picture.PAGE_STYLE}</style>\n", "") for sheet in sheets]
    assert re.findall(r"<div>(.*?)</div>", job, re.S) == unstyled
    rest = re.sub(r"<div>.*?</div>|<style>[^<(]*</style>", "", job, flags=re.S)
    assert "".join(rest.split("\n")) == (
        '<!doctype html><html lang="en"><meta charset="utf-8">'
        "<title>Turn the Number Rings</title><body></body></html>"
    )


def check(recipe, count):
    options = f"{recipe.options()} --count {count}"
    run("stock", options)
    toys = toys_made_alone(recipe, count)

    handed_out = {toy.recipe.seed: [] for toy in toys}
    for page, owners in zip(read_all("stock/toys-*.svg"), expected_order(toys), strict=True):
        for sheet, toy in zip(cut_apart(page), owners, strict=True):
            handed_out[toy.recipe.seed].append(sheet)

    pages, rows = read_all("stock/answers-*.svg"), []
    for number, page in enumerate(pages, 1):
        assert len(rows) == 40 * (number - 1)
        title = f"The answers: page {number} of {len(pages)}"
        rows += read_key(page, title, f"Made with {options}")

    for toy, (number, captions) in zip(toys, rows, strict=True):
        assert number == toy.recipe.seed and [each[-1] for each in captions] == toy.letters
        printed, discs, _ = check_sheets(handed_out[number], f"Puzzle {number}", toy.recipe)
        alone = [disc for sheet in toy.sheets for disc in sheet.discs]
        assert [disc.marks for disc in printed] == [disc.marks for disc in alone]
        check_captions_solve(captions, printed, discs, toy.recipe)

    check_print_job()


usual = Recipe(seed=7, target=20)
check(usual, count=5)

# A whole toy fits on half a sheet.
check(Recipe(seed=LAST_SEED, discs=2, rings=2, spokes=4, target=10), count=3)

# No sheet is short.
easy = Recipe(seed=1, discs=3, rings=3, spokes=6, target=15, has_windows=False)
check(easy, count=25)

# Most numbers have no design.
check(Recipe(seed=1, discs=6, rings=2, spokes=5, high=4, target=5, has_windows=False), count=3)

# These discs end at 129 mm, and the next at 131.
check(Recipe(seed=1, discs=2, rings=2, spokes=18, target=10), count=2)
check(Recipe(seed=1, discs=3, rings=6, spokes=16, target=30), count=2)

# Each toy has five sheets, and a short one last.
check(Recipe(seed=1, discs=6, rings=6, spokes=22, low=0, high=99, target=297), count=3)

# Each toy has its own hint: where sheets are shared, and where numbers are passed over.
check(replace(usual, has_hint=True), count=3)
check(Recipe(seed=1, discs=3, rings=2, spokes=4, target=10, has_hint=True), count=9)
check(replace(easy, has_hint=True), count=12)

# The key has two pages, with the most columns and the longest numbers.
widest = Recipe(seed=LAST_SEED - 39, discs=6, rings=2, spokes=6, low=10, high=99, target=109)
check(replace(widest, has_windows=False), count=41)
