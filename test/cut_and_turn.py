#!/usr/bin/env python3
"""Does what a visitor would, knowing only the saved pictures: cuts along the black lines, stacks
the discs and tries every setting. Then compares the one that works with the answer sheet, and
follows its directions on the pinned toy."""
import glob
import itertools
from dataclasses import replace

import picture
from answer_sheet import caption_of, check_answer_sheet
from paper_disc import turns_of
from pinned_toy import check_captions_solve, totals
from program import LAST_SEED, Recipe, run
from visitor_sheets import check_sheets


def check(recipe, tries_every_setting=True):
    run("toy", recipe.options())
    count, spokes, target = recipe.discs, recipe.spokes, recipe.target

    sheets = [picture.read(name) for name in sorted(glob.glob("toy/discs-*.svg"))]
    printed, discs, radii = check_sheets(sheets, "Turn the Number Rings", recipe)

    answer = picture.read("toy/answer.svg")
    solution = turns_of(answer.discs[:count], spokes)
    assert totals(discs, solution, spokes) == {target}, "the answer doesn't work"
    assert solution[0] == 0 and all(solution[1:]), "a disc is solved as printed"
    check_answer_sheet(answer, printed, discs, solution, radii, recipe)

    captions = [" ".join(caption_of(answer, number)) for number in range(2, count + 1)]
    check_captions_solve(captions, printed, discs, recipe)

    if tries_every_setting:
        settings = itertools.product([0], *[range(spokes)] * (count - 1))
        assert [each for each in settings if totals(discs, each, spokes) == {target}] == [solution]


for seed in range(5):
    check(Recipe(seed=seed, target=20))
    check(Recipe(seed=seed, discs=2, rings=2, spokes=4, high=3, target=4))
    check(Recipe(seed=seed, discs=3, rings=3, spokes=7, target=12, has_windows=False))
    check(Recipe(seed=seed, discs=3, rings=6, spokes=24, low=0, high=99, target=400))
    check(Recipe(seed=seed, discs=6, rings=5, spokes=5, high=20, target=42))

    # Most designs for this have several answers.
    check(Recipe(seed=seed, rings=3, spokes=6, low=0, high=1, target=1))

# Upside down, these targets would read as 6 and 66.
check(Recipe(seed=1, rings=3, high=5, target=9))
check(Recipe(seed=1, discs=3, rings=2, spokes=5, low=0, high=99, target=99))

# The shortest rim with the longest rule.
short_rim = Recipe(seed=3, discs=6, rings=2, spokes=4, low=0, high=99, target=100)
check(replace(short_rim, has_hint=True))
for seed in range(3):
    check(replace(short_rim, seed=seed, discs=3, has_windows=False, has_hint=True))
    check(Recipe(seed=seed, target=20, has_hint=True))

# The most letters on a short rim, and then the longest rim.
crowded = Recipe(seed=14, rings=2, spokes=24, high=20, target=21)
check(replace(crowded, has_hint=True), tries_every_setting=False)
largest = Recipe(seed=LAST_SEED, discs=6, rings=6, spokes=24, low=10, high=99, target=360)
check(replace(largest, has_windows=False, has_hint=True), tries_every_setting=False)

# Sizes change the layout, so try each count of discs with each of rings, and each of spokes.
# Only the program itself is fast enough to try every setting of the larger ones.
sizes = zip(itertools.product(range(2, 7), repeat=2), itertools.cycle(range(4, 25)))
for (discs, rings), spokes in [*sizes, ((6, 6), 24)]:
    size = {"discs": discs, "rings": rings, "spokes": spokes, "has_windows": spokes % 3 != 1}
    recipe = Recipe(seed=LAST_SEED, **size, low=0, high=99, target=60 * rings)
    check(recipe, tries_every_setting=spokes ** (discs - 1) < 5000)
