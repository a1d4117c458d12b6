#!/usr/bin/env python3
"""Does what a visitor would, knowing only the saved pictures: cuts along the black lines, stacks
the discs and tries every setting. Then compares the one that works with the answer sheet, and
follows its directions on the pinned toy."""
import glob
import itertools
import random
import re
import string
from dataclasses import replace

import picture
from page_layout import check_layout, read_down
from paper_disc import (
    arrows, cut_lines, cut_out, distance, hub_labels, is_uncovered, number_labels, numbers_by_cell,
    radius_of, radius_on_page, read_rim, rim_labels, spoke_letters, spokes_turned, turns_of,
)
from picture import UP, Label, brightness, degrees_of, is_black
from program import LAST_SEED, Recipe, run


def check_directions(sheet, title, recipe):
    windows = ", and cut out the white windows" if recipe.has_windows else ""
    assert read_down(sheet.all(Label)) == [
        title,
        f"Cut along the black lines{windows}. Pierce each center.",
        f"Stack the discs face up, from disc 1 at the bottom to disc {recipe.discs} on top, "
        "and join them with a split pin.",
        f"Turn them until the {recipe.rings} numbers along every spoke add up to {recipe.target}. "
        "There is just one way!",
        f"Made with {recipe.options()}",
    ]


def check_hub(disc, number, recipe, hub_radius):
    if number == recipe.discs:
        heading = ["Every spoke", f"makes {recipe.target}"]
    else:
        heading = ["This one goes", "at the bottom" if number == 1 else f"on disc {number - 1}"]

    labels = hub_labels(disc)
    name = [f"Disc {number} of {recipe.discs}", f"Puzzle {recipe.seed}"]
    assert read_down(labels) == heading + name, "a hub has the wrong words"
    assert all(abs(corner) < hub_radius for label in labels for corner in label.corners())


def check_rim(base, upper, recipe):
    """The rule and any hint are printed alike, outside the other discs and clear of the cut."""
    title, *hints, rule = read_rim(base)
    assert (title, rule) == ("TURN THE NUMBER RINGS", f"MAKE EVERY SPOKE ADD UP TO {recipe.target}")
    wording = "HINT: BLUE DISC (2ND LOWEST), ARROW TO "
    assert [hint[:-1] for hint in hints] == [wording] * recipe.has_hint, hints

    letters = rim_labels(base)
    assert len({(each.size, each.weight, each.color, distance(each)) for each in letters}) == 1
    covered, edge = max(map(radius_of, upper)), radius_of(base) - 0.65
    assert all(covered < abs(corner) < edge for letter in letters for corner in letter.corners())
    assert not any(map(rim_labels, upper))


def check_letters(base, upper, spokes):
    """Each spoke ends in its letter, which no disc covers and which stands out from the words."""
    letters, words = spoke_letters(base), rim_labels(base)
    alphabet = [letter for letter in string.ascii_uppercase if letter not in "IO"]
    assert [letter.text for letter in letters] == alphabet[:spokes]
    assert len({(each.size, each.weight, each.color, distance(each)) for each in letters}) == 1
    assert not any(map(spoke_letters, upper))

    covered = max(map(radius_of, upper))
    words_begin = min(abs(corner) for word in words for corner in word.corners())
    for spoke, letter in enumerate(letters):
        assert spokes_turned(degrees_of(letter.middle / UP), spokes) == spoke
        assert spokes_turned(letter.degrees, spokes) == spoke, "a letter is askew"
        assert all(covered + 1 < abs(corner) < words_begin - 0.4 for corner in letter.corners())
        assert letter.size >= 3.5 and brightness(letter.color) < 0.35, "a letter is hard to read"
        assert all(letter.size > 1.5 * word.size and letter.color != word.color for word in words)


def check_arrow(disc, radii, spokes):
    """It's a solid, colored triangle that points outward, between the number and the cut of the
    outermost ring's first cell. Only the cuts decide that, so it can't hint at the answer."""
    [arrow] = arrows(disc)
    [[tip, right, left, end]] = arrow.lines
    assert end == tip and not is_black(arrow.fill) and brightness(arrow.fill) < 0.35

    cells = numbers_by_cell(disc, radii, spokes)
    outermost = max(ring for ring, _ in cells)
    number = cells[min(cell for cell in cells if cell[0] == outermost)]
    outward = number.middle / abs(number.middle)
    tip, right, left = tip / outward, right / outward, left / outward
    assert abs(tip.imag) < 0.01 and abs(right - left.conjugate()) < 0.01, "the arrow is askew"
    assert tip.real - left.real > 1.8 and abs(right - left) > 2.5, "the arrow is hard to see"
    assert left.real > abs(number.middle) + 0.36 * number.size + 0.4, "it touches the number"
    assert tip.real < radius_of(disc) - 0.65, "the scissors would take the arrow's tip"
    sides = [corner * outward for corner in (left - 1j, right + 1j)]
    assert not any(is_uncovered([side], disc, 0, spokes) for side in sides), "it's near a cut"


def check_gives_nothing_away(sheets, printed):
    """The words are checked in full elsewhere, so this leaves nowhere to mark a decoy or a turn."""
    assert all(sheet.marks == sheet.all(Label) for sheet in sheets), "a sheet has a stray mark"
    labels = [label for disc in printed for label in number_labels(disc)]
    assert len({(each.size, each.weight, each.color, each.font) for each in labels}) == 1
    assert all(label.text == str(int(label.text)) for label in labels)


def in_sight(discs, setting, spokes):
    """Returns the disc and the cell that are seen at each ring and spoke of the table."""
    places = {}
    for index, (disc, steps) in enumerate(zip(discs, setting)):
        for ring, spoke in disc:
            places[ring, (spoke + steps) % spokes] = index, (ring, spoke)
    return places


def totals(discs, setting, spokes):
    sums = [0] * spokes
    for (_, spoke), (index, cell) in in_sight(discs, setting, spokes).items():
        sums[spoke] += discs[index][cell]
    return set(sums)


def check_solved_toy(stack, sums, recipe):
    """The discs share a pin and a scale, and the target stands beyond the end of each spoke."""
    middle, scale = stack[0].frame.origin, abs(stack[0].frame.factor)
    for disc in stack:
        assert disc.frame.origin == middle and abs(abs(disc.frame.factor) - scale) < 1e-6

    assert [label.text for label in sums] == [f"= {recipe.target}"] * recipe.spokes
    for spoke, label in enumerate(sums):
        assert spokes_turned(degrees_of((label.middle - middle) / UP), recipe.spokes) == spoke
        assert abs(label.middle - middle) > radius_on_page(stack[0]) + label.size / 2


def check_fading(row, seen, radii, spokes):
    for index, disc in enumerate(row):
        for cell, label in numbers_by_cell(disc, radii, spokes).items():
            look = label.weight, is_black(label.color)
            expected = ("bold", True) if (index, cell) in seen else ("normal", False)
            assert look == expected, "the wrong numbers are faded"


def caption_of(page, number):
    """Returns the lines that are under a disc's name on the answer sheet."""
    [name] = [label for label in page.all(Label) if label.text == f"Disc {number}"]
    column = [each for each in page.all(Label) if abs(each.middle.real - name.middle.real) < 0.01]
    return read_down([each for each in column if 0 < each.middle.imag - name.middle.imag < 10])


def check_answer_sheet(page, printed, discs, solution, radii, recipe):
    """It has the whole toy, and then each disc by itself over a caption."""
    spokes = recipe.spokes
    assert [cut_out(disc, printed[0], radii, spokes) for disc in page.discs] == discs * 2
    for disc, original in zip(page.discs, printed * 2):
        assert cut_lines(disc) == cut_lines(original)
        assert hub_labels(disc) + rim_labels(disc) == hub_labels(original) + rim_labels(original)
        assert spoke_letters(disc) == spoke_letters(original) and arrows(disc) == arrows(original)
    assert turns_of(page.discs, spokes) == solution * 2

    stack, row = page.discs[: recipe.discs], page.discs[recipe.discs :]
    sums = [label for label in page.all(Label) if label.text.startswith("=")]
    words = [label for label in page.all(Label) if label not in sums]
    check_solved_toy(stack, sums, recipe)
    check_fading(row, set(in_sight(discs, solution, spokes).values()), radii, spokes)

    # A caption may be wider than its disc, but stays out of the quarter inch that printers miss.
    check_layout(page, stack[:1] + row, words, gap=2, words_margin=6.35)

    # Following the directions shows whether the colors and the letters are the right ones.
    colors, letters = zip(*(caption_of(page, index + 1) for index in range(1, recipe.discs)))
    names = [f"Disc {index + 1}" for index in range(recipe.discs)]
    assert read_down(words) == [
        f"The answer to puzzle {recipe.seed}",
        "Set the discs in order from disc 2 upward. "
        "Hold the lower ones still, and point each arrow to its letter.",
        "Turn higher discs aside if they cover an arrow. "
        "The faint numbers on the small discs are the decoys.",
        *names,
        "held still",
        *colors,
        *letters,
        f"Made with {recipe.options()}",
    ], "the answer sheet has the wrong words"
    assert caption_of(page, 1) == ["held still"]
    for disc, name in zip(row, names):
        below = [label for label in words if abs(label.middle.real - disc.frame.origin.real) < 1]
        assert [name] == [label.text for label in below if label.text in names]


def follow_directions(captions, printed, start, spokes):
    """Does what the stall would with a toy that comes back pinned, in the setting `start`. It goes
    only by marks that can be brought into sight, and returns the setting that it ends with."""
    setting, spoke = list(start), picture.turn(360 / spokes)
    for number, caption in zip(range(2, len(printed) + 1), captions, strict=True):
        told = re.fullmatch(r"(\w+) arrow to (\w)", caption)
        assert told, f"'{caption}' names nothing that can be seen with the pin in"

        # The disc's number is on its hub, so it has to be found by its color.
        colors = [picture.color_name(disc.marks[0].fill) for disc in printed]
        [index] = [index for index, color in enumerate(colors) if color == told[1]]
        assert index == number - 1, "setting this disc would disturb one that's already set"

        [letter] = [label for label in spoke_letters(printed[0]) if label.text == told[2]]
        for upper, steps in zip(printed[1:], setting[1:]):
            box = [corner * spoke ** setting[0] for corner in letter.corners()]
            assert is_uncovered(box, upper, steps, spokes), "a letter is covered"

        [arrow] = arrows(printed[index])
        [corners] = arrow.lines
        toward = letter.middle * spoke ** setting[0] / max(corners, key=abs)
        setting[index] = spokes_turned(degrees_of(toward), spokes)

        placed = [corner * spoke ** setting[index] for corner in corners]
        for above in range(index + 1, len(printed)):
            aside = (n for n in range(spokes) if is_uncovered(placed, printed[above], n, spokes))
            setting[above] = next(aside, None)
            assert setting[above] is not None, "no turn of a higher disc uncovers the arrow"
    return setting


def check_sheets(sheets, name, recipe):
    """Checks all that a visitor is given. Returns the discs as they're printed, the numbers on each
    once it's cut out, and the rings' radii."""
    spokes = recipe.spokes
    for number, sheet in enumerate(sheets, 1):
        check_layout(sheet, sheet.discs, sheet.all(Label), gap=3.9, words_margin=9.9)
        check_directions(sheet, f"{name}: sheet {number} of {len(sheets)}", recipe)
    printed = [disc for sheet in sheets for disc in sheet.discs]
    assert all(disc.frame.factor == 1 for disc in printed), "a disc isn't upright at full size"

    base = printed[0]
    radii = sorted({distance(label) for label in number_labels(base)})
    discs = [cut_out(disc, base, radii, spokes) for disc in printed]
    assert (len(discs), len(discs[0])) == (recipe.discs, recipe.rings * spokes)
    assert all(recipe.low <= number <= recipe.high for disc in discs for number in disc.values())

    hub_radius = radii[0] - (radii[1] - radii[0]) / 2
    for number, disc in enumerate(printed, 1):
        check_hub(disc, number, recipe, hub_radius)
    check_rim(base, printed[1:], recipe)
    check_letters(base, printed[1:], spokes)
    assert not arrows(base)
    for disc in printed[1:]:
        check_arrow(disc, radii, spokes)
    check_gives_nothing_away(sheets, printed)
    for disc in printed:
        assert all(is_black(each.color) or each in spoke_letters(disc) for each in disc.all(Label))
    assert recipe.has_windows or all(len(cut_lines(disc)) == 1 for disc in printed)
    return printed, discs, radii


def check_hint(printed, solved, spokes):
    """Follows the rim's words on a pinned toy. They have to pick out a disc even in gray, call
    nothing by a color that it hasn't, and give the letter that its arrow has when it's solved."""
    hint = read_rim(printed[0])[1].lower()
    place = re.search(r"(\d)(?:st|nd|rd|th) lowest", hint)
    assert place, f"'{hint}' names no disc on a toy that's printed in gray"
    index = int(place[1]) - 1
    [arrow] = arrows(printed[index])

    fills = {"disc": printed[index].marks[0].fill, "arrow": arrow.fill}
    for color, thing in re.findall(rf"\b({'|'.join(picture.HUE_ENDS)}) (\w+)", hint):
        assert picture.color_name(fills[thing]) == color, f"that {thing} isn't {color}"

    as_printed = spokes_turned(degrees_of(max(arrow.lines[0], key=abs) / UP), spokes)
    letter = spoke_letters(printed[0])[(as_printed + solved[index] - solved[0]) % spokes]
    assert hint.endswith(f"arrow to {letter.text.lower()}"), "the hint isn't true"


def check_captions_solve(captions, printed, discs, recipe):
    start = random.Random(recipe.options()).choices(range(recipe.spokes), k=recipe.discs)
    reached = follow_directions(captions, printed, start, recipe.spokes)
    assert totals(discs, reached, recipe.spokes) == {recipe.target}, "the directions don't solve it"
    if recipe.has_hint:
        check_hint(printed, reached, recipe.spokes)


def check(recipe, tries_every_setting=True):
    run("toy", recipe.options())
    count, spokes, target = recipe.discs, recipe.spokes, recipe.target

    sheets = [picture.read(name) for name in sorted(glob.glob("toy/discs-*.svg"))]
    printed, discs, radii = check_sheets(sheets, "Turn the Number Rings", recipe)

    answer = picture.read("toy/answer.svg")
    solution = turns_of(answer.discs[:count], spokes)
    assert totals(discs, solution, spokes) == {target}, "the answer doesn't work"
    assert solution[0] == 0 and all(solution[1:]), "a disc is solved as printed"
    check_answer_sheet(answer, printed, discs, solution, radii, recipe)

    captions = [" ".join(caption_of(answer, number)) for number in range(2, count + 1)]
    check_captions_solve(captions, printed, discs, recipe)

    if tries_every_setting:
        settings = itertools.product([0], *[range(spokes)] * (count - 1))
        assert [each for each in settings if totals(discs, each, spokes) == {target}] == [solution]


if __name__ == "__main__":
    for seed in range(5):
        check(Recipe(seed=seed, target=20))
        check(Recipe(seed=seed, discs=2, rings=2, spokes=4, high=3, target=4))
        check(Recipe(seed=seed, discs=3, rings=3, spokes=7, target=12, has_windows=False))
        check(Recipe(seed=seed, discs=3, rings=6, spokes=24, low=0, high=99, target=400))
        check(Recipe(seed=seed, discs=6, rings=5, spokes=5, high=20, target=42))

        # Most designs for this have several answers.
        check(Recipe(seed=seed, rings=3, spokes=6, low=0, high=1, target=1))

    # Upside down, these targets would read as 6 and 66.
    check(Recipe(seed=1, rings=3, high=5, target=9))
    check(Recipe(seed=1, discs=3, rings=2, spokes=5, low=0, high=99, target=99))

    # The shortest rim with the longest rule.
    short_rim = Recipe(seed=3, discs=6, rings=2, spokes=4, low=0, high=99, target=100)
    check(replace(short_rim, has_hint=True))
    for seed in range(3):
        check(replace(short_rim, seed=seed, discs=3, has_windows=False, has_hint=True))
        check(Recipe(seed=seed, target=20, has_hint=True))

    # The most letters on a short rim, and then the longest rim.
    crowded = Recipe(seed=14, rings=2, spokes=24, high=20, target=21)
    check(replace(crowded, has_hint=True), tries_every_setting=False)
    largest = Recipe(seed=LAST_SEED, discs=6, rings=6, spokes=24, low=10, high=99, target=360)
    check(replace(largest, has_windows=False, has_hint=True), tries_every_setting=False)

    # Sizes change the layout, so try each count of discs with each of rings, and each of spokes.
    # Only the program itself is fast enough to try every setting of the larger ones.
    sizes = zip(itertools.product(range(2, 7), repeat=2), itertools.cycle(range(4, 25)))
    for (discs, rings), spokes in [*sizes, ((6, 6), 24)]:
        size = {"discs": discs, "rings": rings, "spokes": spokes, "has_windows": spokes % 3 != 1}
        recipe = Recipe(seed=LAST_SEED, **size, low=0, high=99, target=60 * rings)
        check(recipe, tries_every_setting=spokes ** (discs - 1) < 5000)
