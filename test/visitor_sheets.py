"""Checks the sheets that a visitor is given."""
import string

from page_layout import check_layout, read_down
from paper_disc import (
    arrows, cut_lines, cut_out, distance, hub_labels, is_uncovered, number_labels, numbers_by_cell,
    radius_of, read_rim, rim_labels, spoke_letters, spokes_turned,
)
from picture import UP, Label, brightness, degrees_of, is_black


def check_directions(sheet, title, recipe):
    windows = ", and cut out the white windows" if recipe.has_windows else ""
    assert read_down(sheet.all(Label)) == [
        title,
        f"Cut along the black lines{windows}. Pierce each center.",
        f"Stack the discs face up, from disc 1 at the bottom to disc {recipe.discs} on top, "
        "and join them with a split pin.",
        f"Turn them until the {recipe.rings} numbers along every spoke add up to {recipe.target}. "
        "There is just one way!",
        f"Made with {recipe.options()}",
    ]


def check_hub(disc, number, recipe, hub_radius):
    if number == recipe.discs:
        heading = ["Every spoke", f"makes {recipe.target}"]
    else:
        heading = ["This one goes", "at the bottom" if number == 1 else f"on disc {number - 1}"]

    labels = hub_labels(disc)
    name = [f"Disc {number} of {recipe.discs}", f"Puzzle {recipe.seed}"]
    assert read_down(labels) == heading + name, "a hub has the wrong words"
    assert all(abs(corner) < hub_radius for label in labels for corner in label.corners())


def check_rim(base, upper, recipe):
    """The rule and any hint are printed alike, outside the other discs and clear of the cut."""
    title, *hints, rule = read_rim(base)
    assert (title, rule) == ("TURN THE NUMBER RINGS", f"MAKE EVERY SPOKE ADD UP TO {recipe.target}")
    wording = "HINT: BLUE DISC (2ND LOWEST), ARROW TO "
    assert [hint[:-1] for hint in hints] == [wording] * recipe.has_hint, hints

    letters = rim_labels(base)
    assert len({(each.size, each.weight, each.color, distance(each)) for each in letters}) == 1
    covered, edge = max(map(radius_of, upper)), radius_of(base) - 0.65
    assert all(covered < abs(corner) < edge for letter in letters for corner in letter.corners())
    assert not any(map(rim_labels, upper))


def check_letters(base, upper, spokes):
    """Each spoke ends in its letter, which no disc covers and which stands out from the words."""
    letters, words = spoke_letters(base), rim_labels(base)
    alphabet = [letter for letter in string.ascii_uppercase if letter not in "IO"]
    assert [letter.text for letter in letters] == alphabet[:spokes]
    assert len({(each.size, each.weight, each.color, distance(each)) for each in letters}) == 1
    assert not any(map(spoke_letters, upper))

    covered = max(map(radius_of, upper))
    words_begin = min(abs(corner) for word in words for corner in word.corners())
    for spoke, letter in enumerate(letters):
        assert spokes_turned(degrees_of(letter.middle / UP), spokes) == spoke
        assert spokes_turned(letter.degrees, spokes) == spoke, "a letter is askew"
        assert all(covered + 1 < abs(corner) < words_begin - 0.4 for corner in letter.corners())
        assert letter.size >= 3.5 and brightness(letter.color) < 0.35, "a letter is hard to read"
        assert all(letter.size > 1.5 * word.size and letter.color != word.color for word in words)


def check_arrow(disc, radii, spokes):
    """It's a solid, colored triangle that points outward, between the number and the cut of the
    outermost ring's first cell. Only the cuts decide that, so it can't hint at the answer."""
    [arrow] = arrows(disc)
    [[tip, right, left, end]] = arrow.lines
    assert end == tip and not is_black(arrow.fill) and brightness(arrow.fill) < 0.35

    cells = numbers_by_cell(disc, radii, spokes)
    outermost = max(ring for ring, _ in cells)
    number = cells[min(cell for cell in cells if cell[0] == outermost)]
    outward = number.middle / abs(number.middle)
    tip, right, left = tip / outward, right / outward, left / outward
    assert abs(tip.imag) < 0.01 and abs(right - left.conjugate()) < 0.01, "the arrow is askew"
    assert tip.real - left.real > 1.8 and abs(right - left) > 2.5, "the arrow is hard to see"
    assert left.real > abs(number.middle) + 0.36 * number.size + 0.4, "it touches the number"
    assert tip.real < radius_of(disc) - 0.65, "the scissors would take the arrow's tip"
    sides = [corner * outward for corner in (left - 1j, right + 1j)]
    assert not any(is_uncovered([side], disc, 0, spokes) for side in sides), "it's near a cut"


def check_gives_nothing_away(sheets, printed):
    """The words are checked in full elsewhere, so this leaves nowhere to mark a decoy or a turn."""
    assert all(sheet.marks == sheet.all(Label) for sheet in sheets), "a sheet has a stray mark"
    labels = [label for disc in printed for label in number_labels(disc)]
    assert len({(each.size, each.weight, each.color, each.font) for each in labels}) == 1
    assert all(label.text == str(int(label.text)) for label in labels)


def check_sheets(sheets, name, recipe):
    """Checks all that a visitor is given. Returns the discs as they're printed, the numbers on each
    once it's cut out, and the rings' radii."""
    spokes = recipe.spokes
    for number, sheet in enumerate(sheets, 1):
        check_layout(sheet, sheet.discs, sheet.all(Label), gap=3.9, words_margin=9.9)
        check_directions(sheet, f"{name}: sheet {number} of {len(sheets)}", recipe)
    printed = [disc for sheet in sheets for disc in sheet.discs]
    assert all(disc.frame.factor == 1 for disc in printed), "a disc isn't upright at full size"

    base = printed[0]
    radii = sorted({distance(label) for label in number_labels(base)})
    discs = [cut_out(disc, base, radii, spokes) for disc in printed]
    assert (len(discs), len(discs[0])) == (recipe.discs, recipe.rings * spokes)
    assert all(recipe.low <= number <= recipe.high for disc in discs for number in disc.values())

    hub_radius = radii[0] - (radii[1] - radii[0]) / 2
    for number, disc in enumerate(printed, 1):
        check_hub(disc, number, recipe, hub_radius)
    check_rim(base, printed[1:], recipe)
    check_letters(base, printed[1:], spokes)
    assert not arrows(base)
    for disc in printed[1:]:
        check_arrow(disc, radii, spokes)
    check_gives_nothing_away(sheets, printed)
    for disc in printed:
        assert all(is_black(each.color) or each in spoke_letters(disc) for each in disc.all(Label))
    assert recipe.has_windows or all(len(cut_lines(disc)) == 1 for disc in printed)
    return printed, discs, radii
