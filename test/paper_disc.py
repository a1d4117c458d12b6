"""Reads one printed disc: its labels, its cuts, and the numbers that are left once it's cut out."""
import picture
from picture import UP, Circle, Label, Path, brightness, degrees_of, is_black, winding


def spokes_turned(degrees, spokes):
    steps = degrees * spokes / 360
    assert abs(steps - round(steps)) < 0.01, "it lies between two spokes"
    return round(steps) % spokes


def turns_of(discs, spokes):
    return tuple(spokes_turned(degrees_of(disc.frame.factor), spokes) for disc in discs)


def distance(label):
    return round(abs(label.middle), 1)


def rim_labels(disc):
    return [label for label in disc.all(Label) if label.font == "monospace"]


def number_labels(disc):
    return [each for each in disc.all(Label) if each.font != "monospace" and each.text.isdigit()]


def spoke_letters(disc):
    return [each for each in disc.all(Label) if each.font != "monospace" and each.text.isupper()]


def arrows(disc):
    """Apart from the disc's own color, these are the only shapes that have no outline."""
    return [path for path in disc.all(Path)[1:] if path.stroke is None]


def hub_labels(disc):
    others = rim_labels(disc) + spoke_letters(disc) + number_labels(disc)
    return [label for label in disc.all(Label) if label not in others]


def read_rim(base):
    """Returns the phrases that can be read clockwise around the base."""
    letters = rim_labels(base)
    letters.sort(key=lambda letter: (degrees_of(letter.middle / UP) + 90) % 360)
    words = letters[0].text
    for before, letter in zip(letters, letters[1:]):
        gap = abs(letter.middle - before.middle) / letter.size
        assert gap > 0.6, "the rim's letters collide"
        words += ("\n" if gap > 5 else " " if gap > 1 else "") + letter.text
    return words.split("\n")


def numbers_by_cell(disc, radii, spokes):
    cells = {}
    for label in number_labels(disc):
        cell = radii.index(distance(label)), spokes_turned(degrees_of(label.middle / UP), spokes)
        assert cell not in cells, "a cell has two numbers"
        assert spokes_turned(label.degrees, spokes) == cell[1], "a number is askew"
        cells[cell] = label
    return cells


def cut_lines(disc):
    [cut] = [path for path in disc.all(Path) if is_black(path.stroke) and path.fill == "none"]
    return cut.lines


def radius_of(disc):
    return max(abs(point) for loop in cut_lines(disc) for point in loop)


def radius_on_page(disc):
    return radius_of(disc) * abs(disc.frame.factor)


def is_uncovered(points, disc, steps, spokes):
    """Whether these points of the table are clear of a disc that's turned this far."""
    back = picture.turn(-360 * steps / spokes)
    return not any(sum(winding(loop, point * back) for loop in cut_lines(disc)) for point in points)


def check_turns_true(disc):
    """The hole is at the origin, and each cut goes either around it or straight toward it."""
    [hole] = disc.all(Circle)
    assert abs(hole.middle) < 0.01, "the hole is off center"
    assert is_black(hole.stroke) and 1 <= hole.radius <= 2, "the hole doesn't suit a split pin"
    for loop in cut_lines(disc):
        assert loop[0] == loop[-1], "a cut isn't closed"
        for a, b in zip(loop, loop[1:]):
            assert abs(abs(a) - abs(b)) < 0.02 or abs(degrees_of(b / a)) < 0.1, "a cut is crooked"


def reads_as_another(digits):
    """Upside down, a 1 is given away by its flag, and no number begins with 0."""
    flipped = digits[::-1].translate(str.maketrans("69", "96"))
    return set(digits) <= set("689") and flipped != digits


def check_ink(disc):
    """A disc has its pale color, white borders and cut line, and over them only its words, its
    hole, its arrow and a line under each number or letter that needs one."""
    color, borders, cut, *rest = disc.marks
    assert color.lines == cut.lines == cut_lines(disc) and color.stroke is None
    assert 0.7 < brightness(color.fill) < 0.95, "the paper can't be told from a window"
    assert (borders.fill, borders.stroke) == ("none", "#fff")

    underlines = [mark for mark in rest if isinstance(mark, Path) and mark not in arrows(disc)]
    ambiguous = [label for label in number_labels(disc) if reads_as_another(label.text)]
    ambiguous += [label for label in spoke_letters(disc) if label.text in "MWNZ"]
    assert len(underlines) == len(ambiguous), "an underline is missing, or there's a stray mark"
    for underline, label in zip(underlines, ambiguous):
        [[left, right]] = underline.lines
        below = ((left + right) / 2 - label.middle) / picture.turn(label.degrees) / label.size
        assert abs(below - 0.5j) < 0.1 and underline.stroke == label.color


def cut_out(disc, base, radii, spokes):
    """Returns the numbers on the piece that holds the pin, by ring and spoke."""
    check_turns_true(disc)
    check_ink(disc)
    loops = cut_lines(disc)
    corners = [corner for loop in loops for corner in loop[1:]]
    assert len(corners) == len(set(corners)), "two cuts meet"
    [edge] = [loop for loop in loops if winding(loop, 0j)]
    windows = [loop for loop in loops if loop is not edge]

    # Any number on a disc below, even one of two digits, is either all in sight or all hidden.
    printed = numbers_by_cell(disc, radii, spokes)
    for cell, below in numbers_by_cell(base, radii, spokes).items():
        for point in [below.middle] + below.corners(length=2):
            is_paper = winding(edge, point) != 0 and not any(winding(w, point) for w in windows)
            assert is_paper == (cell in printed), "a number is cut, or a cell is blank"
        is_colored = sum(winding(loop, below.middle) for loop in loops) != 0
        assert is_colored == (cell in printed), "a window is colored in"
    return {cell: int(label.text) for cell, label in printed.items()}
