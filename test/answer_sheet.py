"""Checks that the answer sheet shows the visitor's toy, solved."""
from page_layout import check_layout, read_down
from paper_disc import (
    arrows, cut_lines, cut_out, hub_labels, numbers_by_cell, radius_on_page, rim_labels,
    spoke_letters, spokes_turned, turns_of,
)
from picture import UP, Label, degrees_of, is_black
from pinned_toy import in_sight


def check_solved_toy(stack, sums, recipe):
    """The discs share a pin and a scale, and the target stands beyond the end of each spoke."""
    middle, scale = stack[0].frame.origin, abs(stack[0].frame.factor)
    for disc in stack:
        assert disc.frame.origin == middle and abs(abs(disc.frame.factor) - scale) < 1e-6

    assert [label.text for label in sums] == [f"= {recipe.target}"] * recipe.spokes
    for spoke, label in enumerate(sums):
        assert spokes_turned(degrees_of((label.middle - middle) / UP), recipe.spokes) == spoke
        assert abs(label.middle - middle) > radius_on_page(stack[0]) + label.size / 2


def check_fading(row, seen, radii, spokes):
    for index, disc in enumerate(row):
        for cell, label in numbers_by_cell(disc, radii, spokes).items():
            look = label.weight, is_black(label.color)
            expected = ("bold", True) if (index, cell) in seen else ("normal", False)
            assert look == expected, "the wrong numbers are faded"


def caption_of(page, number):
    """Returns the lines that are under a disc's name on the answer sheet."""
    [name] = [label for label in page.all(Label) if label.text == f"Disc {number}"]
    column = [each for each in page.all(Label) if abs(each.middle.real - name.middle.real) < 0.01]
    return read_down([each for each in column if 0 < each.middle.imag - name.middle.imag < 10])


def check_answer_sheet(page, printed, discs, solution, radii, recipe):
    """It has the whole toy, and then each disc by itself over a caption."""
    spokes = recipe.spokes
    assert [cut_out(disc, printed[0], radii, spokes) for disc in page.discs] == discs * 2
    for disc, original in zip(page.discs, printed * 2):
        assert cut_lines(disc) == cut_lines(original)
        assert hub_labels(disc) + rim_labels(disc) == hub_labels(original) + rim_labels(original)
        assert spoke_letters(disc) == spoke_letters(original) and arrows(disc) == arrows(original)
    assert turns_of(page.discs, spokes) == solution * 2

    stack, row = page.discs[: recipe.discs], page.discs[recipe.discs :]
    sums = [label for label in page.all(Label) if label.text.startswith("=")]
    words = [label for label in page.all(Label) if label not in sums]
    check_solved_toy(stack, sums, recipe)
    check_fading(row, set(in_sight(discs, solution, spokes).values()), radii, spokes)

    # A caption may be wider than its disc, but stays out of the quarter inch that printers miss.
    check_layout(page, stack[:1] + row, words, gap=2, words_margin=6.35)

    # Following the directions shows whether the colors and the letters are the right ones.
    colors, letters = zip(*(caption_of(page, index + 1) for index in range(1, recipe.discs)))
    names = [f"Disc {index + 1}" for index in range(recipe.discs)]
    assert read_down(words) == [
        f"The answer to puzzle {recipe.seed}",
        "Set the discs in order from disc 2 upward. "
        "Hold the lower ones still, and point each arrow to its letter.",
        "Turn higher discs aside if they cover an arrow. "
        "The faint numbers on the small discs are the decoys.",
        *names,
        "held still",
        *colors,
        *letters,
        f"Made with {recipe.options()}",
    ], "the answer sheet has the wrong words"
    assert caption_of(page, 1) == ["held still"]
    for disc, name in zip(row, names):
        below = [label for label in words if abs(label.middle.real - disc.frame.origin.real) < 1]
        assert [name] == [label.text for label in below if label.text in names]
