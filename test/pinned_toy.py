"""Stacks the discs that were cut out, and turns them as the stall's directions or a hint say."""
import random
import re

import picture
from paper_disc import arrows, is_uncovered, read_rim, spoke_letters, spokes_turned
from picture import UP, degrees_of


def in_sight(discs, setting, spokes):
    """Returns the disc and the cell that are seen at each ring and spoke of the table."""
    places = {}
    for index, (disc, steps) in enumerate(zip(discs, setting)):
        for ring, spoke in disc:
            places[ring, (spoke + steps) % spokes] = index, (ring, spoke)
    return places


def totals(discs, setting, spokes):
    sums = [0] * spokes
    for (_, spoke), (index, cell) in in_sight(discs, setting, spokes).items():
        sums[spoke] += discs[index][cell]
    return set(sums)


def follow_directions(captions, printed, start, spokes):
    """Does what the stall would with a toy that comes back pinned, in the setting `start`. It goes
    only by marks that can be brought into sight, and returns the setting that it ends with."""
    setting, spoke = list(start), picture.turn(360 / spokes)
    for number, caption in zip(range(2, len(printed) + 1), captions, strict=True):
        told = re.fullmatch(r"(\w+) arrow to (\w)", caption)
        assert told, f"'{caption}' names nothing that can be seen with the pin in"

        # The disc's number is on its hub, so it has to be found by its color.
        colors = [picture.color_name(disc.marks[0].fill) for disc in printed]
        [index] = [index for index, color in enumerate(colors) if color == told[1]]
        assert index == number - 1, "setting this disc would disturb one that's already set"

        [letter] = [label for label in spoke_letters(printed[0]) if label.text == told[2]]
        for upper, steps in zip(printed[1:], setting[1:]):
            box = [corner * spoke ** setting[0] for corner in letter.corners()]
            assert is_uncovered(box, upper, steps, spokes), "a letter is covered"

        [arrow] = arrows(printed[index])
        [corners] = arrow.lines
        toward = letter.middle * spoke ** setting[0] / max(corners, key=abs)
        setting[index] = spokes_turned(degrees_of(toward), spokes)

        placed = [corner * spoke ** setting[index] for corner in corners]
        for above in range(index + 1, len(printed)):
            aside = (n for n in range(spokes) if is_uncovered(placed, printed[above], n, spokes))
            setting[above] = next(aside, None)
            assert setting[above] is not None, "no turn of a higher disc uncovers the arrow"
    return setting


def check_hint(printed, solved, spokes):
    """Follows the rim's words on a pinned toy. They have to pick out a disc even in gray, call
    nothing by a color that it hasn't, and give the letter that its arrow has when it's solved."""
    hint = read_rim(printed[0])[1].lower()
    place = re.search(r"(\d)(?:st|nd|rd|th) lowest", hint)
    assert place, f"'{hint}' names no disc on a toy that's printed in gray"
    index = int(place[1]) - 1
    [arrow] = arrows(printed[index])

    fills = {"disc": printed[index].marks[0].fill, "arrow": arrow.fill}
    for color, thing in re.findall(rf"\b({'|'.join(picture.HUE_ENDS)}) (\w+)", hint):
        assert picture.color_name(fills[thing]) == color, f"that {thing} isn't {color}"

    as_printed = spokes_turned(degrees_of(max(arrow.lines[0], key=abs) / UP), spokes)
    letter = spoke_letters(printed[0])[(as_printed + solved[index] - solved[0]) % spokes]
    assert hint.endswith(f"arrow to {letter.text.lower()}"), "the hint isn't true"


def check_captions_solve(captions, printed, discs, recipe):
    start = random.Random(recipe.options()).choices(range(recipe.spokes), k=recipe.discs)
    reached = follow_directions(captions, printed, start, recipe.spokes)
    assert totals(discs, reached, recipe.spokes) == {recipe.target}, "the directions don't solve it"
    if recipe.has_hint:
        check_hint(printed, reached, recipe.spokes)
