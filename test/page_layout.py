"""Reads the words on a page, and checks where they and its discs lie."""
import itertools

from paper_disc import radius_on_page
from picture import Dashes, Label


def read_down(labels):
    assert all(label.degrees == 0 for label in labels), "the words aren't upright"
    return [label.text for label in sorted(labels, key=lambda label: label.middle.imag)]


def is_inside_margin(point, margin):
    return margin <= point.real <= 210 - margin and margin <= point.imag <= 279 - margin


def check_layout(page, discs, words, gap, words_margin):
    """Nothing is lost in a printer's margins, and each disc is clear of words and other discs.
    Whatever isn't on a disc is upright, since only the discs get turned to be read."""
    assert all(label.degrees == 0 for label in page.all(Label)), "words on the page aren't upright"
    assert not any(each.all(Dashes) for each in [page, *page.discs]), "a line is dashed"

    circles = [(disc.frame.origin, radius_on_page(disc)) for disc in discs]
    assert circles, "a sheet is empty"
    for (a, a_radius), (b, b_radius) in itertools.combinations(circles, 2):
        assert abs(a - b) >= a_radius + b_radius + gap, "two discs are too close"

    ends = [middle + radius * 1j**side for middle, radius in circles for side in range(4)]
    assert all(is_inside_margin(end, 9.9) for end in ends), "a disc is in the margin"
    corners = [corner for label in page.all(Label) for corner in label.corners()]
    assert all(is_inside_margin(each, words_margin) for each in corners), "words are in the margin"

    for corner, (middle, radius) in itertools.product(corners, circles):
        assert abs(corner - middle) > radius, "words touch a disc"

    for label, (middle, radius) in itertools.product(words, circles):
        assert abs(label.middle.imag - middle.imag) > radius + label.size / 2, "words cross a disc"
