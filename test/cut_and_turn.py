#!/usr/bin/env python3
"""Does what a visitor would, knowing only the saved pictures: cuts along the black lines, stacks
the discs and tries every setting. Then compares the one that works with the answer sheet."""
import glob
import itertools
import math
import os
import re
import subprocess
import xml.etree.ElementTree as ElementTree

SVG = "{http://www.w3.org/2000/svg}"


def numbers_in(text):
    return [float(word) for word in re.findall(r"-?[\d.]+", text)]


def with_class(element, name):
    return [each for each in element.iter() if each.get("class") == name]


def loops_of(path):
    """Returns the path's closed loops as polygons. Every arc has to be centered on the pin."""
    loops = []
    for command, rest in re.findall(r"([MLAZ])([^MLAZ]*)", path):
        values = numbers_in(rest)
        if command == "M":
            loops.append([])
        if command == "A":
            radius, _, _, _, is_clockwise, x, y = values
            last_x, last_y = loops[-1][-1]
            assert abs(math.hypot(x, y) - radius) < 0.02
            assert abs(math.hypot(last_x, last_y) - radius) < 0.02
            start = math.atan2(last_y, last_x)
            sweep = (math.atan2(y, x) - start) % math.tau - (0 if is_clockwise else math.tau)
            assert abs(sweep) <= math.pi + 0.001
            for part in range(1, 16):
                angle = start + sweep * part / 16
                loops[-1].append((radius * math.cos(angle), radius * math.sin(angle)))
        if command != "Z":
            loops[-1].append(tuple(values[-2:]))
    return loops


def encloses(loop, point):
    x, y = point
    edges = zip(loop, loop[1:] + loop[:1])
    return sum(
        (ay > y) != (by > y) and x < ax + (y - ay) * (bx - ax) / (by - ay)
        for (ax, ay), (bx, by) in edges
    ) % 2 == 1


def cut_out(disc, radii, spokes):
    """Returns the numbers on the piece that holds the pin, by ring and spoke."""
    loops = loops_of(with_class(disc, "cut")[0].get("d"))
    corners = [corner for loop in loops for corner in loop[1:]]
    assert len(corners) == len(set(corners)), "two cuts meet"
    [edge] = [loop for loop in loops if encloses(loop, (0, 0))]
    windows = [loop for loop in loops if loop is not edge]

    printed = {}
    for group in with_class(disc, "numbers")[0]:
        text = group.find(SVG + "text")
        ring = radii.index(text.get("y"))
        printed[ring, spokes_turned(group, spokes)] = int(text.text)

    for (ring, y), spoke in itertools.product(enumerate(radii), range(spokes)):
        angle = math.tau * spoke / spokes
        point = (-float(y) * math.sin(angle), float(y) * math.cos(angle))
        is_paper = encloses(edge, point) and not any(encloses(each, point) for each in windows)
        assert is_paper == ((ring, spoke) in printed), "a number fell off, or a cell is blank"
    return printed


def spokes_turned(group, spokes):
    turn = numbers_in(group.get("transform"))[0] * spokes / 360
    assert abs(turn - round(turn)) < 0.01
    return round(turn)


def totals(discs, setting, spokes):
    in_sight = {}
    for disc, turn in zip(discs, setting):
        for (ring, spoke), number in disc.items():
            in_sight[ring, (spoke + turn) % spokes] = number
    return {sum(n for (_, at), n in in_sight.items() if at == spoke) for spoke in range(spokes)}


def check(seed, count, rings, spokes, low, high, target, *flags):
    options = dict(
        seed=seed, discs=count, rings=rings, spokes=spokes, low=low, high=high, target=target
    )
    command = [f"--{name}={value}" for name, value in options.items()] + list(flags)
    print(*command, flush=True)
    subprocess.run([os.environ["PROGRAM"], "toy", *command], check=True)

    sheets = [ElementTree.parse(name) for name in sorted(glob.glob("toy/discs-*.svg"))]
    pictures = [disc for sheet in sheets for disc in with_class(sheet, "disc")]
    base_texts = with_class(pictures[0], "numbers")[0].iter(SVG + "text")
    radii = sorted({text.get("y") for text in base_texts}, key=float, reverse=True)
    discs = [cut_out(picture, radii, spokes) for picture in pictures]
    assert (len(discs), len(discs[0])) == (count, rings * spokes)
    assert all(low <= number <= high for disc in discs for number in disc.values())

    settings = itertools.product([0], *[range(spokes)] * (count - 1))
    [solution] = [each for each in settings if totals(discs, each, spokes) == {target}]
    assert any(solution), "it's solved as printed"

    # The answer sheet has the whole toy, and then each disc by itself.
    answer = ElementTree.parse("toy/answer.svg")
    turned = [
        group for group in answer.iter(SVG + "g") if len(group) and group[0].get("class") == "disc"
    ]
    assert [cut_out(group[0], radii, spokes) for group in turned] == discs * 2
    assert tuple(spokes_turned(group, spokes) for group in turned) == solution * 2


for seed in range(5):
    check(seed, 4, 4, 12, 1, 9, 20)
    check(seed, 2, 2, 4, 1, 3, 4)
    check(seed, 3, 3, 7, 1, 9, 12, "--no-windows")
    check(seed, 4, 3, 6, 0, 1, 1)  # Most designs for this have several answers.
    check(seed, 3, 6, 24, 0, 99, 400)
    check(seed, 6, 5, 5, 1, 20, 42)
