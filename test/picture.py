"""Reads an SVG file as the marks that a printer would put on paper, in millimeters. It refuses any
element, attribute or command that it doesn't know, so that none can change a picture unnoticed."""
import colorsys
import math
import re
import xml.etree.ElementTree as ElementTree
from dataclasses import dataclass, field

SVG = "{http://www.w3.org/2000/svg}"
PAGE_STYLE = "@page { margin: 0 }"
ATTRIBUTES = {
    "svg": {"width", "height", "viewBox", "font-family", "text-anchor"},
    "title": set(),
    "style": set(),
    "rect": {"width", "height", "fill"},
    "g": {"class", "transform", "font-family"},
    "text": {"y", "font-size", "font-weight", "fill"},
    "path": {"class", "d", "fill", "stroke", "stroke-width", "stroke-linejoin", "stroke-dasharray"},
    "circle": {"class", "cx", "cy", "r", "fill", "stroke", "stroke-width"},
}

# A point is a complex number whose imaginary part goes down the page, so that multiplying by
# `turn(degrees)` turns it clockwise.
UP = -1j


def turn(degrees):
    return complex(math.cos(math.radians(degrees)), math.sin(math.radians(degrees)))


def degrees_of(factor):
    return math.degrees(math.atan2(factor.imag, factor.real))


@dataclass(frozen=True)
class Frame:
    """Where a group's origin lies, and how the group is turned and scaled."""
    origin: complex = 0
    factor: complex = 1

    def place(self, point):
        return self.origin + self.factor * point


@dataclass(frozen=True)
class Label:
    text: str
    middle: complex
    size: float
    degrees: float
    weight: str
    color: str
    font: str

    def corners(self, length=None):
        """Returns the box around the text, taking each letter to be as wide as a digit."""
        across, down = 0.278 * self.size * (length or len(self.text)), 0.36j * self.size
        corners = (across + down, across - down, -across - down, -across + down)
        return [self.middle + corner * turn(self.degrees) for corner in corners]


@dataclass(frozen=True)
class Path:
    lines: list  # Each is a list of points, and ends where it began if it's closed.
    fill: str
    stroke: str


@dataclass(frozen=True)
class Dashes:
    ends: list
    stroke: str


@dataclass(frozen=True)
class Circle:
    middle: complex
    radius: float
    stroke: str


@dataclass
class Drawing:
    """A page, or a disc on one. Its marks are in the order that they're painted."""
    frame: Frame
    marks: list = field(default_factory=list)
    discs: list = field(default_factory=list)

    def all(self, kind):
        return [mark for mark in self.marks if isinstance(mark, kind)]


def numbers_in(text):
    return [float(word) for word in text.replace(",", " ").split()]


def arc(start, end, radius, is_clockwise):
    """Returns points along the shorter arc, a few degrees apart."""
    half = (end - start) / 2
    assert abs(half) <= radius + 0.01
    depth = math.sqrt(max(0, radius**2 - abs(half) ** 2))
    direction = 1 if is_clockwise else -1
    center = start + half + direction * 1j * depth * half / abs(half)
    sweep = 2 * math.degrees(math.atan2(abs(half), depth))
    steps = math.ceil(sweep / 5)
    between = [turn(direction * sweep * step / steps) for step in range(1, steps)]
    return [center + (start - center) * factor for factor in between] + [end]


def lines_of(path):
    lines = []
    for command, rest in re.findall(r"([A-Za-z])([^A-Za-z]*)", path):
        match command, numbers_in(rest):
            case "M", [x, y]:
                lines.append([complex(x, y)])
            case "L", [x, y]:
                lines[-1].append(complex(x, y))
            case "h", [x]:
                lines[-1].append(lines[-1][-1] + x)
            case "A", [radius, same, 0, 0, is_clockwise, x, y] if same == radius:
                lines[-1] += arc(lines[-1][-1], complex(x, y), radius, is_clockwise)
            case "Z", []:
                assert lines[-1][-1] == lines[-1][0], "a loop stops short"
            case _:
                raise ValueError(f"unknown command {command}{rest}")
    return lines


def transformed(frame, transform):
    for name, rest in re.findall(r"(\w+)\(([^)]*)\)", transform):
        match name, numbers_in(rest):
            case "translate", [x, y]:
                frame = Frame(frame.place(complex(x, y)), frame.factor)
            case "scale", [scale]:
                frame = Frame(frame.origin, frame.factor * scale)
            case "rotate", [degrees]:
                frame = Frame(frame.origin, frame.factor * turn(degrees))
            case _:
                raise ValueError(f"unknown transform {name}({rest})")
    return frame


def tag_of(element):
    tag = element.tag.removeprefix(SVG)
    assert set(element.keys()) <= ATTRIBUTES[tag], f"unknown attribute in {element.attrib}"
    assert tag in ("svg", "g") or len(element) == 0
    return tag


def paint(element, frame, font, drawing):
    get = element.get
    match tag_of(element):
        case "g":
            frame = transformed(frame, get("transform", ""))
            if get("class") == "disc":
                drawing.discs.append(Drawing(frame))
                drawing, frame = drawing.discs[-1], Frame()
            for child in element:
                paint(child, frame, get("font-family", font), drawing)
        case "text":
            size = float(get("font-size"))
            middle = frame.place(1j * (float(get("y")) - 0.36 * size))
            pose = (middle, round(size * abs(frame.factor), 6), degrees_of(frame.factor))
            drawing.marks.append(Label(element.text, *pose, get("font-weight"), get("fill"), font))
        case "path" if get("stroke-dasharray"):
            [ends] = lines_of(get("d"))
            assert min(numbers_in(get("stroke-dasharray"))) >= 1, "the dashes can't be seen"
            assert float(get("stroke-width")) >= 0.1, "the dashes are too thin"
            drawing.marks.append(Dashes([frame.place(end) for end in ends], get("stroke")))
        case "path":
            lines = [[frame.place(point) for point in line] for line in lines_of(get("d"))]
            is_stroked = float(get("stroke-width", 1)) >= 0.1
            drawing.marks.append(Path(lines, get("fill"), get("stroke") if is_stroked else None))
        case "circle":
            middle = frame.place(complex(float(get("cx", 0)), float(get("cy", 0))))
            drawing.marks.append(Circle(middle, float(get("r")) * abs(frame.factor), get("stroke")))
        case tag:
            raise ValueError(f"{tag} is out of place")


def read(name):
    """Returns the page, which has to fit both A4 and Letter paper at one unit to a millimeter."""
    svg = ElementTree.parse(name).getroot()
    title, style, background, *rest = svg
    tags = [tag_of(each) for each in (svg, title, style, background)]
    assert tags == ["svg", "title", "style", "rect"] and style.text == PAGE_STYLE
    assert (svg.get("width"), svg.get("height")) == ("210mm", "279mm")
    assert (svg.get("viewBox"), svg.get("text-anchor")) == ("0 0 210 279", "middle")
    assert background.get("fill") == "#fff"

    page = Drawing(Frame())
    for element in rest:
        paint(element, Frame(), svg.get("font-family"), page)
    return page


def red_green_blue(color):
    assert re.fullmatch(r"#([0-9a-f]{3}){1,2}", color), f"{color} isn't a solid color"
    digits = color[1:] if len(color) == 7 else "".join(digit * 2 for digit in color[1:])
    return [byte / 255 for byte in bytes.fromhex(digits)]


def brightness(color):
    """Returns 0 for black and 1 for white."""
    return sum(red_green_blue(color)) / 3


HUE_ENDS = {"pink": 20, "orange": 40, "yellow": 70, "green": 170, "blue": 250, "purple": 310}


def color_name(color):
    """Returns what a person would call a pale color, going by its hue."""
    hue = 360 * colorsys.rgb_to_hsv(*red_green_blue(color))[0]
    return next((name for name, end in HUE_ENDS.items() if hue < end), "pink")


def is_black(color):
    return color is not None and brightness(color) < 0.2


def winding(loop, point):
    """Returns how many times a closed line goes clockwise around the point."""
    count, y = 0, point.imag
    for a, b in zip(loop, loop[1:]):
        if (a.imag > y) != (b.imag > y):
            if point.real < a.real + (y - a.imag) * (b.real - a.real) / (b.imag - a.imag):
                count += 1 if b.imag > a.imag else -1
    return count
