"""Turns an SVG into the marks that it leaves on paper. A point is a complex number, x + y * 1j."""
import functools
import re
import xml.etree.ElementTree as xml
from collections import namedtuple
from statistics import median

import lettering
import polygons

# Any other attribute, such as opacity, might hide a mark without this reader noticing.
ATTRIBUTES = set(
    """class transform viewBox d x y width height rx cx cy r fill stroke stroke-width
    stroke-linecap stroke-linejoin stroke-dasharray paint-order
    font-family font-size font-weight text-anchor""".split()
)
ARGUMENT_COUNTS = {"M": 2, "L": 2, "H": 1, "V": 1, "Q": 4, "A": 7}

# A path that's one closed run of straight lines, such as an arrowhead or a burst. Only then do its
# `points` give its true shape, since a curve bulges out between them.
POLYGON_PATH = re.compile(r"M[-\d LlHhVv]+Z")


class Box(namedtuple("Box", "left right top bottom")):
    def meets(self, other):
        across = self.left < other.right and other.left < self.right
        return across and self.top < other.bottom and other.top < self.bottom

    def holds_box(self, other):
        across = self.left <= other.left and other.right <= self.right
        return across and self.top <= other.top and other.bottom <= self.bottom

    def distance_to(self, point):
        across, down = [self.left, self.right, point.real], [self.top, self.bottom, point.imag]
        return abs(point - complex(median(across), median(down)))

    def corners(self):
        left, right, top, bottom = self
        return [left + top * 1j, right + top * 1j, right + bottom * 1j, left + bottom * 1j]


class Mark:
    """A shape or a line of text. Its `look` is the same wherever it's put, and at any scale.

    `ink` is the box around its letters, or around the shape and its outline. `read_page` gives a
    line of text its `printed_size`, in points.
    """

    def __init__(self, tag, element, style, points, scale):
        self.tag, self.style, self.points, self.scale = tag, style, points, scale
        self.words = element.text
        self.look = (tag, *element.attrib.items())
        across, down = [point.real for point in points], [point.imag for point in points]
        self.left, self.right = min(across), max(across)
        self.top, self.bottom = min(down), max(down)
        self.center = complex(self.left + self.right, self.top + self.bottom) / 2
        self.outline = scale * float(style.get("stroke-width", 1)) / 2 if "stroke" in style else 0
        left, right, up, down = (
            [scale * reach for reach in lettering.reach(self.words, style)]
            if tag == "text"
            else [self.outline] * 4
        )
        self.ink = Box(self.left - left, self.right + right, self.top - up, self.bottom + down)

    @property
    def radius(self):
        """A circle's radius, to the middle of its outline."""
        return self.right - self.center.real

    def is_polygon(self):
        return POLYGON_PATH.fullmatch(self.style.get("d", "")) is not None

    def touches(self, box):
        if not self.ink.meets(box):
            return False
        if self.tag == "text":
            return True
        if self.tag == "circle" or self.is_polygon():
            return self.covers_part_of(box.corners())
        # Any other shape may leave the corners of its own box empty.
        reach = max(abs(point - self.center) for point in self.points) + self.outline
        return box.distance_to(self.center) < reach

    def covers_part_of(self, corners):
        """This circle or polygon, or its outline, lies over some of another polygon."""
        if self.tag == "circle":
            return polygons.gap(corners, self.center) < self.radius + self.outline
        return any(
            polygons.gap(one, point) < self.outline
            for one, other in ((self.points, corners), (corners, self.points))
            for point in polygons.points_around(other)
        )

    def has_room_for(self, corners):
        """Another polygon is wholly inside this circle or polygon, and clear of its outline."""
        if self.tag == "circle":
            return all(abs(corner - self.center) < self.radius - self.outline for corner in corners)
        depths = [polygons.depth(self.points, point) for point in polygons.points_around(corners)]
        gaps = [polygons.gap(corners, point) for point in self.points]
        return min(depths + gaps) > self.outline

    def holds_point(self, point):
        """The point is inside the box around this mark, not counting its outline."""
        return self.left < point.real < self.right and self.top < point.imag < self.bottom


class Group:
    """The marks inside an element, in the order that they're painted."""

    def __init__(self, kind, marks, groups):
        self.kind, self.marks, self.groups = kind, marks, groups

    def find(self, *kinds):
        if self.kind in kinds:
            return [self]
        return [found for group in self.groups for found in group.find(*kinds)]

    @functools.cached_property
    def bounds(self):
        across = min(mark.left for mark in self.marks), max(mark.right for mark in self.marks)
        down = min(mark.top for mark in self.marks), max(mark.bottom for mark in self.marks)
        return Box(*across, *down)

    def distance_to(self, point):
        return self.bounds.distance_to(point)

    def overlaps(self, other):
        return self.bounds.meets(other.bounds)

    def tagged(self, tag):
        return [mark for mark in self.marks if mark.tag == tag]

    def text(self, words):
        found = [mark for mark in self.marks if mark.words == words]
        assert found, f"the page doesn't say: {words}"
        return found[0]


def floats(text):
    return [float(number) for number in re.findall(r"-?(?:\d+\.?\d*|\.\d+)", text)]


@functools.cache
def path_points(path):
    """Lists where each piece of a path ends."""
    points, pen, start = [], 0j, 0j
    for letter, arguments in re.findall(r"([A-Za-z])([^A-Za-z]*)", path):
        command, values = letter.upper(), floats(arguments)
        if command == "Z":
            pen = start
            continue
        count = ARGUMENT_COUNTS[command]
        for end in range(count, len(values) + 1, count):
            base = pen if letter.islower() else 0j
            if command == "H":
                pen = complex(base.real + values[end - 1], pen.imag)
            elif command == "V":
                pen = complex(pen.real, base.imag + values[end - 1])
            else:
                pen = base + complex(*values[end - 2 : end])
            if command == "M" and end == count:
                start = pen
            points.append(pen)
    return points


def own_points(tag, element):
    def point(x, y):
        return complex(float(element.get(x, 0)), float(element.get(y, 0)))

    if tag == "path":
        return path_points(element.get("d"))
    if tag == "rect":
        return [point("x", "y"), point("x", "y") + point("width", "height")]
    if tag == "circle":
        return [point("cx", "cy") - point("r", "r"), point("cx", "cy") + point("r", "r")]
    assert tag == "text", tag
    return [point("x", "y")]


def read_element(element, style, origin, across, down):
    """`across` and `down` are one unit of x and one of y, as they lie on the page."""
    assert element.attrib.keys() <= ATTRIBUTES, element.attrib
    for name, arguments in re.findall(r"(\w+)\((.*?)\)", element.get("transform", "")):
        values = floats(arguments)
        if name == "translate":
            origin += values[0] * across + values[1] * down
        elif name == "scale":
            across, down = across * values[0], down * values[-1]
        else:
            assert name == "rotate" and values in ([0], [90], [180], [270]), (name, values)
            for _ in range(int(values[0]) // 90):
                across, down = down, -across

    tag, style = element.tag.split("}")[1], style | element.attrib
    if tag in ("svg", "g"):
        groups = [read_element(child, style, origin, across, down) for child in element]
        marks = [mark for group in groups for mark in group.marks]
        return Group(element.get("class"), marks, groups)
    points = [origin + own.real * across + own.imag * down for own in own_points(tag, element)]
    return Group(None, [Mark(tag, element, style, points, abs(across))], [])


def lightness(mark):
    """Returns how light a mark's fill is on a photocopy, from 0 to 1."""
    digits = mark.style["fill"][1:]
    red, green, blue = bytes.fromhex(digits if len(digits) == 6 else "".join(2 * d for d in digits))
    return (0.3 * red + 0.59 * green + 0.11 * blue) / 255


def check_legible(text, marks):
    """Words lie wholly on one much lighter shape, with nothing else over them or between."""
    is_under = False
    for mark in reversed(marks):
        if mark is text:
            is_under = True
        elif mark.touches(text.ink):
            is_behind = is_under and mark.tag != "text" and mark.ink.holds_box(text.ink)
            assert is_behind, f"{text.words!r} runs into {mark.words or 'a ' + mark.tag}"
            if mark.style["fill"] != "none":
                assert lightness(mark) - lightness(text) > 0.5, f"{text.words!r} is too faint"
                return
    raise AssertionError(f"{text.words!r} is off the page")


def millimeters(root, side):
    return float(root.get(side).removesuffix("mm"))


def check_paper(root):
    """The page is as narrow as A4 and as short as US Letter, less a browser's 0.4-inch margins."""
    assert root.tag == "{http://www.w3.org/2000/svg}svg", "a browser won't draw this"
    for side, paper in ("width", 210), ("height", 279.4):
        length = millimeters(root, side)
        assert 0.85 * paper < length <= paper - 2 * 10.16, f"the {side} doesn't suit the paper"


def read_page(svg):
    root = xml.fromstring(svg)
    check_paper(root)
    page = read_element(root, {}, 0j, 1 + 0j, 1j)
    _, _, width, height = floats(root.get("viewBox"))
    for mark in page.marks:
        assert 0 <= mark.left <= mark.right <= width, "a mark is off the page"
        assert 0 <= mark.top <= mark.bottom <= height, "a mark is off the page"
    unit = min(millimeters(root, "width") / width, millimeters(root, "height") / height)
    for text in page.tagged("text"):
        check_legible(text, page.marks)
        text.printed_size = float(text.style["font-size"]) * text.scale * unit * 72 / 25.4
        assert text.printed_size >= 8, f"{text.words!r} is only {text.printed_size:.1f} points"
    return page
