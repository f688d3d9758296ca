"""Reads a sheet's pictures as a child does, by what's drawn and where.

Classes only say which marks belong together. Squares and headings are complex numbers: the column,
plus the row times 1j.
"""
from collections import namedtuple
from math import floor, isclose

from drawing import Group

Yard = namedtuple("Yard", "ground dog heading kennel")
Arrow = namedtuple("Arrow", "leaves reaches is_dotted card_number crashes")
Track = namedtuple("Track", "arrows rings")


def direction(start, end):
    unit = (end - start) / abs(end - start)
    return complex(round(unit.real, 3), round(unit.imag, 3))


def arrowheads(marks):
    """Lists the tip of each triangle, and the way that it points."""
    return [
        (tip, direction((one + other) / 2, tip))
        for a, b, c in (mark.points for mark in marks if len(mark.points) == 3)
        for tip, one, other in ((a, b, c), (b, c, a), (c, a, b))
        if isclose(abs(tip - one), abs(tip - other))
    ]


def is_blue(mark):
    red, green, blue = bytes.fromhex(mark.style["fill"][1:])
    return blue > green > red


def square_name(square):
    return f"{'ABCDEFGHI'[int(square.real)]}{int(square.imag) + 1}"


def read_legend(page):
    """Maps each name to the looks of the marks just to its left."""
    legend = {}
    for name in ("Robot dog", "Kennel", "Rock", "Ice"):
        beside = page.text(name).center - 45
        marks = [mark for mark in page.marks if abs(mark.center - beside) < 40]
        legend[name] = {mark.look for mark in marks}
        assert len(marks) > 1, f"{name} needs more than a color, to show on a photocopy"
    return legend


class Grid:
    """The squares of a yard, each with the marks on it."""

    def __init__(self, marks):
        boxes = [mark for mark in marks if mark.tag == "rect" and "rx" not in mark.style]
        tiles = [box for box in boxes if box.style["fill"] != "none"]
        self.side = tiles[0].right - tiles[0].left
        self.corner = complex(min(tile.left for tile in tiles), min(tile.top for tile in tiles))
        self.marks = {self.square_at(tile.center): [] for tile in tiles}
        for mark in marks:
            self.marks.get(self.square_at(mark.center), []).append(mark)
        for tile in tiles:
            assert self.marks[self.centered_on(tile.center)][0] is tile, "a square hides a mark"

    def square_at(self, point):
        inside = (point - self.corner) / self.side
        return complex(floor(inside.real), floor(inside.imag))

    def centered_on(self, point):
        square = self.square_at(point)
        assert abs((point - self.corner) / self.side - square - (0.5 + 0.5j)) < 0.1, "off center"
        return square

    def showing(self, picture):
        return [at for at, marks in self.marks.items() if picture <= {mark.look for mark in marks}]


def read_squares(grid, legend):
    ice, rocks = grid.showing(legend["Ice"]), grid.showing(legend["Rock"])
    assert ice == [at for at, marks in grid.marks.items() if is_blue(marks[0])], "only ice is blue"
    [dog], [kennel] = grid.showing(legend["Robot dog"]), grid.showing(legend["Kennel"]) or [None]
    things = ice + rocks + [dog, kennel]
    assert len(set(things)) == len(things), "two things share a square"
    [(_, heading)] = arrowheads(grid.marks[dog])
    ground = {at: "ice" if at in ice else "rock" if at in rocks else "grass" for at in grid.marks}
    return Yard(ground, dog, heading, kennel)


def check_fence(picture, grid, size):
    assert set(grid.marks) == {complex(x, y) for x in range(size) for y in range(size)}
    [fence] = [box for box in picture.tagged("rect") if box.style["fill"] == "none"]
    assert [grid.square_at(point) for point in fence.points] == [-1 - 1j, size * (1 + 1j)]
    labels = {(grid.square_at(text.center), text.words) for text in picture.tagged("text")}
    for line in range(size):
        letter, number = square_name(complex(line, line))
        assert (complex(line, -1), letter) in labels, f"column {letter} has no label"
        assert (complex(-1, line), number) in labels, f"row {number} has no label"


def read_yard(picture, legend, size):
    track = {mark for part in picture.find("step", "crash", "stop") for mark in part.marks}
    grid = Grid([mark for mark in picture.marks if mark not in track])
    check_fence(picture, grid, size)
    yard = read_squares(grid, legend)
    assert yard.kennel is not None
    return yard


def numbers(text):
    return [int(word) for word in text.split() if word.isdigit()]


def frames_of(picture):
    frames = picture.tagged("rect")
    assert all(a.right < b.left and a.top == b.top for a, b in zip(frames, frames[1:]))
    return frames


def read_card(card, at, frames):
    """Returns a card's words, having checked that its drawings say the same."""
    frame = frames[at]
    number, *lines = sorted(card.tagged("text"), key=lambda text: text.top)
    assert number.words == str(at + 1) and frame.left < number.left < frame.right
    assert card.marks[0] is frame and all(frame.holds_point(line.center) for line in lines)
    name = " ".join(line.words for line in lines)

    face = [path for path in card.tagged("path") if frame.holds_point(path.center)]
    brackets = [path for path in card.tagged("path") if path not in face]
    assert len(brackets) == name.startswith("REPEAT")
    if name.startswith("STEP"):
        assert [len({round(path.center.real) for path in face})] == numbers(name), "wrong paws"
    elif name.startswith("TURN"):
        [(_, way)] = arrowheads(face)
        assert way == {"TURN LEFT": -1, "TURN RIGHT": 1}[name], "the arrow points the wrong way"
    else:
        stem, begin, end = sorted({point.real for point in brackets[0].points})
        held = [index for index, other in enumerate(frames) if begin < other.center.real < end]
        assert frame.left < stem < frame.right
        assert held == list(range(at + 1, at + 1 + numbers(name)[0])), "wrong bracket"
    return name


def read_cards(picture):
    frames = frames_of(picture)
    return [read_card(card, at, frames) for at, card in enumerate(picture.find("card"))]


def outlined_cards(picture):
    """Lists the cards whose outline isn't like most of the others."""
    outlines = [(box.style["stroke"], box.style["stroke-width"]) for box in frames_of(picture)]
    usual = max(outlines, key=outlines.count)
    return [at for at, outline in enumerate(outlines) if outline != usual]


def read_arrow(grid, arrow):
    [shaft] = [mark for mark in arrow.marks if "stroke-dasharray" in mark.style]
    tail, end = shaft.points
    heading = direction(tail, end)
    reaches = grid.square_at(end + heading * grid.side / 2)
    texts = arrow.tagged("text")
    assert texts in ([], arrow.marks[-1:]), "the card's number is painted over"
    bursts = [path for path in arrow.tagged("path") if len(path.points) > 3]
    if bursts:
        assert bursts[0].holds_point(end)
        assert all(bursts[0].holds_point(text.center) for text in texts)
    else:
        [(tip, way)] = arrowheads(arrow.marks)
        assert (grid.centered_on(tip), way) == (reaches, heading), "the arrowhead is astray"
        near_tail = tail + heading * grid.side / 4
        assert all(abs(text.center - near_tail) < grid.side / 2 for text in texts)
    is_dotted = shaft.style["stroke-dasharray"] != "none"
    [card_number] = [int(text.words) for text in texts] or [None]
    return Arrow(grid.square_at(tail), reaches, is_dotted, card_number, bool(bursts))


def check_card_numbers(arrows):
    """Each number fits its disc or burst, which covers no part of any arrowhead."""
    heads = [path for arrow in arrows for path in arrow.tagged("path") if len(path.points) == 3]
    for shape, number in (arrow.marks[-2:] for arrow in arrows if arrow.tagged("text")):
        assert shape.has_room_for(number.ink.corners()), f"{number.words} doesn't fit its shape"
        nearby = [head for head in heads if head.ink.meets(shape.ink)]
        assert not any(shape.covers_part_of(head.points) for head in nearby), "an arrow is hidden"


def read_track(picture):
    check_card_numbers(picture.find("step", "crash"))
    grid = Grid(picture.marks)
    arrows = [read_arrow(grid, arrow) for arrow in picture.find("step", "crash")]
    return Track(arrows, [grid.centered_on(ring.marks[0].center) for ring in picture.find("stop")])


def read_sliding_example(page, legend):
    title, caption = page.text("How to slide"), page.text("All of this is just one step!")
    marks = page.marks[page.marks.index(title) + 1 : page.marks.index(caption)]
    return read_squares(Grid(marks), legend), read_track(Group(None, marks, page.groups))


def nearest(pictures, text):
    """Returns the picture that a reader would take a title or a caption to belong to."""
    return min(pictures, key=lambda picture: picture.distance_to(text.center))
