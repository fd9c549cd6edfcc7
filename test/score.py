# Reads a score as someone who looks at it would: by where things lie on the page, and by what the
# clock and the names beside them say. It refuses any SVG whose effect it doesn't know.
import dataclasses
import math
import re
import xml.etree.ElementTree as xml

import lettering

PIXELS_PER_SECOND = 96
COLUMN = PIXELS_PER_SECOND / 8
LETTERING = ("title", "summary", "name", "place", "clock", "river", "move")
KNOWN_ATTRIBUTES = set("class transform x y width height d cx cy r fill stroke stroke-width".split())
KNOWN_STYLES = set("font font-size font-style text-anchor fill stroke stroke-width stroke-linejoin".split())


@dataclasses.dataclass
class Shape:
    kind: str
    points: list  # Its corners on the page, clockwise from the upper left.
    words: str
    fill: str

    def __post_init__(self):
        xs, ys = zip(*self.points)
        self.left, self.top, self.right, self.bottom = min(xs), min(ys), max(xs), max(ys)
        self.middle = (self.top + self.bottom) / 2

    def section(self, share):
        """Its top and bottom, where an upright line crosses it this share of the way along."""
        x = self.left + share * (self.right - self.left)
        sides = zip(self.points, self.points[1:] + self.points[:1])
        ys = [a + (b - a) * (x - p) / (q - p) for (p, a), (q, b) in sides if p != q and min(p, q) <= x <= max(p, q)]
        return min(ys), max(ys)

    def holds(self, other):
        across = self.left <= other.left and other.right <= self.right
        return across and self.top <= other.top and other.bottom <= self.bottom

    def overlaps(self, other):
        across = self.left < other.right and other.left < self.right
        return across and self.top < other.bottom and other.top < self.bottom


def seconds(time):
    minutes, rest = time.split(":")
    return 60 * int(minutes) + float(rest)


def box(x, y, width, height):
    assert width > 0 and height > 0
    return [(x, y), (x + width, y), (x + width, y + height), (x, y + height)]


def outline(path):
    points = [(0, 0)]
    for command, operands in re.findall(r"([A-Za-z])([^A-Za-z]+)", path):
        assert command in ("M" if len(points) == 1 else "lhv"), path
        numbers = [float(number) for number in operands.split()]
        dx, dy = {"h": numbers + [0], "v": [0] + numbers}.get(command, numbers)
        points.append((points[-1][0] + dx, points[-1][1] + dy))
    return points[1:]


def painted(group, x, y):
    """Yields a group's shapes in the order that they're painted."""
    for element in group:
        tag = element.tag.removeprefix("{http://www.w3.org/2000/svg}")
        assert set(element.attrib) <= KNOWN_ATTRIBUTES, element.attrib
        shift = re.fullmatch(r"translate\((\S+) (\S+)\)", element.get("transform", "translate(0 0)"))
        left, top = x + float(shift[1]), y + float(shift[2])
        if tag == "g":
            yield from painted(element, left, top)
        elif tag not in ("style", "defs"):
            kind, points = kind_and_points(tag, element, group)
            points = [(left + dx, top + dy) for dx, dy in points]
            yield Shape(kind, points, "".join(element.itertext()), element.get("fill"))


def kind_and_points(tag, element, group):
    x, y, width, height, cx, cy = (float(element.get(name, 0)) for name in "x y width height cx cy".split())
    if tag == "svg":
        assert [child.get("href") for child in element] == ["#water"]
        return "water", box(x, y, width, height)
    if tag == "rect":
        return element.get("class", "ground"), box(x, y, width, height)
    if tag == "text":
        return element.get("class"), [(x, y)]
    if tag == "circle":
        return "glow", [(cx, cy)]
    assert tag == "path", tag
    kind = "ribbon" if group.get("class") == "ribbon" else "swatch" if element.get("fill") else "tick"
    return kind, outline(element.get("d"))


class Score:
    def __init__(self, path):
        self.root = xml.parse(path).getroot()
        self.style = self.root.find("{*}style").text
        assert set(re.findall(r"([\w-]+):", self.style)) <= KNOWN_STYLES, self.style
        self.page = Shape("page", box(*map(float, self.root.get("viewBox").split())), "", None)
        self.shapes = list(painted(self.root, 0, 0))
        self.panels = self.all("water")

        # A browser only scrolls and zooms a score that has a size in pixels, and shrinks any other to fit.
        assert {"width", "height"} <= set(self.root.attrib), "it has no size of its own"
        self.width_on_screen = float(self.root.get("width"))
        scale = self.width_on_screen / self.page.right
        assert math.isclose(float(self.root.get("height")), scale * self.page.bottom)
        assert all(scale * self.font_size(kind) >= 12 for kind in LETTERING), "its lettering is too small"

        # When each panel starts, by the clock above it, whose labels must all agree.
        starts = [set() for _ in self.panels]
        for tick, label in self.labeled_ticks("clock"):
            index = next(index for index, panel in enumerate(self.panels) if tick.bottom <= panel.top)
            starts[index].add(seconds(label.words) - (tick.left - self.panels[index].left) / PIXELS_PER_SECOND)
        assert all(len(readings) == 1 for readings in starts), starts
        self.starts = [readings.pop() for readings in starts]

    def all(self, kind):
        return [shape for shape in self.shapes if shape.kind == kind]

    def rules(self, kind):
        return "".join(re.findall(rf"\.{kind} \{{(.*)\}}", self.style))

    def font_size(self, kind):
        usual_size = re.search(r"text \{ font: (\d+)px", self.style)[1]
        [size] = map(int, re.findall(r"font-size: (\d+)px", self.rules(kind)) or [usual_size])
        return size

    def lettering(self):
        """Yields the box that each piece of lettering fills."""
        for text in self.shapes:
            if text.kind in LETTERING:
                size = self.font_size(text.kind)
                width = lettering.width(text.words, size)
                left = text.left - width if "text-anchor: end" in self.rules(text.kind) else text.left
                yield Shape(text.kind, box(left, text.top - 0.8 * size, width, size), text.words, None)

    def labeled_ticks(self, kind):
        """Yields each label of this kind, after the tick that stands just to its left."""
        ticks = self.all("tick")
        for label in self.all(kind):
            beside = [tick for tick in ticks if 0 < label.left - tick.left <= COLUMN]
            yield next(tick for tick in beside if tick.top <= label.top <= tick.bottom), label

    def panel_of(self, shape):
        [index] = [index for index, panel in enumerate(self.panels) if panel.holds(shape)]
        return index

    def time_at(self, index, x):
        return self.starts[index] + (x - self.panels[index].left) / PIXELS_PER_SECOND

    def moment(self, tile):
        return self.time_at(self.panel_of(tile), tile.left)

    def columns(self):
        """The ribbons' tiles at each moment, from the top down."""
        columns = {}
        for tile in sorted(self.all("ribbon"), key=lambda tile: tile.section(0.5)):
            columns.setdefault(self.moment(tile), []).append(tile)
        return dict(sorted(columns.items()))
