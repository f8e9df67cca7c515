"""Turns an SVG page into the marks that it puts on paper, in the order that they're painted.

It knows only the parts of SVG that the pages use, and refuses the rest, so that nothing is drawn
or hidden without its knowing. Points are complex numbers, with y down the page, so multiplying by
1j turns one clockwise.
"""
import cmath
import math
import re
from collections import namedtuple

# `outlines` and `clips` are lists of points on the page. `groups` has what the mark is drawn inside.
Mark = namedtuple("Mark", "outlines style clips groups")
Group = namedtuple("Group", "element origin unit")

SIDES = [-1j, 1, 1j, -1]  # north, east, south, west

DEFAULT_STYLE = {
    "fill": "#000", "stroke": "none", "stroke-width": "1", "stroke-dasharray": "none",
    "stroke-linejoin": "miter", "font-family": "serif", "font-size": "16", "text-anchor": "start",
}
ATTRIBUTES = {
    "svg": "width height viewBox", "title": "", "defs": "", "clipPath": "", "g": "class", "use": "href",
    "rect": "x y width height rx", "circle": "cx cy r", "path": "d", "text": "x y",
}


def tag(element):
    return element.tag.removeprefix("{http://www.w3.org/2000/svg}")


def transformed(element, origin, unit):
    for name, arguments in re.findall(r"(\w+)\((.*?)\)", element.get("transform", "")):
        numbers = [float(word) for word in arguments.split()]
        if name == "translate":
            origin += unit * complex(*numbers)
        elif name == "rotate":
            unit *= cmath.rect(1, math.radians(*numbers))
        else:
            assert name == "scale" and len(numbers) == 1 and numbers[0] > 0
            unit *= numbers[0]
    return origin, unit


def curve(controls):
    def at(t, points):
        return points[0] if len(points) == 1 else at(t, [a + t * (b - a) for a, b in zip(points, points[1:])])

    return [at(step / 8, controls) for step in range(1, 9)]


def path_outlines(data):
    outlines = []
    for command, arguments in re.findall(r"([A-Za-z])([^A-Za-z]*)", data):
        numbers = [float(word) for word in re.findall(r"-?[\d.]+", arguments)]
        points = [complex(x, y) for x, y in zip(numbers[::2], numbers[1::2])]
        line = outlines[-1] if outlines else []
        match command, numbers:
            case "M", [_, _]: outlines.append(points)
            case "L", [_, _]: line += points
            case "H", [x]: line.append(complex(x, line[-1].imag))
            case "V", [y]: line.append(complex(line[-1].real, y))
            case "Z", []: line.append(line[0])
            case "C", [_, _, _, _, _, _]: line += curve([line[-1], *points])
            case "q", [_, _, _, _]: line += curve([line[-1] + point for point in [0, *points]])
            case "A", [rx, ry, 0, 0, 1, x, y] if 2 * rx == 2 * ry == abs(complex(x, y) - line[-1]):
                middle, start = (line[-1] + complex(x, y)) / 2, line[-1]
                line += [middle + (start - middle) * 1j ** (step / 4) for step in range(1, 9)]
            case _: raise ValueError(f"can't read {command}{arguments} in a path")
    return outlines


def box(corner, width, height):
    return [corner, corner + width, corner + complex(width, height), corner + height * 1j, corner]


def outlines_of(element, style):
    def number(name):
        return float(element.get(name, 0))

    assert len(element) == 0
    at = complex(number("x"), number("y"))
    match tag(element):
        case "path":
            return path_outlines(element.get("d"))
        case "rect":  # Rounding its corners only takes ink away.
            return [box(at, number("width"), number("height"))]
        case "circle":
            return [[complex(number("cx"), number("cy")) + number("r") * 1j ** (step / 4) for step in range(17)]]
        case "text":  # Fonts differ, so this is a box with room to spare.
            size = float(style["font-size"])
            width = 0.6 * size * len(element.text)
            left = {"start": 0, "middle": width / 2}[style["text-anchor"]]
            return [box(at - complex(left, size), width, 1.3 * size)]


def read_marks(page):
    named = {}
    for element in page.iter():
        known = {"id", "transform", "clip-path", *DEFAULT_STYLE, *ATTRIBUTES[tag(element)].split()}
        assert known.issuperset(element.attrib), f"can't read {element.attrib}"
        if "id" in element.attrib:
            assert named.setdefault(element.get("id"), element) is element, "an id is used twice"

    def paint(element, style, clips, groups):
        origin, unit = transformed(element, *groups[-1][1:])
        style = {name: element.get(name, inherited) for name, inherited in style.items()}
        groups = [*groups, Group(element, origin, unit)]
        if "clip-path" in element.attrib:
            clip = named[re.fullmatch(r"url\(#(\w+)\)", element.get("clip-path"))[1]]
            [rect] = clip
            assert tag(clip) == "clipPath" and set(clip.attrib) == {"id"}
            assert tag(rect) == "rect" and set(rect.attrib) <= {"x", "y", "width", "height"}
            clips = [*clips, [origin + unit * point for point in outlines_of(rect, style)[0]]]

        if tag(element) in ("svg", "g", "use"):
            for child in [named[element.get("href")[1:]]] if tag(element) == "use" else element:
                yield from paint(child, style, clips, groups)
        elif tag(element) not in ("title", "defs", "clipPath"):
            outlines = [[origin + unit * point for point in line] for line in outlines_of(element, style)]
            yield Mark(outlines, style, clips, groups)

    return list(paint(page, DEFAULT_STYLE, [], [Group(None, 0j, 1 + 0j)]))


def clipped(points, clip):
    """Returns the part of an outline that's inside a clockwise, convex one."""
    for start, end in zip(clip, clip[1:]):
        depths = [round(((point - start) / (end - start)).imag, 9) for point in points]
        kept = []
        for at, point in enumerate(points):
            if depths[at - 1] * depths[at] < 0:
                kept.append(point + (points[at - 1] - point) * depths[at] / (depths[at] - depths[at - 1]))
            if depths[at] >= 0:
                kept.append(point)
        points = kept
    return points


def visible(mark):
    outlines = mark.outlines
    for clip in mark.clips:
        outlines = [clipped(line, clip) for line in outlines]
    return [line for line in outlines if line]
