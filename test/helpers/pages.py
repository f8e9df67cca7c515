"""Reads the patches off a page, going by where the SVG's transforms put each half.

A half is a (motif, end) pair, and a patch's edges are its four halves, clockwise from the top.
"""
import xml.etree.ElementTree as xml
from collections import namedtuple

from .ink import SIDES, transformed
from .program import run

Patch = namedtuple("Patch", "middle width edges")

# `parts` has the SVG's elements by id. `cut_out` and `slip` are lists of patches.
Page = namedtuple("Page", "svg parts cut_out slip")


def read_svg(options):
    return xml.fromstring(run(options))


def read_page(options):
    svg = read_svg(options)
    parts = {element.get("id"): element for element in svg.iter()}
    slip = read_patches(parts["answer"]) if "answer" in parts else []
    return Page(svg, parts, read_patches(parts["cutting-sheet"]), slip)


def read_patches(element, origin=0j, unit=1 + 0j):
    origin, unit = transformed(element, origin, unit)
    if element.get("class") != "patch":
        return [patch for child in element for patch in read_patches(child, origin, unit)]

    *halves, trim = element
    assert trim.attrib == {"href": "#trim"} and len(halves) == 4
    edges = {}
    for half in halves:
        at, facing = transformed(half, origin, unit)
        outward = (at - origin) / (50 * abs(unit))
        [side] = [side for side in SIDES if abs(side - outward) < 1e-6]
        end = {"url(#top)": "top", "url(#bottom)": "bottom"}[half.get("clip-path")]
        visible = facing / abs(facing) * (-1j if end == "top" else 1j)
        assert abs(visible + side) < 1e-6, "a half hangs outside its patch"
        edges[side] = (half.get("href"), end)
    return [Patch(origin, 100 * abs(unit), tuple(edges[side] for side in SIDES))]


def square_name(square):
    return f"{'ABCD'[square[0]]}{square[1] + 1}"


def as_grid(patches):
    """Returns each patch's edges by (row, column), going by where it's drawn."""
    xs = sorted({round(patch.middle.real, 2) for patch in patches})
    ys = sorted({round(patch.middle.imag, 2) for patch in patches})
    for line in xs, ys:
        assert all(b - a > patches[0].width - 0.02 for a, b in zip(line, line[1:])), "patches overlap"
    grid = {(ys.index(round(p.middle.imag, 2)), xs.index(round(p.middle.real, 2))): p.edges for p in patches}
    assert len(grid) == len(patches)
    return grid
