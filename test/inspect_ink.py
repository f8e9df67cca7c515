#!/usr/bin/env python3
"""Checks what the built program's pages really draw, down to the shapes in fabrics.svg.

read_back.py goes by the names of motifs and clips. This checks that the ink does what they say.
"""
import itertools
import os
import subprocess
import xml.etree.ElementTree as xml

import ink

MOTIFS = ["#heart", "#house", "#tree", "#star", "#tulip", "#boat"]
SIDES = [-1j, 1, 1j, -1]  # north, east, south, west


def rounded(point):
    # Points on a curve often end in exactly 5, and the nudge keeps float error from rounding them both ways.
    return complex(round(point.real + 1e-9, 3), round(point.imag + 1e-9, 3))


def seen_from(group, outlines, side=1):
    """Returns outlines in a group's own units, turned so that this side is on the right."""
    return tuple(tuple(rounded((point - group.origin) / group.unit / side) for point in line) for line in outlines)


def is_filled(mark):
    return mark.style["fill"] != "none" and any(len(line) > 2 for line in ink.visible(mark))


def reach(mark, group):
    """Returns how far a mark's stroke goes past its outline, in a group's units."""
    width = 0 if mark.style["stroke"] == "none" else float(mark.style["stroke-width"])
    return width / 2 * abs(mark.groups[-1].unit / group.unit)


def group_with(mark, attribute):
    return next((group for group in mark.groups[1:] if attribute in group.element.attrib), None)


def split_by(marks, attribute):
    """Gathers marks by the outermost element around them that has this attribute, or None."""
    parts = {}
    for mark in marks:
        parts.setdefault(group_with(mark, attribute), []).append(mark)
    return parts


def inspect_half(patch, half, marks):
    """Checks that a half fills one side's triangle and no more. Returns that side, and how it looks."""
    side = rounded((half.origin - patch.origin) / patch.unit / 50)
    fabric, *picture = marks
    [outline] = seen_from(patch, ink.visible(fabric), side)
    assert is_filled(fabric) and set(outline) == {0, 50 - 50j, 50 + 50j}, "a half doesn't fill its triangle"

    for mark in picture:
        for point in itertools.chain(*seen_from(half, mark.outlines)):
            assert abs(point.real) + abs(point.imag) + 2**0.5 * reach(mark, half) <= 50, "a motif is off its fabric"

    # A top shows what's above the middle of the upright motif, and a bottom what's below.
    heights = {point.imag for point in seen_from(half, ink.visible(fabric))[0]}
    assert heights == {"url(#top)": {-50, 0}, "url(#bottom)": {0, 50}}[half.element.get("clip-path")]

    shapes = [(mark.style["fill"], seen_from(patch, ink.visible(mark), side)) for mark in picture if is_filled(mark)]
    assert shapes, "a half has no picture"
    return side, (fabric.style["fill"], frozenset((fill, frozenset(itertools.chain(*lines))) for fill, lines in shapes))


def inspect(page, columns, rows, looks):
    assert [page.get(name) for name in ("width", "height", "viewBox")] == ["190mm", "254mm", "0 0 190 254"]
    patches = split_by(ink.read_marks(page), "class")
    del patches[None]
    assert len(patches) == 2 * columns * rows

    by_place = {}
    for patch, marks in patches.items():
        halves = split_by(marks, "clip-path")
        del halves[None]
        sides = []
        for half, its_marks in halves.items():
            side, look = inspect_half(patch, half, its_marks)
            name = half.element.get("href"), half.element.get("clip-path")
            assert looks.setdefault(name, look) == look, "a half doesn't always look the same"
            sides.append(side)
            by_place.setdefault(rounded(half.origin), []).append((name, rounded(half.unit)))
        assert len(sides) == 4 and set(sides) == set(SIDES)

    # At each seam of the finished quilt, one motif is drawn twice over, and each patch shows its share.
    seams = [halves for halves in by_place.values() if len(halves) > 1]
    assert len(seams) == 2 * columns * rows - columns - rows
    for ((motif, end), unit), ((other_motif, other_end), other_unit) in seams:
        assert motif == other_motif and unit == other_unit and end != other_end


looks = {}
for columns, rows in (3, 3), (2, 5), (3, 4), (2, 7), (3, 5), (4, 4):
    command = [os.environ["PROGRAM"], "-p", str(columns * rows), "-m", "6", "-s", "1"]
    inspect(xml.fromstring(subprocess.run(command, check=True, stdout=subprocess.PIPE).stdout), columns, rows, looks)

# Every half was seen, no two have the same picture, and each motif has a fabric of its own.
assert set(looks) == set(itertools.product(MOTIFS, ["url(#top)", "url(#bottom)"]))
assert len({picture for _, picture in looks.values()}) == len(looks)
assert len({fabric for fabric, _ in looks.values()}) == len(MOTIFS)
