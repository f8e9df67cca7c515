"""Checks what a page really draws, down to the shapes in fabrics.svg.

pages.py goes by the names of motifs and clips. This checks that the ink does what they say.
"""
import itertools

from . import ink
from .ink import SIDES
from .marks import bounds, group_with, is_filled, is_inside, overlap, reach, split_by


def rounded(point):
    # Points on a curve often end in exactly 5, and the nudge keeps float error from rounding them both ways.
    return complex(round(point.real + 1e-9, 3), round(point.imag + 1e-9, 3))


def seen_from(group, outlines, side=1):
    """Returns outlines in a group's own units, turned so that this side is on the right."""
    return tuple(tuple(rounded((point - group.origin) / group.unit / side) for point in line) for line in outlines)


def inspect_half(patch, half, marks):
    """Checks that a half fills one side's triangle and no more. Returns that side, and how it looks."""
    side = rounded((half.origin - patch.origin) / patch.unit / 50)
    fabric, *picture = marks
    [outline] = seen_from(patch, ink.visible(fabric), side)
    assert is_filled(fabric) and set(outline) == {0, 50 - 50j, 50 + 50j}, "a half doesn't fill its triangle"

    for mark in picture:
        for point in itertools.chain(*seen_from(half, mark.outlines)):
            assert abs(point.real) + abs(point.imag) + 2**0.5 * reach(mark, half) <= 50, "a motif is off its fabric"

    # A top shows what's above the middle of the upright motif, and a bottom what's below.
    heights = {point.imag for point in seen_from(half, ink.visible(fabric))[0]}
    assert heights == {"url(#top)": {-50, 0}, "url(#bottom)": {0, 50}}[half.element.get("clip-path")]

    shapes = [(mark.style["fill"], seen_from(patch, ink.visible(mark), side)) for mark in picture if is_filled(mark)]
    assert shapes, "a half has no picture"
    return side, (fabric.style["fill"], frozenset((fill, frozenset(itertools.chain(*lines))) for fill, lines in shapes))


def inspect_trim(patch, marks):
    """Checks that the rest of a patch looks the same after a quarter turn. Returns how it looks."""
    layers = []
    for (style, _), layer in itertools.groupby(marks, lambda mark: (mark.style, round(reach(mark, patch), 3))):
        assert style["stroke-dasharray"] == "none", "dashes start somewhere, so they may show which way is up"
        lines = seen_from(patch, [line for mark in layer for line in mark.outlines])
        segments = {frozenset(ends) for line in lines for ends in zip(line, line[1:])}
        turned = {frozenset(1j * point for point in ends) for ends in segments}
        assert turned == segments, "a patch shows which way is up"
        layers.append((style["fill"], style["stroke"], frozenset(segments)))

    # Only the button is filled, and the lines are thin, so the halves show through.
    for mark in marks:
        assert ink.tag(mark.groups[-1].element) != "text" and reach(mark, patch) <= 1
        if is_filled(mark):
            assert all(abs(point) <= 10 for point in itertools.chain(*seen_from(patch, mark.outlines)))

    return tuple(layers)


def check_paper(page):
    """Checks that a page prints whole and at actual size on upright A4 (210 by 297) or Letter (216 by 279)."""
    size = [page.get(name) for name in ("width", "height", "viewBox")]
    assert size == ["190mm", "254mm", "0 0 190 254"], "the page doesn't fit upright paper"
    assert "landscape" not in "".join(page.itertext())
    paper, *marks = filter(ink.visible, ink.read_marks(page))
    assert paper.style["fill"] == "#fff" and bounds([paper]) == (0, 0, 190, 254)

    # The slip's dashed line runs from edge to edge, and `bounds` would add its thickness at each end.
    marks = [mark for mark in marks if mark.groups[-1].element.get("d") != "M0 202.5H190"]
    assert all(is_inside(bounds([mark]), bounds([paper])) for mark in marks), "something is off the page"


def inspect_surroundings(marks):
    """Checks that nothing is drawn on or among the patches to cut out, or over the finished quilt."""
    _, *marks = filter(ink.visible, marks)
    for part in "cutting-sheet", "answer":
        patches = [
            at for at, mark in enumerate(marks)
            if group_with(mark, "class") and group_with(mark, "id").element.get("id") == part
        ]
        area = bounds([marks[at] for at in patches])

        # The finished quilt lies on its binding.
        start = patches[0] if part == "answer" else 0
        for at in set(range(start, len(marks))) - set(patches):
            assert not overlap(area, bounds([marks[at]])), f"something is drawn among the patches in {part}"


def inspect(page, columns, rows, looks):
    """Checks a page that has its slip. `looks` gathers how each half is drawn, to compare between pages."""
    check_paper(page)
    all_marks = ink.read_marks(page)
    inspect_surroundings(all_marks)
    patches = split_by(all_marks, "class")
    del patches[None]
    assert len(patches) == 2 * columns * rows

    by_place, trims = {}, set()
    for patch, marks in patches.items():
        halves = split_by(marks, "clip-path")
        trim = halves.pop(None)
        assert marks[-len(trim):] == trim, "a half is drawn over the trim"
        trims.add(inspect_trim(patch, trim))
        sides = []
        for half, its_marks in halves.items():
            side, look = inspect_half(patch, half, its_marks)
            name = half.element.get("href"), half.element.get("clip-path")
            assert looks.setdefault(name, look) == look, "a half doesn't always look the same"
            sides.append(side)
            by_place.setdefault(rounded(half.origin), []).append((name, rounded(half.unit)))
        assert len(sides) == 4 and set(sides) == set(SIDES)

    assert len(trims) == 1, "a patch has a label"

    # At each seam of the finished quilt, one motif is drawn twice over, and each patch shows its share.
    seams = [halves for halves in by_place.values() if len(halves) > 1]
    assert len(seams) == 2 * columns * rows - columns - rows
    for ((motif, end), unit), ((other_motif, other_end), other_unit) in seams:
        assert motif == other_motif and unit == other_unit and end != other_end
