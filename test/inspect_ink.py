#!/usr/bin/env python3
"""Checks the ink on the built program's page for each size, and that no two halves are drawn alike."""
from helpers.page_checks import inspect
from helpers.pages import read_svg
from helpers.program import MOTIFS, SHAPES, Recipe

if __name__ == "__main__":
    looks = {}
    for count, (columns, rows) in SHAPES.items():
        inspect(read_svg(Recipe(count, 6, 1).options()), columns, rows, looks)

    # Every half was seen, no two have the same picture, and each motif has a fabric of its own.
    assert set(looks) == {(f"#{motif}", f"url(#{end})") for motif in MOTIFS for end in ("top", "bottom")}
    assert len({picture for _, picture in looks.values()}) == len(looks)
    assert len({fabric for fabric, _ in looks.values()}) == len(MOTIFS)
