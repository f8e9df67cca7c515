#!/usr/bin/env python3
"""Checks the built program's hints and boards against the same puzzle's cut patches and slip.

It finds the starters with a search of its own, and reads a board by where its ink lands.
"""
import itertools

from helpers.board_checks import check_boards
from helpers.hint_checks import check_hints
from helpers.pages import as_grid, read_page
from helpers.program import MOTIF_COUNTS, SHAPES, recipes
from helpers.searches import find_starters


def check(recipe):
    options, label = recipe.options(), recipe.label()
    _, parts, cut_out, slip = read_page(options)
    assert label in "".join(parts["cutting-sheet"].itertext())
    quilt = as_grid(slip)
    starters, order = find_starters(quilt, [patch.edges for patch in cut_out])

    check_hints(options, label, quilt, starters, order)
    check_boards(options, label, quilt, starters, cut_out[0].width)


if __name__ == "__main__":
    for count, motifs in itertools.product(SHAPES, MOTIF_COUNTS):
        for recipe in recipes(count, motifs, [0, 2**64 - 1]):
            check(recipe)
