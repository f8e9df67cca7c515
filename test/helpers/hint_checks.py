"""Checks the built program's hints against a quilt, its starters and the order that a search found."""
import itertools
import re

from .pages import square_name
from .program import run
from .searches import facings

TURN_FIRST = "A right quilt may face another way. First turn it until one of its patches faces as below."


def hints_for(label, quilt, starters, order):
    hints = [f"Hints for puzzle {label}. Edges go clockwise from the top.\n{TURN_FIRST}\n"]
    for square in order:
        edges = ", ".join(f"{motif[1:]} {end}" for motif, end in quilt[square])
        hints.append(f"{'Start' if square in starters else 'Then'} {square_name(square)}: {edges}\n")
    return "".join(hints)


def check_any_facing(hints, quilt):
    """Checks that no hint contradicts a visitor who has the right quilt, and does as the hints say."""
    told = {
        square: tuple((f"#{motif}", end) for motif, end in map(str.split, edges.split(", ")))
        for square, edges in re.findall(r"^\w+ (\w\d): (.*)", hints, re.MULTILINE)
    }
    for laid, watched in itertools.product(facings(quilt), told.values()):
        laid = next(turned for turned in facings(laid) if watched in turned.values())
        assert {square_name(square): edges for square, edges in laid.items()} == told, "a hint contradicts a right quilt"


def check_hints(options, label, quilt, starters, order):
    hints = run(f"{options} --hints")
    assert hints == hints_for(label, quilt, starters, order), "the hints aren't the starters and each first sure square"
    check_any_facing(hints, quilt)
