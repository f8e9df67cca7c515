#!/usr/bin/env python3
"""Checks the built program's output with --replace against the same puzzle's without it.

It works out for itself which replacements would spoil a puzzle, and so have to be refused.
"""
import itertools
from collections import Counter, namedtuple

from helpers import ink
from helpers.board_checks import check_boards
from helpers.hint_checks import check_hints
from helpers.page_checks import check_paper, inspect
from helpers.pages import as_grid, read_page
from helpers.program import MOTIFS, SHAPES, Recipe, refusal, run
from helpers.searches import count_layouts, fill, find_starters, identity, seams

OUTPUTS = ["", "--no-answer", "--hints", "--board easy", "--board medium", "--board hard"]

# A puzzle without --replace, as it's read from its page, with the starters and order that a search finds.
Original = namedtuple("Original", "recipe cut_out slip motifs starters order")


def read_original(recipe):
    _, _, cut_out, slip = read_page(recipe.options())
    motifs = sorted({motif[1:] for patch in cut_out for motif, _ in patch.edges})
    starters, order = find_starters(as_grid(slip), [patch.edges for patch in cut_out])
    return Original(recipe, cut_out, slip, motifs, starters, order)


def spare_motifs(original):
    return [motif for motif in MOTIFS if motif not in original.motifs]


def replaced(patches, old, new):
    return [
        patch._replace(edges=tuple((f"#{new}" if motif == f"#{old}" else motif, end) for motif, end in patch.edges))
        for patch in patches
    ]


def options_for(original, old, new):
    return f"{original.recipe.options()} --replace {old}={new}"


def fill_from_starters(original, old, new):
    """Returns the board that a visitor with the new patches gets to from the original's starters."""
    quilt = as_grid(replaced(original.slip, old, new))
    patches = [patch.edges for patch in replaced(original.cut_out, old, new)]
    return fill({square: quilt[square] for square in original.starters}, patches, sorted(quilt))


def first_fault(original, old, new):
    cut_out = replaced(original.cut_out, old, new)
    patches = [patch.edges for patch in cut_out]
    columns, rows = SHAPES[len(patches)]
    if len(set(map(identity, patches))) < len(patches):
        return "twins"
    if any(is_whole for _, is_whole in seams(as_grid(cut_out))):
        return "a match on the sheet"
    if fill_from_starters(original, old, new) != as_grid(replaced(original.slip, old, new)):
        return "a guess"
    if count_layouts(patches, columns) != (4 if columns == rows else 2):
        return "a second quilt"
    return None


def check_refused(original, old, new):
    """Checks that every output is refused with the same advice, and that each motif which it suggests is accepted."""
    [message] = {refusal(f"{options_for(original, old, new)} {output}") for output in OUTPUTS}
    assert "--replace" in message

    if suggested := spare_motifs(original):
        advice = f". Try {' or '.join(suggested)} (see --help)"
    else:
        suggested = [motif for motif in MOTIFS if motif != old and not first_fault(original, old, motif)]
        advice = f"\nMotifs that would work: {', '.join(suggested) or 'none. Choose a puzzle with 4 or 5 motifs'}."
    assert message.endswith(f"{advice}\n"), "a refusal doesn't say what would work"

    for motif in suggested:
        run(options_for(original, old, motif))


def check_pages(options, recipe, change, cut_out, slip):
    """Checks the page, with its slip and without. Returns both SVGs."""
    whole, handout = read_page(options), read_page(f"{options} --no-answer")
    assert (whole.cut_out, whole.slip) == (cut_out, slip) and (handout.cut_out, handout.slip) == (cut_out, [])
    assert all(f"Puzzle {recipe.label(change)}" in page.svg.itertext() for page in (whole, handout))
    assert recipe.counts(change) in whole.svg.itertext() and recipe.counts(change) not in handout.svg.itertext()
    inspect(whole.svg, *SHAPES[recipe.count], {})
    check_paper(handout.svg)
    return [whole.svg, handout.svg]


def check_nothing_shows(page, old, change):
    assert not any(group.element.get("id") == old for mark in ink.read_marks(page) for group in mark.groups[1:])
    assert old not in "".join(page.itertext()).replace(change, "")


def check_accepted(original, old, new):
    """Checks that every output is the original's, with the new motif for the old."""
    options, change = options_for(original, old, new), f"{new} for {old}"
    cut_out, slip = replaced(original.cut_out, old, new), replaced(original.slip, old, new)
    label, quilt = original.recipe.label(change), as_grid(slip)

    pages = check_pages(options, original.recipe, change, cut_out, slip)
    boards = check_boards(options, label, quilt, original.starters, cut_out[0].width)
    for page in pages + boards:
        check_nothing_shows(page, old, change)

    # The hints go by the patches as they're printed. A spare motif leaves their order alone.
    order = list(fill_from_starters(original, old, new))
    assert order == original.order or new in original.motifs
    check_hints(options, label, quilt, original.starters, order)


def check(recipe, choose):
    """Checks each (old, new) that `choose` picks for the puzzle. Returns their faults."""
    original, faults = read_original(recipe), []
    for old, new in choose(original):
        fault = first_fault(original, old, new)
        if fault:
            check_refused(original, old, new)
        else:
            check_accepted(original, old, new)
        faults.append(fault)
    return faults


def longest_names(original):
    return [(max(original.motifs, key=len), max(spare_motifs(original), key=len))]


def every_pair(original):
    return itertools.combinations(original.motifs, 2)


if __name__ == "__main__":
    # A motif that the puzzle lacks is never refused, and the longest words fit on every page.
    for count in SHAPES:
        assert check(Recipe(count, 5, 2**64 - 1), longest_names) == [None]

    # The long board's parts have the least room, and no label is longer than this one.
    assert check(Recipe(14, 5, 2**64 - 2), lambda _: [("house", "heart")]) == [None]

    # One that it has is refused just when there's a fault. These puzzles have every kind, and none.
    faults = Counter()
    for recipe in (9, 6, 0), (9, 6, 2), (9, 6, 7), (10, 4, 7), (12, 5, 23):
        faults.update(check(Recipe(*recipe), every_pair))
    assert set(faults) == {None, "twins", "a match on the sheet", "a guess", "a second quilt"}
