#!/usr/bin/env python3
"""Checks the built program's output with --replace against the same puzzle's without it.

It works out for itself which replacements would spoil a puzzle, and so have to be refused.
"""
import itertools
from collections import Counter

from helpers import ink
from helpers.board_checks import check_boards
from helpers.hint_checks import check_hints
from helpers.page_checks import check_paper, inspect
from helpers.pages import as_grid, read_page
from helpers.program import MOTIFS, SHAPES, Recipe, refusal, run
from helpers.searches import count_layouts, fill, find_starters, identity, seams

OUTPUTS = ["", "--no-answer", "--hints", "--board easy", "--board medium", "--board hard"]


def replaced(patches, old, new):
    return [
        patch._replace(edges=tuple((f"#{new}" if motif == f"#{old}" else motif, end) for motif, end in patch.edges))
        for patch in patches
    ]


def motifs_of(patches):
    return sorted({motif[1:] for patch in patches for motif, _ in patch.edges})


def first_fault(cut_out, quilt, starters):
    patches = [patch.edges for patch in cut_out]
    columns, rows = SHAPES[len(patches)]
    if len(set(map(identity, patches))) < len(patches):
        return "twins"
    if any(is_whole for _, is_whole in seams(as_grid(cut_out))):
        return "a match on the sheet"
    if fill({square: quilt[square] for square in starters}, patches, sorted(quilt)) != quilt:
        return "a guess"
    if count_layouts(patches, columns) != (4 if columns == rows else 2):
        return "a second quilt"
    return None


def check_advice(message, usual, old, used, accepted):
    """Checks that a refusal says what to do next, and that each motif which it suggests is accepted."""
    if spare := [motif for motif in MOTIFS if motif not in used]:
        advice = f". Try {' or '.join(spare)} (see --help)"
    else:
        advice = f"\nMotifs that would work: {', '.join(accepted) or 'none. Choose a puzzle with 4 or 5 motifs'}."
    assert message.endswith(f"{advice}\n"), "a refusal doesn't say what would work"

    for new in spare or accepted:
        run(f"{usual} --replace {old}={new}")


def check_nothing_shows(page, old, change):
    assert not any(group.element.get("id") == old for mark in ink.read_marks(page) for group in mark.groups[1:])
    assert old not in "".join(page.itertext()).replace(change, "")


def check(recipe, choose):
    """Checks each (old, new) that `choose` makes of the puzzle's motifs. Returns their faults."""
    usual = recipe.options()
    _, _, usual_cut_out, usual_slip = read_page(usual)
    starters, usual_order = find_starters(as_grid(usual_slip), [patch.edges for patch in usual_cut_out])
    used = motifs_of(usual_cut_out)

    def fault(old, new):
        return first_fault(replaced(usual_cut_out, old, new), as_grid(replaced(usual_slip, old, new)), starters)

    faults = []
    for old, new in choose(used):
        options = f"{usual} --replace {old}={new}"
        cut_out, slip = replaced(usual_cut_out, old, new), replaced(usual_slip, old, new)
        faults.append(fault(old, new))
        if faults[-1]:
            [message] = {refusal(f"{options} {output}") for output in OUTPUTS}
            assert "--replace" in message
            accepted = [motif for motif in MOTIFS if motif != old and not fault(old, motif)]
            check_advice(message, usual, old, used, accepted)
            continue

        change = f"{new} for {old}"
        counts, label = recipe.counts(change), recipe.label(change)
        for output, its_slip in ("", slip), ("--no-answer", []):
            page, _, *patches = read_page(f"{options} {output}")
            assert patches == [cut_out, its_slip]
            assert f"Puzzle {label}" in page.itertext() and (counts in page.itertext()) == bool(its_slip)
            check_nothing_shows(page, old, change)
            if its_slip:
                inspect(page, *SHAPES[recipe.count], {})
            else:
                check_paper(page)

        # The hints go by the patches as they're printed. A spare motif leaves their order alone.
        quilt = as_grid(slip)
        order = list(fill({square: quilt[square] for square in starters}, [p.edges for p in cut_out], sorted(quilt)))
        assert order == usual_order or new in used
        check_hints(options, label, quilt, starters, order)
        for page in check_boards(options, label, quilt, starters, cut_out[0].width):
            check_nothing_shows(page, old, change)

    return faults


def longest_names(used):
    unused = [motif for motif in MOTIFS if motif not in used]
    return [(max(used, key=len), max(unused, key=len))]


def every_pair(used):
    return itertools.combinations(used, 2)


if __name__ == "__main__":
    # A motif that the puzzle lacks is never refused, and the longest words fit on every page.
    for count in SHAPES:
        assert check(Recipe(count, 5, 2**64 - 1), longest_names) == [None]

    # The long board's parts have the least room, and no label is longer than this one.
    assert check(Recipe(14, 5, 2**64 - 2), lambda _: [("house", "heart")]) == [None]

    # One that it has is refused just when there's a fault. These puzzles have every kind, and none.
    faults = Counter()
    for recipe in (9, 6, 0), (9, 6, 2), (9, 6, 7), (10, 4, 7), (12, 5, 23):
        faults.update(check(Recipe(*recipe), every_pair))
    assert set(faults) == {None, "twins", "a match on the sheet", "a guess", "a second quilt"}
