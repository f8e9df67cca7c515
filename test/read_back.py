#!/usr/bin/env python3
"""Plays the built program's pages as a visitor would, with nothing but what's drawn on them.

It counts the quilts with a search of its own, and holds some numbers to what they print today.
"""
import hashlib
import json
import math
import re
from collections import Counter

from helpers.pages import as_grid, read_page
from helpers.program import MOTIF_COUNTS, SHAPES, recipes, run
from helpers.searches import count_layouts, identity, seams, turnings

USUAL_MOTIFS = {9: 4, 10: 4, 12: 5, 14: 5, 15: 6, 16: 6}

# For each count of patches, a digest of the puzzles that are played with 4, 5 and 6 motifs. People
# hold pages with these numbers, so if one changes, mend the code and not this table.
PRINTED = {
    9: ["43e5c48ef307", "eff4df0697c4", "bd095447300a"],
    10: ["b4faf96c5cb4", "e39f7379391d", "7a0a5ca72232"],
    12: ["9e3b7cf2cefd", "f60bdb513e0a", "709a8af3794e"],
    14: ["e1aa0f408721", "5c25af410b4c", "e1277d753d66"],
    15: ["7daf26768559", "2821a68fa136", "8ab5d4b40497"],
    16: ["0d095327ac7a", "a75d2c826169", "6c145c941931"],
}


def play(recipe):
    """Checks one page, and returns what a reprint has to repeat: its patches, their size and the answer."""
    count, motifs, _ = recipe
    svg, parts, cut_out, slip = read_page(recipe.options())
    sheet, quilt = as_grid(cut_out), as_grid(slip)
    columns, rows = SHAPES[count]
    assert f"{count} patches. Move and turn them to make a {columns} by {rows} quilt" in "".join(svg.itertext())

    # Everything is on the page, and the dashed line parts the patches from the answer.
    line = float(re.fullmatch(r"M0 ([\d.]+)H190", parts["answer"][0].get("d"))[1])
    for patches, top, bottom in (cut_out, 0, line), (slip, line, 254):
        for middle, width, edges in patches:
            assert width / 2 < middle.real < 190 - width / 2
            assert top + width / 2 < middle.imag < bottom - width / 2
            assert all(name[1:] in parts for name, _ in edges)

    # No two patches are the same, and they make one quilt.
    facing = {identity(edges): edges for edges in sheet.values()}
    assert len(sheet) == len(facing) == count
    assert len({name for edges in sheet.values() for name, _ in edges}) == motifs
    assert count_layouts(list(sheet.values()), columns) == (4 if columns == rows else 2)

    # The picture is a finished quilt of those patches.
    assert set(quilt) == {(row, column) for row in range(columns) for column in range(rows)}
    assert sorted(map(identity, quilt.values())) == sorted(facing)
    assert all(is_whole for _, is_whole in seams(quilt))

    # Every motif is whole somewhere in it.
    inner = [edges[0] for (row, _), edges in quilt.items() if row > 0]
    inner += [edges[3] for (_, column), edges in quilt.items() if column > 0]
    assert len({name for name, _ in inner}) == motifs

    # The sheet doesn't show it.
    assert not any(is_whole for _, is_whole in seams(sheet))
    assert not {pair for pair, _ in seams(sheet)} & {pair for pair, _ in seams(quilt)}
    turns = Counter(turnings(facing[identity(edges)]).index(edges) for edges in quilt.values())
    assert max(turns.values()) <= math.ceil(count / 4)

    return sorted(sheet.items()), f"{cut_out[0].width:.1f} mm", sorted(quilt.items())


if __name__ == "__main__":
    for count in SHAPES:
        for motifs, printed in zip(MOTIF_COUNTS, PRINTED[count], strict=True):
            puzzles = [play(recipe) for recipe in recipes(count, motifs, [0, 1, 2, 3, 2**64 - 1])]
            digest = hashlib.sha256(json.dumps(puzzles).encode()).hexdigest()[:12]
            assert digest == printed, f"the puzzles of {count} patches and {motifs} motifs have changed"

        assert run(f"-p {count} -s 0") == run(f"-p {count} -m {USUAL_MOTIFS[count]} -s 0")
