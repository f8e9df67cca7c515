"""Checks the built program's boards against a quilt and its starters, by where their ink lands."""
import copy
import itertools

from . import ink
from .marks import bounds, group_with, is_a, is_dashed, is_inside, overlap, split_by, words
from .page_checks import check_paper
from .pages import read_patches, read_svg, square_name


def read_squares(marks, width):
    """Returns each square's middle, by the row and column that the margins give it."""
    middles = []
    for mark in marks:
        if is_a("rect", mark) and mark.style["fill"] != "none":
            corner, _, opposite, *_ = mark.outlines[0]
            assert abs(opposite - corner - width * (1 + 1j)) < 1e-6, "a cut patch doesn't fit its square"
            middles.append((corner + opposite) / 2)

    labels, squares = words(marks), {}
    for at in middles:
        [row] = [text for text, where in labels if text in "ABCD" and abs((where - at).imag) < 3]
        [column] = [
            text for text, where in labels
            if text.isdigit() and abs((where - at).real) < 1 and 0 < (at - where).imag < 4 * width
            and not any(other.isdigit() and where.imag < lower.imag < at.imag for other, lower in labels)
        ]
        assert squares.setdefault(("ABCD".index(row), int(column) - 1), at) == at
    return squares


def check_parts(marks, squares, width):
    """Checks that the squares touch, once the parts of a long board are cut out and joined."""
    cuts = [mark.outlines[0] for mark in marks if is_dashed(mark)]
    assert len(cuts) == (2 if len(squares) == 14 else 0)
    shift = 0
    if cuts:
        [(_, top_right, bottom_right, *_), (top_left, _, _, bottom_left, _)] = cuts
        shift = top_right - top_left
        assert abs(bottom_left + shift - bottom_right) < 1e-6
        boxes = [(line[0].real, line[0].imag, line[2].real, line[2].imag) for line in cuts]
        assert not overlap(*boxes)
        for text, at in [*words(marks), *((square_name(square), at) for square, at in squares.items())]:
            is_cut_out = any(is_inside((at.real, at.imag) * 2, box) for box in boxes)
            assert is_cut_out != ("tape them together, column 4 to column 5" in text or text.startswith("Keep "))
        assert any("tape" in text for text, _ in words(marks))

    for (row, column), at in squares.items():
        joined = at + (shift if column >= 4 else 0)
        assert abs(joined - squares[0, 0] - width * complex(column, row)) < 1e-6, "squares don't touch"


def check_nothing_is_lost(parts, label, level):
    """Checks that cutting out a board leaves the visitor all that an uncut one would give."""
    cuts = [bounds([mark]) for mark in parts["board"] if is_dashed(mark)]
    if not cuts:
        return

    note = " ".join(text for text, _ in words(parts["board"]) if text.startswith("Keep ") and "beside the board" in text)
    for needed, marks in ("instructions", parts[None]), ("key", parts["key"]):
        assert needed in note or any(is_inside(bounds(marks), cut) for cut in cuts), f"cutting loses the {needed}"

    for cut in cuts:
        inside = [text for text, _ in words(mark for mark in parts["board"] if is_inside(bounds([mark]), cut))]
        assert f"Puzzle {label}, {level} board" in inside, "a part doesn't give its number and level"


def check_words_are_clear(marks):
    """Checks that no line of words touches other words, a square or a dashed line."""
    obstacles = []
    for mark in marks:
        if is_dashed(mark):
            [line] = mark.outlines
            obstacles += [(mark, bounds([mark._replace(outlines=[ends])])) for ends in zip(line, line[1:])]
        else:
            obstacles.append((mark, bounds([mark])))

    for mark in marks:
        if is_a("text", mark) and " " in (text := mark.groups[-1].element.text):
            box = bounds([mark])
            assert not any(overlap(box, its_box) for other, its_box in obstacles if other is not mark), text


def check_key(marks, motifs):
    shown = []
    for use, its_marks in split_by(marks, "href").items():
        if use:
            assert use.unit.real > 0 and use.unit.imag == 0 and not any(mark.clips for mark in its_marks)
            [label] = [text for text, at in words(marks) if abs((at - use.origin).real) < 1]
            assert use.element.get("href") == f"#{label}"
            shown.append(f"#{label}")
    assert sorted(shown) == sorted(motifs)


def check_board(page, label, level, quilt, shown, width):
    check_paper(page)

    # A wide board lies a quarter turn clockwise, so a visitor turns the paper back to read it.
    if len(quilt) in (10, 15):
        page = copy.copy(page)
        page.attrib = {**page.attrib, "transform": "rotate(-90)"}
    _, *marks = filter(ink.visible, ink.read_marks(page))
    units = [mark.groups[-1].unit for mark in marks if is_a("text", mark)]
    assert all(abs(unit - abs(unit)) < 1e-6 for unit in units), "some words face another way"

    parts = {group and group.element.get("id"): part for group, part in split_by(marks, "id").items()}
    assert set(parts) == {None, "board", "key"}
    assert not any(overlap(bounds(a), bounds(b)) for a, b in itertools.combinations(parts.values(), 2))
    check_key(parts["key"], {motif for edges in quilt.values() for motif, _ in edges})

    lines = [mark for mark in parts["board"] if not group_with(mark, "class")]
    squares = read_squares(lines, width)
    assert set(squares) == set(quilt)
    check_parts(lines, squares, width)
    check_words_are_clear(parts[None] + lines)
    check_nothing_is_lost({**parts, "board": lines}, label, level)

    # Each square has its starter or its name, and the file has no half of any other patch.
    patches = read_patches(page)
    assert sum("clip-path" in element.attrib for element in page.iter()) == 4 * len(shown)
    for square, at in squares.items():
        drawn = [patch for patch in patches if abs(patch.middle - at) < 1e-6 and abs(patch.width - width) < 1e-6]
        named = [text for text, where in words(lines) if abs(where - at) < width / 2]
        assert [patch.edges for patch in drawn] + named == [quilt[square] if square in shown else square_name(square)]


def check_boards(options, label, quilt, starters, width):
    """Checks the board of each level, for cut patches of this width. Returns their SVGs."""
    pages = []
    for level, shown in ("easy", starters), ("medium", starters[:1]), ("hard", []):
        page = read_svg(f"{options} --board {level}")
        assert f"{label}, {level} board" in "".join(page.itertext())
        check_board(page, label, level, quilt, shown, width)
        pages.append(page)
    return pages
