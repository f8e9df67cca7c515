"""Solves a puzzle from its patches' edges alone. It shares no code with the program that it checks.

A quilt, a board or a sheet is a dict from (row, column) to a patch's edges.
"""
import itertools

STEPS = [(-1, 0), (0, 1), (1, 0), (0, -1)]  # north, east, south, west


def turnings(edges):
    return [edges[turn:] + edges[:turn] for turn in range(4)]


def identity(edges):
    return min(turnings(edges))


def partner(half):
    return half[0], "top" if half[1] == "bottom" else "bottom"


def seams(grid):
    """Yields each two patches that touch, and whether they complete a motif."""
    for (row, column), edges in grid.items():
        for cell, side in ((row, column + 1), 1), ((row + 1, column), 2):
            if cell in grid:
                pair = frozenset([identity(edges), identity(grid[cell])])
                yield pair, partner(edges[side]) == grid[cell][(side + 2) % 4]


def count_layouts(patches, columns):
    fits = {}
    for number, edges in enumerate(patches):
        for face in turnings(edges):
            for above in None, partner(face[0]):
                for beside in None, partner(face[3]):
                    fits.setdefault((above, beside), []).append((1 << number, face))

    def count(laid, used):
        if len(laid) == len(patches):
            return 1
        above = laid[-columns][2] if len(laid) >= columns else None
        beside = laid[-1][1] if len(laid) % columns else None
        return sum(count(laid + [face], used | bit) for bit, face in fits.get((above, beside), []) if not used & bit)

    return count([], 0)


def only_match(board, loose, square):
    """Returns what a visitor can be sure of for this square, if anything."""
    neighbors = [board.get((square[0] + down, square[1] + across)) for down, across in STEPS]
    wanted = [(side, partner(edges[(side + 2) % 4])) for side, edges in enumerate(neighbors) if edges]
    if square in board or not wanted:
        return None
    faces = [face for face in loose if all(face[side] == half for side, half in wanted)]
    return faces[0] if len(faces) == 1 else None


def fill(given, cut_out, squares):
    """Returns the board, in the order that it's laid, once no square is sure."""
    board = dict(given)
    loose = {face for edges in cut_out for face in turnings(edges)}
    loose -= {face for edges in given.values() for face in turnings(edges)}
    while sure := next(((square, face) for square in squares if (face := only_match(board, loose, square))), None):
        board[sure[0]] = sure[1]
        loose -= set(turnings(sure[1]))
    return board


def find_starters(quilt, cut_out):
    squares = sorted(quilt)
    for count in itertools.count():
        for starters in itertools.combinations(squares, count):
            board = fill({square: quilt[square] for square in starters}, cut_out, squares)
            assert board.items() <= quilt.items(), "a sure patch isn't the slip's"
            if board == quilt:
                return starters, list(board)


def facings(quilt):
    """Yields the whole quilt as it lies, and after each clockwise quarter turn."""
    for _ in range(4):
        yield quilt
        bottom, _ = max(quilt)
        quilt = {(column, bottom - row): turnings(edges)[3] for (row, column), edges in quilt.items()}
