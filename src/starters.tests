import ./patches { Patch, Side }
import ./recipes { MotifCount, QuiltSize }
import ./samples { quilt_of }

test "one starter can be enough, and some quilts need a whole row" {
  expect find(quilt_of(:nine, 6, 6)) == [1]
  expect find(quilt_of(:ten, 6, 23)) == [0, 1, 2, 3, 4]
}

test "filling goes back to an earlier square as soon as it's sure" {
  expect fill(quilt_of(:nine, 4, 7), [0, 2, 8]) == [0, 2, 8, 1, 5, 4, 3, 7, 6]
}

test "filling stops when no square is sure" {
  quilt = quilt_of(:nine, 4, 7)
  expect fill(quilt, []) == []
  expect fill(quilt, [0, 2]).size < 9
}

// Plays as a visitor does, who sees only the board and the loose patches, and goes from the last
// square to the first. Returns whether that fills the board.
fn visitor_finishes(quilt: SlipQuilt, given: [Square]) -> Bool {
  var board = Map<(Int, Int), Patch>(), loose = List<Patch>()
  for square, patch in quilt.patches {
    if given.has(square) {
      board[(square / quilt.columns, square % quilt.columns)] = patch
    } else {
      loose.push(patch)
    }
  }

  loop {
    before = loose.size
    for square in reverse 0..quilt.patches.size {
      place = (square / quilt.columns, square % quilt.columns)
      if not board.has(place) and matches(board, place, loose) is [(at, face)] {
        expect face == quilt.patches[square]
        board[place] = face
        _ = loose.remove(at)
      }
    }

    if loose.size == before { return loose.is_empty() }
  }
}

// Returns each loose patch and facing that matches the place's neighbors, if it has any.
fn matches(board: Map<(Int, Int), Patch>, place: (Int, Int), loose: [Patch]) -> List<(Int, Patch)> {
  var found = List<(Int, Patch)>()
  for at, patch in loose {
    for turns in 0..4 {
      var seams = List<Bool>()
      for side, (down, across) in [(-1, 0), (0, 1), (1, 0), (0, -1)] {
        neighbor = board.get((place.0 + down, place.1 + across)) else continue
        facing = neighbor.edge(Side.all[(side + 2) % 4])
        seams.push(patch.turned(turns).edge(Side.all[side]) == facing.partner())
      }

      if not seams.is_empty() and not seams.has(false) { found.push((at, patch.turned(turns))) }
    }
  }

  found
}

test "finds the starters that a visitor who tried every set would" (seed: u16, motifs: MotifCount) {
  quilt = quilt_of(each(QuiltSize.nine, QuiltSize.ten), motifs, seed)
  var sets: List<List<Square>> = [[]]
  for square in 0..quilt.patches.size { sets = sets + sets.map(set => set + [square]) }
  sets.sort_by(set => (set.size, set))
  expect sets.first_where(set => visitor_finishes(quilt, set)) == find(quilt)
}
