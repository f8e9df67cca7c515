import ./samples { half, layout, patch_list }

const square = Shape { columns: 2, rows: 2 }

test "finds one quilt in its four turnings" {
  expect solve(square, patch_list("EABE EECa bDEE cEEd"))
    == ["00 10 20 30", "13 33 03 23", "21 01 31 11", "32 22 12 02"].map(words => layout(words))
}

test "two tops don't make a motif, and nor do halves of different motifs" {
  expect solve(square, patch_list(each("EABE EECA bDEE cEEd", "EABE EECf bDEE cEEd"))).is_empty()
}

test "counts every order and turn when they all match" {
  expect solve(Shape { columns: 1, rows: 1 }, patch_list("ABCD")).size == 4

  // Tops and bottoms alternate like a chessboard: 2 colorings, 2 * 2 orders and 4 turns of each.
  expect solve(square, patch_list("AAAA AAAA aaaa aaaa")).size == 2 * 4 * 256
}

// Tries every patch and turn in every cell, and only then looks at the edges.
fn solve_slowly(columns: Int, patches: [Patch]) -> List<Layout> {
  var tried: List<Layout> = [[]]
  for _ in patches {
    var longer = List<Layout>()
    for start in tried {
      for patch in 0..patches.size {
        if start.any(placement => placement.patch == patch) { continue }
        for turns in 0..4 { longer.push(start + [Placement { patch, turns }]) }
      }
    }

    tried = longer
  }

  tried.filter(candidate => completes_every_motif(columns, patches, candidate))
}

fn completes_every_motif(columns: Int, patches: [Patch], candidate: [Placement]) -> Bool {
  for a, first in candidate {
    for b, second in candidate {
      (down, across) = (b / columns - a / columns, b % columns - a % columns)
      if (down, across) == (0, 1)
          and not are_whole(half_on(patches, first, 1), half_on(patches, second, 3)) {
        return false
      }

      if (down, across) == (1, 0)
          and not are_whole(half_on(patches, first, 2), half_on(patches, second, 0)) {
        return false
      }
    }
  }

  true
}

fn half_on(patches: [Patch], placement: Placement, side: Int) -> Half {
  patch = patches[placement.patch]
  [patch.north, patch.east, patch.south, patch.west][(side + 4 - placement.turns) % 4]
}

fn are_whole(a: Half, b: Half) -> Bool { a.motif == b.motif and a.end != b.end }

// Two motifs are few enough that random patches often make quilts.
type Letter = Int where 0 <= it <= 3

test "finds just what trying everything finds" (letters: [[Letter; 4]; 4]) {
  columns = each(1, 2, 4)
  patches = letters.map(edges => {
    halves = edges.map(letter => half("AaBb"[letter]))
    Patch { north: halves[0], east: halves[1], south: halves[2], west: halves[3] }
  })

  expect solve(Shape { columns, rows: 4 / columns }, patches) == solve_slowly(columns, patches)
}
