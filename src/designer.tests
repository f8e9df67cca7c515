import ./patches { are_all_different }
import ./samples { layout, patch_list }

const nine = Shape { columns: 3, rows: 3 }
const four_motifs: List<Motif> = [:heart, :house, :tree, :star]

test "a design makes one quilt, which shows every motif" (seed: u64) {
  var rng = random.new(seed)
  patches = design(nine, four_motifs, edit rng).patches
  found = solver.solve(nine, patches)
  expect found.size == 4 and found.has(layouts.as_given(9))
  expect Set.of(layouts.seams(9, 3).map(seam => seam.first.half(patches).motif))
    == Set.of(four_motifs)
}

test "an alteration never takes the last of a motif off the seams" {
  // Each motif has just one seam, so most alterations there would.
  square = Shape { columns: 2, rows: 2 }
  var rng = random.new(each(0..20))
  patches = design(square, four_motifs, edit rng).patches
  expect Set.of(layouts.seams(4, 2).map(seam => seam.first.half(patches).motif))
    == Set.of(four_motifs)
}

test "twin patches count as a second quilt, and are altered until they differ" {
  square = Shape { columns: 2, rows: 2 }
  twins = patch_list("EABE EEba baEE BEEA")
  var rng = random.new(each(0..10))
  expect solver.solve(square, twins).has(layouts.as_given(4)) and not are_all_different(twins)

  altered = remove_rivals(square, four_motifs[..2], twins, edit rng) else panic("it gave up")
  expect altered.first_count == solver.solve(square, twins).size / 4
  expect altered.first_count > 1 and altered.alterations > 0
  expect solver.solve(square, altered.patches).size == 4 and are_all_different(altered.patches)
}

// Keeps one layout of each quilt, and takes nothing for granted about how often a quilt is found.
fn count_quilts(shape: Shape, patches: [Patch]) -> Int {
  var kept = List<Layout>()
  for found in solver.solve(shape, patches) {
    if not kept.any(other => layouts.is_same_quilt(shape, other, found)) { kept.push(found) }
  }

  kept.size
}

test "the first count is of quilts, whether they can face four ways or two" (seed: u64) {
  shape = each(nine, Shape { columns: 2, rows: 4 })
  var rng = random.new(seed)
  start = sew(shape, four_motifs, edit rng)
  if remove_rivals(shape, four_motifs, start, edit rng) is some(altered) {
    expect altered.first_count == count_quilts(shape, start)
    expect (altered.alterations == 0) == (altered.first_count == 1)
    expect count_quilts(shape, altered.patches) == 1
  }
}

test "a patch that fits its place in two ways makes two quilts, though they look alike" {
  square = Shape { columns: 2, rows: 2 }
  start = patch_list("BABA EECa bDEE cEEd")
  var rng = random.new(0)
  expect remove_rivals(square, four_motifs[..1], start, edit rng)?.first_count == 2
}

test "only the seams that a rival makes up are altered" {
  // Patch 3 is turned in its corner, so that its south meets patch 2, and its west meets patch 1.
  edges = falsely_joined_edges(layouts.seams(4, 2), layout("00 10 20 31"))
  expect edges.map(edge => "{edge.cell}{edge.side}") == ["2east", "3south", "1south", "3west"]
}
