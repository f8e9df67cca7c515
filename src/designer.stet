// Sews a random quilt, and alters its edges until its patches make no other.
import random { Rng }
import ./layouts { Edge, Layout, Placement, Seam, Shape, is_a_turning, is_finished }
import ./patches { End, Half, Motif, Patch, Side }
import ./solver

// A quilt whose alterations have stopped helping is thrown away after this many tries.
const tries_per_quilt = 100

pub data Design {
  patches: List<Patch>,  // as they lie in the finished quilt
  first_count: Int,      // how many quilts there were before any edge was altered
  alterations: Int,
}

pub fn design(shape: Shape, motifs: [Motif], edit rng: Rng) -> Design {
  require 1 <= motifs.size <= layouts.seams(shape.cells(), shape.columns).size

  loop {
    patches = sew(shape, motifs, edit rng)
    if remove_rivals(shape, motifs, patches, edit rng) is some(finished) { return finished }
  }
}

// Returns a quilt whose seams use the motifs about equally. Its outer edges have halves too, so
// that nothing marks a patch as a corner or a side.
fn sew(shape: Shape, motifs: [Motif], edit rng: Rng) -> List<Patch> {
  var patches = List<Patch>()
  for _ in 0..shape.cells() {
    patches.push(Patch {
      north: random_half(motifs, edit rng),
      east: random_half(motifs, edit rng),
      south: random_half(motifs, edit rng),
      west: random_half(motifs, edit rng),
    })
  }

  var seams = layouts.seams(shape.cells(), shape.columns)
  rng.shuffle(edit seams)
  for at, seam in seams {
    half = random_half([motifs[at % motifs.size]], edit rng)
    change_edge(edit patches, seams, seam.first, half)
  }

  patches
}

fn random_half(motifs: [Motif], edit rng: Rng) -> Half {
  Half { motif: motifs[rng.below(motifs.size)], end: End.all[rng.below(2)] }
}

// Changes the edge across the seam too, if there is one, so that the quilt stays whole.
fn change_edge(edit patches: [Patch], seams: [Seam], edge: Edge, half: Half) {
  patches[edge.cell].set_edge(edge.side, half)
  for seam in seams {
    if seam.first == edge {
      patches[seam.second.cell].set_edge(seam.second.side, half.partner())
    }

    if seam.second == edge {
      patches[seam.first.cell].set_edge(seam.first.side, half.partner())
    }
  }
}

// Each try alters an edge that a rival relies on, and is kept unless it leaves more rivals, or
// takes the last of a motif out of the quilt. Twin patches go too, since swapping them makes a
// rival.
fn remove_rivals(shape: Shape, motifs: [Motif], take start: List<Patch>, edit rng: Rng) -> Design? {
  seams = layouts.seams(shape.cells(), shape.columns)
  var patches = start, rivals = find_rivals(shape, patches), alterations = 0
  first_count = 1 + rivals.size / shape.turnings()
  for _ in 0..tries_per_quilt {
    rival = pick(rivals, edit rng) else return Design { patches, first_count, alterations }
    edge =
      pick(falsely_joined_edges(seams, rival), edit rng) else panic("a rival has a seam of its own")
    half = random_half(motifs, edit rng)
    if half == edge.half(patches) { continue }

    var altered = copy patches
    change_edge(edit altered, seams, edge, half)
    if not motifs.all(motif => seams.any(seam => seam.first.half(altered).motif == motif)) {
      continue
    }

    remaining = find_rivals(shape, altered)
    if remaining.size <= rivals.size {
      patches = altered
      rivals = remaining
      alterations += 1
    }
  }

  // Even if the last try left no rival. Keeping that quilt would change what some numbers print.
  none
}

// Rng.choice isn't promised to stay the same in later releases of Stet. Rng.below is, so a puzzle's
// number will outlast an upgrade.
fn pick<T: Copy>(items: [T], edit rng: Rng) -> T? {
  if items.is_empty() { none } else { items[rng.below(items.size)] }
}

// A rival is a finished layout that isn't the intended quilt, however it's turned.
fn find_rivals(shape: Shape, patches: [Patch]) -> List<Layout> {
  claim every layout: Layout {
    result.has(layout)
      == (is_finished(shape.columns, patches, layout)
        and not is_a_turning(shape, layouts.as_given(patches.size), layout))
  }

  claim result.all_distinct(layout => layout)

  intended = layouts.as_given(patches.size)
  solver.solve(shape, patches).filter(layout => not layouts.is_same_quilt(shape, intended, layout))
}

// Returns the edges, as the intended quilt names them, that only the rival joins together.
fn falsely_joined_edges(seams: [Seam], rival: [Placement]) -> List<Edge> {
  var edges = List<Edge>()
  for seam in seams {
    first = intended_edge(rival, seam.first)
    second = intended_edge(rival, seam.second)
    if not seams.has(Seam { first, second })
        and not seams.has(Seam { first: second, second: first }) {
      edges.extend([first, second])
    }
  }

  edges
}

fn intended_edge(rival: [Placement], edge: Edge) -> Edge {
  placement = rival[edge.cell]
  Edge { cell: placement.patch, side: Side.all[(Int(edge.side) + 4 - placement.turns) % 4] }
}
