// Finds every way to lay patches out so that each inner edge completes a motif.
import ./patches { Half, Patch }
import ./quilts { Layout, Placement, Shape }

// The halves that a cell's neighbors call for. A side with no neighbor takes anything.
data Gap { west: Half?, north: Half? }

// The placements that fit each gap. Looking them up is far quicker than trying every patch.
type Fits = Map<Gap, List<Placement>>

// Returns each such layout once. A quilt appears once for each way that it can be turned.
pub fn solve(shape: Shape, patches: [Patch]) -> List<Layout> {
  require patches.size == shape.cells()

  var laid = List<Placement>(), found = List<Layout>()
  lay_the_rest(shape.columns, patches, list_fits(patches), edit laid, edit found)
  found
}

fn list_fits(patches: [Patch]) -> Fits {
  var fits = Fits()
  for patch in 0..patches.size {
    for turns in 0..4 {
      placement = Placement { patch, turns }
      face = placement.face(patches)
      fits.get_or_insert(Gap { west: none, north: none }, []).push(placement)
      fits.get_or_insert(Gap { west: face.west, north: none }, []).push(placement)
      fits.get_or_insert(Gap { west: none, north: face.north }, []).push(placement)
      fits.get_or_insert(Gap { west: face.west, north: face.north }, []).push(placement)
    }
  }

  fits
}

fn next_gap(columns: quilts.Length, patches: [Patch], laid: [Placement]) -> Gap {
  cell = laid.size
  var gap = Gap { west: none, north: none }
  if cell % columns > 0 { gap.west = laid[cell - 1].face(patches).east.partner() }
  if cell >= columns {
    gap.north = laid[cell - columns].face(patches).south.partner()
  }

  gap
}

// Adds every finished layout that begins with `laid` to `found`.
fn lay_the_rest(
  columns: quilts.Length,
  patches: [Patch],
  fits: Fits,
  edit laid: Layout,
  edit found: List<Layout>,
) {
  if laid.size == patches.size {
    found.push(laid)
    return
  }

  candidates = fits.get(next_gap(columns, patches, laid)) else return
  for candidate in candidates {
    if laid.any(placement => placement.patch == candidate.patch) { continue }
    laid.push(candidate)
    lay_the_rest(columns, patches, fits, edit laid, edit found)
    _ = laid.pop()
  }
}
