// Finds every way to lay patches out so that each inner edge completes a motif.
import ./patches { Half, Patch }
import ./quilts { Layout, Placement, Shape }

// Returns each such layout once. A quilt appears once for each way that it can be turned.
pub fn solve(shape: Shape, patches: [Patch]) -> List<Layout> {
  require patches.size == shape.cells()

  var laid = List<Placement>(), found = List<Layout>()
  lay_the_rest(shape, patches, edit laid, edit found)
  found
}

// Adds every finished layout that begins with `laid` to `found`.
fn lay_the_rest(
  shape: Shape,
  patches: [Patch],
  edit laid: List<Placement>,
  edit found: List<Layout>,
) {
  cell = laid.size
  if cell == patches.size {
    found.push(laid)
    return
  }

  west: Half? = if cell % shape.columns > 0 {
    laid[cell - 1].face(patches).east.partner()
  } else {
    none
  }

  north: Half? = if cell >= shape.columns {
    laid[cell - shape.columns].face(patches).south.partner()
  } else {
    none
  }

  for patch in 0..patches.size {
    if laid.any(placement => placement.patch == patch) { continue }
    for turns in 0..4 {
      face = patches[patch].turned(turns)
      if (west is none or west == face.west) and (north is none or north == face.north) {
        laid.push(Placement { patch, turns })
        lay_the_rest(shape, patches, edit laid, edit found)
        _ = laid.pop()
      }
    }
  }
}
