// Finds every way to lay patches out so that each inner edge completes a motif.
import ./layouts { Layout, Length, Placement, Shape, is_finished, is_well_laid, shown }
import ./patches { Half, Patch }

// The halves that a cell's neighbors call for. A side with no neighbor takes anything.
data CellNeeds { west: Half?, north: Half? }

// The placements that meet a cell's needs. Looking them up is far quicker than trying every patch.
type Fits = Map<CellNeeds, List<Placement>>

// Returns each such layout once. A quilt appears once for each way that it can be turned.
pub fn solve(shape: Shape, patches: [Patch]) -> List<Layout> {
  require patches.size == shape.cells()

  claim every layout: Layout {
    result.has(layout) == is_finished(shape.columns, patches, layout)
  }

  claim result.all_distinct(layout => layout)

  var laid = List<Placement>(), found = List<Layout>()
  lay_the_rest(shape.columns, patches, list_fits(patches), edit laid, edit found)
  found
}

spec fn meets(patches: [Patch], needs: CellNeeds, placement: Placement) -> Bool {
  placement.patch < patches.size
    and (needs.west is none or needs.west == shown(patches, placement).west)
    and (needs.north is none or needs.north == shown(patches, placement).north)
}

spec fn is_listed(fits: Fits, needs: CellNeeds, placement: Placement) -> Bool {
  fits.get(needs) is some(placements) and placements.has(placement)
}

spec fn lists_all_fits(patches: [Patch], fits: Fits) -> Bool {
  every needs: CellNeeds, placement: Placement {
    is_listed(fits, needs, placement) == meets(patches, needs, placement)
  }
}

spec fn lists_each_once(fits: Fits) -> Bool {
  every needs: CellNeeds {
    if fits.get(needs) is some(placements) { placements.all_distinct(placement => placement) }
  }
}

fn list_fits(patches: [Patch]) -> Fits {
  claim lists_all_fits(patches, result) and lists_each_once(result)

  var fits = Fits()
  for patch in 0..patches.size {
    for turns in 0..4 {
      invariant lists_each_once(fits)
      invariant every needs: CellNeeds, other: Placement {
        is_listed(fits, needs, other)
          == (meets(patches, needs, other)
            and (other.patch < patch or (other.patch == patch and other.turns < turns)))
      }

      placement = Placement { patch, turns }
      face = placement.face(patches)
      add_fit(edit fits, CellNeeds { west: none, north: none }, placement)
      add_fit(edit fits, CellNeeds { west: face.west, north: none }, placement)
      add_fit(edit fits, CellNeeds { west: none, north: face.north }, placement)
      add_fit(edit fits, CellNeeds { west: face.west, north: face.north }, placement)
    }
  }

  fits
}

fn add_fit(edit fits: Fits, needs: CellNeeds, placement: Placement) {
  claim every any_needs: CellNeeds, other: Placement {
    is_listed(fits, any_needs, other)
      == (is_listed(old fits, any_needs, other) or (any_needs == needs and other == placement))
  }

  claim if lists_each_once(old fits) and not is_listed(old fits, needs, placement) {
    lists_each_once(fits)
  }

  fits.get_or_insert(needs, []).push(placement)
}

fn next_needs(columns: Length, patches: [Patch], laid: [Placement]) -> CellNeeds {
  cell = laid.size
  var needs = CellNeeds { west: none, north: none }
  if cell % columns > 0 { needs.west = laid[cell - 1].face(patches).east.partner() }
  if cell >= columns {
    needs.north = laid[cell - columns].face(patches).south.partner()
  }

  needs
}

// Adds every finished layout that begins with `laid` to `found`, once each.
fn lay_the_rest(
  columns: Length,
  patches: [Patch],
  fits: Fits,
  edit laid: Layout,
  edit found: List<Layout>,
) {
  proved require lists_all_fits(patches, fits) and is_well_laid(columns, patches, laid)
  proved require lists_each_once(fits) and found.all_distinct(layout => layout)
  proved require every layout in found { not laid.is_prefix_of(layout) }
  claim laid == old laid
  claim found.all_distinct(layout => layout)
  claim every layout: Layout {
    found.has(layout)
      == ((old found).has(layout)
        or (is_finished(columns, patches, layout) and laid.is_prefix_of(layout)))
  }

  if laid.size == patches.size {
    found.push(laid)
    return
  }

  candidates = fits.get(next_needs(columns, patches, laid)) else return
  for at, candidate in candidates {
    invariant laid == old laid
    invariant found.all_distinct(layout => layout)
    invariant every layout: Layout {
      found.has(layout)
        == ((old found).has(layout)
          or (is_finished(columns, patches, layout)
            and laid.is_prefix_of(layout)
            and layout.size > laid.size
            and candidates[..at].has(layout[laid.size])))
    }

    if laid.any(placement => placement.patch == candidate.patch) { continue }
    laid.push(candidate)
    lay_the_rest(columns, patches, fits, edit laid, edit found)
    _ = laid.pop()
  }
}
