// What it means to lay patches out as a quilt, and when two layouts are the same quilt.
import ./patches { Half, Patch, Side, Turns }

pub type Length = Int where 1 <= it <= 16

// A quilt's cells are numbered from 0, in reading order.
pub data Shape { columns: Length, rows: Length }

pub fn Shape.cells(self) -> Int { @columns * @rows }

// How many ways a whole quilt can face and still have this shape.
pub fn Shape.turnings(self) -> Int {
  if @columns == @rows { 4 } else { 2 }
}

// Which patch lies in a cell, and how far it has been turned.
pub data Placement { patch: Size, turns: Turns }

// A placement for each cell.
pub type Layout = List<Placement>

pub fn Placement.face(self, patches: [Patch]) -> Patch { patches[@patch].turned(@turns) }

pub fn Placement.turned(self, turns: Turns) -> Placement {
  Placement { patch: @patch, turns: (@turns + turns) % 4 }
}

// Whether the layout uses every patch once, and every inner edge completes a motif.
pub spec fn is_finished(columns: Length, patches: [Patch], layout: [Placement]) -> Bool {
  layout.size == patches.size and is_well_laid(columns, patches, layout)
}

// The same, for the cells that have been filled so far.
pub spec fn is_well_laid(columns: Length, patches: [Patch], laid: [Placement]) -> Bool {
  (every placement in laid { placement.patch < patches.size })
    and (every cell in 0..laid.size, earlier in 0..cell { laid[earlier].patch != laid[cell].patch })
    and (every cell in 1..laid.size {
      if cell % columns > 0 {
        are_whole(shown(patches, laid[cell - 1]).east, shown(patches, laid[cell]).west)
      }
    })
    and (every cell in columns..laid.size {
      are_whole(shown(patches, laid[cell - columns]).south, shown(patches, laid[cell]).north)
    })
}

pub spec fn shown(patches: [Patch], placement: Placement) -> Patch {
  require placement.patch < patches.size

  patches[placement.patch].turned(placement.turns)
}

pub spec fn are_whole(a: Half, b: Half) -> Bool { a.motif == b.motif and a.end != b.end }

// Returns the layout that leaves every patch where it is.
pub fn as_given(count: Size) -> Layout {
  List.filled_by(count, patch => Placement { patch, turns: 0 })
}

// One side of one cell.
pub data Edge { cell: Size, side: Side }

pub fn Edge.half(self, patches: [Patch]) -> Half { patches[@cell].edge(@side) }

// Two edges that touch.
pub data Seam { first: Edge, second: Edge }

// Returns the seams among `count` cells in rows of `columns`. The last row may be short.
pub fn seams(count: Size, columns: Length) -> List<Seam> {
  var found = List<Seam>()
  for cell in 0..count {
    if cell % columns > 0 {
      found.push(Seam {
        first: Edge { cell: cell - 1, side: :east },
        second: Edge { cell, side: :west },
      })
    }

    if cell >= columns {
      found.push(Seam {
        first: Edge { cell: cell - columns, side: :south },
        second: Edge { cell, side: :north },
      })
    }
  }

  found
}

// Whether turning the whole of one layout gives the other. Only a square keeps its shape after a
// quarter turn.
pub fn is_same_quilt(shape: Shape, first: [Placement], second: [Placement]) -> Bool {
  require first.size == shape.cells() and second.size == shape.cells()

  first == second
    or is_half_turn(first, second)
    or (shape.columns == shape.rows
      and (is_quarter_turn(shape.rows, first, second)
        or is_quarter_turn(shape.rows, second, first)))
}

fn is_half_turn(from: [Placement], to: [Placement]) -> Bool {
  for cell, placement in from {
    if to[to.size - 1 - cell] != placement.turned(2) { return false }
  }

  true
}

// A clockwise turn makes the top row into the right-hand column.
fn is_quarter_turn(length: Length, from: [Placement], to: [Placement]) -> Bool {
  for cell, placement in from {
    row = cell / length
    column = cell % length
    if to[column * length + length - 1 - row] != placement.turned(1) { return false }
  }

  true
}
