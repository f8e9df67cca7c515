// What it means to lay patches out as a quilt, and when two layouts are the same quilt. A layout
// is upright unless it's called sideways, and is made of cells. The slip's quilt has squares.
import ./patches { Half, Motif, Patch, Side, Turns }

pub type Length = Int where 1 <= it <= 16

// A quilt's cells are numbered from 0, in reading order.
pub data Shape { columns: Length, rows: Length }

pub fn Shape.cells(self) -> Int { @columns * @rows }

// How many ways a whole quilt can face and still have this shape.
pub fn Shape.turnings(self) -> Int {
  if @columns == @rows { 4 } else { 2 }
}

// Which patch lies in a cell, and how far it has been turned.
pub data Placement { patch: Size, turns: Turns }

// A placement for each cell.
pub type Layout = List<Placement>

pub fn Placement.face(self, patches: [Patch]) -> Patch { patches[@patch].turned(@turns) }

pub fn Placement.turned(self, turns: Turns) -> Placement {
  Placement { patch: @patch, turns: (@turns + turns) % 4 }
}

// Whether the layout uses every patch once, and every inner edge completes a motif.
pub spec fn is_finished(columns: Length, patches: [Patch], layout: [Placement]) -> Bool {
  layout.size == patches.size and is_well_laid(columns, patches, layout)
}

// The same, for the cells that have been filled so far.
pub spec fn is_well_laid(columns: Length, patches: [Patch], laid: [Placement]) -> Bool {
  (every placement in laid { placement.patch < patches.size })
    and (every cell in 0..laid.size, earlier in 0..cell { laid[earlier].patch != laid[cell].patch })
    and (every cell in 1..laid.size {
      if cell % columns > 0 {
        are_whole(shown(patches, laid[cell - 1]).east, shown(patches, laid[cell]).west)
      }
    })
    and (every cell in columns..laid.size {
      are_whole(shown(patches, laid[cell - columns]).south, shown(patches, laid[cell]).north)
    })
}

pub spec fn shown(patches: [Patch], placement: Placement) -> Patch {
  require placement.patch < patches.size

  patches[placement.patch].turned(placement.turns)
}

pub spec fn are_whole(a: Half, b: Half) -> Bool { a.motif == b.motif and a.end != b.end }

// Whether the motif's top meets its bottom at some seam of the layout.
pub spec fn is_ever_whole(
  columns: Length,
  patches: [Patch],
  layout: [Placement],
  motif: Motif,
) -> Bool {
  require every placement in layout { placement.patch < patches.size }

  any cell in 0..layout.size {
    (cell % columns > 0
        and make_up(
          motif,
          shown(patches, layout[cell - 1]).east,
          shown(patches, layout[cell]).west,
        ))
      or (cell >= columns
        and make_up(
          motif,
          shown(patches, layout[cell - columns]).south,
          shown(patches, layout[cell]).north,
        ))
  }
}

pub spec fn make_up(motif: Motif, a: Half, b: Half) -> Bool { a.motif == motif and are_whole(a, b) }

pub fn is_on_a_seam(columns: Length, patches: [Patch], layout: [Placement], motif: Motif) -> Bool {
  proved require is_finished(columns, patches, layout)
  claim result == is_ever_whole(columns, patches, layout, motif)

  for cell, placement in layout {
    face = placement.face(patches)
    if cell % columns > 0 and face.west.motif == motif { return true }
    if cell >= columns and face.north.motif == motif { return true }
  }

  false
}

// Returns the layout that leaves every patch where it is.
pub fn as_given(count: Size) -> Layout {
  List.filled_by(count, patch => Placement { patch, turns: 0 })
}

// One side of one cell.
pub data Edge { cell: Size, side: Side }

pub fn Edge.half(self, patches: [Patch]) -> Half { patches[@cell].edge(@side) }

// Two edges that touch.
pub data Seam { first: Edge, second: Edge }

// Returns the seams among `count` cells in rows of `columns`. The last row may be short.
pub fn seams(count: Size, columns: Length) -> List<Seam> {
  var found = List<Seam>()
  for cell in 0..count {
    if cell % columns > 0 {
      found.push(Seam {
        first: Edge { cell: cell - 1, side: :east },
        second: Edge { cell, side: :west },
      })
    }

    if cell >= columns {
      found.push(Seam {
        first: Edge { cell: cell - columns, side: :south },
        second: Edge { cell, side: :north },
      })
    }
  }

  found
}

// Whether picking up the whole of one layout and turning it that far gives the other.
pub spec fn is_turned_by(shape: Shape, from: [Placement], to: [Placement], turns: Turns) -> Bool {
  from.size == shape.cells()
    and to.size == shape.cells()
    and (turns % 2 == 0 or shape.columns == shape.rows)
    and every row in 0..shape.rows, column in 0..shape.columns {
      to.get(cell_after(shape, row, column, turns)) is some(moved)
        and from.get(row * shape.columns + column) is some(placement)
        and moved.patch == placement.patch
        and moved.turns == (placement.turns + turns) % 4
    }
}

pub spec fn cell_after(shape: Shape, row: Int, column: Int, turns: Turns) -> Int {
  from_bottom = shape.rows - 1 - row
  from_right = shape.columns - 1 - column
  match turns {
    0 => row * shape.columns + column
    1 => column * shape.columns + from_bottom
    2 => from_bottom * shape.columns + from_right
    else => from_right * shape.columns + row
  }
}

pub spec fn is_a_turning(shape: Shape, from: [Placement], to: [Placement]) -> Bool {
  is_turned_by(shape, from, to, 0)
    or is_turned_by(shape, from, to, 1)
    or is_turned_by(shape, from, to, 2)
    or is_turned_by(shape, from, to, 3)
}

// A different quilt must never pass for a turned one: patches that touch still do after a turn.
pub proof fn turning_keeps_neighbors(shape: Shape, row: Size, column: Size, turns: Turns) {
  require row < shape.rows and column < shape.columns
  require turns % 2 == 0 or shape.columns == shape.rows

  spec cell = cell_after(shape, row, column, turns)
  claim 0 <= cell < shape.cells()
  claim column == 0 or touch(shape.columns, cell, cell_after(shape, row, column - 1, turns))
  claim row == 0 or touch(shape.columns, cell, cell_after(shape, row - 1, column, turns))
}

spec fn turns_between(shape: Shape, from: [Placement], to: [Placement]) -> Turns {
  require is_a_turning(shape, from, to)

  claim is_turned_by(shape, from, to, result)

  if is_turned_by(shape, from, to, 0) { return 0 }
  if is_turned_by(shape, from, to, 1) { return 1 }
  if is_turned_by(shape, from, to, 2) { 2 } else { 3 }
}

// Returns the two neighboring cells that a turn brings to the start of the top row.
pub spec fn turned_to_the_start(shape: Shape, from: [Placement], to: [Placement]) -> (Int, Int) {
  require shape.columns >= 2 and is_a_turning(shape, from, to)

  claim 0 <= result.0 < from.size and 0 <= result.1 < from.size and to.size >= 2
  claim touch(shape.columns, result.0, result.1)
  claim from[result.0].patch == to[0].patch and from[result.1].patch == to[1].patch

  turns = turns_between(shape, from, to)
  (bottom, right) = (shape.rows - 1, shape.columns - 1)
  (row, column, next_row, next_column) = match turns {
    0 => (0, 0, 0, 1)
    1 => (bottom, 0, bottom - 1, 0)
    2 => (bottom, right, bottom, right - 1)
    else => (0, right, 1, right)
  }

  prove cell_after(shape, row, column, turns) == 0
  prove cell_after(shape, next_row, next_column, turns) == 1
  (row * shape.columns + column, next_row * shape.columns + next_column)
}

// If all patches face one way after the whole quilt is turned, they did before.
pub proof fn turning_keeps_one_facing(
  shape: Shape,
  from: [Placement],
  to: [Placement],
  facing: Turns,
) {
  require is_a_turning(shape, from, to)
  require every placement in to { placement.turns == facing }

  claim every placement in from { placement.turns == from[0].turns }

  turns = turns_between(shape, from, to)
  prove every cell in 0..from.size { (from[cell].turns + turns) % 4 == facing } by {
    (row, column) = (cell / shape.columns, cell % shape.columns)
    prove to.get(cell_after(shape, row, column, turns)) is some(moved)
      and moved.turns == (from[cell].turns + turns) % 4
  }
}

// Takes a quilt that's laid on its side, in rows of `shape.rows`, and turns it back
// counterclockwise.
pub spec fn stood_upright(shape: Shape, patches: [Patch], sideways: [Placement]) -> [Placement] {
  require patches.size == shape.cells() and is_finished(shape.rows, patches, sideways)

  claim is_finished(shape.columns, patches, result)
  claim every cell, placement in result {
    placement == sideways[cell_on_its_side(shape, cell)].turned(3)
  }

  upright =
    range_list(0, shape.cells()).map(cell => sideways[cell_on_its_side(shape, cell)].turned(3))
  prove every cell in 1..shape.cells() {
    if cell % shape.columns > 0 {
      are_whole(shown(patches, upright[cell - 1]).east, shown(patches, upright[cell]).west)
    }
  } by {
    at = cell_on_its_side(shape, cell)
    prove if cell % shape.columns > 0 { cell_on_its_side(shape, cell - 1) == at - shape.rows } by {
      cases shape.columns
    }
  }

  prove every cell in shape.columns..shape.cells() {
    are_whole(
      shown(patches, upright[cell - shape.columns]).south,
      shown(patches, upright[cell]).north,
    )
  } by {
    at = cell_on_its_side(shape, cell)
    prove cell_on_its_side(shape, cell - shape.columns) == at + 1
    prove (at + 1) % shape.rows > 0
  }

  upright
}

// Where a cell of the upright quilt is after a clockwise quarter turn.
pub spec fn cell_on_its_side(shape: Shape, cell: Int) -> Int {
  require 0 <= cell < shape.cells()

  claim 0 <= result < shape.cells()

  cell % shape.columns * shape.rows + shape.rows - 1 - cell / shape.columns
}

// Whether two cells share a seam, in rows of `columns`.
pub spec fn touch(columns: Length, a: Int, b: Int) -> Bool {
  (a - b).abs() == columns or ((a - b).abs() == 1 and max(a, b) % columns > 0)
}

// Whether turning the whole of one layout gives the other. Only a square keeps its shape after a
// quarter turn.
pub fn is_same_quilt(shape: Shape, first: [Placement], second: [Placement]) -> Bool {
  require first.size == shape.cells() and second.size == shape.cells()

  claim result == is_a_turning(shape, first, second)

  is_square = shape.columns == shape.rows
  matches_after(shape, first, second, 0)
    or matches_after(shape, first, second, 2)
    or (is_square
      and (matches_after(shape, first, second, 1) or matches_after(shape, first, second, 3)))
}

fn matches_after(shape: Shape, from: [Placement], to: [Placement], turns: Turns) -> Bool {
  require from.size == shape.cells() and to.size == shape.cells()
  require turns % 2 == 0 or shape.columns == shape.rows

  claim result == is_turned_by(shape, from, to, turns)

  for row in 0..shape.rows {
    for column in 0..shape.columns {
      if to[turned_cell(shape, row, column, turns)]
          != from[row * shape.columns + column].turned(turns) {
        return false
      }
    }
  }

  true
}

fn turned_cell(shape: Shape, row: Size, column: Size, turns: Turns) -> Int {
  require row < shape.rows and column < shape.columns
  require turns % 2 == 0 or shape.columns == shape.rows

  claim result == cell_after(shape, row, column, turns)

  // A clockwise quarter turn makes the top row into the right-hand column.
  (new_row, new_column) = if turns % 2 == 1 {
    (column, shape.rows - 1 - row)
  } else {
    (row, column)
  }

  cell = new_row * shape.columns + new_column

  // A half turn reverses the reading order.
  if turns >= 2 { shape.cells() - 1 - cell } else { cell }
}
