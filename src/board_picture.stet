// Draws a board's squares, whole or in two parts. Lengths are in a patch's own units.
import markup
import ./boards { Board }
import ./colors
import ./drawing { patch_units }
import ./paper { font_size_to_fit }
import ./squares

// Room beside the squares for the names of rows and columns.
const margin = 14

// Room between two parts for the note on joining them.
const note_height = 24

// Room below a part's squares for the puzzle's number and level.
const title_height = 12

// A drawing with its top left corner at the origin.
pub data Picture { width: Int, height: Int, drawn: Html }

pub fn whole(board: Board) -> Picture { part(board, 0, board.columns) }

// Draws the columns from `first` up to `end`. Rows and columns are named in the margin too, where
// no patch covers them.
fn part(board: Board, first: Int, end: Int) -> Picture {
  rows = board.squares.size / board.columns
  width = (end - first) * patch_units
  var drawn = List<Html>()
  for column in first..end {
    x = (column - first) * patch_units + patch_units / 2
    drawn.push("<text x=\"{x}\" y=\"{margin - 4}\">{column + 1}</text>\n")
    for row in 0..rows {
      y = margin + row * patch_units + patch_units / 2
      drawn.push(draw_square(board, row * board.columns + column, x, y))
    }
  }

  // A second part has its row names on the right, away from the join.
  names_x = if first == 0 { -margin / 2 } else { width + margin / 2 }
  for row in 0..rows {
    y = margin + row * patch_units + patch_units / 2 + 3
    drawn.push("<text x=\"{names_x}\" y=\"{y}\">{squares.row_name(row)}</text>\n")
  }

  Picture { width, height: margin + rows * patch_units, drawn: "{drawn}" }
}

// Draws a square with its middle at this point.
fn draw_square(board: Board, square: Size, x: Int, y: Int) -> Html {
  inside: Html = match board.squares[square] {
    some(starter) => drawing.draw_patch(starter, x, y)
    none => "<text x=\"{x}\" y=\"{y + 6}\" font-size=\"18\" fill=\"{colors.faint}\">{squares.name(board.columns, square)}</text>\n"
  }

  "<rect x=\"{x - patch_units / 2}\" y=\"{y - patch_units / 2}\" width=\"{patch_units}\" height=\"{patch_units}\" fill=\"{colors.cream}\" stroke=\"{colors.outline}\"/>\n{inside}"
}

// Draws the left part above the right one. Each is cut with its margin, except along the join,
// where the squares have to touch.
pub fn two_parts(board: Board, title: Str) -> Picture {
  join = board.columns.ceil_div(2)
  (left, right) = (part(board, 0, join), part(board, join, board.columns))
  cut_height = left.height + title_height
  drawn: Html = """
    {left.drawn}{title_below(left, title)}{cutting_line(-margin, left.width + margin, cut_height)}
    <g font-size="8" fill="{colors.red}">
    <text x="{left.width / 2}" y="{cut_height + 9}">Cut out both parts on the dashed lines, and tape them together, column {join} to column {join + 1}.</text>
    <text x="{left.width / 2}" y="{cut_height + 20}">Keep the instructions and the key beside the board.</text>
    </g>
    <g transform="translate(0 {cut_height + note_height})">
    {right.drawn}{title_below(right, title)}{cutting_line(0, right.width + margin, cut_height)}
    </g>

    """

  Picture { width: left.width, height: 2 * cut_height + note_height, drawn }
}

// The heading is cut away, so each part has to say which puzzle and level it's for.
fn title_below(picture: Picture, title: Str) -> Html {
  font_size = font_size_to_fit(title, picture.width - 8, usual: 6.5)
  "<text x=\"{picture.width / 2}\" y=\"{picture.height + 8}\" font-size=\"{font_size}\">{title}</text>\n"
}

fn cutting_line(left: Int, width: Int, height: Int) -> Html {
  "<rect x=\"{left}\" width=\"{width}\" height=\"{height}\" fill=\"none\" stroke=\"{colors.ink}\" stroke-width=\"1\" stroke-dasharray=\"6 4\"/>"
}
