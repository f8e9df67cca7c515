// Lays a board out on one page. The page is measured in millimeters, and the board on it in a
// patch's own units.
import markup
import ./boards { Board, Level }
import ./colors
import ./cutting_page
import ./drawing { patch_units }
import ./editions { Edition }
import ./paper { font_size_to_fit, page_height, page_width, rounded }
import ./patches { Motif, motifs_of }
import ./puzzles { QuiltSize, Recipe }
import ./squares { Quilt }

type Format = upright | sideways | two_parts

// A board can't shrink to fit the page, since the cut patches have to fit its squares.
table format_of(size: QuiltSize) -> Format {
  :nine or :twelve or :sixteen => :upright
  :ten or :fifteen             => :sideways
  :fourteen                    => :two_parts
}

// The board lies between the instructions and the key to the motifs.
const instructions_height = 38
const key_height = 24

// The width of each motif's place in the key.
const key_step = 26

// Room beside the squares for the names of rows and columns, in a patch's own units.
const margin = 14

// Room between two parts for the note on joining them, in the same units.
const parts_gap = 24

// Room below a part's squares for the puzzle's number and level, in the same units.
const title_height = 12

pub fn svg(edition: Edition, level: Level) -> Text uses nothing {
  motifs = motifs_of(edition.puzzle.sheet.patches)
  draw(edition.recipe, edition.label(), motifs, Board.of(Quilt.of(edition.puzzle), level))
}

fn draw(recipe: Recipe, label: Str, motifs: [Motif], board: Board) -> Text {
  format = format_of(recipe.size)
  title = "Puzzle no. {label}, {board.level} board"

  // A visitor turns the page to read a sideways board, and this is its size as it then lies.
  (width, height) = if format is :sideways {
    (page_height, page_width)
  } else {
    (page_width, page_height)
  }

  picture = if format is :two_parts {
    two_parts(board, title)
  } else {
    part(board, 0, board.columns)
  }

  scale = cutting_page.patch_scale(board.squares.size)
  left = (F64(width) - scale * F64(picture.width)) / 2.0
  top = (F64(instructions_height + height - key_height) - scale * F64(picture.height)) / 2.0
  content: Html = """
    <g text-anchor="middle">
    {heading(title, board.level, width / 2)}<g id="board" transform="translate({rounded(left)} {rounded(top)}) scale({scale})" font-size="10" stroke-width="0.5">
    {picture.drawn}</g>
    {key(motifs, width / 2, height - key_height)}</g>

    """

  paper.document(recipe, if format is :sideways { turned_clockwise(content) } else { content })
}

fn turned_clockwise(content: Html) -> Html {
  "<g transform=\"translate({page_width} 0) rotate(90)\">\n{content}</g>\n"
}

fn heading(title: Str, level: Level, middle: Int) -> Html {
  var lines = List<Html>()
  for at, line in instructions(level) {
    lines.push("<text x=\"{middle}\" y=\"{21 + 5 * at}\">{line}</text>\n")
  }

  about = "{title}. Print it at actual size."
  font_size = font_size_to_fit(about, 2 * middle - 6, usual: 3.0)
  """
    {paper.heading(middle)}
    <text x="{middle}" y="15" font-size="{font_size}">{about}</text>
    {lines}
    """
}

fn instructions(level: Level) -> List<Text> {
  goal = "Lay a patch on each square. Wherever two meet, a top and a bottom must make a picture."
  match level {
    :easy => [
      goal,
      "First cover each printed patch with its loose twin, facing the same way. To finish without",
      "guessing, find an empty square beside a laid patch, where just one loose patch, turned just",
      "one way, matches all its laid neighbors. Lay it there, and look for the next such square.",
    ]
    :medium => [goal, "First cover the printed patch with its loose twin, facing the same way."]
    :hard => [goal, "Start anywhere, and turn the patches as you need to."]
  }
}

// A drawing with its top left corner at the origin.
data Picture { width: Int, height: Int, drawn: Html }

// Draws the columns from `first` up to `end`. Rows and columns are named in the margin too, where
// no patch covers them.
fn part(board: Board, first: Int, end: Int) -> Picture {
  rows = board.squares.size / board.columns
  width = (end - first) * patch_units
  var drawn = List<Html>()
  for column in first..end {
    x = (column - first) * patch_units + patch_units / 2
    drawn.push("<text x=\"{x}\" y=\"{margin - 4}\">{column + 1}</text>\n")
    for row in 0..rows {
      y = margin + row * patch_units + patch_units / 2
      drawn.push(draw_square(board, row * board.columns + column, x, y))
    }
  }

  // A second part has its row names on the right, away from the join.
  names_x = if first == 0 { -margin / 2 } else { width + margin / 2 }
  for row in 0..rows {
    y = margin + row * patch_units + patch_units / 2 + 3
    drawn.push("<text x=\"{names_x}\" y=\"{y}\">{squares.row_name(row)}</text>\n")
  }

  Picture { width, height: margin + rows * patch_units, drawn: "{drawn}" }
}

// Draws a square with its middle at this point.
fn draw_square(board: Board, square: Size, x: Int, y: Int) -> Html {
  inside: Html = match board.squares[square] {
    some(starter) => drawing.draw_patch(starter, x, y)
    none => "<text x=\"{x}\" y=\"{y + 6}\" font-size=\"18\" fill=\"{colors.faint}\">{squares.name(board.columns, square)}</text>\n"
  }

  "<rect x=\"{x - patch_units / 2}\" y=\"{y - patch_units / 2}\" width=\"{patch_units}\" height=\"{patch_units}\" fill=\"{colors.cream}\" stroke=\"{colors.outline}\"/>\n{inside}"
}

// Draws the left part above the right one. Each is cut with its margin, except along the join,
// where the squares have to touch.
fn two_parts(board: Board, title: Str) -> Picture {
  join = board.columns.ceil_div(2)
  (left, right) = (part(board, 0, join), part(board, join, board.columns))
  cut_height = left.height + title_height
  drawn: Html = """
    {left.drawn}{title_below(left, title)}{cutting_line(-margin, left.width + margin, cut_height)}
    <g font-size="8" fill="{colors.red}">
    <text x="{left.width / 2}" y="{cut_height + 9}">Cut out both parts on the dashed lines, and tape them together, column {join} to column {join + 1}.</text>
    <text x="{left.width / 2}" y="{cut_height + 20}">Keep the instructions and the key beside the board.</text>
    </g>
    <g transform="translate(0 {cut_height + parts_gap})">
    {right.drawn}{title_below(right, title)}{cutting_line(0, right.width + margin, cut_height)}
    </g>

    """

  Picture { width: left.width, height: 2 * cut_height + parts_gap, drawn }
}

// The heading is cut away, so each part has to say which puzzle and level it's for.
fn title_below(picture: Picture, title: Str) -> Html {
  font_size = font_size_to_fit(title, picture.width - 8, usual: 6.5)
  "<text x=\"{picture.width / 2}\" y=\"{picture.height + 8}\" font-size=\"{font_size}\">{title}</text>\n"
}

fn cutting_line(left: Int, width: Int, height: Int) -> Html {
  "<rect x=\"{left}\" width=\"{width}\" height=\"{height}\" fill=\"none\" stroke=\"{colors.ink}\" stroke-width=\"1\" stroke-dasharray=\"6 4\"/>"
}

// Draws each motif whole and upright, in front of a line that parts its top from its bottom.
fn key(motifs: [Motif], middle: Int, top: Int) -> Html {
  width = motifs.size * key_step
  var drawn = List<Html>()
  for at, motif in motifs {
    x = at * key_step + key_step / 2
    drawn.push(
      "<use href=\"#{motif}\" transform=\"translate({x} 0) scale(0.17)\"/><text x=\"{x}\" y=\"12\">{motif}</text>\n"
    )
  }

  """
    <g id="key" transform="translate({middle - width / 2} {top + 10})">
    <path d="M-10 0H{width}" stroke="{colors.faint}" stroke-width="0.2"/>
    <text x="-4" y="-1.5" font-size="3">top</text><text x="-4" y="3.6" font-size="3">bottom</text>
    {drawn}</g>

    """
}
