// Lays a board out on one page, with its instructions and key. Lengths are in millimeters.
import markup
import ./board_picture { Picture }
import ./boards { Board, Level }
import ./colors
import ./cutting_page
import ./editions { Edition }
import ./paper { font_size_to_fit, page_height, page_width, rounded }
import ./patches { Motif, motifs_of }
import ./recipes { QuiltSize, Recipe }
import ./slip_quilts { SlipQuilt }

type Format = upright | sideways | two_parts

// A board can't shrink to fit the page, since the cut patches have to fit its squares.
table format_of(size: QuiltSize) -> Format {
  :nine or :twelve or :sixteen => :upright
  :ten or :fifteen             => :sideways
  :fourteen                    => :two_parts
}

// The board lies between the instructions and the key to the motifs.
const instructions_height = 38
const key_height = 24

// The width of each motif's place in the key.
const key_step = 26

pub fn svg(edition: Edition, level: Level) -> Text uses nothing {
  motifs = motifs_of(edition.puzzle.sheet.patches)
  draw(edition.recipe, edition.label(), motifs, Board.of(SlipQuilt.of(edition.puzzle), level))
}

// What's printed above and below the board.
data Captions { title: Str, level: Level, motifs: [Motif] }

fn draw(recipe: Recipe, label: Str, motifs: [Motif], board: Board) -> Text {
  title = "Puzzle no. {label}, {board.level} board"
  captions = Captions { title, level: board.level, motifs }
  scale = cutting_page.patch_scale(board.squares.size)
  content = match format_of(recipe.size) {
    :upright => lay_out(captions, board_picture.whole(board), scale, page_width, page_height)
    :two_parts =>
      lay_out(captions, board_picture.two_parts(board, title), scale, page_width, page_height)
    :sideways => turned_clockwise(
      lay_out(captions, board_picture.whole(board), scale, page_height, page_width)
    )
  }

  paper.document(recipe, content)
}

// The width and height are the page's, once a visitor has turned it to read it.
fn lay_out(captions: Captions, picture: Picture, scale: F64, width: Int, height: Int) -> Html {
  middle = width / 2
  """
    <g text-anchor="middle">
    {introduction(captions.title, captions.level, middle)}{centered(picture, scale, width, height)}{key(captions.motifs, middle, height - key_height)}</g>

    """
}

// Puts the board between the instructions and the key. `scale` is the length of a patch's unit, and
// this is the only place where the two measures meet.
fn centered(picture: Picture, scale: F64, width: Int, height: Int) -> Html {
  left = (F64(width) - scale * F64(picture.width)) / 2.0
  top = (F64(instructions_height + height - key_height) - scale * F64(picture.height)) / 2.0
  """
    <g id="board" transform="translate({rounded(left)} {rounded(top)}) scale({scale})" font-size="10" stroke-width="0.5">
    {picture.drawn}</g>

    """
}

fn turned_clockwise(content: Html) -> Html {
  "<g transform=\"translate({page_width} 0) rotate(90)\">\n{content}</g>\n"
}

fn introduction(title: Str, level: Level, middle: Int) -> Html {
  var lines = List<Html>()
  for at, line in instructions(level) {
    lines.push("<text x=\"{middle}\" y=\"{21 + 5 * at}\">{line}</text>\n")
  }

  about = "{title}. Print it at actual size."
  font_size = font_size_to_fit(about, 2 * middle - 6, usual: 3.0)
  """
    {paper.heading(middle)}
    <text x="{middle}" y="15" font-size="{font_size}">{about}</text>
    {lines}
    """
}

fn instructions(level: Level) -> List<Text> {
  goal = "Lay a patch on each square. Wherever two meet, a top and a bottom must make a picture."
  match level {
    :easy => [
      goal,
      "First cover each printed patch with its loose twin, facing the same way. To finish without",
      "guessing, find an empty square beside a laid patch, where just one loose patch, turned just",
      "one way, matches all its laid neighbors. Lay it there, and look for the next such square.",
    ]
    :medium => [goal, "First cover the printed patch with its loose twin, facing the same way."]
    :hard => [goal, "Start anywhere, and turn the patches as you need to."]
  }
}

// Draws each motif whole and upright, in front of a line that parts its top from its bottom.
fn key(motifs: [Motif], middle: Int, top: Int) -> Html {
  width = motifs.size * key_step
  var drawn = List<Html>()
  for at, motif in motifs {
    x = at * key_step + key_step / 2
    drawn.push(
      "<use href=\"#{motif}\" transform=\"translate({x} 0) scale(0.17)\"/><text x=\"{x}\" y=\"12\">{motif}</text>\n"
    )
  }

  """
    <g id="key" transform="translate({middle - width / 2} {top + 10})">
    <path d="M-10 0H{width}" stroke="{colors.faint}" stroke-width="0.2"/>
    <text x="-4" y="-1.5" font-size="3">top</text><text x="-4" y="3.6" font-size="3">bottom</text>
    {drawn}</g>

    """
}
