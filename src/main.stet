// Reads the options, makes a puzzle, and prints or saves its page, its board or its hints.
import cli
import io
import ./board_page
import ./boards { Level }
import ./cutting_page
import ./editions { Edition }
import ./hints
import ./maker
import ./patches { Replacement }
import ./puzzles { Puzzle }
import ./recipes { MotifCount, QuiltSize, Recipe }
import ./refusals

// Makes an edge-matching puzzle with exactly one solution, as an SVG page to print and cut out.
data Options {
  patches: PatchCount = 9,  // how many patches: 9, 10, 12, 14, 15 or 16
  // how many motifs; fewer is harder, and the default grows with the quilt
  motifs: MotifCount?,
  seed: u64?,             // the puzzle's number, to make the same one again; random by default
  no_answer: Bool,        // leave off the slip that shows the finished quilt
  board: Level?,          // make a board to lay the patches on, in place of the page; needs --seed
  hints: Bool,            // write a hint for each square, in place of the page; needs --seed
  replace: Replacement?,  // draw one motif in place of another, as in tulip=star; needs --seed
  out: cli.File?,         // save the output here, and don't print it
}
  where board is none or not hints, "--board and --hints can't be used together",
    board is none or seed is not none, "--board needs --seed, to say which puzzle",
    not hints or seed is not none, "--hints needs --seed, to say which puzzle",
    not (hints and no_answer), "--hints give the answer, so they can't go with --no-answer",
    replace is none or seed is not none, "--replace needs --seed, to say which puzzle"

Options is cli.Cli {
  patches as "-p --patches N",
  motifs as "-m --motifs N",
  seed as "-s --seed N",
  board as "--board LEVEL",
  replace as "--replace OLD=NEW",
  out as "-o --out FILE"
}

type PatchCount = Int
  where QuiltSize.of_count(it) is not none, "must be 9, 10, 12, 14, 15 or 16, to make a rectangle"

fn read_options() -> Options {
  options = cli.read<Options>("quilt")

  // cli keeps the last value of a repeated option. A List would show each, but then the help would
  // say that it can be repeated.
  if Env.args().count(arg => arg == "--replace" or arg.starts_with("--replace=")) > 1 {
    fail cli.invalid("quilt", "--replace can be given just once")
  }

  options
}

// A seed that's picked for the user is short enough to copy from the page.
const picked_seeds = 1_000_000

fn choose_recipe(options: Options) -> Recipe {
  size = QuiltSize.of_count(options.patches) else panic("a PatchCount has a size")
  Recipe {
    size,
    motifs: options.motifs else size.usual_motifs,
    seed: options.seed else u64(Random.below(picked_seeds)),
  }
}

fn main() -> u8 {
  options = read_options() catch e { return cli.report(e) }
  recipe = choose_recipe(options)
  outcome = maker.make(recipe)
  edition = if options.replace is some(replacement) {
    Edition.replacing(recipe, outcome.puzzle, replacement)
      else return refuse(recipe, outcome.puzzle, replacement)
  } else {
    Edition.plain(recipe, outcome.puzzle)
  }

  output = if options.board is some(level) {
    board_page.svg(edition, level)
  } else if options.hints {
    hints.text(edition)
  } else {
    cutting_page.svg(edition, has_answer: not options.no_answer)
  }

  io.save_or_print(options.out?.path(), add => add(output)) catch e {
    return io.report(1, "quilt: {e}")
  }

  io.print_error(summary(recipe, outcome))
  0
}

// Returns the exit code, which is the same as for a wrong option.
fn refuse(recipe: Recipe, puzzle: Puzzle, replacement: Replacement) -> u8 {
  io.print_error(refusals.message(recipe, puzzle, replacement))
  2
}

fn summary(recipe: Recipe, outcome: maker.Outcome) -> Text {
  made =
    "Puzzle no. {recipe.seed} has {recipe.size.shape.cells()} patches and {recipe.motifs} motifs."
  if outcome.alterations == 0 { return "{made} They made just one quilt from the start." }
  alterations = outcome.alterations.with_noun("alteration", "alterations")
  "{made} They made {outcome.first_count} quilts at first, and one after {alterations}."
}
