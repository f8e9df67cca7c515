// Writes the hints that a host reads out, one for each square.
import ./patches { Patch, Side }
import ./puzzles { Puzzle, Recipe }
import ./squares { Quilt }
import ./starters

pub fn text(recipe: Recipe, puzzle: Puzzle) -> Text uses nothing {
  quilt = Quilt.of(puzzle)
  given = starters.find(quilt)
  var lines = "Hints for puzzle no. {recipe.label()}. Edges go clockwise from the top.\n"
  for at, square in starters.fill(quilt, given) {
    word = if at < given.size { "Start" } else { "Then" }
    lines.add("{word} {squares.name(quilt.columns, square)}: {edges(quilt.patches[square])}\n")
  }

  lines
}

fn edges(patch: Patch) -> Text {
  Side.all.map(side => "{patch.edge(side).motif} {patch.edge(side).end}").join(", ")
}
