// Writes the hints that a host reads out, one for each square.
import ./editions { Edition }
import ./patches { Patch, Side }
import ./squares { Quilt }
import ./starters

pub fn text(edition: Edition) -> Text uses nothing {
  quilt = Quilt.of(edition.puzzle)

  // The hints keep the original's order, even if making two motifs one would change it.
  original = Quilt.of(edition.original)
  given = starters.find(original)
  var lines = """
    Hints for puzzle no. {edition.label()}. Edges go clockwise from the top.
    A right quilt may face another way. First turn it until one of its patches faces as below.

    """

  for at, square in starters.fill(original, given) {
    word = if at < given.size { "Start" } else { "Then" }
    lines.add("{word} {squares.name(quilt.columns, square)}: {edges(quilt.patches[square])}\n")
  }

  lines
}

fn edges(patch: Patch) -> Text {
  Side.all.map(side => "{patch.edge(side).motif} {patch.edge(side).end}").join(", ")
}
