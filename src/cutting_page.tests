import server/scenarios { run_command }
import ./main { with_tool }
import ./maker
import ./recipes { QuiltSize, Recipe }

test "the sheet and the slip each have all that a reprint needs" with scenarios {
  with_tool(() => {
    (sheet, slip) =
      run_command("-s 18446744073709551615 -p 10 -m 6").stdout.cut_text(`<g id="answer">`)
    expect sheet.contains(">Puzzle no. 18446744073709551615 (10 patches, 6 motifs)<")
    expect slip?.contains(">Puzzle no. 18446744073709551615<") == true
    expect slip?.contains(">10 patches, 6 motifs<") == true
  })
}

test "--no-answer leaves off the slip, and nothing else" with scenarios {
  with_tool(() => {
    (sheet, slip) = run_command("-s 7").stdout.cut_text(`<g id="answer">`)
    expect sheet.count(`class="patch"`) == 9 and slip?.count(`class="patch"`) == 9
    expect run_command("-s 7 --no-answer").stdout == "{sheet}</svg>\n"
  })
}

test "the sheet and the slip both give the change, and neither draws the old motif" with scenarios {
  with_tool(() => {
    printed = run_command("-s 7 --replace tulip=star").stdout
    expect printed.contains(">Puzzle no. 7 (9 patches, 4 motifs, star for tulip)<")
    expect printed.contains(">9 patches, 4 motifs, star for tulip<")
    expect printed.contains("#star") and not printed.contains("#tulip")
  })
}

test "patch_scale is the scale that the patches are printed at" {
  recipe = Recipe { size: each(QuiltSize.all), motifs: 6, seed: 1 }
  sheet = cutting_sheet(Edition.plain(recipe, maker.make(recipe).puzzle)).text()
  expect sheet.contains(" scale({patch_scale(recipe.size.shape.cells())})")
}
