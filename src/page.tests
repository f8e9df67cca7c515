import ./puzzles { QuiltSize }

test "patch_scale is the scale that the patches are printed at" {
  recipe = Recipe { size: each(QuiltSize.all), motifs: 6, seed: 1 }
  sheet = cutting_sheet(Edition.plain(recipe, puzzles.make(recipe).puzzle)).text()
  expect sheet.contains(" scale({patch_scale(recipe.size.shape.cells())})")
}
