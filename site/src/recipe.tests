import ./growing { grown }

const shade = Care { light: :shade }

test "a recipe starts at week 1, and care that comes back has a run of its own" {
  plant = grown(Plant.from_leaf(Genes { bud: 5, speed: 5 }, 900), [shade, Care {}, Care {}, shade])
  recipe = Recipe.of(plant, 1)
  expect recipe.start == :cutting(1800)
  expect recipe.runs().map(run => (run.first_week, run.last_week, run.care))
    == [(1, 1, shade), (2, 3, Care {}), (4, 4, shade)]
}

test "a cutting with a seedling's bud is still a cutting" (genes: Genes) {
  expect Recipe.of(Plant.from_leaf(genes, 3000), 1).start == :cutting(4000)
  expect Recipe.of(Plant.from_seed(genes), 1).start == :seed
}
