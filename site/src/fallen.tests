import ./care { Care }
import ./genes { Genes }
import ./growing { grown_from_seed, weeks_of }

test "each fallen leaf is in its birth week's row, once and in order" (genes: Genes, care: Care) {
  plant = grown_from_seed(genes, weeks_of(6, care: care))
  count = plant.stem.leaves.size - 3
  laid_out = rows(plant.weeks, count)
  expect laid_out.flat_map(
    row => List.filled_by(row.end - row.first, i => (row.first + i, row.week))
  ) == List.filled_by(count, leaf => (leaf, plant.birth_week(leaf)))
  expect laid_out.all(row => 1 <= row.end - row.first <= 14)
}

test "a step up or down keeps to its column, or to the end of a shorter row" {
  laid_out = [Row { week: 0, first: 0, end: 2 }, Row { week: 1, first: 2, end: 8 }]
  expect leaf_below(laid_out, 1, 1) == 3 and leaf_below(laid_out, 7, -1) == 1
  expect leaf_below(laid_out, 1, -1) is none and leaf_below(laid_out, 2, 1) is none
}
