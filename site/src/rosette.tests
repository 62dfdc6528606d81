import ./care { Care }
import ./genes { Genes }
import ./growing { grown_from_seed, weeks_of }
import ./lattices { lattice }

// These leaves have buds of 900, so they fall when they're 6,300 below the tip.
const leaves = lattice(137.5, rise: 100)

test "only the leaves that are born and haven't fallen are shown, in their birth order" {
  rosette = Rosette(leaves, 10_050.0)
  expect rosette.blades.map(blade => Int(blade.index)) == List.filled_by(63, i => 38 + i)
  expect fallen_count(leaves, 10_050.0) == 38
  expect fallen_count(leaves, 6250.0) == 0 and Rosette(leaves, 6250.0).blades[0].index == 0
}

test "each leaf is at its own angle, and older leaves are further out" {
  blades = Rosette(leaves, 10_050.0).blades
  expect blades.all(blade => blade.degrees == F64(leaves[blade.index].angle))
  expect every i in 1..blades.size { 0.0 < blades[i].length < blades[i - 1].length <= 1.0 }
}

test "a rosette shows a week's own leaves, and no fallen leaf comes back" (
  genes: Genes,
  care: Care,
) {
  plant = grown_from_seed(genes, weeks_of(6, care: care))
  var fallen = 0
  for age, week in plant.weeks {
    rosette = Rosette.of(plant, F64(age))
    expect rosette.blades.last()?.index == week.leaf_count - 1
    expect rosette.blades.first()?.index == plant.fallen_by(age)
    expect plant.fallen_by(age) >= fallen
    fallen = plant.fallen_by(age)
  }
}
