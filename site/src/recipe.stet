// How a plant was grown, which is all that it takes to grow it again.
import json { Json }
import ./care { Care }
import ./genes { Genes }
import ./plant { Plant, Start, lifespan }

pub data Recipe {
  // The plant that it was taken from.
  plant_id: Int,
  genes: Genes,
  start: Start,
  // The care in each week, from week 1.
  care: List<Care>,
}

pub Recipe is Json

pub fn Recipe.of(plant: Plant, plant_id: Int) -> Recipe {
  claim result.plant_id == plant_id
    and result.genes == plant.genes
    and result.start == plant.start()
  claim result.care.size == plant.age()
  claim every i, care in result.care { care == plant.weeks[i + 1].care }

  Recipe {
    plant_id,
    genes: plant.genes,
    start: plant.start(),
    care: plant.weeks[1..].map(week => week.care),
  }
}

// The plant that has had just this start and this care. Only the claim below uses it.
fn raised(genes: Genes, start: Start, care: [Care]) -> Plant {
  require care.size <= lifespan
  claim result.genes == genes and result.start() == start and result.age() == care.size
  claim every i in 0..care.size { result.weeks[i + 1].care == care[i] }

  latest = care.last() else return Plant.from_start(genes, start)
  raised(genes, start, care[..care.size - 1]).after_week(latest)
}

// However a plant was raised, its recipe raises one with the same leaves, patterns and credits.
pub proof fn recipe_grows_same_plant(genes: Genes, start: Start, care: [Care], id: Int) {
  require care.size <= lifespan

  claim if raised(genes, start, care) returns original {
    recipe = Recipe.of(original, id)
    raised(recipe.genes, recipe.start, recipe.care) == original
  }
}

// A run of weeks with the same care.
pub data Run { key first_week: Int, last_week: Int, care: Care }

pub fn Recipe.runs(self) -> List<Run> {
  var found = List<Run>()
  for i, care in @care {
    if edit found.last() is some(latest) and latest.care == care {
      latest.last_week += 1
    } else {
      found.push(Run { first_week: i + 1, last_week: i + 1, care })
    }
  }

  found
}
