// The seeds that are on offer: a shop's packet, and a pod for each pair of grown plants.
import random
import ./garden { Garden }
import ./genes { Genes, cross, from_packet, has_to_be_bred, is_child_of }
import ./pot { Pot }

const seeds_offered = 3

// The seeds on offer change with each week and each sowing, but not by asking again.
fn luck(garden: Garden, source: Int) -> random.Rng {
  random.stream(garden.week * 1000 + garden.next_id, source)
}

pub fn packet(garden: Garden) -> List<Genes> {
  claim result.size == seeds_offered and every seed in result { not has_to_be_bred(seed) }

  var rng = luck(garden, 0)
  List.filled_by(seeds_offered, _ => from_packet(edit rng))
}

spec fn can_cross(a: Pot, b: Pot) -> Bool {
  a.id != b.id and min(a.plant.age(), b.plant.age()) >= 6
}

// The grown plants that this one can be crossed with.
pub fn partners(garden: Garden, pot: Pot) -> List<Pot> {
  claim every other in result { can_cross(pot, other) }
  claim every other in garden.pots() { result.has(other) or not can_cross(pot, other) }

  if not pot.plant.is_grown() { return [] }
  garden.pots().filter(other => other.id != pot.id and other.plant.is_grown())
}

pub fn seed_pod(garden: Garden, a: Pot, b: Pot) -> List<Genes> {
  claim result.size == seeds_offered
  claim every seed in result { is_child_of(seed, a.plant.genes, b.plant.genes) }

  var rng = luck(garden, min(a.id, b.id) * 1000 + max(a.id, b.id))
  (one, other) = (a.plant.genes, b.plant.genes)
  [cross(one, other, edit rng), cross(one, other, edit rng), cross(one, other, edit rng)]
}

// A pod that took after just one parent would still lie between the two, but it would break this.
pub proof fn parents_count_equally(garden: Garden, a: Pot, b: Pot) {
  claim seed_pod(garden, a, b) == seed_pod(garden, b, a)
}
