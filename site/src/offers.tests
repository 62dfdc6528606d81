import ./growing { seedling }
import ./plant { Plant }

test "only two different plants of six weeks or more can be crossed" {
  var garden = Garden()
  for _ in 0..2 { _ = garden.pot_up(seedling(), "") }
  garden.pass_week()
  _ = garden.pot_up(seedling(), "")
  for _ in 0..5 { garden.pass_week() }
  expect garden.pots().map(pot => partners(garden, pot).map(other => other.id)) == [[2], [1], []]
}

// The levels that each gene has among these seeds: bud, speed, color, blush and point.
fn levels(seeds: [Genes]) -> List<Text> {
  genes = seeds.map(seed => [seed.bud, seed.speed, seed.color, seed.blush, seed.point])
  List.filled_by(5, gene => {
    List
      .filled_by(9, i => i + 1)
      .filter(level => genes.any(seed => seed[gene] == level))
      .map(level => "{level}")
      .join("")
  })
}

test "over the weeks, pods span both parents and a step beyond, in every gene" {
  var garden = Garden(), seeds = List<Genes>()
  _ = garden.pot_up(Plant.from_seed(Genes { bud: 8, speed: 2, color: 1, blush: 7, point: 5 }), "")
  _ = garden.pot_up(Plant.from_seed(Genes { bud: 5, speed: 6, color: 3, blush: 9, point: 3 }), "")
  for _ in 0..40 {
    garden.pass_week()
    (a, b) = (garden.pots()[0], garden.pots()[1])
    expect seed_pod(garden, a, b) == seed_pod(garden, b, a)
    seeds.extend(seed_pod(garden, a, b))
  }

  expect levels(seeds) == ["456789", "1234567", "1234", "6789", "23456"]
}

test "over the weeks, packets have every seed that needn't be bred, and no other" {
  var garden = Garden(), seeds = List<Genes>()
  for _ in 0..100 {
    garden.pass_week()
    seeds.extend(packet(garden))
  }

  expect levels(seeds) == ["456789", "34567", "123456789", "123456789", "123456789"]
}

test "each pair of parents has its own pod, and a sowing brings new seeds" {
  var garden = Garden()
  for _ in 0..3 { _ = garden.pot_up(seedling(), "") }
  pots = garden.pots()
  (offered, pod) = (packet(garden), seed_pod(garden, pots[0], pots[1]))
  expect seed_pod(garden, pots[0], pots[2]) != pod and seed_pod(garden, pots[1], pots[2]) != pod
  _ = garden.pot_up(seedling(), "")
  expect packet(garden) != offered and seed_pod(garden, pots[0], pots[1]) != pod
}
