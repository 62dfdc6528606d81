test "a cross can give anything from a step below the parents to a step above, within 1 to 9" {
  var rng = random.new(1)
  seeds = List.filled_by(300, _ => {
    cross(Genes { bud: 3, speed: 9 }, Genes { bud: 5, speed: 9 }, edit rng)
  })

  expect Set.of(seeds.map(seed => Int(seed.bud))) == Set.of([2, 3, 4, 5, 6])
  expect Set.of(seeds.map(seed => Int(seed.speed))) == Set.of([8, 9])
}
