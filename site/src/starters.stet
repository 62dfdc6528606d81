// The plants that are on the sill at a first visit. They're grown by the same rules as any other.
import ./care { Care }
import ./garden { Garden }
import ./genes { Genes }
import ./plant { Plant }

pub fn first_garden() -> Garden {
  var garden = Garden()
  juniper = sow(edit garden, "Juniper", Genes { bud: 2, speed: 9, color: 5, blush: 7, point: 7 })
  _ = sow(edit garden, "Clover", Genes { bud: 5, speed: 7, color: 8, blush: 4, point: 4 })
  _ = sow(edit garden, "Button", Genes { bud: 7, speed: 2, color: 2, blush: 9, point: 2 })
  _ = sow(edit garden, "Ladder", Genes { bud: 9, speed: 3, color: 4, blush: 3, point: 8 })
  for _ in 0..10 { garden.pass_week() }

  // This gives the first plant that people see a story to tell.
  garden.set_care(juniper, Care { water: :generous, light: :full_sun })
  for _ in 0..12 { garden.pass_week() }

  garden
}

fn sow(edit garden: Garden, name: Str, genes: Genes) -> Int {
  id = garden.pot_up(Plant.from_seed(genes), "A gift from a neighbor")
    else panic("the starters don't fit on the sill")
  garden.rename(id, name)
  id
}
