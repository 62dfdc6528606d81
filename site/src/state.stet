// What the page knows: the saved garden, and which plant is being looked at.
import widgets/toasts
import ./care { Care, Light, Water }
import ./family { Parents }
import ./garden { Garden }
import ./genes { Genes }
import ./pattern { Pattern }
import ./pot { Pot }
import ./saving
import ./words

pub live garden: Garden = saving.garden

var chosen_id = 0

// The plant that was last tapped, or else the first on the sill.
pub live chosen: Pot? = @garden.pot(@chosen_id) else @garden.pots().first()

pub fn choose(id: Int) { @chosen_id = id }

pub fn pass_week() {
  for specimen in await saving.change(it => it.pass_week()) {
    toasts.show(
      "New in the almanac: {words.label(specimen.pattern)}, grown by {specimen.name}.",
      kind: :success,
    )
  }
}

// Each press sets only its own half of the care, since another window may just have set the other.
pub action set_care(id: Int, water: Water? = none, light: Light? = none) {
  overlap if running

  await saving.change(it => {
    care = it.pot(id)?.care else return
    it.set_care(id, Care { water: water else care.water, light: light else care.light })
  })

  if @garden.pot(id) is none { refuse(words.plant_has_gone) }
}

pub action rename(id: Int, name: Text) {
  overlap if running

  await saving.change(it => it.rename(id, name))
  if @garden.pot(id) is none { refuse(words.plant_has_gone) }
}

pub fn sow(genes: Genes, origin: Str, parents: Parents, wanted: Size?) {
  _ = await pot_plant(parents, it => it.sow(genes, origin, parents, wanted))
}

pub fn root_leaf(id: Int, leaf: Size) -> Bool {
  await pot_plant(:cutting(id, leaf), it => it.root_leaf(id, leaf))
}

pub fn pinch_leaf(id: Int, leaf: Size) -> Bool {
  await pot_plant(:cutting(id, leaf), it => it.pinch_leaf(id, leaf))
}

pub fn grow_again(pattern: Pattern) -> Bool {
  await pot_plant(:nobody, it => it.grow_again(pattern))
}

// The new plant becomes the chosen one. If nothing was potted, this says why and returns false.
// `needed` has the plants that have to be on the sill for it.
fn pot_plant(needed: Parents, pot_up: pure fn(edit Garden) -> Int?) -> Bool {
  if await saving.change(pot_up) is some(id) {
    @chosen_id = id
    return true
  }

  if not @garden.has_room() {
    refuse(words.sill_is_full)
  } else if needed.ids().any(id => @garden.pot(id) is none) {
    refuse(words.plant_has_gone)
  } else if needed is :cutting(_, leaf) {
    refuse("Leaf {leaf + 1} has just fallen or been rooted.")
  } else {
    refuse("That recipe is no longer in the almanac.")
  }

  false
}

// A button is only there while its change can be made, but another window's may come first.
fn refuse(reason: Str) {
  toasts.show("That couldn't be done. {reason}", kind: :warning)
}

pub fn give_away(id: Int) { await saving.change(it => it.give_away(id)) }
