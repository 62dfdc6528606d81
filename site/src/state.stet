// What the page knows, and the changes that it can make. The garden is in the part `saving`, so
// only this module can change it.
import widgets/toasts
import ./care { Care, Light, Water }
import ./pot { Pot }
import ./potting { Obstacle, Potting }
import ./words

part saving

var chosen_id = 0

// The plant that was last tapped, or else the first on the sill.
pub live chosen: Pot? = @garden.pot(@chosen_id) else @garden.pots().first()

pub fn choose(id: Int) { @chosen_id = id }

pub fn pass_week() {
  for specimen in await change_garden(it => it.pass_week()) {
    toasts.show(
      "New in the almanac: {words.label(specimen.pattern)}, grown by {specimen.name}.",
      kind: :success,
    )
  }
}

// Each press sets only its own half of the care, since another window may just have set the other.
pub action set_care(id: Int, water: Water? = none, light: Light? = none) {
  overlap if running

  await change_garden(it => {
    care = it.pot(id)?.care else return
    it.set_care(id, Care { water: water else care.water, light: light else care.light })
  })

  if @garden.pot(id) is none { refuse(:plant_has_gone) }
}

pub action rename(id: Int, name: Text) {
  overlap if running

  await change_garden(it => it.rename(id, name))
  if @garden.pot(id) is none { refuse(:plant_has_gone) }
}

// The new plant becomes the chosen one. If nothing was potted, this says why and returns false.
pub fn pot_up(potting: Potting) -> Bool {
  outcome = await change_garden(it => potting.attempt(edit it))
  match outcome {
    :potted(id) => @chosen_id = id
    :refused(obstacle) => refuse(obstacle)
  }

  outcome is :potted(_)
}

// A button is only there while its change can be made, but another window's may come first.
fn refuse(obstacle: Obstacle) {
  toasts.show("That couldn't be done. {words.reason(obstacle)}", kind: :warning)
}

pub fn give_away(id: Int) { await change_garden(it => it.give_away(id)) }
