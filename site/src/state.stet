// What the page knows: the saved garden, and which plant is being looked at.
import widgets/toasts
import ./care { Care, Light, Water }
import ./garden { Garden }
import ./pot { Pot }
import ./potting { Obstacle, Potting }
import ./saving
import ./words

pub live garden: Garden = saving.garden

var chosen_id = 0

// The plant that was last tapped, or else the first on the sill.
pub live chosen: Pot? = @garden.pot(@chosen_id) else @garden.pots().first()

pub fn choose(id: Int) { @chosen_id = id }

pub fn pass_week() {
  for specimen in await saving.change(it => it.pass_week()) {
    toasts.show(
      "New in the almanac: {words.label(specimen.pattern)}, grown by {specimen.name}.",
      kind: :success,
    )
  }
}

// Each press sets only its own half of the care, since another window may just have set the other.
pub action set_care(id: Int, water: Water? = none, light: Light? = none) {
  overlap if running

  await saving.change(it => {
    care = it.pot(id)?.care else return
    it.set_care(id, Care { water: water else care.water, light: light else care.light })
  })

  if @garden.pot(id) is none { refuse(:plant_has_gone) }
}

pub action rename(id: Int, name: Text) {
  overlap if running

  await saving.change(it => it.rename(id, name))
  if @garden.pot(id) is none { refuse(:plant_has_gone) }
}

// The new plant becomes the chosen one. If nothing was potted, this says why and returns false.
pub fn pot_up(potting: Potting) -> Bool {
  outcome = await saving.change(it => potting.attempt(edit it))
  match outcome {
    :potted(id) => @chosen_id = id
    :refused(obstacle) => refuse(obstacle)
  }

  outcome is :potted(_)
}

// A button is only there while its change can be made, but another window's may come first.
fn refuse(obstacle: Obstacle) {
  toasts.show("That couldn't be done. {words.reason(obstacle)}", kind: :warning)
}

pub fn give_away(id: Int) { await saving.change(it => it.give_away(id)) }
