// What the page knows: the saved garden, and which plant is being looked at.
import widgets/toasts
import ./care { Care }
import ./family { Parents }
import ./garden { Garden, Pot }
import ./genes { Genes }
import ./pattern { Pattern }
import ./saving
import ./words

pub live garden: Garden = saving.garden

var chosen_id = 0

// The plant that was last tapped, or else the first on the sill.
pub live chosen: Pot? = @garden.pot(@chosen_id) else @garden.pots().first()

pub fn choose(id: Int) { @chosen_id = id }

pub fn pass_week() {
  for specimen in await saving.change(it => it.pass_week()) {
    toasts.show(
      "New in the almanac: {words.label(specimen.pattern)}, grown by {specimen.name}.",
      kind: :success,
    )
  }
}

pub action set_care(id: Int, care: Care) {
  overlap if running

  await saving.change(it => it.set_care(id, care))
}

pub action rename(id: Int, name: Text) {
  overlap if running

  await saving.change(it => it.rename(id, name))
}

// Returns false if nothing was sown. Otherwise the new plant becomes the chosen one.
pub fn sow(genes: Genes, origin: Str, parents: Parents, wanted: Size) -> Bool {
  @chosen_id = await saving.change(it => it.sow(genes, origin, parents, wanted)) else return false
  true
}

// Returns false if nothing was rooted. Otherwise the cutting becomes the chosen plant.
pub fn root_leaf(id: Int, leaf: Size) -> Bool {
  @chosen_id = await saving.change(it => it.root_leaf(id, leaf)) else return false
  true
}

// Returns false if nothing was pinched off. Otherwise the cutting becomes the chosen plant.
pub fn pinch_leaf(id: Int, leaf: Size) -> Bool {
  @chosen_id = await saving.change(it => it.pinch_leaf(id, leaf)) else return false
  true
}

// Returns false if nothing was potted. Otherwise the new plant becomes the chosen one.
pub fn grow_again(pattern: Pattern) -> Bool {
  @chosen_id = await saving.change(it => it.grow_again(pattern)) else return false
  true
}

pub fn give_away(id: Int) { await saving.change(it => it.give_away(id)) }
