// What the page knows: the saved garden, and which plant is being looked at.
import storage
import ./care { Care }
import ./garden { Garden, Pot }
import ./starters

live saved = storage.slot("windowsill", starters.first_garden())
pub live garden: Garden = @saved.value

var chosen_id = 0

// The plant that was last tapped, or else the first on the sill.
pub live chosen: Pot? = @garden.pot(@chosen_id) else @garden.pots().first()

pub fn choose(id: Int) { @chosen_id = id }

pub fn pass_week() { @saved.change(it => it.pass_week()) }

pub fn set_care(id: Int, care: Care) { @saved.change(it => it.set_care(id, care)) }

pub fn rename(id: Int, name: Str) { @saved.change(it => it.rename(id, name)) }
