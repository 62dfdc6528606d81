// What the page knows: the saved garden, and which plant is being looked at.
import storage
import ./garden { Garden, Pot }
import ./starters

live saved = storage.slot("windowsill", starters.first_garden())
pub live garden: Garden = @saved.value

var chosen_id = 0

// The plant that was last tapped, or else the first on the sill.
pub live chosen: Pot? = @garden.pot(@chosen_id) else @garden.sill.filter_map(place => place).first()

pub fn choose(id: Int) { @chosen_id = id }

pub fn pass_week() { @saved.change(it => it.pass_week()) }
