// The buttons that make new plants from the chosen one, or make room for them.
import icons { Icon }
import widgets/dialog
import ../clock
import ../offers
import ../plant { weeks_to_grow_up }
import ../pot { Pot }
import ../state
import ../words
import ./cuttings
import ./seeds

pub view Breeding(pot: Pot) {
  live has_room = state.garden.has_room()
  live has_leaf = pot.leaf_to_root() is not none
  live has_partner = not offers.partners(state.garden, pot).is_empty()

  <div class="breeding">
    <h3>"Breed"</h3>
    <button disabled={not @has_room or not @has_partner} on.click={seeds.open_cross(pot.id)}>
      <Icon name={icons.flower_2}/>"Cross with another"
    </button>
    <button disabled={not @has_room or not @has_leaf} on.click={cuttings.open(pot)}>
      <Icon name={icons.leaf}/>"Root a fallen leaf"
    </button>
    <small id="breeding-hint" class="muted">
      if not pot.plant.is_grown() {
        "It can be bred when it's {weeks_to_grow_up} weeks old."
      } else if not @has_room {
        {words.sill_is_full}
      } else if not @has_partner {
        {words.needs_partner}
      } else if not @has_leaf {
        "It has no fallen leaf to root just now."
      } else {
        "A cutting has the same genes but a different start, so it may find a different pattern."
      }
    </small>
    <button class="ghost" on.click={ask_to_give_away(pot.id, pot.name)}>
      <Icon name={icons.gift}/>"Give away"
    </button>
  </div>
}

action ask_to_give_away(id: Int, name: Text) {
  skip if running

  clock.pause()
  is_sure = await dialog.confirm(
    "Give {name} away?",
    detail: "It goes to a good home, and doesn't come back.",
    accept: "Give it away",
    decline: "Keep it",
    is_destructive: true,
  )
  if is_sure { await state.give_away(id) }
}
