// The buttons that make new plants from the chosen one, or make room for them.
import icons { Icon }
import widgets/dialog
import ../clock
import ../pot { Pot }
import ../potting { obstacle_to_choosing_leaf, obstacle_to_crossing }
import ../state
import ../words
import ./cuttings
import ./seeds

pub view Breeding(pot: Pot) {
  live cross_obstacle = obstacle_to_crossing(state.garden, pot)
  live leaf_obstacle = obstacle_to_choosing_leaf(state.garden, pot)

  <div class="breeding">
    <h3>"Breed"</h3>
    <button disabled={@cross_obstacle is not none} on.click={seeds.open_cross(pot.id)}>
      <Icon name={icons.flower_2}/>"Cross with another"
    </button>
    <button disabled={@leaf_obstacle is not none} on.click={cuttings.open(pot)}>
      <Icon name={icons.leaf}/>"Root a fallen leaf"
    </button>
    <small id="breeding-hint" class="muted">
      if (@cross_obstacle else @leaf_obstacle) is some(obstacle) {
        {words.reason(obstacle)}
      } else {
        "A cutting has the same genes but a different start, so it may find a different pattern."
      }
    </small>
    <button class="ghost" on.click={ask_to_give_away(pot.id, pot.name)}>
      <Icon name={icons.gift}/>"Give away"
    </button>
  </div>
}

action ask_to_give_away(id: Int, name: Text) {
  skip if running

  clock.pause()
  is_sure = await dialog.confirm(
    "Give {name} away?",
    detail: "It goes to a good home, and doesn't come back.",
    accept: "Give it away",
    decline: "Keep it",
    is_destructive: true,
  )
  if is_sure { await state.give_away(id) }
}
