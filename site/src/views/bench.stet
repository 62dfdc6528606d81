// The chosen plant, lifted down from the sill for a closer look.
import ../clock
import ../pot { Pot }
import ../state
import ./closeup { Closeup }
import ./leaf_card { LeafCard }
import ./story { Story }
import ./tending { Tending }

pub view Bench(pot: Pot) {
  var past_week: Size? = none
  var tapped_leaf: Size? = none

  live shown_week: Size = min(@past_week else pot.plant.age(), pot.plant.age())
  live born = pot.plant.weeks[@shown_week].leaf_count

  // A leaf can't be picked in a week from before its birth.
  live picked: Size? = if @tapped_leaf is some(index) and index < @born { index } else { none }

  task return_to_today {
    restart on state.garden.week

    @past_week = none
  }

  fn look_at(week: Size) {
    clock.pause()
    @past_week = week
  }

  <div class="bench">
    <Tending pot={pot}/>
    <Closeup pot={pot} shown_week={@shown_week} picked={@picked} on.pick={@tapped_leaf = value}/>
    <div class="notes">
      <Story weeks={pot.plant.weeks} shown={@shown_week} on.look={look_at(value)}/>
      <LeafCard pot={pot} shown_week={@shown_week} picked={@picked} on.pick={@tapped_leaf = value}/>
    </div>
  </div>
}
