import icons { Icon }
import ./clock
import ./garden { Pot }
import ./season { season_of }
import ./state
import ./views/closeup { Closeup }
import ./views/sill { Sill }
import ./views/story { Story }
import ./views/tending { Tending }

view Page() {
  <main class="room">
    <header class="top">
      <hgroup>
        <h1>"Spirals on the Windowsill"</h1>
        <p>"Every new leaf takes the roomiest gap. The spirals follow from that."</p>
      </hgroup>
      <TimeControls/>
    </header>
    <Sill/>
    if state.chosen is some(pot) { <Bench key={pot.id} pot={pot}/> }
  </main>
}

// The chosen plant, lifted down from the sill for a closer look.
view Bench(pot: Pot) {
  var past_week: Size? = none

  task return_to_today {
    restart on state.garden.week

    @past_week = none
  }

  fn look_at(week: Size) {
    clock.pause()
    @past_week = week
  }

  <div class="bench">
    <Tending pot={pot}/>
    <Closeup pot={pot} past_week={@past_week}/>
    <div class="notes">
      <Story weeks={pot.plant.weeks} shown={@past_week else pot.plant.age()} on.look={look_at(value)}/>
    </div>
  </div>
}

view TimeControls() {
  <div class="row">
    <span id="date" class="muted">
      "{season_of(state.garden.week).label}, year {state.garden.week / 52 + 1}"
    </span>
    <button disabled={not state.garden.is_growing()} on.click={clock.toggle()}>
      if clock.is_running {
        <Icon name={icons.pause}/>"Pause"
      } else {
        <Icon name={icons.play}/>"Let it grow"
      }
    </button>
    <button class="primary" on.click={clock.next_week()}>"Next week"</button>
  </div>
}
