import icons { Icon }
import ./clock
import ./season { season_of }
import ./state
import ./views/closeup { Closeup }
import ./views/sill { Sill }
import ./views/tending { Tending }

view Page() {
  <main class="room">
    <header class="top">
      <hgroup>
        <h1>"Spirals on the Windowsill"</h1>
        <p>"Every new leaf takes the roomiest gap. The spirals follow from that."</p>
      </hgroup>
      <TimeControls/>
    </header>
    <Sill/>
    if state.chosen is some(pot) {
      <div class="bench" key={pot.id}><Tending pot={pot}/><Closeup pot={pot}/></div>
    }
  </main>
}

view TimeControls() {
  <div class="row">
    <span id="date" class="muted">
      "{season_of(state.garden.week).label}, year {state.garden.week / 52 + 1}"
    </span>
    <button disabled={not state.garden.is_growing()} on.click={clock.toggle()}>
      if clock.is_running {
        <Icon name={icons.pause}/>"Pause"
      } else {
        <Icon name={icons.play}/>"Let it grow"
      }
    </button>
    <button class="primary" on.click={clock.next_week()}>"Next week"</button>
  </div>
}
