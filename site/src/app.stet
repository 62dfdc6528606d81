import icons { Icon }
import widgets/dialog
import widgets/toasts
import ./catalog { catalog }
import ./clock
import ./season { season_of }
import ./state
import ./views/almanac { AlmanacDialog }
import ./views/bench { Bench }
import ./views/seeds { SeedDialog }
import ./views/sill { Sill }

view Page() {
  <main class="room">
    <header class="top">
      <hgroup>
        <h1>"Spirals on the Windowsill"</h1>
        <p>
          "Every new leaf takes the roomiest gap. Tend and cross your succulents to find the rare spirals."
        </p>
      </hgroup>
      <div class="row"><AlmanacButton/><TimeControls/></div>
    </header>
    <Sill/>
    if state.chosen is some(pot) {
      <Bench key={pot.id} pot={pot}/>
    } else {
      <p class="empty">"The sill is bare. Tap a pot to sow a seed."</p>
    }
    <SeedDialog/>
    <dialog.ConfirmDialog/>
    <toasts.ToastList/>
  </main>
}

view AlmanacButton() {
  var is_open = false

  <button
    id="almanac"
    on.click={
      clock.pause()
      @is_open = true
    }
  >
    <Icon name={icons.book_open}/>"Almanac: {state.garden.almanac.found_count()} of {catalog.size}"
  </button>
  if @is_open { <AlmanacDialog on.close={@is_open = false}/> }
}

view TimeControls() {
  <div class="row">
    <span id="date" class="muted">
      "{season_of(state.garden.week).label}, year {state.garden.week / 52 + 1}"
    </span>
    <button disabled={not state.garden.is_growing()} on.click={clock.toggle()}>
      if clock.is_running {
        <Icon name={icons.pause}/>"Pause"
      } else {
        <Icon name={icons.play}/>"Let it grow"
      }
    </button>
    <button class="primary" on.click={clock.next_week()}>"Next week"</button>
  </div>
}
