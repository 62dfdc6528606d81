// The page as a whole, with the buttons that let the weeks pass.
import icons { Icon }
import widgets/dialog
import widgets/toasts
import ./catalog { catalog }
import ./clock
import ./garden { Garden }
import ./season { season_of, year_of }
import ./state
import ./views/almanac { AlmanacDialog }
import ./views/bench { Bench }
import ./views/cuttings { CuttingDialog }
import ./views/family { FamilyDialog }
import ./views/seeds { SeedDialog }
import ./views/sill { Sill }

// A plant that's given away can't be brought back, so no part of the page does that without a yes.
claim before state.give_away(_) { dialog.confirm returned true }
claim never uses Garden.give_away except [state.give_away]

var is_almanac_open = false

fn open_almanac() {
  clock.pause()
  @is_almanac_open = true
}

view Page() {
  <main class="room">
    <header class="top">
      <hgroup>
        <h1>"Spirals on the Windowsill"</h1>
        <p>
          "Every new leaf takes the roomiest gap. Tend and cross your succulents to find the rare spirals."
        </p>
      </hgroup>
      <Controls/>
    </header>
    if state.is_save_unreadable {
      <p class="alert warning" role="alert">
        "Your saved garden couldn't be read, so this is a fresh sill. The old save is kept in this browser's storage."
      </p>
    }
    if state.is_save_at_risk {
      <p class="alert warning" role="alert">
        "This browser wouldn't keep a safe copy of your garden. Recent changes may be lost if it crashes, or if you play in two windows."
      </p>
    }
    <Sill/>
    if state.chosen is some(pot) {
      <Bench key={pot.id} pot={pot}/>
    } else {
      <p class="empty">"The sill is bare. Tap a pot to sow a seed."</p>
    }
    if @is_almanac_open { <AlmanacDialog on.close={@is_almanac_open = false}/> }
    <SeedDialog/>
    <CuttingDialog/>
    <FamilyDialog/>
    <dialog.ConfirmDialog/>
    <toasts.ToastList/>
  </main>
}

view Controls() {
  live week = state.garden.week

  <div class="controls">
    <span id="date" class="muted">"{season_of(@week).label}, year {year_of(@week)}"</span>
    <button on.click={open_almanac()}>
      <Icon name={icons.book_open}/>
      "Almanac: {state.garden.almanac.found_count()} of {catalog.size}"
    </button>
    <button class="run" disabled={not state.garden.is_growing()} on.click={clock.toggle()}>
      if clock.is_running {
        <Icon name={icons.pause}/>"Pause"
      } else {
        <Icon name={icons.play}/>"Let it grow"
      }
    </button>
    <button class="primary" on.click={clock.next_week()}>"Next week"</button>
  </div>
}
