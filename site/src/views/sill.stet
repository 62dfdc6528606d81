// The window, and the row of pots in front of it.
import browser
import ../paint/outdoors
import ../paint/pots
import ../clock
import ../pot { Pot }
import ../state
import ../words
import ./canvas { Canvas }
import ./seeds

const steps_in_week = 12.0

// For a control that goes when it chooses another plant. On a phone this brings the sill into view.
pub fn focus_chosen() {
  if state.chosen is some(pot) { Window.focus("pot-{pot.id}") }
}

pub view Sill() {
  <section class="window" aria-label="The windowsill">
    <Outdoors/>
    <ul class="sill">
      for i, place in state.garden.sill key i {
        <li>
          if place is some(pot) { <Potted pot={pot}/> } else { <EmptyPot place={i}/> }
        </li>
      }
    </ul>
  </section>
}

view Outdoors() {
  <Canvas
    class="outdoors"
    width="1600"
    height="190"
    aria-hidden="true"
    shows={state.garden.week}
    on.paint={outdoors.paint(value, state.garden.week)}
  />
}

view Potted(pot: Pot) {
  // These pictures are small, so a few steps a week look smooth, and leave time for the large one.
  live age = (clock.shown_age(pot) * steps_in_week).round() / steps_in_week

  <button
    id="pot-{pot.id}"
    class="plain pot"
    aria-pressed={state.chosen?.id == pot.id}
    on.click={state.choose(pot.id)}
  >
    <Canvas
      class="picture"
      width="320"
      height="320"
      aria-hidden="true"
      shows={(copy pot, @age)}
      on.paint={pots.paint_potted(value, pot, @age)}
    />
    <span class="tag">
      <strong>{pot.name}</strong>
      <small>{words.label(pot.plant.pattern())}</small>
    </span>
  </button>
}

view EmptyPot(place: Size) {
  <button
    class="plain pot vacant"
    aria-label="Sow a seed in pot {place + 1}"
    on.click={seeds.open_packet(place)}
  >
    <Canvas
      class="picture"
      width="320"
      height="320"
      aria-hidden="true"
      shows={place}
      on.paint={pots.paint_empty_pot(value)}
    />
    <span class="tag"><small>"+ Sow a seed"</small></span>
  </button>
}
