// The window, and the row of pots in front of it.
import browser
import ../garden { Pot }
import ../paint/pots
import ../state
import ../words

pub view Sill() {
  <section class="window" aria-label="The windowsill">
    <ul class="sill">
      for i, place in state.garden.sill key i {
        <li>
          if place is some(pot) { <Potted pot={pot}/> } else { <EmptyPot/> }
        </li>
      }
    </ul>
  </section>
}

view Potted(pot: Pot) {
  var canvas: HTMLCanvasElement? = none

  task paint {
    restart on @canvas, pot

    pots.paint_potted(@canvas else return, pot, F64(pot.plant.age()))
  }

  <button
    class="plain pot"
    aria-pressed={state.chosen?.id == pot.id}
    on.click={state.choose(pot.id)}
  >
    <canvas width="320" height="320" aria-hidden="true" on.mount={@canvas = element}></canvas>
    <span class="tag">
      <strong>{pot.name}</strong>
      <small>{words.label(pot.plant.pattern())}</small>
    </span>
  </button>
}

view EmptyPot() {
  <button class="plain pot vacant">
    <canvas
      width="320"
      height="320"
      aria-hidden="true"
      on.mount={pots.paint_empty_pot(element)}
    ></canvas>
    <span class="tag"><small>"Empty"</small></span>
  </button>
}
