// The chosen plant's name, what it has inherited, and the care that it gets.
import ../care { Care, Light, Water }
import ../garden { Pot }
import ../state
import ../words
import ./breeding { Breeding }
import ./gene_bars { GeneBars }

pub view Tending(pot: Pot) {
  <section class="tending" aria-label="Care">
    <div>
      <Name pot={pot}/>
      <small id="origin" class="muted">{pot.origin}</small>
    </div>
    <GeneBars genes={pot.plant.genes}/>
    if pot.plant.is_in_flower() {
      <p id="effect">
        "In flower after a full year. It makes no more leaves, and needs no more care."
      </p>
    } else {
      <CareControls id={pot.id} care={pot.care}/>
    }
    <Breeding pot={pot}/>
  </section>
}

// A blank name is never saved, so leaving the field empty brings back the last one that was.
view Name(pot: Pot) {
  var draft: Text? = none

  <input
    class="name"
    aria-label="Name"
    maxlength="18"
    value={@draft else pot.name}
    on.input={
      @draft = value
      state.rename(pot.id, value)
    }
    on.blur={@draft = none}
  />
}

view CareControls(id: Int, care: Care) {
  <div>
    <h3>"Water"</h3>
    <div class="segmented" role="group" aria-label="Water">
      for water in Water.all {
        <button
          aria-pressed={care.water == water}
          on.click={state.set_care(id, Care { ..care, water })}
        >
          {water.label}
        </button>
      }
    </div>
  </div>
  <div>
    <h3>"Light"</h3>
    <div class="segmented" role="group" aria-label="Light">
      for light in Light.all {
        <button
          aria-pressed={care.light == light}
          on.click={state.set_care(id, Care { ..care, light })}
        >
          {light.label}
        </button>
      }
    </div>
    <small id="effect" class="muted">{words.effect(care)}</small>
  </div>
}
