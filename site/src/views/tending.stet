// The chosen plant's name, what it has inherited, and the care that it gets.
import icons { Icon }
import unicode
import ../care { Care, Light, Water }
import ../pot { Pot }
import ../state
import ../words
import ./breeding { Breeding }
import ./family
import ./gene_bars { GeneBars }

pub view Tending(pot: Pot) {
  <section class="tending" aria-label="Care">
    <div>
      <Name pot={pot}/>
      <div class="descent">
        <small id="origin" class="muted">{pot.origin}</small>
        <button class="small" on.click={family.open(pot.id)}>
          <Icon name={icons.network}/>"Family"
        </button>
      </div>
    </div>
    <GeneBars genes={pot.plant.genes}/>
    if pot.plant.is_in_flower() {
      <p id="effect" class="care">
        "In flower after a full year. It makes no more leaves, and needs no more care."
      </p>
    } else {
      <CareControls id={pot.id} care={pot.care}/>
      if pot.recipe is some(recipe) {
        <p class="care following">
          <strong id="following">"Following a recipe to week {recipe.care.size}."</strong>
          " Choosing different care ends that."
        </p>
      }
    }
    <Breeding pot={pot}/>
  </section>
}

data Draft { typed: Text, old_name: Text }

// A name is saved as it's typed. While the field is blank, the plant has the one from before.
view Name(pot: Pot) {
  var draft: Draft? = none

  fn retype(typed: Text) {
    old_name = @draft?.old_name else pot.name
    state.rename(pot.id, if unicode.trim(typed).is_empty() { old_name } else { typed })
    @draft = Draft { typed, old_name }
  }

  <input
    class="name"
    aria-label="Name"
    maxlength="18"
    value={@draft?.typed else pot.name}
    on.input={retype(value)}
    on.blur={@draft = none}
  />
}

view CareControls(id: Int, care: Care) {
  <div class="care">
    <h3>"Water"</h3>
    <div class="segmented" role="group" aria-label="Water">
      for water in Water.all {
        <button aria-pressed={care.water == water} on.click={state.set_care(id, water: water)}>
          {water.label}
        </button>
      }
    </div>
  </div>
  <div class="care">
    <h3>"Light"</h3>
    <div class="segmented" role="group" aria-label="Light">
      for light in Light.all {
        <button aria-pressed={care.light == light} on.click={state.set_care(id, light: light)}>
          {light.label}
        </button>
      }
    </div>
    <small id="effect" class="muted">{words.effect(care)}</small>
  </div>
}
