// The dialog that draws a plant's ancestors as a tree.
import widgets/dialog
import ../clock
import ../family { Relative, generations }
import ../state
import ../words
import ./portrait { Portrait }

var plant_id: Int? = none

pub fn open(id: Int) {
  clock.pause()
  @plant_id = id
}

fn close() { @plant_id = none }

fn go_to(id: Int) {
  close()
  state.choose(id)
}

pub view FamilyDialog() {
  if @plant_id is some(id) {
    plant = state.garden.pot(id)?.as_relative()
    <dialog.Dialog class="family" aria-label="Family tree" on.close={close()}>
      <header>
        <h2>
          if plant is some(child) { "{child.name}'s family" } else { "Family tree" }
        </h2>
        <button on.click={close()}>"Close"</button>
      </header>
      if plant is some(child) {
        <ul class="tree"><Branch relative={child} generation={0}/></ul>
      } else {
        <p role="alert">{words.reason(:plant_has_gone)}</p>
      }
    </dialog.Dialog>
  }
}

view Branch(relative: Relative, generation: Int) {
  live parents: List<Relative> = if generation < generations {
    state.garden.parents_of(relative)
  } else {
    []
  }

  <li>
    if state.garden.pot(relative.id) is none {
      <div class="relative gone"><Card relative={relative} is_gone={true}/></div>
    } else {
      <button class="plain relative" on.click={go_to(relative.id)}>
        <Card relative={relative} is_gone={false}/>
      </button>
    }
    if not @parents.is_empty() {
      <ul class="parents" aria-label="{relative.name} comes from">
        for i, parent in @parents key i { <Branch relative={parent} generation={generation + 1}/> }
      </ul>
    }
  </li>
}

view Card(relative: Relative, is_gone: Bool) {
  <Portrait
    leaves={relative.leaves}
    genes={relative.genes}
    light={relative.light}
    is_in_flower={relative.is_in_flower}
  />
  <span class="facts">
    <strong>{relative.name}</strong>
    <span>{words.label(relative.pattern)}</span>
    <span>"Bud {relative.genes.bud}, speed {relative.genes.speed}"</span>
    <span class="source">{words.source(relative)}</span>
    if is_gone { <em>"Given away"</em> }
  </span>
}
