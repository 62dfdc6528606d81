// An almanac entry, opened to show how its plant was grown.
import widgets/dialog
import ../almanac { Specimen }
import ../potting { obstacle_to_growing_again }
import ../recipe { Recipe }
import ../state
import ../words
import ./gene_bars { GeneBars }
import ./portrait { Portrait }

pub view RecipeDialog(specimen: Specimen, recipe: Recipe, on.close, on.potted) {
  live obstacle = obstacle_to_growing_again(state.garden, specimen.pattern)

  <dialog.Dialog class="recipe" aria-label="Recipe" on.close={on.close()}>
    <header>
      <h2>{words.label(specimen.pattern)}</h2>
      <button on.click={on.close()}>"Back"</button>
    </header>
    <div class="plant">
      <div class="frame">
        <Portrait leaves={specimen.leaves} genes={specimen.genes} light={specimen.light}/>
      </div>
      <div class="facts">
        <p id="holder">"{specimen.name} held it for {specimen.weeks_held} weeks."</p>
        <GeneBars genes={recipe.genes}/>
      </div>
    </div>
    <h3 id="start">
      if recipe.start == :seed { "From seed" } else { "From a cutting" }
    </h3>
    <ol aria-label="Its care">
      for run in recipe.runs() { <li>{words.run_of_care(run)}</li> }
    </ol>
    <footer>
      <small id="grow-hint" class="muted" role="status">
        {@obstacle.map(words.reason) else "A new plant will follow this by itself."}
      </small>
      <button
        class="primary"
        disabled={@obstacle is not none}
        on.click={if await state.pot_up(:grow_again(specimen.pattern)) { await on.potted() }}
      >
        "Grow it again"
      </button>
    </footer>
  </dialog.Dialog>
}
