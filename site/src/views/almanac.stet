// The almanac: a portrait of each pattern that's been grown, and a hint for each that hasn't.
import widgets/dialog
import ../almanac { Specimen, weeks_to_hold }
import ../catalog { Series, Wanted, catalog }
import ../pattern { Pattern }
import ../state
import ../words
import ./portrait { Portrait }
import ./recipe { RecipeDialog }

pub view AlmanacDialog(on.close) {
  var opened: Pattern? = none

  live book = state.garden.almanac

  <dialog.Dialog class="almanac" aria-label="Almanac" on.close={on.close()}>
    <header>
      <h2>"Almanac"</h2>
      <button on.click={on.close()}>"Close"</button>
    </header>
    <p class="muted">
      "Join each leaf to its nearest older neighbor on either side, and two families of spirals appear. "
      "Smaller buds pack in more of them. A count goes in here once a plant has held it for {weeks_to_hold} weeks."
    </p>
    for series in Series.all {
      <h3>{series.title} <small class="muted">{series.about}</small></h3>
      <ul>
        for entry in catalog.filter(entry => entry.series == series) key entry.pattern() {
          if @book.specimen(entry.pattern()) is some(specimen) {
            <Found
              specimen={specimen}
              rarity={entry.rarity.label}
              on.open={@opened = specimen.pattern}
            />
          } else {
            <Missing entry={entry}/>
          }
        }
      </ul>
    }
    <h3>
      "Oddities"
      <small class="muted">
        "Counts that belong to none of these. Cuttings with small buds throw up the most."
      </small>
    </h3>
    if @book.oddities().is_empty() { <p class="muted">"None yet."</p> }
    <ul class="oddities">
      for specimen in @book.oddities() key specimen.pattern {
        <Found specimen={specimen} rarity="Oddity" on.open={@opened = specimen.pattern}/>
      }
    </ul>
  </dialog.Dialog>
  if @opened is some(pattern)
      and @book.specimen(pattern) is some(specimen)
      and specimen.recipe is some(recipe) {
    <RecipeDialog
      specimen={specimen}
      recipe={recipe}
      on.close={@opened = none}
      on.potted={on.close()}
    />
  }
}

view Found(specimen: Specimen, rarity: Str, on.open) {
  <li class="found">
    <Portrait leaves={specimen.leaves} genes={specimen.genes} light={specimen.light}/>
    <strong>{words.label(specimen.pattern)}</strong>
    <span class="rarity">{rarity}</span>
    <small>
      "{specimen.name} held it for {specimen.weeks_held} weeks. Bud {specimen.genes.bud}, speed {specimen.genes.speed}."
    </small>
    if specimen.recipe is none {
      <span class="no-recipe">"No recipe was kept"</span>
    } else {
      <button
        class="plain open"
        aria-label="Recipe for {words.label(specimen.pattern)}"
        on.click={on.open()}
      >
        "Recipe"
      </button>
    }
  </li>
}

view Missing(entry: Wanted) {
  <li class="missing">
    <span class="blank" role="img" aria-label="Not yet grown">"?"</span>
    <strong>{words.label(entry.pattern())}</strong>
    <span class="rarity">{entry.rarity.label}</span>
    <small>{entry.hint}</small>
  </li>
}
