// The almanac: a portrait of each pattern that's been grown, and a hint for each that hasn't.
import browser
import widgets/dialog
import ../almanac { Specimen, weeks_to_hold }
import ../catalog { Series, Wanted, catalog }
import ../paint/leaves { Look, fresh_pen, paint_rosette }
import ../rosette { Rosette }
import ../state
import ../words

pub view AlmanacDialog(on.close) {
  live book = state.garden.almanac

  <dialog.Dialog class="almanac" aria-label="Almanac" on.close={on.close()}>
    <header>
      <h2>"Almanac"</h2>
      <button on.click={on.close()}>"Close"</button>
    </header>
    <p class="muted">
      "Join each leaf to its nearest older neighbor on either side, and two families of spirals appear. "
      "Smaller buds pack in more of them. A count goes in here once a plant has held it for {weeks_to_hold} weeks."
    </p>
    for series in Series.all {
      <h3>{series.title} <small class="muted">{series.about}</small></h3>
      <ul>
        for entry in catalog.filter(entry => entry.series == series) key entry.pattern() {
          if @book.specimen(entry.pattern()) is some(specimen) {
            <Found specimen={specimen} rarity={entry.rarity.label}/>
          } else {
            <Missing entry={entry}/>
          }
        }
      </ul>
    }
    <h3>
      "Oddities"
      <small class="muted">
        "Counts that belong to none of these. Cuttings with small buds throw up the most."
      </small>
    </h3>
    if @book.oddities().is_empty() { <p class="muted">"None yet."</p> }
    <ul class="oddities">
      for specimen in @book.oddities() key specimen.pattern {
        <Found specimen={specimen} rarity="Oddity"/>
      }
    </ul>
  </dialog.Dialog>
}

view Found(specimen: Specimen, rarity: Str) {
  <li class="found">
    <canvas
      key={specimen.weeks_held}
      width="300"
      height="300"
      aria-hidden="true"
      on.mount={paint_specimen(element, specimen)}
    ></canvas>
    <strong>{words.label(specimen.pattern)}</strong>
    <span class="rarity">{rarity}</span>
    <small>
      "{specimen.name} held it for {specimen.weeks_held} weeks. Bud {specimen.genes.bud}, speed {specimen.genes.speed}."
    </small>
  </li>
}

fn paint_specimen(canvas: HTMLCanvasElement, specimen: Specimen) {
  pen = fresh_pen(canvas, 1.05) else return
  newest = specimen.leaves.last() else return
  paint_rosette(
    pen,
    Rosette(specimen.leaves, F64(newest.height)),
    Look(specimen.genes, specimen.light),
  )
}

view Missing(entry: Wanted) {
  <li class="missing">
    <span class="blank" role="img" aria-label="Not yet grown">"?"</span>
    <strong>{words.label(entry.pattern())}</strong>
    <span class="rarity">{entry.rarity.label}</span>
    <small>{entry.hint}</small>
  </li>
}
