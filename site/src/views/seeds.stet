// The dialog in which a seed is chosen, from a shop's packet or from a cross.
import browser
import widgets/dialog
import ../clock
import ../family { Parents }
import ../genes { Genes }
import ../offers
import ../paint/pots { paint_sprig }
import ../pot { Pot }
import ../state
import ../words
import ./canvas { Canvas }
import ./gene_bars { GeneBars }

type Source = packet(place: Size) | cross(parent_id: Int)

var source: Source? = none

pub fn open_packet(place: Size) { open(:packet(place)) }

pub fn open_cross(parent_id: Int) { open(:cross(parent_id)) }

// The seeds change each week, so the weeks wait while someone is choosing.
fn open(from: Source) {
  clock.pause()
  @source = from
}

fn close() { @source = none }

fn sow(genes: Genes, origin: Str, parents: Parents) {
  from = @source else return
  close()
  wanted: Size? = if from is :packet(place) { place } else { none }
  _ = await state.pot_up(:sow(genes, origin, parents, wanted))
}

pub view SeedDialog() {
  if @source is some(source) {
    <dialog.Dialog class="seed-dialog" aria-label="Choose a seed" on.close={close()}>
      match source {
        :packet(_) => <Packet/>
        :cross(id) => if state.garden.pot(id) is some(parent) {
          <Cross parent={parent}/>
        } else {
          <p role="alert">{words.reason(:plant_has_gone)}</p>
        }
      }
      <footer><button on.click={close()}>"Cancel"</button></footer>
    </dialog.Dialog>
  }
}

view Packet() {
  <h2>"A packet from the shop"</h2>
  <p class="muted">
    "Shop seeds are a mixed lot. For the smallest buds or the slowest and fastest growth, cross your own plants."
  </p>
  <Seeds seeds={offers.packet(state.garden)} origin="From a shop's packet" parents={:nobody}/>
}

view Cross(parent: Pot) {
  var partner_id = 0

  live partners = offers.partners(state.garden, parent)
  live partner = @partners.first_where(pot => pot.id == @partner_id) else @partners.first()

  <h2>"Cross {parent.name} with…"</h2>
  if @partner is some(partner) {
    <div class="partners" role="group" aria-label="Partner">
      for pot in @partners key pot.id {
        <button aria-pressed={partner.id == pot.id} on.click={@partner_id = pot.id}>
          <strong>{pot.name}</strong>
          <small>"Bud {pot.plant.genes.bud}, speed {pot.plant.genes.speed}"</small>
        </button>
      }
    </div>
    <p class="muted">
      "{parent.name} has bud size {parent.plant.genes.bud} and speed {parent.plant.genes.speed}. "
      "A seed falls between its parents, or one step beyond. There's a new pod each week."
    </p>
    <Seeds
      seeds={offers.seed_pod(state.garden, parent, partner)}
      origin="A seedling of {parent.name} and {partner.name}"
      parents={:cross(parent.id, partner.id)}
    />
  } else {
    <p role="alert">{words.reason(:no_partner)}</p>
  }
}

view Seeds(seeds: [Genes], origin: Str, parents: Parents) {
  <ul class="seeds">
    for i, genes in seeds key (i, genes) {
      <li>
        <Canvas
          class="sprig"
          width="200"
          height="200"
          aria-hidden="true"
          shows={genes}
          on.paint={paint_sprig(value, genes)}
        />
        <GeneBars genes={genes}/>
        <button class="primary" on.click={await sow(genes, origin, parents)}>
          "Sow seed {i + 1}"
        </button>
      </li>
    }
  </ul>
}
