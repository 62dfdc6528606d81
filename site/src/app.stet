import ./state
import ./views/closeup { Closeup }
import ./views/sill { Sill }

view Page() {
  <main class="room">
    <header class="top">
      <hgroup>
        <h1>"Spirals on the Windowsill"</h1>
        <p>"Every new leaf takes the roomiest gap. The spirals follow from that."</p>
      </hgroup>
      <div class="row">
        <button class="primary" on.click={state.pass_week()}>"Next week"</button>
      </div>
    </header>
    <Sill/>
    if state.chosen is some(pot) {
      <div class="bench" key={pot.id}><div></div><Closeup pot={pot}/></div>
    }
  </main>
}
