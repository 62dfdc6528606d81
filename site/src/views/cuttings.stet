// The dialog in which a fallen leaf is chosen and rooted.
import browser
import icons { Icon }
import widgets/dialog
import ../clock
import ../fallen { Row, leaf_below }
import ../look { Look }
import ../paint/tray
import ../pot { Pot }
import ../potting { obstacle_to_rooting }
import ../state
import ../stem { beats_in_week }
import ../words
import ./canvas { Canvas }

data Opening { parent_id: Int, first_choice: Size }

var opening: Opening? = none

pub fn open(parent: Pot) {
  clock.pause()
  @opening = parent.leaf_to_root().map(leaf => Opening { parent_id: parent.id, first_choice: leaf })
}

fn close() { @opening = none }

pub view CuttingDialog() {
  if @opening is some(opening) {
    <dialog.Dialog class="cutting-dialog" aria-label="Choose a leaf" on.close={close()}>
      if state.garden.pot(opening.parent_id) is some(parent) {
        <Chooser parent={parent} first_choice={opening.first_choice}/>
      } else {
        <p role="alert">{words.reason(:plant_has_gone)}</p>
        <footer><button autofocus on.click={close()}>"Cancel"</button></footer>
      }
    </dialog.Dialog>
  }
}

// Only the person moves the choice, so a leaf that another tab takes isn't swapped for the next.
view Chooser(parent: Pot, first_choice: Size) {
  var choice: Size = first_choice

  live count = parent.fallen_count()
  live rows = fallen.rows(parent.plant.weeks, @count)
  live obstacle = obstacle_to_rooting(state.garden, parent, @choice)

  task focus_first_choice {
    await next_draw()
    Window.focus("fallen-{first_choice}")
  }

  fn go_to(leaf: Size) {
    @choice = leaf
    Window.scroll_into_view("fallen-{leaf}")
  }

  fn press(event: KeyEvent) {
    leaf: Size? = match event.key {
      "ArrowUp" => leaf_below(@rows, @choice, -1)
      "ArrowDown" => leaf_below(@rows, @choice, 1)
      "Home" => 0
      "End" => @count - 1
      else => return
    }

    event.prevent_default()
    @choice = leaf else return
    Window.focus("fallen-{@choice}")
  }

  <h2>"Root a leaf of {parent.name}"</h2>
  <p id="offer" class="muted">
    if @count == 1 { "Leaf 1 has fallen. " } else { "Leaves 1 to {@count} have fallen. " }
    "Each is sized by its bud, which gives a cutting its start."
  </p>
  <div class="tray" role="radiogroup" aria-label="Fallen leaves" on.keydown={press(event)}>
    <div class="weeks">
      for row in @rows {
        <WeekRow parent={parent} row={row} choice={edit @choice}/>
      }
    </div>
  </div>
  <div class="stepper">
    <button
      class="icon"
      aria-label="Leaf before"
      disabled={@choice == 0}
      on.click={go_to(@choice - 1)}
    >
      <Icon name={icons.chevron_left}/>
    </button>
    <strong id="choice" role="status">
      {words.leaf_name(@choice, parent.plant.birth_week(@choice))}
    </strong>
    <button
      class="icon"
      aria-label="Leaf after"
      disabled={@choice + 1 >= @count}
      on.click={go_to(@choice + 1)}
    >
      <Icon name={icons.chevron_right}/>
    </button>
  </div>
  <div class="obstacle">
    if @obstacle is some(obstacle) { <p role="alert">{words.reason(obstacle)}</p> }
  </div>
  <footer>
    <button on.click={close()}>"Cancel"</button>
    <button
      class="primary"
      disabled={@obstacle is not none}
      on.click={if await state.pot_up(:root(parent.id, @choice)) { close() }}
    >
      "Root this leaf"
    </button>
  </footer>
}

// A clear radio button lies over each leaf in the picture.
view WeekRow(parent: Pot, row: Row, edit choice: Size) {
  live leaves = parent.plant.stem.leaves[row.first..row.end]

  <div class="week">
    <small class="muted" aria-hidden="true">"Week {row.week}"</small>
    <Canvas
      class="leaves"
      key={row.end}
      width={tray.row_width}
      height={tray.row_height(@leaves)}
      aria-hidden="true"
      shows={row}
      on.paint={tray.paint_row(value, @leaves, Look(parent.plant.genes, :bright))}
    />
    <div class="places" style.--columns={beats_in_week}>
      for leaf in row.first..row.end {
        is_rooted = parent.rooted.has(Size(leaf))
        <input
          type="radio"
          name="fallen"
          id="fallen-{leaf}"
          class.rooted={is_rooted}
          aria-label="{words.leaf_name(leaf, row.week)}{if is_rooted { ", rooted" } else { "" }}"
          checked={leaf == @choice}
          on.change={@choice = leaf}
        />
      }
    </div>
  </div>
}
