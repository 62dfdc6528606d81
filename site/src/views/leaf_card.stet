// One leaf: how crowded the tip was at its birth, where that put it, and a button to pinch it off.
import browser
import icons { Icon }
import ../crowding { degrees_apart, ring }
import ../paint/pen { fresh_pen }
import ../paint/tip { paint_tip }
import ../pot { Pot }
import ../potting { obstacle_to_pinching }
import ../state
import ../words
import ./canvas { Canvas }
import ./sill

// With no leaf picked, the card has the newest in the week that's shown.
pub view LeafCard(pot: Pot, shown_week: Size, picked: Size?, on.pick: Size?) {
  live born = pot.plant.weeks[shown_week].leaf_count
  live index: Size = picked else (@born - 1)
  live leaves = pot.plant.stem.leaves
  live leaf = @leaves[@index]

  fn paint(surface: HTMLCanvasElement) {
    pen = fresh_pen(surface, 1.0) else return
    paint_tip(pen, ring(@leaves[..@index], @leaf.tip()), @leaf.angle)
  }

  // The tabindex lets the card take the focus when the button that had it goes.
  <section class="leaf-card" aria-label="One leaf" tabindex="-1">
    <Canvas
      class="tip"
      id="tip"
      width="240"
      height="240"
      role="img"
      aria-label="The crowding round the tip when this leaf was born"
      shows={@index}
      on.paint={paint(value)}
    />
    <div>
      <header>
        <h3>{words.leaf_name(@index, pot.plant.birth_week(@index))}</h3>
        <button
          class="ghost icon small"
          aria-label="Older leaf"
          disabled={@index == 0}
          on.click={on.pick(@index - 1)}
        >
          <Icon name={icons.chevron_left}/>
        </button>
        <button
          class="ghost icon small"
          aria-label="Younger leaf"
          disabled={@index + 1 >= @born}
          on.click={on.pick(@index + 1)}
        >
          <Icon name={icons.chevron_right}/>
        </button>
      </header>
      <p id="birth">
        if @index == 0 {
          "The first leaf had the whole tip to itself."
        } else {
          "It took the least crowded of 360 places, "
          "{degrees_apart(@leaf.angle, @leaves[@index - 1].angle)}° round from leaf {@index}."
        }
      </p>
      if pot.pinched.first_where(pinch => pinch.leaf == @index) is some(pinch) {
        <p id="pinched">"Pinched off in week {pinch.week}"</p>
        if pot.rosette(shown_week, F64(shown_week)).blade(@index)?.is_pinched == true {
          <p id="base">"Its base still crowds and counts."</p>
        }
      }
      <small class="muted">
        "Red ridges are the crowding that it met. Tap any leaf on the plant."
      </small>
      if picked is not none {
        <button class="small follow" on.click={on.pick(none)}>"Follow the newest leaf"</button>
      }
      if picked is some(leaf) and shown_week == pot.plant.age() and pot.holds(leaf) {
        <PinchButton pot={pot} leaf={leaf}/>
      }
    </div>
  </section>
}

view PinchButton(pot: Pot, leaf: Size) {
  live obstacle = obstacle_to_pinching(state.garden, pot, leaf)

  <div class="pinch">
    <button
      class="small"
      aria-describedby="pinch-hint"
      disabled={@obstacle is not none}
      on.click={if await state.pot_up(:pinch(pot.id, leaf)) { sill.focus_chosen() }}
    >
      <Icon name={icons.leaf}/>"Pinch it off and root it"
    </button>
    <small id="pinch-hint" class="muted">{@obstacle.map(words.reason) else ""}</small>
  </div>
}
