// One leaf's birth: how crowded the tip was, and where that put it.
import browser
import icons { Icon }
import ../crowding { degrees_apart, ring }
import ../paint/leaves { fresh_pen }
import ../paint/tip { paint_tip }
import ../plant { Plant }
import ../words

// `born` is how many leaves the plant had in the week that's shown. With none picked, the card has
// the newest of them.
pub view LeafCard(plant: Plant, picked: Size?, born: Size, on.pick: Size?) {
  var canvas: HTMLCanvasElement? = none

  live index: Size = picked else (born - 1)
  live leaves = plant.stem.leaves
  live leaf = @leaves[@index]

  task paint {
    restart on @canvas, @index

    pen = fresh_pen(@canvas else return, 1.0) else return
    paint_tip(pen, ring(@leaves[..@index], @leaf.tip()), @leaf.angle)
  }

  // The tabindex lets the card take the focus when the button that had it goes.
  <section class="leaf-card" aria-label="One leaf" tabindex="-1">
    <canvas
      id="tip"
      width="240"
      height="240"
      role="img"
      aria-label="The crowding round the tip when this leaf was born"
      on.mount={@canvas = element}
    ></canvas>
    <div>
      <header>
        <h3>{words.leaf_name(@index, plant.birth_week(@index))}</h3>
        <button
          class="ghost icon small"
          aria-label="Older leaf"
          disabled={@index == 0}
          on.click={on.pick(@index - 1)}
        >
          <Icon name={icons.chevron_left}/>
        </button>
        <button
          class="ghost icon small"
          aria-label="Younger leaf"
          disabled={@index + 1 >= born}
          on.click={on.pick(@index + 1)}
        >
          <Icon name={icons.chevron_right}/>
        </button>
      </header>
      <p id="birth">
        if @index == 0 {
          "The first leaf had the whole tip to itself."
        } else {
          "It took the least crowded of 360 places, "
          "{degrees_apart(@leaf.angle, @leaves[@index - 1].angle)}° round from leaf {@index}."
        }
      </p>
      <small class="muted">
        "Red ridges are the crowding that it met. Tap any leaf on the plant."
      </small>
      if picked is not none {
        <button class="small follow" on.click={on.pick(none)}>"Follow the newest leaf"</button>
      }
    </div>
  </section>
}
