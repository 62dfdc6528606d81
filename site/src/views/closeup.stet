// The chosen plant from above, with buttons that choose which spirals are traced.
import browser
import ../clock
import ../look { Look }
import ../paint/closeup { family_color, rank_color }
import ../paint/pen { fresh_pen }
import ../picture { Picture, Showing, half_width }
import ../plant { lifespan }
import ../point { Point }
import ../pot { Pot }
import ../tracing { Tracing, tracing_in }
import ../words
import ./canvas { Canvas }

const tracing_ms = 800.0

// `picked` is a leaf to point out.
pub view Closeup(pot: Pot, shown_week: Size, picked: Size?, on.pick: Size?) {
  var showing = Showing.everything

  live week = pot.plant.weeks[shown_week]
  live tracing = tracing_in(pot.plant, shown_week)
  live drawn_age = if shown_week == pot.plant.age() {
    clock.shown_age(pot)
  } else {
    F64(shown_week)
  }

  live picture = Picture(pot, shown_week, @drawn_age, @tracing, @showing)
  live in_flower = if shown_week == lifespan { ", in flower" } else { "" }

  <figure class="closeup">
    <figcaption>
      <strong id="pattern">{words.label(@week.pattern)}</strong>
      <span id="leaf-count">
        "Week {shown_week}, {@week.leaf_count.with_noun("leaf", "leaves")} so far"
      </span>
      <span id="kind">{words.kind(@week.pattern)}</span>
    </figcaption>
    <div class="layers">
      <Soil/>
      <Leaves
        picture={@picture}
        label="{pot.name} from above: {words.label(@week.pattern)}{@in_flower}"
      />
      <Lines picture={@picture} picked={picked} on.pick={on.pick(value)}/>
    </div>
    if @tracing != :nothing {
      <Legend tracing={@tracing} look={@picture.look} showing={edit @showing}/>
    }
  </figure>
}

view Soil() {
  <Canvas
    class="layer"
    width="900"
    height="900"
    shows={true}
    on.paint={closeup.paint_soil(fresh_pen(value, half_width) else return)}
  />
}

view Leaves(picture: Picture, label: Str) {
  <Canvas
    id="leaves"
    class="layer"
    role="img"
    aria-label={label}
    width="900"
    height="900"
    shows={picture}
    on.paint={closeup.paint_leaves(fresh_pen(value, half_width) else return, picture)}
  />
}

// The lines have a canvas of their own, so they can run outward without the leaves being repainted.
view Lines(picture: Picture, picked: Size?, on.pick: Size?) {
  var canvas: HTMLCanvasElement? = none
  var extent = 0.0

  task trace_outward {
    restart on picture.showing

    @extent = if clock.is_motion_reduced() { 1.0 } else { 0.0 }
    start = await Window.next_frame()
    while @extent < 1.0 {
      now = await Window.next_frame()
      @extent = min((now - start) / tracing_ms, 1.0)
    }
  }

  fn paint(surface: HTMLCanvasElement) {
    @canvas = surface
    pen = fresh_pen(surface, half_width) else return
    closeup.paint_lines(pen, picture, @extent, picked)
  }

  fn tap(surface: HTMLCanvasElement, event: PointerEvent) {
    pen = surface.get_context("2d") else return
    scale = F64(surface.width) / event.width
    leaf = closeup.leaf_at(pen, picture, Point { x: scale * event.x, y: scale * event.y })
    on.pick(if leaf == picked { none } else { leaf })
  }

  // The leaf card's buttons pick leaves from the keyboard.
  <Canvas
    id="lines"
    class="layer"
    role="presentation"
    width="900"
    height="900"
    shows={(copy picture, picked, @extent)}
    on.paint={paint(value)}
    on.click={tap(@canvas else return, event)}
  />
}

view Legend(tracing: Tracing, look: Look, edit showing: Showing) {
  live has_families = tracing is :spirals(_, _, _)
  live is_all_shown = @showing == :everything or (@showing is :one(_) and not @has_families)

  <div class="legend" role="group" aria-label="What to trace">
    <button aria-pressed={@is_all_shown} on.click={@showing = :everything}>
      if not @has_families {
        "Neighbors"
      } else if tracing.ranks().is_empty() {
        "Both"
      } else {
        <i style.background-color={rank_color(look)}></i>
        "{tracing.ranks().size} ranks"
      }
    </button>
    for order, hand in tracing.hands() key order {
      <button aria-pressed={@showing == :one(hand)} on.click={@showing = :one(hand)}>
        <i style.background-color={family_color(order, look)}></i>
        "{tracing.family(hand).size} {hand.label}"
      </button>
    }
    <button aria-pressed={@showing == :leaves_only} on.click={@showing = :leaves_only}>
      "None"
    </button>
  </div>
}
