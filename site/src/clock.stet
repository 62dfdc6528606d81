// Lets the weeks pass. The garden moves on a whole week at once, and the pictures catch up.
import browser
import ./pot { Pot }
import ./state

const week_ms = 900

// How many weeks the pictures are behind the garden.
var lag = 0.0
pub var is_running = false

pub fn is_motion_reduced() -> Bool {
  window.match_media("(prefers-reduced-motion: reduce)").matches
}

// The age to draw a plant at, which has a fraction while it's growing.
pub fn shown_age(pot: Pot) -> F64 {
  (F64(state.garden.week - pot.since) - @lag).clamp(0.0, F64(pot.plant.age()))
}

pub action next_week() {
  overlap if running

  await state.pass_week()
  if not is_motion_reduced() { @lag += 1.0 }
}

pub fn toggle() { @is_running = not @is_running }

pub fn pause() { @is_running = false }

task catch_up {
  run while @lag > 0.0

  var last_frame = await Window.next_frame()
  loop {
    now = await Window.next_frame()

    // The further behind the pictures are, the faster they go.
    @lag = max(0.0, @lag - max(1.0, @lag * @lag) * (now - last_frame) / F64(week_ms))
    last_frame = now
  }
}

task keep_growing {
  run while @is_running

  while state.garden.is_growing() {
    next_week()
    await sleep(Duration.from_ms(week_ms))

    // A hidden tab gets no frames, so plants don't live out their year while nobody's looking.
    _ = await Window.next_frame()
  }

  @is_running = false
}
