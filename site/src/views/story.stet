// How the chosen plant's pattern has changed and why, with a way to look back at any week.
import ../diary
import ../history { Week, is_care_change }
import ../pattern { Pattern }
import ../words

pub view Story(weeks: [Week], shown: Size, on.look: Size) {
  live age = weeks.size - 1

  <section class="story" aria-label="Its story">
    if diary.turning_point(weeks) is some(turning_point) {
      <div class="turn">
        <h3>"Care changed its pattern in week {turning_point.week}"</h3>
        <p>{turning_point.text}</p>
        <div class="row">
          <button class="small" on.click={on.look(turning_point.week - 1)}>
            "See week {turning_point.week - 1}"
          </button>
          <button class="small" on.click={on.look(turning_point.week)}>
            "See week {turning_point.week}"
          </button>
        </div>
      </div>
    } else {
      <div class="turn quiet">
        <h3>"No turning point yet"</h3>
        <p>
          "When a change of light or water gives a plant a new pattern, the week shows up here."
        </p>
      </div>
    }
    if @age >= 1 {
      <Timeline weeks={weeks} shown={shown} on.look={on.look(value)}/>
      <ol class="diary" aria-label="Diary">
        for entry in diary.entries(weeks) key (entry.week, entry.is_care) {
          <li class.care={entry.is_care}>
            <button class="link" on.click={on.look(entry.week)}>"Week {entry.week}"</button>
            <span>{entry.text}</span>
          </li>
        }
      </ol>
    }
  </section>
}

view Timeline(weeks: [Week], shown: Size, on.look: Size) {
  live age: Size = weeks.size - 1

  <div class="timeline">
    <header>
      <h3>
        if shown < @age { "Looking back at week {shown}" } else { "Slide to look back" }
      </h3>
      if shown < @age {
        <button class="link" on.click={on.look(@age)}>"Back to today"</button>
      }
    </header>
    <div class="track">
      <div class="care-marks" aria-hidden="true">
        for week in 1..=@age { <i class.changed={is_care_change(weeks, week)}></i> }
      </div>
      <div class="chapters" aria-hidden="true">
        for chapter in diary.chapters(weeks) {
          <span
            style.width="{100.0 * F64(chapter.length) / F64(@age)}%"
            style.--hue={hue_of(chapter.pattern)}
            class.counted={chapter.pattern is :spirals(_, _)}
            class.irregular={chapter.pattern == :irregular}
          >
            if 9 * chapter.length >= @age { {words.short_label(chapter.pattern)} }
          </span>
        }
      </div>
      <input
        type="range"
        aria-label="Week to look at"
        min={min(shown, 1)}
        max={@age}
        class.at-potting={shown == 0}
        style.--weeks={@age}
        value={shown}
        on.input={on.look(value)}
      />
    </div>
  </div>
}

fn hue_of(pattern: Pattern) -> Int {
  if pattern is :spirals(few, many) { (40 * few + 17 * many) % 360 } else { 0 }
}
