// A plant's story, as it's told from the record of its weeks.
import ./care { Care }
import ./history { Cause, Week, is_care_change }
import ./pattern { Pattern }
import ./words { label }

// A run of weeks with one pattern.
pub data Chapter { key first_week: Size, length: Int, pattern: Pattern }

// The chapters from week 1 on.
pub fn chapters(weeks: [Week]) -> List<Chapter> {
  var found = List<Chapter>()
  for age in 1..weeks.size {
    if edit found.last() is some(latest) and latest.pattern == weeks[age].pattern {
      latest.length += 1
    } else {
      found.push(Chapter { first_week: age, length: 1, pattern: weeks[age].pattern })
    }
  }

  found
}

pub data Entry { week: Size, is_care: Bool, text: Text }

// Every change in care and in pattern, newest first.
pub fn entries(weeks: [Week]) -> List<Entry> {
  var found = List<Entry>()
  for age in reverse 1..weeks.size {
    week = weeks[age]
    if week.pattern != weeks[age - 1].pattern {
      reason = week.cause.map(cause => ", from the care begun in week {cause.week}") else ""
      found.push(Entry { week: age, is_care: false, text: "{label(week.pattern)}{reason}" })
    }

    if is_care_change(weeks, age) {
      text = "Changed to {new_care(weeks[age - 1].care, week.care)}"
      found.push(Entry { week: age, is_care: true, text })
    }
  }

  found
}

// The latest week in which a change in care changed the pattern.
pub fn turning_point(weeks: [Week]) -> Entry? {
  age = try weeks.find_last_where(week => week.cause is not none)
  cause: Cause = try weeks[age].cause
  change = new_care(weeks[cause.week - 1].care, weeks[cause.week].care)
  text = "The change to {change} in week {cause.week} {outcome(weeks[age].pattern)}."
    + " A twin that was kept on the old care {state_of(cause.otherwise)} that week."
  Entry { week: age, is_care: false, text }
}

fn outcome(pattern: Pattern) -> Text {
  if pattern == :irregular { "made it irregular" } else { "gave it {label(pattern).lower_ascii()}" }
}

fn state_of(pattern: Pattern) -> Text {
  "{if pattern is :spirals(_, _) { "had" } else { "was" }} {label(pattern).lower_ascii()}"
}

// Names just the part of the care that's new.
fn new_care(before: Care, after: Care) -> Text {
  var parts = List<Text>()
  if after.water != before.water { parts.push("{after.water.label.lower_ascii()} water") }
  if after.light != before.light { parts.push(after.light.phrase) }
  parts.join(" and ")
}
