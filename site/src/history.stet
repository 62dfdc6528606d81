// A plant's weeks, and the experiment that says whether a change in care changed its pattern.
import json { Json }
import ./care { Care, pace }
import ./crowding { Tip }
import ./genes { Genes }
import ./pattern { Pattern, pattern_of }
import ./stem { Stem }

// How a plant stood at the end of a week. Week 0 is the day that it was potted.
pub data Week { care: Care, leaf_count: Size, tip: Tip, pattern: Pattern, cause: Cause? = none }
pub Week is Json

// The care that began in `week` made the difference. Without it, the pattern would be `otherwise`.
pub data Cause { week: Size, otherwise: Pattern }
pub Cause is Json

// Each suspect costs a regrowing, so only the latest changes in care are tried.
const most_suspects = 4

// Week 0 has the care that every plant is potted on, so any other in week 1 is a change.
pub fn is_care_change(weeks: [Week], week: Int) -> Bool {
  1 <= week < weeks.size and weeks[week].care != weeks[week - 1].care
}

spec fn changes_from(weeks: [Week], first: Int) -> Int {
  if first >= weeks.size or first < 0 { return 0 }
  Int(is_care_change(weeks, first)) + changes_from(weeks, first + 1)
}

// One of the last four changes in care.
spec fn is_suspect(weeks: [Week], week: Int) -> Bool {
  is_care_change(weeks, week) and changes_from(weeks, week) <= 4
}

// A twin that's too young to count may well have the same pattern, so it shows nothing.
spec fn shows_difference(twin: Pattern, today: Pattern) -> Bool {
  twin != today and twin != :too_young
}

// This is rule 5. A cause is a suspect whose twin shows a difference today, and the twin of no
// later suspect does. With no cause, none of them does.
pub spec fn is_verdict(verdict: Cause?, stem: Stem, genes: Genes, weeks: [Week]) -> Bool {
  today = weeks.last() else return false
  is_fair = if verdict is some(cause) {
    is_suspect(weeks, cause.week)
      and shows_difference(cause.otherwise, today.pattern)
      and cause.otherwise
        == twin_pattern(stem, genes, weeks[cause.week - 1], weeks.size - cause.week)
  } else {
    true
  }

  is_fair and every week in 0..weeks.size {
    if is_suspect(weeks, week) and week > (verdict?.week else 0) {
      twin = twin_pattern(stem, genes, weeks[week - 1], weeks.size - week)
      not shows_difference(twin, today.pattern)
    }
  }
}

// Finds the latest change in care without which the newest week's pattern would be different.
pub fn find_cause(stem: Stem, genes: Genes, weeks: [Week]) -> Cause? {
  require weeks.size >= 1
  claim is_verdict(result, stem, genes, weeks)

  var suspects = 0
  for week in reverse 0..weeks.size {
    invariant suspects == changes_from(weeks, week) and suspects <= 4
    invariant every later in week..weeks.size {
      if is_care_change(weeks, later) {
        twin = twin_pattern(stem, genes, weeks[later - 1], weeks.size - later)
        not shows_difference(twin, weeks[weeks.size - 1].pattern)
      }
    }

    if suspects == most_suspects { break }
    if not is_care_change(weeks, week) { continue }
    suspects += 1
    otherwise = twin_pattern(stem, genes, weeks[week - 1], weeks.size - week)
    if otherwise == :too_young { continue }
    if otherwise != weeks[weeks.size - 1].pattern { return Cause { week, otherwise } }
  }

  none
}

// Regrows a twin from how the plant stood in an earlier week, and keeps it on that week's care.
fn twin_pattern(stem: Stem, genes: Genes, start: Week, week_count: Size) -> Pattern {
  var twin = stem.as_it_was(start.leaf_count, start.tip), found = start.pattern
  for _ in 0..week_count {
    twin.grow_week(pace(genes, start.care))
    found = pattern_of(twin.leaves, before: found)
  }

  found
}
