// A plant's weeks, and the experiment that says whether a change in care changed its pattern.
import json { Json }
import ./care { Care, pace }
import ./crowding { Tip }
import ./genes { Genes }
import ./pattern { Pattern, pattern_of }
import ./stem { Stem }

// How a plant stood at the end of a week. Week 0 is the day that it was potted.
pub data Week { care: Care, leaf_count: Size, tip: Tip, pattern: Pattern, cause: Cause? = none }
pub Week is Json

// The care that began in `week` made the difference. Without it, the pattern would be `otherwise`.
pub data Cause { week: Size, otherwise: Pattern }
pub Cause is Json

// Each suspect costs a regrowing, so only the latest changes in care are tried.
const most_suspects = 4

// The care of week 1 is what a plant starts with, so it isn't a change.
pub fn is_care_change(weeks: [Week], week: Int) -> Bool {
  2 <= week < weeks.size and weeks[week].care != weeks[week - 1].care
}

// Finds the latest change in care without which the newest week's pattern would be different.
pub fn find_cause(stem: Stem, genes: Genes, weeks: [Week]) -> Cause? {
  require weeks.size >= 1
  claim if result is some(cause) {
    is_care_change(weeks, cause.week)
      and cause.otherwise == pattern_without(stem, genes, weeks, cause.week)
      and cause.otherwise != weeks[weeks.size - 1].pattern
  }

  var suspects = 0
  for week in reverse 0..weeks.size {
    if suspects == most_suspects { break }
    if not is_care_change(weeks, week) { continue }
    suspects += 1
    otherwise = pattern_without(stem, genes, weeks, week)
    if otherwise != weeks[weeks.size - 1].pattern { return Cause { week, otherwise } }
  }

  none
}

// Grows a twin from just before a change in care up to today, and keeps it on the old care.
fn pattern_without(stem: Stem, genes: Genes, weeks: [Week], change: Size) -> Pattern {
  before = weeks[change - 1]
  var twin = stem.as_it_was(before.leaf_count, before.tip), found = before.pattern
  for _ in change..weeks.size {
    twin.grow_week(pace(genes, before.care))
    found = pattern_of(twin.leaves, before: found)
  }

  found
}
