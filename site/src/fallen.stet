// A plant's fallen leaves, laid out with a row for each week in which some of them were born.
import ./history { Week }

// The leaves from `first` up to `end`, but not including it.
pub data Row { key week: Size, first: Size, end: Size }

pub fn rows(weeks: [Week], fallen_count: Size) -> List<Row> {
  var found = List<Row>(), first: Size = 0
  for age, week in weeks {
    end = min(week.leaf_count, fallen_count)
    if end > first { found.push(Row { week: age, first, end }) }
    first = end
  }

  found
}

// The nearest leaf in the row that's `step` below this leaf's, if there's such a row.
pub fn leaf_below(rows: [Row], leaf: Size, step: Int) -> Size? {
  from = try rows.find_where(row => leaf < row.end)
  to = try rows.get(from + step)
  min(to.first + leaf - rows[from].first, to.end - 1)
}
