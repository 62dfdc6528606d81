import ./crowding { Tip }

fn week(pattern: Pattern, care: Care = Care {}, cause: Cause? = none) -> Week {
  Week { care, leaf_count: 0, tip: Tip { height: 0, bud: 900 }, pattern, cause }
}

const dim = Care { light: :shade }
const lush = Care { water: :generous, light: :bright }

const weeks = [
  week(:too_young),
  week(:too_young, care: dim),
  week(:spirals(2, 2), care: dim),
  week(:spirals(2, 2), care: lush),
  week(:irregular, care: lush, cause: Cause { week: 3, otherwise: :spirals(2, 2) }),
  week(:spirals(2, 3), care: lush, cause: Cause { week: 3, otherwise: :irregular }),
]

expect chapters(weeks).map(chapter => (Int(chapter.first_week), chapter.length))
  == [(1, 1), (2, 2), (4, 1), (5, 1)]

test "the diary lists changes, and care that's chosen on potting day is one" {
  expect entries(weeks).map(entry => "{entry.week}: {entry.text}") == [
    "5: 2 + 3 spirals, from the care begun in week 3",
    "4: Irregular, from the care begun in week 3",
    "3: Changed to generous water and bright light",
    "2: Pairs",
    "1: Changed to shade",
  ]
}

test "the turning point is the latest change that care made" {
  expect turning_point(weeks[..4]) is none
  expect turning_point(weeks[..5])?.text
    == "The change to generous water and bright light in week 3 made it irregular."
      + " A twin that was kept on the old care had pairs that week."
  expect turning_point(weeks)?.week == 5
  expect turning_point(weeks)?.text
    == "The change to generous water and bright light in week 3 gave it 2 + 3 spirals."
      + " A twin that was kept on the old care was irregular that week."
}

test "the turning point names the care that was blamed, even if the care has changed since" {
  blamed = Cause { week: 3, otherwise: :spirals(2, 2) }
  later =
    weeks[..4] + [week(:irregular, care: Care { water: :sparse, light: :full_sun }, cause: blamed)]
  entry = turning_point(later) else panic("no turning point")
  expect entry.text.starts_with("The change to generous water and bright light in week 3 made")
}
