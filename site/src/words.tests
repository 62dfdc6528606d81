test label {
  :too_young     => "Too young to count"
  :irregular     => "Irregular"
  :spirals(1, 1) => "Two ranks"
  :spirals(2, 2) => "Pairs"
  :spirals(3, 3) => "Whorls of 3"
  :spirals(1, 2) => "1 + 2 spirals"
  :spirals(5, 6) => "5 + 6 spirals"
}

test kind {
  :too_young     => "It needs a dozen leaves"
  :irregular     => "Its youngest leaves keep to no even pattern"
  :spirals(4, 7) => "Lucas, rare"
  :spirals(5, 6) => "An oddity"
}

expect short_label(:spirals(5, 8)) == "5+8" and short_label(:irregular) == ""

expect run_of_care(Run { first_week: 5, last_week: 5, care: Care { light: :shade } })
  == "Steady water and shade in week 5"
