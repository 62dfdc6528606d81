// The patterns that the almanac asks for. This only names counts, and has no say in what grows.
import ./pattern { Pattern }

pub table Series | title: Str          | about: Str {
  whorled        | "Ranks and whorls"  | "The leaves stand in rows, and both families have the same count."
  fibonacci      | "Fibonacci"         | "Each count is the sum of the two before. As they climb, new leaves tend toward 137.5° apart."
  doubled        | "Doubled Fibonacci" | "The leaves come in pairs, so every count is doubled. Slow growth favors it."
  lucas          | "Lucas"             | "The same sums from a different start: 1, 3, 4, 7, 11. They're scarce in the wild, too."
}

pub table Rarity | label: Str {
  common         | "Common"
  uncommon       | "Uncommon"
  rare           | "Rare"
}

pub data Wanted { series: Series, few: Size, many: Size, rarity: Rarity, hint: Text }

pub fn Wanted.pattern(self) -> Pattern { :spirals(@few, @many) }

pub const catalog: List<Wanted> = [
  wanted(:whorled, 1, 1, :common, "The very largest buds."),
  wanted(:whorled, 2, 2, :common, "Large buds and slow growth."),
  wanted(:whorled, 3, 3, :rare, "Middling buds, a little slow, with generous water from seed."),
  wanted(:whorled, 4, 4, :rare, "Smallish buds, very slow, with generous water from seed."),
  wanted(:whorled, 5, 5, :rare, "Small buds, a little slow, generous water and much patience."),
  wanted(:fibonacci, 1, 2, :common, "Large buds, wet and in the shade."),
  wanted(:fibonacci, 2, 3, :common, "Fairly large buds at a good pace."),
  wanted(:fibonacci, 3, 5, :common, "Middling buds at a good pace."),
  wanted(:fibonacci, 5, 8, :common, "Small buds at a good pace."),
  wanted(:fibonacci, 8, 13, :uncommon, "Very small buds, fast, in full sun."),
  wanted(:fibonacci, 13, 21, :rare, "The smallest buds, the fastest growth, dry and in full sun."),
  wanted(:doubled, 2, 4, :uncommon, "Fairly large buds, as slow as can be, wet and in full sun."),
  wanted(:doubled, 4, 6, :uncommon, "Middling buds, as slow as can be."),
  wanted(:doubled, 6, 10, :uncommon, "Small buds, as slow as can be."),
  wanted(:doubled, 10, 16, :rare, "The smallest buds and the slowest growth."),
  wanted(:lucas, 1, 3, :rare, "Move a dry plant with fairly large buds from full sun to shade."),
  wanted(:lucas, 3, 4, :uncommon, "Middling in every way."),
  wanted(:lucas, 4, 7, :rare, "A well-watered cutting of a fast plant with small buds."),
  wanted(:lucas, 7, 11, :rare, "A cutting of a fast plant with small buds, in full sun."),
]

fn wanted(series: Series, few: Size, many: Size, rarity: Rarity, hint: Str) -> Wanted {
  Wanted { series, few, many, rarity, hint }
}

pub fn entry_for(pattern: Pattern) -> Wanted? {
  catalog.first_where(entry => entry.pattern() == pattern)
}
