// How the page puts things into words.
import ./pattern { Pattern }

pub fn label(pattern: Pattern) -> Text {
  match pattern {
    :too_young => "Too young to count"
    :irregular => "Irregular"
    :spirals(1, 1) => "Two ranks"
    :spirals(2, 2) => "Pairs"
    :spirals(few, many) if few == many => "Whorls of {few}"
    :spirals(few, many) => "{few} + {many} spirals"
  }
}
