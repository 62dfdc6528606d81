// Names for new plants.

const names: [Str; 32] = [
  "Fern", "Pebble", "Sorrel", "Wren", "Moss", "Olive", "Thimble", "Hazel",
  "Pip", "Marigold", "Basil", "Opal", "Nutmeg", "Willow", "Tansy", "Cricket",
  "Saffron", "Ivy", "Biscuit", "Laurel", "Minnow", "Poppy", "Fig", "Dewdrop",
  "Sage", "Acorn", "Myrtle", "Quince", "Robin", "Teasel", "Pearl", "Bramble",
]

// The first name from `number` on that isn't taken.
pub fn fresh_name(number: Int, taken: [Text]) -> Text {
  for step in 0..names.size {
    name = names[(number + step).floor_mod(names.size)]
    if not taken.has(name) { return name }
  }

  "Plant {number}"
}
