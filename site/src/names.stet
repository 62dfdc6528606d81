// Names for new plants.

const names: [Str; 32] = [
  "Fern", "Pebble", "Sorrel", "Wren", "Moss", "Olive", "Thimble", "Hazel",
  "Pip", "Marigold", "Basil", "Opal", "Nutmeg", "Willow", "Tansy", "Cricket",
  "Saffron", "Ivy", "Biscuit", "Laurel", "Minnow", "Poppy", "Fig", "Dewdrop",
  "Sage", "Acorn", "Myrtle", "Quince", "Robin", "Teasel", "Pearl", "Bramble",
]

// The name for this plant's id, or else the next that isn't taken.
pub fn fresh_name(id: Int, taken: [Text]) -> Text {
  for step in 0..names.size {
    name = names[(id + step).floor_mod(names.size)]
    if not taken.has(name) { return name }
  }

  "Plant {id}"
}
