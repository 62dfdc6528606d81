// Where plants come from. A parent is known by its id, since names change and get used again.
import json { Json }
import ./care { Light }
import ./crowding { Leaf }
import ./genes { Genes }
import ./pattern { Pattern }

// A tree goes back to the great-grandparents.
pub const generations = 3

// Gifts, shop seeds and the plants in an old save have nobody.
pub type Parents =
  | nobody
  | cross(one: Int, other: Int)
  | cutting(parent: Int, leaf: Size)
  | recipe(parent: Int)

pub Parents is Json

pub fn Parents.ids(self) -> List<Int> {
  match self {
    :nobody => []
    :cross(one, other) => [one, other]
    :cutting(parent, _) | :recipe(parent) => [parent]
  }
}

// What a family tree shows of a plant.
pub data Relative {
  id: Int,
  name: Text,
  origin: Text,
  parents: Parents,
  genes: Genes,
  pattern: Pattern,
  light: Light,
  is_in_flower: Bool,
  // The leaves that are on the plant, oldest first.
  leaves: List<Leaf>,
}

pub Relative is Json
