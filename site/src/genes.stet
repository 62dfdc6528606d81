// What a plant inherits. Bud size and speed shape its spirals, and the rest is only its looks.
import json { Json }
import random { Rng }

pub type Level = Int where 1 <= it <= 9

pub data Genes {
  bud: Level,
  speed: Level,
  // From lime, through jade and blue, to plum.
  color: Level = 4,
  // How red the edges of the leaves turn in the sun.
  blush: Level = 5,
  // From round leaves to pointed ones.
  point: Level = 5,
}

pub Genes is Json

spec fn takes_after(child: Level, a: Level, b: Level) -> Bool {
  min(a, b) - 1 <= child <= max(a, b) + 1
}

// Each gene lies between the parents' own, or one step beyond, so the extremes take generations.
pub spec fn is_child_of(seed: Genes, a: Genes, b: Genes) -> Bool {
  takes_after(seed.bud, a.bud, b.bud)
    and takes_after(seed.speed, a.speed, b.speed)
    and takes_after(seed.color, a.color, b.color)
    and takes_after(seed.blush, a.blush, b.blush)
    and takes_after(seed.point, a.point, b.point)
}

pub fn cross(a: Genes, b: Genes, edit rng: Rng) -> Genes {
  claim is_child_of(result, a, b)

  Genes {
    bud: inherit(a.bud, b.bud, edit rng),
    speed: inherit(a.speed, b.speed, edit rng),
    color: inherit(a.color, b.color, edit rng),
    blush: inherit(a.blush, b.blush, edit rng),
    point: inherit(a.point, b.point, edit rng),
  }
}

fn inherit(a: Level, b: Level, edit rng: Rng) -> Level {
  rng.between(max(1, min(a, b) - 1), min(9, max(a, b) + 1))
}

// The smallest buds, and the slowest and fastest growth, can only be had by crossing.
pub spec fn has_to_be_bred(seed: Genes) -> Bool {
  seed.bud <= 3 or seed.speed <= 2 or seed.speed >= 8
}

// A seed from a shop's packet.
pub fn from_packet(edit rng: Rng) -> Genes {
  claim not has_to_be_bred(result)

  Genes {
    bud: rng.between(4, 9),
    speed: rng.between(3, 7),
    color: rng.between(1, 9),
    blush: rng.between(1, 9),
    point: rng.between(1, 9),
  }
}
