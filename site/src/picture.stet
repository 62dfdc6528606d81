// What the close-up shows of one plant in one week, before any of it is painted.
import ./genes { Genes }
import ./look { Look }
import ./neighbors { Hand }
import ./plant { lifespan }
import ./pot { Pot }
import ./rosette { Rosette }
import ./tracing { Spiral, Tracing }

// The picture runs this far from the middle to each edge, where the longest leaf is 1.
pub const half_width = 1.1

pub type Showing = everything | one(Hand) | leaves_only

// `flower` has the genes of a plant that's in flower.
pub data Picture {
  rosette: Rosette,
  look: Look,
  tracing: Tracing,
  showing: Showing,
  flower: Genes?,
}

// `drawn_age` is behind `week` while the picture catches up. That week's `tracing` is passed in,
// since it's too slow to work out again for each frame.
pub fn Picture.new(
  pot: Pot,
  week: Size,
  drawn_age: F64,
  tracing: Tracing,
  showing: Showing,
) -> Picture {
  // Today's picture already has the light that's been chosen for the coming week.
  care = if week == pot.plant.age() { pot.care } else { pot.plant.weeks[week].care }
  Picture {
    rosette: pot.rosette(week, drawn_age),
    look: Look(pot.plant.genes, care.light),
    tracing,
    showing,
    flower: if drawn_age >= F64(lifespan) { pot.plant.genes } else { none },
  }
}

// When one family is shown, each of its spirals has a color and a number of its own.
pub fn Picture.numbered_spirals(self) -> List<Spiral> {
  if @showing is :one(hand) { @tracing.family(hand) } else { [] }
}
