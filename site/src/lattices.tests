// Leaves that are laid out by formula and not grown, so that a botanist's tables give their counts.
import ./crowding { Leaf }

// Each whorl is turned by `degrees` from the one before, and is `rise` above it.
pub fn lattice(degrees: F64, rise: Int, whorl: Int = 1, size: Int = 120) -> List<Leaf> {
  List.filled_by(size, i => {
    angle = F64(i / whorl) * degrees + F64(i % whorl * 360 / whorl)
    Leaf { angle: angle.round().to_int_clamped() % 360, height: i / whorl * rise, bud: 900 }
  })
}
