// Makes up the land under a flight, for the wild valleys and the Endless Valley alike. A save is
// only moves, so any change here cuts saved games short in both.
import random { Rng }
import ./cell { Cell, Spot }
import ./valley { Kind, Tile, Valley }

const common_kinds: List<Kind> = [:meadow, :field, :field, :slope, :slope, :lake, :lake]

pub fn lay_at_random(edit rng: Rng, edit land: Valley, cells: [Cell]) {
  var kind = Kind.ledge
  for cell in cells {
    kind = if kind == :slope { :cliff } else { common_kinds[rng.below(common_kinds.size)] }
    extra = if kind == :cliff and rng.chance(0.3) { 2 } else { 0 }
    land.tiles[cell] = Tile { kind, height: kind.height + extra }
  }
}

// The spots over these cells, or none if the chick would touch the ground or climb above 10.
pub fn glide_along(land: Valley, from_height: Int, cells: [Cell]) -> List<Spot>? {
  var path = List<Spot>(), height = from_height
  for cell in cells {
    height += land.lift(cell)
    if not (land.tiles.get(cell)?.height else 0) < height <= 10 { return none }
    path.push(Spot { cell, height })
  }

  path
}
