// What it means for the chick to glide. These definitions never run. The search, the canopy and the
// chick's choice of route are all proved against them.
import ./cell { Spot }
import ./valley { Valley }

// The spot is over a tile, and at least `steps` above it.
pub spec fn is_above_ground(valley: Valley, spot: Spot, steps: Int) -> Bool {
  valley.tiles.get(spot.cell) is some(tile) and spot.height - tile.height >= steps
}

// The chick goes one tile downwind, gains or loses just what that tile shows, and stays above it.
pub spec fn is_step(valley: Valley, from: Spot, to: Spot) -> Bool {
  to.cell.is_just_downwind_of(from.cell)
    and to.height == from.height + valley.lift(to.cell)
    and is_above_ground(valley, to, 1)
}

pub spec fn is_flight(valley: Valley, start: Spot, path: [Spot]) -> Bool {
  path.size >= 1
    and path[0] == start
    and every i in 1..path.size { is_step(valley, path[i - 1], path[i]) }
}

// Once it has left its perch, the chick stays at least `steps` above the ground.
pub spec fn clears(valley: Valley, path: [Spot], steps: Int) -> Bool {
  every i in 1..path.size { is_above_ground(valley, path[i], steps) }
}
