// What it means for the chick to glide. These definitions never run. The search, the canopy and the
// chick's choice of route are all proved against them.
import ./cell { Spot }
import ./valley { Valley }

// The spot is over a tile, and at least `steps` above it.
pub spec fn is_above_ground(valley: Valley, spot: Spot, steps: Int) -> Bool {
  valley.tiles.get(spot.cell) is some(tile) and spot.height - tile.height >= steps
}

// The chick goes one tile downwind, gains or loses just what that tile shows, and stays above it.
pub spec fn is_step(valley: Valley, from: Spot, to: Spot) -> Bool {
  to.cell.is_just_downwind_of(from.cell)
    and to.height == from.height + valley.lift(to.cell)
    and is_above_ground(valley, to, 1)
}

pub spec fn is_flight(valley: Valley, start: Spot, path: [Spot]) -> Bool {
  path.size >= 1
    and path[0] == start
    and every i in 1..path.size { is_step(valley, path[i - 1], path[i]) }
}

// Once it has left its perch, the chick stays at least `steps` above the ground.
pub spec fn clears(valley: Valley, path: [Spot], steps: Int) -> Bool {
  every i in 1..path.size { is_above_ground(valley, path[i], steps) }
}

// The chick is over a ledge, and no more than two steps above it.
pub spec fn is_safe_landing(valley: Valley, spot: Spot) -> Bool {
  valley.tiles.get(spot.cell) is some(tile)
    and tile.kind == :ledge
    and spot.height - tile.height <= 2
}

// A trip is a flight that crosses at least one tile, and then lands safely.
pub spec fn is_trip(valley: Valley, start: Spot, path: [Spot]) -> Bool {
  path.size >= 3 and is_flight(valley, start, path) and is_safe_landing(valley, path[path.size - 1])
}

// The ledge at the end of a trip doesn't count toward its clearance.
pub spec fn clears_on_the_way(valley: Valley, path: [Spot], steps: Int) -> Bool {
  every i in 1..path.size - 1 { is_above_ground(valley, path[i], steps) }
}

// How many plumes the chick catches on a flight.
pub spec fn plumes_along(plumes: [Spot], path: [Spot]) -> Int {
  plumes.count(plume => path.has(plume))
}

pub proof fn goes_downwind(valley: Valley, start: Spot, path: [Spot]) {
  require is_flight(valley, start, path)
  claim every i in 0..path.size { path[i].cell.column == start.cell.column + i }
}

// The chick is never in the same spot twice, so its plumes can be added up a step at a time.
pub proof fn plumes_add_up(valley: Valley, start: Spot, path: [Spot], next: Spot) {
  require is_flight(valley, start, path) and is_step(valley, path[path.size - 1], next)
  claim plumes_along(valley.plumes, path + [next])
    == plumes_along(valley.plumes, path) + valley.plumes_at(next)
}

pub proof fn plumes_are_caught_or_left(plumes: [Spot], path: [Spot]) {
  claim plumes_along(plumes, path) + plumes.filter(plume => not path.has(plume)).size == plumes.size

  if plumes.size > 0 { plumes_are_caught_or_left(plumes[..plumes.size - 1], path) }
}
