// How the chick chooses where to fly.
import ./cell { Side, Spot }
import ./flight { clears_on_the_way, goes_downwind, is_safe_landing, is_step, is_trip }
import ./search { Glide, glides_from, is_complete, nothing_is_missed, reaches, step }
import ./valley { Valley }

// A chick that can't flap can't brake, so it has to come in within this many steps of a ledge.
pub const longest_drop = 2

// The path runs from the top of the leap to just above a ledge. `clearance` is the least room that
// the chick has over the tiles in between.
pub data Route { path: List<Spot>, clearance: Int, plumes: Int } where path.size >= 3

pub fn Route.landing(self) -> Spot { @path[@path.size - 1] }

// Of two routes with the same clearance, the chick takes the shorter, and then the one with more
// plumes.
fn Route.is_better_than(self, other: Route) -> Bool {
  if @clearance != other.clearance { return @clearance > other.clearance }
  if @path.size != other.path.size { return @path.size < other.path.size }
  @plumes > other.plumes
}

// The route that ends this glide on a ledge to one side, if there's a safe one there.
fn land(valley: Valley, glide: Glide, side: Side) -> Route? {
  (spot, drop) = try step(valley, glide.end(), side)
  if glide.path.size < 2 or drop > longest_drop or not valley.has(:ledge, spot.cell) { return none }
  Route {
    path: glide.path + [spot],
    clearance: glide.clearance,
    plumes: glide.plumes + valley.plumes_at(spot),
  }
}

fn keep_better(edit best: Route?, take found: Route?) {
  route = found else return
  if best is some(known) and not route.is_better_than(known) { return }
  best = route
}

spec fn has_clearance(best: Route?, steps: Int) -> Bool {
  best is some(route) and route.clearance >= steps
}

pub fn best_route(valley: Valley, start: Spot) -> Route? {
  // The route can be flown, ends on a safe ledge, and has the clearance that it says.
  claim if result is some(route) {
    is_trip(valley, start, route.path) and clears_on_the_way(valley, route.path, route.clearance)
  }

  // If any trip is possible then a route is found, and no trip to any ledge has more clearance.
  claim every path: List<Spot> {
    every steps: Size {
      if is_trip(valley, start, path) and clears_on_the_way(valley, path, steps) {
        has_clearance(result, steps)
      }
    }
  }

  glides = glides_from(valley, start)
  prove every path: List<Spot> {
    every steps: Size {
      if is_trip(valley, start, path) and clears_on_the_way(valley, path, steps) {
        reaches(glides, path[path.size - 2], steps) and path[path.size - 2] != start
      }
    }
  } by {
    approach_is_found(valley, start, glides, path, steps)
  }

  var best: Route? = none
  for at, glide in glides {
    invariant every i in 0..at { is_considered(valley, glides[i], best) }

    keep_better(edit best, land(valley, glide, :left))
    keep_better(edit best, land(valley, glide, :right))
  }

  best
}

// If the glide can land on its next step, then the best route has at least its clearance.
spec fn is_considered(valley: Valley, glide: Glide, best: Route?) -> Bool {
  every to: Spot {
    if glide.path.size >= 2 and is_step(valley, glide.end(), to) and is_safe_landing(valley, to) {
      has_clearance(best, glide.clearance)
    }
  }
}

// The search gets to the last tile before a trip's ledge, which isn't the one that it started on.
proof fn approach_is_found(
  valley: Valley,
  start: Spot,
  glides: [Glide],
  path: [Spot],
  steps: Size,
) {
  require is_complete(valley, start, glides)
  require is_trip(valley, start, path) and clears_on_the_way(valley, path, steps)
  claim reaches(glides, path[path.size - 2], steps) and path[path.size - 2] != start

  nothing_is_missed(valley, start, glides, path[..path.size - 1], steps)
  goes_downwind(valley, start, path)
}
