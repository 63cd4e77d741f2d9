// How the chick chooses where to fly.
import ./cell { Side, Spot }
import ./flight {
  clears_on_the_way, goes_downwind, is_safe_landing, is_step, is_trip, plumes_add_up, plumes_along,
}
import ./search {
  Glide, glides_from, is_complete, is_real, next_plumes_add_up, nothing_is_missed, step,
}
import ./valley { Valley }

// A chick that can't flap can't brake, so it has to come in within this many steps of a ledge.
pub const longest_drop = 2

// The path runs from the top of the leap to just above a ledge. `clearance` is the least room that
// the chick has over the tiles in between.
pub data Route { path: List<Spot>, clearance: Int, plumes: Int } where path.size >= 3

pub fn Route.landing(self) -> Spot { @path[@path.size - 1] }

// Of two routes with the same clearance, the chick takes the shorter, and then the one with more
// plumes.
fn Route.is_better_than(self, other: Route) -> Bool {
  if @clearance != other.clearance { return @clearance > other.clearance }
  if @path.size != other.path.size { return @path.size < other.path.size }
  @plumes > other.plumes
}

// The route that ends this glide on a ledge to one side, if there's a safe one there.
fn land(valley: Valley, glide: Glide, side: Side) -> Route? {
  (spot, drop) = try step(valley, glide.end(), side)
  if glide.path.size < 2 or drop > longest_drop or not valley.has(:ledge, spot.cell) { return none }
  Route {
    path: glide.path + [spot],
    clearance: glide.clearance,
    plumes: glide.plumes + valley.plumes_at(spot),
  }
}

fn keep_better(edit best: Route?, take found: Route?) {
  route = found else return
  if best is some(known) and not route.is_better_than(known) { return }
  best = route
}

// Clearance counts first, then shortness, and then plumes.
spec fn is_no_worse_than(best: Route?, clearance: Int, length: Int, plumes: Int) -> Bool {
  route = best else return false
  route.clearance > clearance
    or (route.clearance == clearance and route.path.size < length)
    or (route.clearance == clearance and route.path.size == length and route.plumes >= plumes)
}

pub spec fn is_unbeaten(valley: Valley, start: Spot, best: Route?) -> Bool {
  every path: List<Spot> {
    every steps: Size {
      if is_trip(valley, start, path) and clears_on_the_way(valley, path, steps) {
        is_no_worse_than(best, steps, path.size, plumes_along(valley.plumes, path))
      }
    }
  }
}

pub spec fn has_true_figures(valley: Valley, route: Route) -> Bool {
  clears_on_the_way(valley, route.path, route.clearance)
    and route.plumes == plumes_along(valley.plumes, route.path)
}

pub fn best_route(valley: Valley, start: Spot) -> Route? {
  // The route can be flown, ends on a safe ledge, and has the clearance and plumes that it says.
  claim if result is some(route) {
    is_trip(valley, start, route.path) and has_true_figures(valley, route)
  }

  // If any trip is possible then a route is found, and no trip to any ledge has more clearance. Of
  // those with as much, none is shorter, and none as short has more plumes.
  claim is_unbeaten(valley, start, result)

  glides = glides_from(valley, start)
  var best: Route? = none
  for at, glide in glides {
    invariant every i in 0..at { is_considered(valley, glides[i], best) }
    invariant if best is some(route) { route.plumes == plumes_along(valley.plumes, route.path) }

    proof next_plumes_add_up(valley, start, glide)
    keep_better(edit best, land(valley, glide, :left))
    keep_better(edit best, land(valley, glide, :right))
  }

  prove every path: List<Spot> {
    every steps: Size {
      if is_trip(valley, start, path) and clears_on_the_way(valley, path, steps) {
        is_no_worse_than(best, steps, path.size, plumes_along(valley.plumes, path))
      }
    }
  } by {
    trip_is_considered(valley, start, glides, best, path, steps)
  }

  best
}

// If the glide can land on its next step, then the best route is no worse than that.
spec fn is_considered(valley: Valley, glide: Glide, best: Route?) -> Bool {
  every to: Spot {
    if glide.path.size >= 2 and is_step(valley, glide.end(), to) and is_safe_landing(valley, to) {
      is_no_worse_than(
        best,
        glide.clearance,
        glide.path.size + 1,
        glide.plumes + valley.plumes_at(to),
      )
    }
  }
}

// The search gets to the last tile before a trip's ledge, by a glide that's as good and as short.
proof fn trip_is_considered(
  valley: Valley,
  start: Spot,
  glides: [Glide],
  best: Route?,
  path: [Spot],
  steps: Size,
) {
  require is_complete(valley, start, glides)
  require every glide in glides {
    is_real(valley, start, glide) and is_considered(valley, glide, best)
  }

  require is_trip(valley, start, path) and clears_on_the_way(valley, path, steps)
  claim is_no_worse_than(best, steps, path.size, plumes_along(valley.plumes, path))

  approach = path[..path.size - 1]
  nothing_is_missed(valley, start, glides, approach, steps)
  plumes_add_up(valley, start, approach, path[path.size - 1])
  goes_downwind(valley, start, path)
  prove every glide in glides {
    glide.end().cell.column == start.cell.column + glide.path.size - 1
  } by {
    goes_downwind(valley, start, glide.path)
  }
}
