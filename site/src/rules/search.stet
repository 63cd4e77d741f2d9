// Finds every spot that the chick can glide to, and the roomiest way to get there.
import ./cell { Side, Spot }
import ./flight { clears, is_flight, is_step, plumes_add_up, plumes_along }
import ./valley { Valley }

// `clearance` is the least room that the chick has had under it since it leapt.
pub data Glide { path: List<Spot>, clearance: Int, plumes: Int } where path.size >= 1

pub fn Glide.end(self) -> Spot { @path[@path.size - 1] }

fn Glide.is_as_good_as(self, other: Glide) -> Bool {
  @end() == other.end() and @clearance >= other.clearance and @plumes >= other.plumes
}

pub spec fn is_real(valley: Valley, start: Spot, glide: Glide) -> Bool {
  is_flight(valley, start, glide.path)
    and clears(valley, glide.path, glide.clearance)
    and glide.plumes == plumes_along(valley.plumes, glide.path)
}

// One of the glides gets to the spot with at least this much clearance, and this many plumes.
pub spec fn reaches(glides: [Glide], spot: Spot, clearance: Int, plumes: Int) -> Bool {
  any glide in glides {
    glide.end() == spot and glide.clearance >= clearance and glide.plumes >= plumes
  }
}

// If the glide can go on to this side, then the glides have that too.
spec fn is_followed(valley: Valley, glides: [Glide], glide: Glide, side: Side) -> Bool {
  every to: Spot {
    is_this_side = (to.cell.lane < glide.end().cell.lane) == (side == :left)
    if is_this_side
        and is_step(valley, glide.end(), to)
        and valley.tiles.get(to.cell) is some(tile) {
      reaches(
        glides,
        to,
        min(glide.clearance, to.height - tile.height),
        glide.plumes + valley.plumes_at(to),
      )
    }
  }
}

// Where the chick gets to by turning to this side, and how much room it has under it there.
pub fn step(valley: Valley, from: Spot, side: Side) -> (Spot, Int)? {
  cell = from.cell.downwind(side)
  tile = try valley.tiles.get(cell)
  height = from.height + valley.lift(cell)
  if height <= tile.height { return none }
  (Spot { cell, height }, height - tile.height)
}

fn follow(valley: Valley, edit glides: List<Glide>, at: Size, side: Side) {
  require at < glides.size

  (spot, room) = step(valley, glides[at].end(), side) else return
  next = Glide {
    path: glides[at].path + [spot],
    clearance: min(glides[at].clearance, room),
    plumes: glides[at].plumes + valley.plumes_at(spot),
  }

  // The glides are in order of length, so only a later one can end in the same column.
  if not glides[at..].any(other => other.is_as_good_as(next)) { glides.push(next) }
}

// The glides begin with the leap, and none can go anywhere that the others haven't been.
pub spec fn is_complete(valley: Valley, start: Spot, glides: [Glide]) -> Bool {
  reaches(glides, start, Int.max_value(), valley.plumes_at(start)) and every glide in glides {
    is_followed(valley, glides, glide, :left) and is_followed(valley, glides, glide, :right)
  }
}

// A lower glide isn't dropped for a higher one, since only the lower may be able to land.
pub fn glides_from(valley: Valley, start: Spot) -> List<Glide> {
  claim every glide in result { is_real(valley, start, glide) }
  claim is_complete(valley, start, result)

  var glides: List<Glide> = [
    Glide { path: [start], clearance: Int.max_value(), plumes: valley.plumes_at(start) },
  ]
  var at: Size = 0
  while at < glides.size {
    invariant every glide in glides { is_real(valley, start, glide) }
    invariant reaches(glides, start, Int.max_value(), valley.plumes_at(start))
    invariant every i in 0..at { is_followed(valley, glides, glides[i], :left) }
    invariant every i in 0..at { is_followed(valley, glides, glides[i], :right) }

    proof next_plumes_add_up(valley, start, glides[at])
    follow(valley, edit glides, at, :left)
    follow(valley, edit glides, at, :right)
    at += 1
  }

  glides
}

pub proof fn next_plumes_add_up(valley: Valley, start: Spot, glide: Glide) {
  require is_real(valley, start, glide)
  claim every to: Spot {
    if is_step(valley, glide.end(), to) {
      plumes_along(valley.plumes, glide.path + [to]) == glide.plumes + valley.plumes_at(to)
    }
  } by {
    plumes_add_up(valley, start, glide.path, to)
  }
}

// A complete search matches any flight that there is, with no less clearance and no fewer plumes.
pub proof fn nothing_is_missed(
  valley: Valley,
  start: Spot,
  glides: [Glide],
  path: [Spot],
  clearance: Int,
) {
  require is_complete(valley, start, glides)
  require is_flight(valley, start, path) and clears(valley, path, clearance)
  claim reaches(
    glides,
    path[path.size - 1],
    min(clearance, Int.max_value()),
    plumes_along(valley.plumes, path),
  )

  if path.size > 1 {
    nothing_is_missed(valley, start, glides, path[..path.size - 1], clearance)
    plumes_add_up(valley, start, path[..path.size - 1], path[path.size - 1])
  }
}
