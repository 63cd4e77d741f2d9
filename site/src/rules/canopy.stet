// The canopy is everywhere that the chick could reach from where it stands.
import ./cell { Cell, Spot }
import ./flight { is_flight }
import ./search { glides_from, nothing_is_missed, reaches }
import ./valley { Valley }

// Each cell that the chick can glide over, with the greatest height that it can have there.
pub fn canopy_from(valley: Valley, start: Spot) -> Map<Cell, Int> {
  // The canopy never includes unreachable ground.
  claim every cell, height in result {
    any path: List<Spot> {
      is_flight(valley, start, path) and path[path.size - 1] == Spot { cell, height }
    }
  }

  // Nor does it leave out anywhere that the chick can go.
  claim every path: List<Spot> {
    if is_flight(valley, start, path) { is_under(result, path[path.size - 1]) }
  }

  glides = glides_from(valley, start)
  prove every path: List<Spot> {
    if is_flight(valley, start, path) { reaches(glides, path[path.size - 1], 1, 0) }
  } by {
    // The search has followed each of the flight's steps in turn.
    nothing_is_missed(valley, start, glides, path, 1)
  }

  var canopy = Map<Cell, Int>()
  for at, glide in glides {
    invariant every i in 0..at { is_under(canopy, glides[i].end()) }

    Spot { cell, height } = glide.end()
    canopy[cell] = max(height, canopy.get(cell) else height)
  }

  canopy
}

pub spec fn is_under(canopy: Map<Cell, Int>, spot: Spot) -> Bool {
  canopy.get(spot.cell) is some(height) and height >= spot.height
}
