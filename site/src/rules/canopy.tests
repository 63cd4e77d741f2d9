import ./chart { Chart }
import ./model { all_flights, crowded_valley, spot }

// The canopy's columns, lanes and heights, for a chick that starts in the second lane.
fn canopy_of(drawing: Str, height: Int) -> List<(Int, Int, Int)> {
  canopy = canopy_from(Chart.read(drawing).valley, spot(0, 1, height))
  canopy.map((cell, top) => (cell.column, cell.lane, top)).sorted()
}

test "the canopy ends where the chick would touch the ground" {
  meadows = """
      M   M
    L2  M   M
    """
  expect canopy_of(meadows, 3) == [(0, 1, 3), (1, 0, 2), (2, 1, 1)]
}

test "the canopy has the higher of two ways to a cell" {
  fork = """
      W
    L4  M
      F
    """
  expect canopy_of(fork, 5) == [(0, 1, 5), (1, 0, 2), (1, 2, 7), (2, 1, 6)]
}

test "a field is no help behind a cliff that's too tall, or beyond the mist" {
  walled = """
      C
    L4  F
      .
    """
  expect canopy_of(walled, 5) == [(0, 1, 5)]
  expect canopy_of(walled, 6) == [(0, 1, 6), (1, 0, 5), (2, 1, 7)]
}

test "the canopy matches trying every flight" (seed: u32) {
  valley = crowded_valley(seed)
  ends = all_flights(valley, [spot(0, 3, 5)]).map(path => path[path.size - 1])
  highest_last = ends.sorted_by(end => end.height)
  expect canopy_from(valley, spot(0, 3, 5)) == Map.of(highest_last, end => (end.cell, end.height))
}
