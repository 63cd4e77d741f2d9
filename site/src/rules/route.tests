import ./chart { Chart }
import ./model { all_flights, crowded_valley, spot }

fn route_in(drawing: Str, height: Int, lane: Int = 1) -> Route? {
  best_route(Chart.read(drawing).valley, spot(0, lane, height))
}

test "a ledge is safe only from one or two steps above it, and a cliff never is" {
  drawing = """
      M
    L1  L3
    """
  expect [3, 4, 5, 6, 7, 8].filter(height => route_in(drawing, height) is not none) == [5, 6]
  expect route_in(drawing.replace("L3", "C3"), 5) is none
}

test "a far ledge with more clearance beats a near one" {
  drawing = """
      M   M
    L4  M   L1
      C3  .
    .   L3  .
    """
  expect route_in(drawing, 5)?.landing() == spot(4, 1, 2)
  expect route_in(drawing, 5)?.clearance == 2
  expect route_in(drawing.replace("C3", "C1"), 5)?.landing() == spot(2, 3, 4)
}

test "the chick dives over a lake when the way over a field arrives too high" {
  drawing = """
      F
    L4  L1
      W
    """
  expect route_in(drawing, 5)?.path == [spot(0, 1, 5), spot(1, 2, 2), spot(2, 1, 2)]
}

test "with equal clearance, the chick stops at the nearer ledge" {
  drawing = """
      M   F
    L4  L3  L5
    """
  expect route_in(drawing, 5)?.landing() == spot(2, 1, 4)
}

test "a plume settles a tie, but doesn't outweigh clearance" {
  expect route_in("M\nL4 M\nM*4 L2", 5)?.path[1] == spot(1, 2, 4)
  expect route_in("M\nL4 M\nM*5 L2", 5)?.path[1] == spot(1, 0, 4)
  expect route_in("M\nL4 M\nC3*4 L2", 5)?.path[1] == spot(1, 0, 4)
}

test "a plume over a ledge settles a tie between two ledges" {
  expect route_in(".\n. L3\nM\nL4 L3*4", 5, lane: 3)?.landing() == spot(2, 3, 4)
  expect route_in(".\n. L3*4\nM\nL4 L3", 5, lane: 3)?.landing() == spot(2, 1, 4)
}

test "the route has the most clearance of all the trips" (seed: u32) {
  valley = crowded_valley(seed)
  var clearances = List<Int>()
  for path in all_flights(valley, [spot(0, 3, 4)]) {
    gaps = path[1..].map(at => at.height - valley.tiles[at.cell].height)
    if gaps.size >= 2 and gaps[gaps.size - 1] <= 2 and valley.has(:ledge, path[gaps.size].cell) {
      clearances.push(gaps[..gaps.size - 1].min() else panic("a trip crosses a tile"))
    }
  }

  expect best_route(valley, spot(0, 3, 4))?.clearance == clearances.max()
}

// No claim settles this, but a saved leap has to land on the same ledge each time that it's
// replayed.
test "of routes that tie in every way, the chick takes the first to turn left" {
  expect route_in(".\n. L3\nM\nL4 L3", 5, lane: 3)?.landing() == spot(2, 1, 4)
  expect route_in(".\n. L3\nM\nL4 .\nM\n. L3", 5, lane: 3)?.landing() == spot(2, 1, 4)
}
