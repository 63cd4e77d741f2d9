const middle = Cell { column: 2, lane: 3 }

// The lift over a tile of one kind, when the only other land is `other`.
fn lift_with(kind: Kind, other: Kind, column: Int, lane: Int) -> Int {
  var valley = Valley {}
  valley.tiles[middle] = Tile(kind)
  valley.tiles[Cell { column, lane }] = Tile(other)
  valley.lift(middle)
}

test "each kind of tile has its own lift" {
  expect Kind.all.map(kind => lift_with(kind, :meadow, 3, 2)) == [-1, 2, 1, -3, -1, 0]
}

test "a lake cools a field along any edge, but not across a corner" {
  expect lift_with(:field, :lake, each(1, 3), each(2, 4)) == 1
  expect lift_with(:field, :lake, 4, 3) == 2
  expect lift_with(:field, :lake, 2, 5) == 2
}

test "a cliff strengthens a slope only from downwind" {
  expect lift_with(:slope, :cliff, 3, each(2, 4)) == 3
  expect lift_with(:slope, :cliff, 1, each(2, 4)) == 1
  expect lift_with(:slope, :ledge, 3, 2) == 1
}
