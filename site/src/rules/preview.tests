import ./chart { Chart }
import ./level { Level }
import ./places { level_of }

test "the openings are the cells at the canopy's edge that the chick could fly over" {
  game = Game(level_of(1))
  expect openings_for(game, :field).map(cell => (cell.column, cell.lane))
    == [(3, 0), (3, 2), (3, 4), (3, 6)]
  expect openings_for(game, :lake).is_empty()
  (near, far) = (Cell { column: 3, lane: 2 }, Cell { column: 5, lane: 2 })
  expect preview_of(game, :field, near)?.heights.get(near) == Heights { most: 5, on_route: 5 }
  expect preview_of(game, :field, far)?.heights.has(far) == false
}

test "a preview has the heights along the route, even where the chick could be higher" {
  game = Game(Level(Chart.read("F\nL4 L1"), [:lake]))
  preview = preview_of(game, :lake, Cell { column: 1, lane: 2 }) else panic("it can be laid")
  heights = preview.heights.map((cell, it) => (cell.column, cell.lane, it.most, it.on_route))
  expect heights.sorted_by(it => (it.0, it.1))
    == [(0, 1, 5, 5), (1, 0, 7, none), (1, 2, 2, 2), (2, 1, 7, 2)]
  expect preview.route?.path.map(spot => spot.height) == [5, 2, 2]
}
