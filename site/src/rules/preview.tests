import ./journey { level_of }

test "the openings are the cells at the canopy's edge that the chick could fly over" {
  game = Game(level_of(1))
  expect openings_for(game, :field).map(cell => (cell.column, cell.lane))
    == [(3, 0), (3, 2), (3, 4), (3, 6)]
  expect openings_for(game, :lake).is_empty()
  expect preview_of(game, :field, Cell { column: 3, lane: 2 })?.height == 5
  expect preview_of(game, :field, Cell { column: 5, lane: 2 }) is some(Preview { height: none, .. })
}
