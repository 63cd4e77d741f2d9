import ../rules/journey { level_of }
import ./space { diamond }

test "all of a cell's diamond belongs to it, and nothing beyond the valley belongs to any" {
  game = Game(level_of(1))
  for cell in cells_within(game.column_count()) {
    for point in diamond(middle_of(cell), size: 0.97) { expect cell_at(game, point) == cell }
  }

  for (column, lane) in [(-1, 2), (10, 3), (4, -1), (4, 7)] {
    expect cell_at(game, middle_of(Cell { column, lane })) is none
  }
}
