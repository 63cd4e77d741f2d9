import ../rules/places { ValleyNumber, level_of }
import ./space { diamond }

test "all of a cell's diamond belongs to it, and nothing beyond the valley belongs to any" {
  game = Game(level_of(1))
  for cell in cells_within(game.column_count()) {
    for point in diamond(middle_of(cell), size: 0.97) { expect cell_at(game, point) == cell }
  }

  for (column, lane) in [(-1, 2), (10, 3), (4, -1), (4, 7)] {
    expect cell_at(game, middle_of(Cell { column, lane })) is none
  }
}

test "in any valley, a heading leaves room for the lanes, and for the chick on any ledge" (
  number: ValleyNumber,
  heading: u8,
  below: u8,
) {
  level = level_of(number)
  size = Point(320.0, F64(heading) + 128.0 + F64(below))
  camera = framing(level, size, Point {}, F64(heading))
  for cell in cells_within(level.columns_seen_from(level.nest)) {
    height = if level.valley.has(:ledge, cell) { level.valley.tiles[cell].height } else { 2 }

    // The chick is 55 tall, and hovers up to 70 above the eyrie.
    head = middle_of(cell, height: height).y - if level.eyrie() == cell { 125.0 } else { 55.0 }
    expect camera.y + head * camera.scale >= F64(heading) - 0.001
    expect camera.y + (middle_of(cell).y + half_depth) * camera.scale <= size.y
  }
}
