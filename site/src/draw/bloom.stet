// Once the chick is across, the mist lifts and the whole valley turns out to be in flower.
import ../rules/cell { cells_within }
import ../rules/game { Game }
import ../rules/valley { Tile, Valley }
import ./pen { Pen }
import ./space { Point, fraction, scatter }

pub fn land_in_bloom(game: Game) -> Valley {
  var land = game.valley
  for cell in cells_within(game.column_count()) {
    if land.tiles.has(cell) { continue }
    is_by_lake = cell.neighbors().any(neighbor => game.valley.has(:lake, neighbor))
    land.tiles[cell] =
      Tile(if is_by_lake and scatter(cell.column, cell.lane) < 0.4 { :lake } else { :meadow })
  }

  land
}

// Petals and down, drifting through the air upwind of the eyrie.
pub fn draw_petals(pen: Pen, eyrie: Point, seconds: F64) {
  for i in 0..70 {
    age = fraction(scatter(i, 1) + seconds * 0.09)
    sway = (seconds * 1.5 + F64(i)).sin()
    place = Point(eyrie.x * scatter(i, 2) + 200.0 * (age - 0.5) + 12.0 * sway, 400.0 * age - 200.0)
    pen.at(place, turn: sway, opacity: 8.0 * age * (1.0 - age), () => {
      pen.oval(Point {}, 5.0, 2.2, ["#fffaf0", "#ffc933", "#f7a3c0"][i % 3])
    })
  }
}
