// A slow and plain account of gliding, which the tests compare with the real one.
import random
import ./cell { Cell, Spot, cells_within }
import ./valley { Kind, Tile, Valley }

// The column and the lane count from 0, as a Cell's do.
pub fn spot(column: Int, lane: Int, height: Int) -> Spot {
  Spot { cell: Cell { column, lane }, height }
}

// Nine columns that are nearly full, with extra fields so that flights are often long.
pub fn crowded_valley(seed: u32) -> Valley {
  var rng = random.new(seed), valley = Valley {}
  for cell in cells_within(9) {
    kind = if rng.chance(0.2) { Kind.field } else { Kind.all[rng.below(Kind.all.size)] }
    if rng.chance(0.9) { valley.tiles[cell] = Tile(kind) }
  }

  valley
}

// Every flight that begins with this path, found by trying each turn.
pub fn all_flights(valley: Valley, path: List<Spot>) -> List<List<Spot>> {
  var flights: List<List<Spot>> = [path]
  here = path[path.size - 1]
  for lane in [here.cell.lane - 1, here.cell.lane + 1] {
    cell = Cell { column: here.cell.column + 1, lane }
    tile = valley.tiles.get(cell) else continue
    height = here.height + valley.lift(cell)
    if height > tile.height {
      flights.append(all_flights(valley, path + [Spot { cell, height }]))
    }
  }

  flights
}
