// What would come of laying a tile, which is shown before the player commits to it.
import ./cell { Cell, Spot, cells_within }
import ./game { Game }
import ./route { Route }
import ./valley { Kind, Valley }

pub data Preview { cell: Cell, valley: Valley, heights: Map<Cell, Int> }

pub fn preview_of(game: Game, kind: Kind, cell: Cell) -> Preview? {
  var after = copy game
  after.play(:lay(kind, cell)) catch _ { return none }
  Preview { cell, valley: after.valley, heights: heights_to_show(after.canopy(), after.route()) }
}

// The chick's height along its route, and the most that it could have elsewhere under the canopy.
pub fn heights_to_show(take canopy: Map<Cell, Int>, route: Route?) -> Map<Cell, Int> {
  claim every cell: Cell { result.has(cell) == canopy.has(cell) }
  claim every cell, height in result {
    if route is some(way) and way.path.any(spot => spot.cell == cell) {
      way.path.has(Spot { cell, height })
    } else {
      canopy.get(cell) == height
    }
  }

  path = route?.path else return canopy
  for spot in path {
    if canopy.has(spot.cell) { canopy[spot.cell] = spot.height }
  }

  canopy
}

// The cells where this tile could be laid, and would carry the chick further.
pub fn openings_for(game: Game, kind: Kind) -> List<Cell> {
  canopy = game.canopy()
  cells_within(game.level.column_count())
    .filter(cell => canopy.has(cell.upwind(:left)) or canopy.has(cell.upwind(:right)))
    .filter(cell => preview_of(game, kind, cell) is some(preview) and preview.heights.has(cell))
}
