// What would come of laying a tile, which is shown before the player commits to it.
import ./cell { Cell, cells_within }
import ./game { Game }
import ./valley { Kind, Valley }

// `height` is the most that the chick could have over the new tile, if it could get there.
pub data Preview { cell: Cell, valley: Valley, height: Int? }

pub fn preview_of(game: Game, kind: Kind, cell: Cell) -> Preview? {
  var after = copy game
  after.play(:lay(kind, cell)) catch _ { return none }
  Preview { cell, valley: after.valley, height: after.canopy().get(cell) }
}

// The cells where this tile could be laid, and would carry the chick further.
pub fn openings_for(game: Game, kind: Kind) -> List<Cell> {
  canopy = game.canopy()
  cells_within(game.level.column_count())
    .filter(cell => canopy.has(cell.upwind(:left)) or canopy.has(cell.upwind(:right)))
    .filter(cell => preview_of(game, kind, cell)?.height is not none)
}
