// What the picture remembers between frames, so that changes don't appear all at once.
import ../rules/cell { Cell }
import ../rules/game { Game }
import ../rules/valley { Valley }

pub data Easing {
  // The canopy's heights as they're drawn. A cell that's out of reach is dropped at once.
  roof: Map<Cell, F64> = Map(),
  // How far each tile has risen out of the mist, from 0 to 1.
  risen: Map<Cell, F64> = Map(),
  // The column where the cloud begins, if there's any.
  cloud: F64? = none,
}

pub fn Easing.advance(edit self, land: Valley, canopy: Map<Cell, Int>, seconds: F64) {
  // Not even for one frame is the canopy drawn over ground that has gone out of reach.
  claim every cell: Cell { @roof.has(cell) == canopy.has(cell) }
  claim every cell: Cell { @risen.has(cell) == land.tiles.has(cell) }

  @roof = Map.of(
    canopy.keys(),
    cell => (cell, ease(@roof.get(cell) else 0.0, F64(canopy[cell]), seconds)),
  )
  @risen = Map.of(land.tiles.keys(), cell => (cell, ease(@risen.get(cell) else 0.0, 1.0, seconds)))
}

// The cloud takes a moment to draw back, but returns at once.
pub fn Easing.move_cloud(edit self, game: Game, seconds: F64) {
  edge = F64(game.column_count())
  @cloud = if game.level.is_endless() {
    min(edge, ease(@cloud else edge, edge, seconds))
  } else {
    none
  }
}

pub fn ease(from: F64, to: F64, seconds: F64) -> F64 { to + (from - to) * (-9.0 * seconds).exp() }
