// Moved signs that the tests of the layout and of the page share.
import ../rules/cell { Cell, cells_within }
import ../rules/flags { RunNumber }
import ../rules/game { Game, Move }
import ../rules/move_helpers { at, way_to_flag }
import ../rules/preview { heights_to_show }
import ./layout { MovedSign, Tie, moved_signs }

pub fn signs_in(game: Game) -> Map<Cell, MovedSign> {
  ahead = cells_within(game.column_count(), from_column: game.perch.column + 1)
  heights = heights_to_show(game.canopy(), game.route())
  moved_signs(game.valley, game.perch, ahead, heights, game.valley.plumes)
}

pub fn tie_of(game: Game, cell: Cell) -> Tie {
  signs_in(game)[cell].tie else panic("the sign isn't tied")
}

// Each of these has a slope behind a tall rock, with other tiles' signs close around it.
pub fn some_crowded_slope() -> (RunNumber, List<Move>, Cell) {
  (run, flag, is_ready, slope) =
    each((5, 3, true, at(15, 4)), (4, 5, true, at(31, 4)), (1, 100, false, at(1177, 4)))
  moves = way_to_flag(run, flag)
  (run, moves[..moves.size - if is_ready { 1 } else { 0 }], slope)
}
