// Nudges the player toward the level's own way across, which catches every plume.
import ./game { Game, Move, known_crossing }

pub type Hint = play(Move) | undo(count: Int)

pub fn hint_for(game: Game) -> Hint {
  if way_on(game)?.first() is some(move) { return :play(move) }
  for count in 1..game.moves.size {
    earlier = Game.replay(game.level, game.moves[..game.moves.size - count])
    if way_on(earlier) is not none { return :undo(count) }
  }

  :undo(game.moves.size)
}

// What's left of the known crossing, if it still works after all that the player has done.
fn way_on(game: Game) -> List<Move>? {
  moves = known_crossing(game.level, from_trip: game.trips)
    .filter(move => not (move is :lay(kind, cell) and game.valley.has(kind, cell)))
  if Game.replay(game.level, game.moves + moves).is_perfect() { moves } else { none }
}

pub fn Hint.message(self) -> Text {
  match self {
    :play(:lay(kind, _)) => "Try a {kind.title.lower_ascii()} on the marked cell."
    :play(_) => "That's all that this trip needs. Leap!"
    :undo(count) =>
      "The hints know a different way across. Undo {count.with_noun("move", "moves")} to join it."
  }
}
