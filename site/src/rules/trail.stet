// Keeps a few earlier states of a game, so that a move or an undo doesn't replay a whole run.
import ./game { Game, Move }
import ./level { Level }

// The oldest is first. They thin out with age, so a long run has only a few dozen.
pub type Trail { games: List<Frozen<Game>> }

pub fn Trail.new() -> Trail { Trail { games: [] } }

// The trail of these moves, which is replayed from the latest of its games that they lead through.
pub fn Trail.followed(self, level: Level, moves: [Move]) -> (Trail, Game) {
  claim result.1.level == level and result.1.is_replay_of(moves)

  latest = @games.find_last_where(it => it.level == level and leads_through(moves, it.moves))
  var games: List<Frozen<Game>> = if latest is some(at) { @games[..at + 1] } else { [] }
  var game = if latest is some(at) { @games[at].value } else { Game(level) }
  while moves.get(game.moves.size) is some(move) {
    game.play(move) catch _ { break }
    if is_worth_keeping(game.moves.size, moves.size) { games.push(Frozen.of(game)) }
  }

  games.retain(it => is_worth_keeping(it.moves.size, moves.size))
  (Trail { games }, game)
}

fn leads_through(moves: [Move], earlier: [Move]) -> Bool {
  earlier.size <= moves.size and earlier == moves[..earlier.size]
}

// Each of the last four moves is kept, every second of the last eight, and so on.
fn is_worth_keeping(count: Size, total: Size) -> Bool {
  var spacing = 1
  while total - count >= 4 * spacing { spacing *= 2 }
  count % spacing == 0
}
