import random
import ./flags { RunNumber }
import ./move_helpers { under_the_plume, way_to_flag }

test "however the save changes, a trail gives the game that a whole replay does" (seed: u32) {
  set_time_limit(120s)
  var rng = random.new(seed), trail = Trail()
  for _ in 0..10 {
    run: RunNumber = if rng.chance(0.2) { 2 } else { 1 }
    var moves = way_to_flag(run, 7)
    if rng.chance(0.2) { moves = under_the_plume + moves[3..] }
    if rng.chance(0.2) { moves[rng.below(moves.size)] = :leap }
    moves.truncate(rng.between(0, moves.size))
    (next, game) = trail.followed(Level.endless(run), moves)
    expect game == Game.replay(Level.endless(run), moves)
    trail = next
  }
}

test "a long run keeps few games, and an undo replays no more than what's been undone already" {
  set_time_limit(120s)
  (level, moves) = (Level.endless(1), way_to_flag(1, 100))
  var trail = Trail().followed(level, moves).0
  for count in reverse 0..=moves.size {
    kept = trail.games.map(game => game.moves.size)
    replayed = count - (kept.last_where(it => it <= count) else 0)
    expect kept.size <= 20 and replayed <= moves.size - count
    trail = trail.followed(level, moves[..count]).0
  }
}
