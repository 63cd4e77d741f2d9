import random
import ./places { ValleyNumber, level_of }
import ./preview { openings_for }

test "after any wandering, the hints lead across with every plume" (
  number: ValleyNumber,
  seed: u32,
) {
  var rng = random.new(seed), game = Game(level_of(number))
  for _ in 0..rng.below(10) {
    if game.route() is not none { game.play(:leap) }
    kind = rng.choice(game.hand) else break
    game.play(:lay(kind, rng.choice(openings_for(game, kind)) else continue))
  }

  for _ in 0..40 {
    if game.is_perfect() { break }
    match hint_for(game) {
      :play(move) => game.play(move)
      :undo(count) => game = Game.replay(game.level, game.moves[..game.moves.size - count])
    }
  }

  expect game.is_crossed() and game.plumes_caught() == 3
}
