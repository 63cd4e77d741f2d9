import json
import random { Rng }
import ./cell { Cell }
import ./game { known_crossing }
import ./move_helpers { through_the_plume, way_to_flag }
import ./places { ValleyNumber, level_of }
import ./preview { openings_for }
import ./save_text { read_whole }
import ./valley { Kind }

test "a valley's best crossing is remembered after it's started again" {
  var journey = Journey {}
  for move in known_crossing(level_of(1)) {
    expect journey.visits.get(1)?.most_plumes is none
    journey.play(move)
  }

  journey.rewind_to(0)
  expect journey.game().trips == 0 and journey.visits[1].most_plumes == 3
}

test "a saved move that breaks the rules is dropped, and play goes on from before it" {
  var journey = Journey {}
  journey.visits[1] = Visit { moves: [:leap, :leap] }
  first = known_crossing(level_of(1))[0]
  journey.play(first)
  expect journey.moves() == [first]
}

test "a poorer crossing doesn't replace a better one" {
  var journey = Journey {}, moves = known_crossing(level_of(1))
  for move in moves { journey.play(move) }
  journey.rewind_to(0)
  moves[0] = :lay(:field, Cell { column: 3, lane: 4 })
  for move in moves { journey.play(move) }
  expect journey.game().is_crossed() and journey.game().plumes_caught() == 2
  expect journey.visits[1].most_plumes == 3
}

// Mostly a move that gets somewhere, and sometimes one that will be refused.
fn some_move(edit rng: Rng, game: Game) -> Move {
  if rng.chance(0.3) { return :leap }
  if rng.chance(0.2) { return :pick_up(rng.choice(game.loose) else game.perch) }
  kind = rng.choice(game.hand) else Kind.meadow
  :lay(kind, rng.choice(openings_for(game, kind)) else game.perch)
}

test "a save gives back the game that was played, and an undo the one before" (
  number: ValleyNumber,
  seed: u32,
) {
  set_time_limit(120s)
  var rng = random.new(seed), journey = Journey { current: number }
  var game = Game(level_of(number)), earlier = List<Game>()
  for _ in 0..20 {
    if rng.chance(0.1) {
      game = earlier.pop() else continue
      journey.rewind_to(earlier.size)
    } else {
      (move, before) = (some_move(edit rng, game), copy game)
      game.play(move) catch _ {
        expect journey.play(move) fails _
        continue
      }

      journey.play(move)
      earlier.push(before)
    }
  }

  expect json.decode<Journey>(json.encode(journey)).game() == game
}

test "the record outlasts an undo and another run, and a tie doesn't take it" {
  var journey = Journey {}
  journey.open(:endless)
  for move in through_the_plume { journey.play(move) }
  ready = journey.game()
  expect journey.endless.record is none
  journey.play(:leap)
  journey.rewind_to(3)
  expect journey.game() == ready and journey.endless.record == Record { distance: 4, run: 1 }
  journey.start_run(9999)
  for move in way_to_flag(9999, 2) {
    expect journey.endless.record == Record { distance: 4, run: 1 }
    journey.play(move)
  }

  expect journey.endless.record == Record { distance: 9, run: 9999 } and journey.visits.is_empty()
  expect read_whole(json.encode(journey)) == journey
}

// Numbers at which a sum or a conversion could go wrong, and none of which is in a valley.
const far_numbers = [
  Int.min_value(),
  Int.min_value() + 1,
  -1,
  9007199254740992,
  9007199254740993,
  Int.max_value() - 1,
  Int.max_value(),
]

type FirstMoves = Int where 0 <= it <= 6

test "whatever cell a saved move names, the game stops just before it if it's refused" (
  kind: Kind?,
  column: Int,
  lane: Int,
  is_run: Bool,
  played: FirstMoves,
) {
  var journey = Journey { endless: Endless { is_open: is_run } }
  way = if is_run { way_to_flag(1, 2) } else { known_crossing(level_of(1)) }
  for move in way[..played] { journey.play(move) }
  before = journey.game()
  for far in far_numbers {
    for (x, y) in [(far, lane), (column, far), (far, far), (far, 2), (far, 3), (3, far), (4, far)] {
      cell = Cell { column: x, lane: y }
      bad: Move = if kind is some(it) { :lay(it, cell) } else { :pick_up(cell) }
      moves = before.moves + [bad] + way[played..]
      expect Trail().followed(before.level, moves).1 == before
    }
  }
}
