import ./cell { Cell }
import ./game { known_crossing }

test "a valley's best crossing is remembered after it's started again" {
  var journey = Journey {}
  for move in known_crossing(level_of(1)) {
    expect journey.visits.get(1)?.most_plumes is none
    journey.play(move)
  }

  journey.rewind_to(0)
  expect journey.game().trips == 0 and journey.visits[1].most_plumes == 3
}

test "a saved move that breaks the rules is dropped, and play goes on from before it" {
  var journey = Journey {}
  journey.visits[1] = Visit { moves: [:leap, :leap] }
  first = known_crossing(level_of(1))[0]
  journey.play(first)
  expect journey.moves() == [first]
}

test "a poorer crossing doesn't replace a better one" {
  var journey = Journey {}, moves = known_crossing(level_of(1))
  for move in moves { journey.play(move) }
  journey.rewind_to(0)
  moves[0] = :lay(:field, Cell { column: 3, lane: 4 })
  for move in moves { journey.play(move) }
  expect journey.game().is_crossed() and journey.game().plumes_caught() == 2
  expect journey.visits[1].most_plumes == 3
}
