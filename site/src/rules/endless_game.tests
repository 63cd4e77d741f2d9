// The rules of the Endless Valley, tried on whole runs.
import ./cell { Cell, Spot }
import ./flags { RunNumber, flag_of }
import ./game { Game, Move, Refusal }
import ./level { Level }
import ./move_helpers { at, lay, through_the_plume, under_the_plume, way_to_flag }
import ./places { level_of }
import ./valley { Kind, Tile }
import ./words { tile_sign }

fn played(run: RunNumber, moves: [Move]) -> Game {
  var game = Game(Level.endless(run))
  for move in moves { game.play(move) }
  game
}

// Every tile, sign and plume in the first so many columns.
fn showing(game: Game, column_count: Int) -> (List<(Cell, Tile, Text)>, List<Spot>) {
  cells = game.valley.tiles.keys().filter(cell => cell.column < column_count)
  (
    cells.map(cell => (cell, game.valley.tiles[cell], tile_sign(game.valley, cell))),
    game.valley.plumes.filter(plume => plume.cell.column < column_count),
  )
}

test "every run begins alike, with cloud after the second flag" (run: RunNumber) {
  var game = played(run, [])
  ledge = Tile { kind: :ledge, height: 3 }
  (tiles, plumes) = showing(game, 5)
  expect tiles == [(at(1, 4), ledge, "land 4–5"), (at(5, 4), ledge, "land 4–5")]
  expect plumes == [Spot { cell: at(3, 2), height: 5 }]
  expect game.hand == [:meadow, :meadow, :field, :lake]
  expect game.perch == at(1, 4) and game.distance() == 0 and game.column_count() == 10
  for lane in [2, 4, 6] { expect game.play(lay(:meadow, 11, lane)) fails Refusal.cloud }
  expect game.play(lay(:meadow, 11, 8)) fails Refusal.outside
}

test "a plume earns a ledge, and changes neither the other tiles nor the land" (run: RunNumber) {
  for (moves, heights, clearance, plumes) in [
    (through_the_plume, [4, 6, 5, 4, 4], 4, 1),
    (under_the_plume, [4, 3, 2, 4, 4], 2, 0),
  ] {
    route = played(run, moves).route() else panic("the tiles make a route")
    expect route.path.map(spot => spot.height) == heights
    expect route.clearance == clearance and route.plumes == plumes
  }

  caught = played(run, through_the_plume + [:leap])
  missed = played(run, under_the_plume + [:leap])
  expect missed.earned.size == 4 and not missed.earned.has(:ledge)
  expect missed.hand == [Kind.lake] + missed.earned and caught.hand == missed.hand + [:ledge]
  expect caught.feathers == 3 and caught.distance() == 4 and caught.column_count() == 16
  expect caught.plumes_caught() == 1 and missed.plumes_caught() == 0
  expect caught.valley.plumes == missed.valley.plumes[1..]
  expect caught.valley.tiles.filter((cell, _) => cell.column > 3)
    == missed.valley.tiles.filter((cell, _) => cell.column > 3)
}

test "a run's own tiles take the chick to each of a hundred flags" {
  run: RunNumber = each(1, 2, 9999)
  var game = played(run, []), flags = 0
  for move in way_to_flag(run, 100) {
    game.play(move)
    if game.perch == flag_of(run, flags + 1).cell { flags += 1 }
  }

  expect flags == 100 and game.distance() == 1164 and game.plumes_caught() == 100
}

test "any run can be flown, and the cloud changes nothing as it draws back" (run: RunNumber) {
  set_time_limit(120s)
  var game = played(run, [])
  for move in way_to_flag(run, 12) {
    before = copy game
    game.play(move)
    if move != :leap { continue }
    route = before.route() else panic("it has leapt")
    (tiles, plumes) = showing(before, Int.max_value())
    expect showing(game, before.column_count())
      == (tiles, plumes.filter(plume => not route.path.has(plume)))
  }

  expect game.perch == flag_of(run, 12).cell
}

test "from a laid ledge, the chick leaps to 5 with 15 feathers, and never higher than 6" {
  var game = played(1, []), heights = Map<Int, Int>()
  for move in way_to_flag(1, 53) {
    game.play(move)
    jump = game.launch().height - game.valley.tiles[game.perch].height
    heights[game.feathers] = Kind.ledge.height + jump
  }

  expect [15, 18, 24, 300].map(feathers => heights[feathers]) == [5, 6, 6, 6]
}

test "in valley 7, it still leaps to 7 with 24 feathers" {
  var game = Game.replay(level_of(7), [lay(:ledge, 3, 6), :leap])
  for (kind, lane) in [
    (Kind.slope, 5),
    (:meadow, 3),
    (:meadow, 3),
    (:meadow, 3),
    (:meadow, 3),
    (:lake, 3),
    (:lake, 5),
  ] {
    column = game.perch.column + 1
    for move in [lay(kind, column + 1, lane), lay(:ledge, column + 2, 4), :leap] { game.play(move) }
  }

  expect game.feathers == 24 and game.launch().height == 7
}

test "a trip can pass a flag and catch two plumes" {
  var game = played(723, way_to_flag(723, 2))
  expect game.perch.column + 1 == 10 and game.column_count() == 23
  for move in [lay(:lake, 13, 4), lay(:ledge, 14, 5), :leap] { game.play(move) }
  expect game.perch == at(14, 5) and game.column_count() == 23 and game.feathers == 9
  for move in [lay(:field, 15, 4), lay(:lake, 17, 4), lay(:ledge, 18, 5), :leap] { game.play(move) }
  expect game.distance() == 17 and game.column_count() == 31 and game.feathers == 12
  expect game.level.goal_after(game.perch.column).column + 1 == 23

  // The known way's fourth trip ends somewhere else, and earns the same four tiles.
  expect game.earned == played(723, way_to_flag(723, 4)).earned[..4] + [Kind.ledge, :ledge]
}

test "a ledge needn't lead anywhere" {
  game = played(1, through_the_plume + [:leap])
  expect game.level.has_flag(at(16, 1)) and game.column_count() == 16
  expect game.refusal_to_lay(:ledge, at(15, 6)) is none
}

test "at the 150th flag, a run's own way has earned 885 feathers and caught every plume" {
  set_time_limit(120s)
  run: RunNumber = each(1, 2, 9999)
  game = played(run, way_to_flag(run, 150))
  expect game.distance() == 1764 and game.feathers == 885 and game.plumes_caught() == 150
}
