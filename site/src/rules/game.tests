import ./chart { Chart }

const drawing = """
    m   f   m   .
  L3  L2  L3  L3
    .   .   .   .
  """

fn new_game() -> Game { Game(Level(Chart.read(drawing), [:ledge])) }

fn lay(kind: Kind, column: Int, lane: Int) -> Move { :lay(kind, Cell { column, lane }) }

test "a trip earns the next stage's tiles, the spares and three feathers" {
  var game = new_game()
  expect game.hand == [:meadow, :ledge]
  expect game.play(:leap) fails Refusal.no_route
  game.play(lay(:meadow, 1, 2))
  game.play(:leap)
  expect game.perch == Cell { column: 2, lane: 1 }
  expect game.hand == [:ledge, :field, :ledge] and game.feathers == 3
}

test "six feathers add a step to the leap, and the eyrie ends the game" {
  var game = new_game()
  for move in [lay(:meadow, 1, 0), :leap, lay(:field, 3, 0)] { game.play(move) }
  expect game.launch().height == 3
  game.play(:leap)
  expect game.launch().height == 5 and not game.is_crossed()
  for move in [lay(:meadow, 5, 0), :leap] { game.play(move) }
  expect game.is_crossed()
  expect game.play(lay(:ledge, 1, 2)) fails Refusal.crossed
  expect game.play(:leap) fails Refusal.no_route
}

test "a tile that can't be laid is refused with the reason" {
  var game = new_game()
  expect game.play(lay(:meadow, -1, 0)) fails Refusal.outside
  expect game.play(lay(:meadow, 1, 1)) fails Refusal.outside
  expect game.play(lay(:meadow, 2, 1)) fails Refusal.taken
  expect game.play(lay(:lake, 1, 0)) fails Refusal.none_left
  expect game.play(lay(:meadow, 1, 4)) fails Refusal.adrift
  expect game.play(lay(:ledge, 1, 0)) fails Refusal.crowded
  game.play(lay(:meadow, 5, 2))
  expect game.play(lay(:ledge, 6, 3)) fails Refusal.dead_end
}

test "a tile can be picked up until the chick leaps" {
  var game = new_game()
  cell = Cell { column: 1, lane: 0 }
  expect game.play(:pick_up(game.perch)) fails Refusal.rooted
  for move in [Move.lay(:meadow, cell), :pick_up(cell)] { game.play(move) }
  expect game.hand == [:ledge, :meadow] and game.route() is none
  for move in [Move.lay(:meadow, cell), :leap] { game.play(move) }
  expect game.play(:pick_up(cell)) fails Refusal.rooted
}

test "a plume is caught only at just its height" {
  height = each(2, 3, 4)
  game = Game.replay(Level(Chart.read("M*{height}\nL3 L2"), [:lake]), [:leap])
  expect game.is_crossed() and (game.plumes_caught() == 1) == (height == 3)
}

test "a plume over either ledge is counted in the route, as well as caught" {
  game = Game(Level(Chart.read(each("M\nL3*4 L2", "M\nL3 L2*3")), [:lake]))
  expect game.route()?.plumes == 1
  expect Game.replay(game.level, [:leap]).plumes_caught() == 1
}
