import ./chart { Chart }
import ./move_helpers { at, lay, over_the_lake, two_ways }
import ./places { level_of }

const drawing = """
    m   f   m   .
  L3  L2  L3  L3
    .   .   .   .
  """

fn new_game() -> Game { Game(Level(Chart.read(drawing), [:ledge])) }

test "a trip earns the next stage's tiles, the spares and three feathers" {
  var game = new_game()
  expect game.hand == [:meadow, :ledge]
  expect game.play(:leap) fails Refusal.no_route
  game.play(lay(:meadow, 2, 3))
  game.play(:leap)
  expect game.perch == at(3, 2)
  expect game.hand == [:ledge, :field, :ledge] and game.feathers == 3
}

test "six feathers add a step to the leap, and the eyrie ends the game" {
  var game = new_game()
  for move in [lay(:meadow, 2, 1), :leap, lay(:field, 4, 1)] { game.play(move) }
  expect game.launch().height == 3
  game.play(:leap)
  expect game.launch().height == 5 and not game.is_crossed()
  for move in [lay(:meadow, 6, 1), :leap] { game.play(move) }
  expect game.is_crossed()
  expect game.play(lay(:ledge, 2, 3)) fails Refusal.crossed
  expect game.play(:leap) fails Refusal.no_route
}

test "a tile that can't be laid is refused with the reason" {
  var game = new_game()
  expect game.play(lay(:meadow, 0, 1)) fails Refusal.outside
  expect game.play(lay(:meadow, 2, 2)) fails Refusal.outside
  expect game.play(lay(:meadow, 3, 2)) fails Refusal.taken
  expect game.play(lay(:lake, 2, 1)) fails Refusal.none_left
  expect game.play(lay(:meadow, 2, 5)) fails Refusal.adrift
  expect game.play(lay(:ledge, 2, 1)) fails Refusal.crowded
  game.play(lay(:meadow, 6, 3))
  expect game.play(lay(:ledge, 7, 4)) fails Refusal.dead_end
}

test "a tile can be picked up until the chick leaps" {
  var game = new_game()
  cell = at(2, 1)
  expect game.play(:pick_up(game.perch)) fails Refusal.rooted
  for move in [Move.lay(:meadow, cell), :pick_up(cell)] { game.play(move) }
  expect game.hand == [:ledge, :meadow] and game.route() is none
  for move in [Move.lay(:meadow, cell), :leap] { game.play(move) }
  expect game.play(:pick_up(cell)) fails Refusal.rooted
}

test "a plume is caught only at just its height" {
  height = each(2, 3, 4)
  game = Game.replay(Level(Chart.read("M*{height}\nL3 L2"), [:lake]), [:leap])
  expect game.is_crossed() and (game.plumes_caught() == 1) == (height == 3)
}

test "a plume over either ledge is counted in the route, as well as caught" {
  game = Game(Level(Chart.read(each("M\nL3*4 L2", "M\nL3 L2*3")), [:lake]))
  expect game.route()?.plumes == 1
  expect Game.replay(game.level, [:leap]).plumes_caught() == 1
}

// The proofs say nothing about a call that panics or never ends, which these two would notice.
test "a crossing of thirty trips goes on to the end, with a leap that keeps growing" {
  var ledges = "", height = 40
  for trips in 0..=30 {
    ledges += "L{height} "
    height += trips / 2 - 1
  }

  var game = Game(Level(Chart.read("M ".repeat(30) + "\n" + ledges), [:lake]))
  for trips in 1..=30 {
    expect game.canopy().has(at(2 * trips + 1, 2))
    game.play(:leap)
    expect game.perch == at(2 * trips + 1, 2) and game.feathers == 3 * trips
  }

  expect game.is_crossed() and game.spring() == 16
}

test "the search gets through a valley that's longer than any real one, and has no mist" {
  lanes = List.filled_by(7, lane => if lane == 3 {
    "L2 " + "F S ".repeat(6) + "L33"
  } else {
    "F S M F*9 ".repeat(3) + "F"
  })

  game = Game(Level(Chart.read(lanes.join("\n")), [:lake]))
  expect game.canopy().has(game.level.goal_after(0))
  expect Game.replay(game.level, [:leap]).is_crossed()
}

// Each column and lane, counted from 1, with the height there.
fn listed(canopy: Map<Cell, Int>) -> List<(Int, Int, Int)> {
  canopy.map((cell, height) => (cell.column + 1, cell.lane + 1, height)).sorted()
}

test "in flight, the canopy starts from the next tile of the route" {
  game = Game.replay(level_of(5), two_ways)
  route = game.route() else panic("the tiles make a route")
  expect game.canopy_in_flight(route, 0) == game.canopy() and game.canopy().size == 15
  from_the_top = listed(game.canopy_in_flight(route, 1))
  expect from_the_top.size == 13 and from_the_top[0] == (2, 3, 6)
  expect listed(game.canopy_in_flight(route, 2)) == [(3, 2, 5), (4, 1, 4), (5, 2, 4)]
}

test "while the chick comes down, the canopy is its ledge alone" {
  var game = Game.replay(level_of(4), over_the_lake)
  route = game.route() else panic("the tiles make a route")
  expect listed(game.canopy_in_flight(route, 3)) == [(4, 3, 3), (5, 2, 2), (6, 1, 1)]
  expect listed(game.canopy_in_flight(route, 4)) == [(4, 3, 3)]
  game.play(:leap)
  expect listed(game.canopy()) == [(4, 3, 3), (5, 2, 2), (6, 1, 1)]
}
