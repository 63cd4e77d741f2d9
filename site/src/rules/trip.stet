// A trip that's under way. The save has the game as it will be once the chick has landed, and this
// has it as it's shown until then. A move in flight is made in both.
import ./flight { is_step }
import ./game { Game, Move, Refusal, has_played }
import ./route { Route }
import ./valley { Valley }

// The game has the old perch, none of the trip's earnings, and any tiles laid since the leap.
pub type Trip { pub readonly game: Game, pub readonly route: Route }

pub fn Trip.begin(take game: Game) -> Trip? {
  route = try game.route()
  game.fix_tiles()
  Trip { game, route }
}

pub fn Trip.is_last(self) -> Bool { @game.level.eyrie() == @route.landing().cell }

// `passed` is how many of the route's spots the chick has left.
pub fn Trip.play(edit self, move: Move, passed: Size) {
  require move != :leap

  if @is_last() { fail Refusal.last_trip }
  var game = copy @game
  game.play(move)
  if not keeps_lifts(game.valley, @route, passed) { fail Refusal.under_way }
  @game = game
}

// A lake or a cliff can change a neighbor's lift, and the chick's heights were settled at the leap.
fn keeps_lifts(valley: Valley, route: Route, passed: Size) -> Bool {
  every i in max(1, passed)..route.path.size {
    valley.lift(route.path[i].cell) == route.path[i].height - route.path[i - 1].height
  }
}
