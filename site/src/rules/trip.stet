// A trip that's under way. The save has the game as it will be once the chick has landed, and this
// has it as it's shown until then. A move in flight is made in both.
import ./cell { Cell }
import ./flight { is_step }
import ./game { Game, Move, Refusal, has_played }
import ./route { Route }
import ./valley { Kind, Valley }

// The game has the old perch, none of the trip's earnings, and any tiles laid since the leap.
pub type Trip { pub readonly game: Game, pub readonly route: Route }
  // The chick finishes the trip that it began, and no tile is ever taken from under it.
  claim every method {
    @route == old @route and identical(@game.level, old @game.level)
  }
  claim every spot in @route.path {
    @game.valley.tiles.has(spot.cell) and not @game.loose.has(spot.cell)
  }

pub fn Trip.begin(perched: Game) -> Trip? {
  claim result?.route == perched.route()
  claim if result is some(trip) { trip.begins_from(perched) and trip.keeps_to_signs(0) }

  route = try perched.route()
  var game = copy perched
  game.fix_tiles()
  Trip { game, route }
}

// It's the game as it was at the leap, except that nothing can be picked up.
spec fn Trip.begins_from(self, perched: Game) -> Bool {
  identical(@game.level, perched.level)
    and identical(@game.valley, perched.valley)
    and @game.perch == perched.perch
    and @game.hand == perched.hand
    and @game.loose.is_empty()
}

pub fn Trip.is_last(self) -> Bool { @game.level.eyrie() == @route.landing().cell }

// `passed` is how many of the route's spots the chick has left.
pub fn Trip.play(edit self, move: Move, passed: Size) {
  require move != :leap
  claim if fails { identical(self, old self) } else { has_played(old @game, @game, move) }

  // Whatever is laid, the chick gains or loses just what each tile ahead of it shows.
  claim if succeeds and (old self).keeps_to_signs(passed) { @keeps_to_signs(passed) }

  // The usual rules decide, except on the way to the eyrie. Only a lake or a cliff may have to
  // wait.
  spec is_allowed =
    (old @game).level.eyrie() != (old @route).landing().cell and (old @game).allows(move)
  claim if succeeds { is_allowed }
  claim if is_allowed
      and (old self).keeps_to_signs(passed)
      and not moves_lake_or_cliff((old @game).valley, move) {
    succeeds
  }

  if @is_last() { fail Refusal.last_trip }
  var game = copy @game
  game.play(move)
  proof keeps_other_tiles(@game, game, move)
  prove every i in 0..@route.path.size {
    cell = @route.path[i].cell
    game.valley.tiles.get(cell) == @game.valley.tiles.get(cell)
      and (moves_lake_or_cliff(@game.valley, move)
        or game.valley.lift(cell) == @game.valley.lift(cell))
  }

  if not keeps_lifts(game.valley, @route, passed) { fail Refusal.under_way }
  @game = game
}

spec fn moves_lake_or_cliff(valley: Valley, move: Move) -> Bool {
  match move {
    :lay(kind, _) => kind is :lake | :cliff
    :pick_up(cell) => valley.has(:lake, cell) or valley.has(:cliff, cell)
    :leap => false
  }
}

proof fn keeps_other_tiles(before: Game, after: Game, move: Move) {
  require move != :leap and before.allows(move) and has_played(before, after, move)
  claim every cell, tile in before.valley.tiles {
    before.loose.has(cell) or after.valley.tiles.get(cell) == tile
  }

  claim every cell, _ in before.valley.tiles {
    before.loose.has(cell)
      or moves_lake_or_cliff(before.valley, move)
      or after.valley.lift(cell) == before.valley.lift(cell)
  }

  prove moves_lake_or_cliff(before.valley, move) or every cell: Cell {
    after.valley.has(:lake, cell) == before.valley.has(:lake, cell)
      and after.valley.has(:cliff, cell) == before.valley.has(:cliff, cell)
  }
}

// The rest of the route can be flown over the land as it is now.
pub spec fn Trip.keeps_to_signs(self, passed: Size) -> Bool {
  every i in max(1, passed)..@route.path.size {
    is_step(@game.valley, @route.path[i - 1], @route.path[i])
  }
}

// The game after the landing has the same tiles in the same places, and the same ones can be picked
// up. All that it adds are these earnings, and land from the cloud.
pub spec fn Trip.lands_as(self, landed: Game, earned: List<Kind>) -> Bool {
  is_permutation(landed.hand, @game.hand + earned)
    and (every cell in @game.loose { landed.loose.has(cell) })
    and (every cell in landed.loose { @game.loose.has(cell) })
    and (every cell, tile in @game.valley.tiles { landed.valley.tiles.get(cell) == tile })
    and every cell, _ in landed.valley.tiles {
      @game.valley.tiles.has(cell) or cell.column > @game.level.last_column_from(@game.perch)
    }
}

// So no tile is lost or doubled in flight. That holds at the leap,
pub proof fn leaps_in_step(before: Game, trip: Trip, landed: Game) {
  require trip.begins_from(before) and has_played(before, landed, :leap)
  claim trip.lands_as(landed, landed.earned)
}

// and after each move that's made in both games.
pub proof fn stays_in_step(
  trip: Trip,
  landed: Game,
  move: Move,
  trip_after: Trip,
  landed_after: Game,
  earned: List<Kind>,
) {
  require move != :leap and trip.lands_as(landed, earned)
  require identical(trip_after.game.level, trip.game.level)
  require has_played(trip.game, trip_after.game, move) and has_played(landed, landed_after, move)
  claim trip_after.lands_as(landed_after, earned)
}

// A lake or a cliff can change a neighbor's lift, and the chick's heights were settled at the leap.
fn keeps_lifts(valley: Valley, route: Route, passed: Size) -> Bool {
  every i in max(1, passed)..route.path.size {
    valley.lift(route.path[i].cell) == route.path[i].height - route.path[i - 1].height
  }
}
