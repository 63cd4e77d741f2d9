// One crossing of a valley: the tiles that are laid, and the chick's trips from ledge to ledge.
import json { Json }
import ./canopy { canopy_from, is_under }
import ./cell { Cell, Spot }
import ./flight { clears_on_the_way, is_flight, is_trip, plumes_are_caught_or_left }
import ./level { Level, only_adds_from }
import ./route { Route, best_route, has_true_figures, is_unbeaten }
import ./spring { feathers_per_trip, spring_with }
import ./valley { Kind, Tile, Valley }

pub type Move = lay(kind: Kind, cell: Cell) | pick_up(cell: Cell) | leap
pub Move is Json

pub table Refusal | message: Str {
  crossed         | "The chick is already across."
  outside         | "That's outside the valley."
  cloud           | "Nothing can be laid in the cloud. It draws back as the chick gets further."
  taken           | "There's land there already."
  none_left       | "You have none of those left."
  adrift          | "A new tile has to share an edge with the land."
  crowded         | "Two ledges can't share an edge."
  dead_end        | "The chick couldn't get to the eyrie from a ledge there."
  rooted          | "You can only pick up tiles that you've laid since the last leap."
  no_route        | "The chick won't leap until it has a route to a safe ledge."
  last_trip       | "Nothing can be laid on a flight to the eyrie."
  under_way       | "That would change the lift on the chick's route. Wait until it has passed."
}

pub type Game {
  pub readonly level: Level,
  pub readonly valley: Valley,
  pub readonly perch: Cell,
  pub readonly hand: List<Kind>,
  // The tiles that have been laid since the last leap, which can still be picked up.
  pub readonly loose: List<Cell> = [],
  pub readonly moves: List<Move> = [],
  pub readonly trips: Size = 0,
  pub readonly feathers: Size = 0,
  // The tiles that the last trip earned.
  pub readonly earned: List<Kind> = [],
  // How many plumes have come out of the cloud.
  plumes_uncovered: Int = 0,
}
  // The chick is never left anywhere but on a ledge.
  claim @valley.has(:ledge, @perch)
  claim not @loose.has(@perch)
  // Feathers come only from trips, and a trip is counted just when the chick changes its perch.
  claim @feathers == 3 * @trips
  claim every method {
    @trips == old @trips + if @perch == old @perch { 0 } else { 1 }
  }
  // The land that the valley began with is never changed or picked up.
  claim every method { identical(@level, old @level) }
  claim every cell, tile in @level.valley.tiles {
    @valley.tiles.get(cell) == tile and not @loose.has(cell)
  }
  claim every cell in @loose { @valley.tiles.has(cell) }
  // There's no land in the cloud, and so nothing there to fly over.
  claim @level.is_clear_of_cloud(@valley.tiles, @perch)
  claim @level.is_endless() or @plumes_uncovered == 0

pub fn Game.new(level: Level) -> Game {
  claim result.perch == level.nest and result.trips == 0 and result.moves.is_empty()
  claim identical(result.level, level) and identical(result.valley, level.valley)
  claim result.hand == level.deal(0)

  Game { level, valley: level.valley, perch: level.nest, hand: level.deal(0) }
}

// A saved game is its moves. If one of them is refused, as it may be in a save that was edited, the
// game stops short of it.
pub fn Game.replay(level: Level, moves: [Move]) -> Game {
  claim identical(result.level, level)
  claim result.is_replay_of(moves)

  var game = Game(level)
  for move in moves {
    game.play(move) catch _ { break }
  }

  game
}

// The moves have been played in order, up to the first that's refused.
pub spec fn Game.is_replay_of(self, moves: [Move]) -> Bool {
  @moves.size <= moves.size
    and @moves == moves[..@moves.size]
    and if moves.get(@moves.size) is some(next) { not @allows(next) }
}

// The moves of the level's own way across.
pub fn known_crossing(level: Level, from_trip: Size = 0) -> List<Move> {
  stages = level.stages()
  stages[min(from_trip, stages.size)..].flat_map(
    stage => stage.map(tile => Move.lay(tile.kind, tile.cell)) + [Move.leap]
  )
}

pub fn Game.play(edit self, move: Move) {
  claim succeeds == (old self).allows(move)
  claim if fails { identical(self, old self) } else { @moves == old @moves + [move] }
  claim if succeeds { has_played(old self, self, move) }

  match move {
    :lay(kind, cell) => @lay(kind, cell)
    :pick_up(cell) => @pick_up(cell)
    :leap => @leap()
  }

  @moves.push(move)
}

pub spec fn Game.allows(self, move: Move) -> Bool {
  match move {
    :lay(kind, cell) => @may_lay(kind, cell)
    :pick_up(cell) => @loose.has(cell)
    :leap => @has_trip()
  }
}

pub spec fn has_played(before: Game, after: Game, move: Move) -> Bool {
  match move {
    :lay(kind, cell) => has_laid(before, after, kind, cell)
    :pick_up(cell) => has_picked_up(before, after, cell)
    :leap => has_leapt(before, after)
  }
}

// One tile has gone from the hand to a cell that was mist.
spec fn has_laid(before: Game, after: Game, kind: Kind, cell: Cell) -> Bool {
  differ_only_at(before, after, cell)
    and not before.valley.tiles.has(cell)
    and after.valley.tiles.get(cell) == Tile { kind, height: kind.height }
    and after.loose.has(cell)
    and is_permutation(after.hand + [kind], before.hand)
}

spec fn has_picked_up(before: Game, after: Game, cell: Cell) -> Bool {
  differ_only_at(before, after, cell)
    and not after.valley.tiles.has(cell)
    and before.valley.tiles.get(cell) is some(tile)
    and after.hand == before.hand + [tile.kind]
}

// The chick, its feathers, the plumes and every other cell are as they were.
spec fn differ_only_at(before: Game, after: Game, cell: Cell) -> Bool {
  after.perch == before.perch
    and after.feathers == before.feathers
    and after.valley.plumes == before.valley.plumes
    and every other: Cell {
      if other != cell {
        after.valley.tiles.get(other) == before.valley.tiles.get(other)
          and after.loose.has(other) == before.loose.has(other)
      }
    }
}

// The chick is where its route ends, the land is fixed, and the trip has earned what was promised.
spec fn has_leapt(before: Game, after: Game) -> Bool {
  route = before.route() else return false
  plumes_left = before.valley.plumes.filter(plume => not route.path.has(plume))
  keeps_the_land = if before.level.is_endless() {
    cloud = before.level.last_column_from(before.perch) + 1
    only_adds_from(cloud, before.valley.tiles, plumes_left, after.valley)
  } else {
    after.valley.plumes == plumes_left and identical(after.valley.tiles, before.valley.tiles)
  }

  keeps_the_land
    and after.perch == route.landing().cell
    and after.loose.is_empty()
    and after.earned == before.earnings_with(route.plumes)
    and after.hand == before.hand + after.earned
    and after.feathers == before.feathers + 3
}

pub fn Game.column_count(self) -> Int { @level.columns_seen_from(@perch) }

pub fn Game.is_in_cloud(self, cell: Cell) -> Bool {
  @level.is_endless() and cell.column >= @column_count() and cell.is_on_grid()
}

pub fn Game.distance(self) -> Int { @perch.column - @level.nest.column }

pub fn Game.is_crossed(self) -> Bool { @level.eyrie() == @perch }

pub fn Game.is_perfect(self) -> Bool { @is_crossed() and @valley.plumes.is_empty() }

pub fn Game.plumes_caught(self) -> Int {
  @level.valley.plumes.size + @plumes_uncovered - @valley.plumes.size
}

// The tiles that the next trip earns, if it catches this many plumes.
pub fn Game.earnings_with(self, plumes: Int) -> List<Kind> {
  claim if @level.is_endless() {
    result.size == 4 + plumes and every i, kind in result { (kind == :ledge) == (i >= 4) }
  } else {
    result == @level.deal(@trips + 1)
  }

  ledges = if @level.is_endless() { plumes } else { 0 }
  @level.deal(@trips + 1) + List.filled(ledges, Kind.ledge)
}

pub fn Game.spring(self) -> Int { spring_with(@feathers, is_endless: @level.is_endless()) }

pub fn Game.launch(self) -> Spot {
  // The chick jumps one step above its perch, and one more for every six feathers. In the
  // Endless Valley, that stops at four steps.
  spec steps = if @level.is_endless() and @feathers >= 18 { 4 } else { 1 + @feathers / 6 }
  claim result.cell == @perch
  claim result.height == @valley.tiles[@perch].height + steps

  Spot { cell: @perch, height: @valley.tiles[@perch].height + @spring() }
}

// The canopy has just what the chick can reach from this spot, over the land as it is now.
spec fn Game.is_canopy_from(self, start: Spot, canopy: Map<Cell, Int>) -> Bool {
  is_reachable = every cell, height in canopy {
    any path: List<Spot> {
      is_flight(@valley, start, path) and path[path.size - 1] == Spot { cell, height }
    }
  }

  is_reachable and every path: List<Spot> {
    if is_flight(@valley, start, path) { is_under(canopy, path[path.size - 1]) }
  }
}

pub fn Game.canopy(self) -> Map<Cell, Int> {
  claim @is_canopy_from(@launch(), result)
  claim if @level.is_endless() {
    every cell, _ in result { cell.column <= @level.last_column_from(@perch) }
  }

  canopy_from(@valley, @launch())
}

// `passed` is how many of the route's spots the chick has left. The first is the top of its jump.
pub fn Game.canopy_in_flight(self, route: Route, passed: Size) -> Map<Cell, Int> {
  // The chick can't turn between two spots, so its canopy starts from the next. After the last, it
  // can only come down onto its ledge.
  claim if passed < route.path.size { @is_canopy_from(route.path[passed], result) }
  claim if passed >= route.path.size {
    ledge = route.path[route.path.size - 1]
    every cell: Cell {
      result.get(cell) == if cell == ledge.cell { some(ledge.height) } else { none }
    }
  }

  if route.path.get(passed) is some(next) { return canopy_from(@valley, next) }
  Map.of([route.landing()], spot => (spot.cell, spot.height))
}

spec fn Game.has_trip(self) -> Bool {
  any path: List<Spot> { is_trip(@valley, @launch(), path) }
}

// This is a trip from the chick's perch, and no other keeps more room under it.
spec fn Game.is_roomiest_trip(self, path: [Spot]) -> Bool {
  is_trip(@valley, @launch(), path) and every other: List<Spot> {
    every steps: Size {
      if is_trip(@valley, @launch(), other) and clears_on_the_way(@valley, other, steps) {
        clears_on_the_way(@valley, path, steps)
      }
    }
  }
}

pub fn Game.route(self) -> Route? {
  claim (result is not none) == @has_trip()
  claim if result is some(route) { @is_roomiest_trip(route.path) }
  claim if result is some(route) { has_true_figures(@valley, route) }
  claim is_unbeaten(@valley, @launch(), result)

  best_route(@valley, @launch())
}

// A tile from the hand goes in the valley's mist, along an edge of the land. A ledge keeps apart
// from other ledges, and leaves room for a trip from it to the eyrie, if there is one.
spec fn Game.may_lay(self, kind: Kind, cell: Cell) -> Bool {
  leads_on = if @level.eyrie() is some(eyrie) {
    columns_left = eyrie.column - cell.column
    columns_left >= 2 and -columns_left <= eyrie.lane - cell.lane <= columns_left
  }

  is_in_valley = 0 <= cell.column <= @level.last_column_from(@perch)
    and 0 <= cell.lane < 7
    and (cell.column + cell.lane) % 2 == 1
  suits_a_ledge = not @valley.has_beside(:ledge, cell) and leads_on
  @level.eyrie() != @perch
    and @hand.has(kind)
    and is_in_valley
    and not @valley.tiles.has(cell)
    and (kind != :ledge or suits_a_ledge)
    and any other, _ in @valley.tiles { other.shares_edge_with(cell) }
}

pub fn Game.refusal_to_lay(self, kind: Kind, cell: Cell) -> Refusal? {
  claim (result is none) == @may_lay(kind, cell)

  if @is_crossed() { return :crossed }
  if @is_in_cloud(cell) { return :cloud }
  if not cell.is_within(@column_count()) { return :outside }
  if @valley.tiles.has(cell) { return :taken }
  if not @hand.has(kind) { return :none_left }
  if not @valley.touches_land(cell) { return :adrift }
  if kind != :ledge { return none }
  if cell.neighbors().any(neighbor => @valley.has(:ledge, neighbor)) { return :crowded }
  if @level.is_dead_end(cell) { return :dead_end }
  none
}

fn Game.lay(edit self, kind: Kind, cell: Cell) {
  claim if fails { identical(self, old self) }
  claim if succeeds {
    @valley.has(kind, cell) and is_permutation(@hand + [kind], old @hand)
  }

  claim every other, tile in old @valley.tiles { @valley.tiles.get(other) == tile }

  if @refusal_to_lay(kind, cell) is some(refusal) { fail refusal }
  _ = @hand.remove(@hand.find(kind) else fail Refusal.none_left)
  @valley.tiles[cell] = Tile(kind)
  @loose.push(cell)
}

fn Game.pick_up(edit self, cell: Cell) {
  claim if fails { identical(self, old self) }
  claim if succeeds {
    not @valley.tiles.has(cell) and @hand == old (@hand + [@valley.tiles[cell].kind])
  }

  if not @loose.has(cell) { fail Refusal.rooted }
  tile = @valley.tiles.swap_remove(cell) else fail Refusal.rooted
  @loose.retain(other => other != cell)
  @hand.push(tile.kind)
}

// No tile that has been laid so far can be picked up again.
pub fn Game.fix_tiles(edit self) {
  claim identical(self, Game { ..old self, loose: [] })

  @loose.clear()
}

// Where the chick lands and just what it earns are in `has_leapt`, which `play` claims.
fn Game.leap(edit self) {
  // The chick leaps when it has a route and only then.
  claim succeeds == ((old self).route() is not none)
  claim if fails { identical(self, old self) }

  // Whatever `route` says, it never stays put when there's a trip to make. Nor does it fall short,
  // hit anything or take a tighter way than it has to.
  claim succeeds == (old self).has_trip()
  claim if succeeds {
    any path: List<Spot> {
      (old self).is_roomiest_trip(path) and path[path.size - 1].cell == @perch
    }
  }

  // It catches as many plumes as the player was told that it would.
  claim if (old self).route() is some(route) {
    @plumes_caught() == old @plumes_caught() + route.plumes
  }

  // It never comes back to a ledge that it has been on.
  claim if succeeds { @perch.column > old @perch.column }

  // Each trip earns at least one tile.
  claim if succeeds { @hand.size > old @hand.size }

  route = @route() else fail Refusal.no_route
  earned = @earnings_with(route.plumes)
  @hand.extend(earned)
  @earned = earned
  proof plumes_are_caught_or_left(@valley.plumes, route.path)
  @valley.plumes.retain(plume => not route.path.has(plume))
  plumes_left = @valley.plumes.size
  @level.uncover(edit @valley, @perch, route.landing().cell)
  @plumes_uncovered += @valley.plumes.size - plumes_left
  @perch = route.landing().cell
  @loose.clear()
  @trips += 1
  @feathers += feathers_per_trip
}
