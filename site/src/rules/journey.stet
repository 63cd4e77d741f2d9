// How far the player has got in each valley. This is what's saved.
import json { Json }
import ./flags { RunNumber }
import ./game { Game, Move }
import ./places { Place, ValleyNumber, first_wild, last_valley, level_at }
import ./trail { Trail }

// `most_plumes` is none until the valley has been crossed, and outlasts starting it again.
pub data Visit { moves: List<Move> = [], most_plumes: Int? = none }
pub Visit is Json

// The greatest distance in the Endless Valley, and the run that first reached it.
pub data Record { distance: Size, run: RunNumber }
pub Record is Json

pub data Endless {
  is_open: Bool = false,
  run: RunNumber = 1,
  moves: List<Move> = [],
  record: Record? = none,
}

pub Endless is Json

// `current` is the valley that's open, unless the Endless Valley is.
pub data Journey {
  current: ValleyNumber = 1,
  visits: Map<ValleyNumber, Visit> = Map(),
  endless: Endless = Endless {},
}

pub Journey is Json

// The chapters, the wild valleys that have been visited, and the next wild one.
pub fn Journey.last_listed(self) -> ValleyNumber {
  // No saved game is ever left off the list.
  claim result >= @current and every number, _ in @visits { number <= result }

  furthest = max(@current, @visits.keys().max() else 1)
  (furthest + 1).clamp(first_wild, last_valley)
}

pub fn Journey.place(self) -> Place {
  if @endless.is_open { :endless } else { :valley(@current) }
}

pub fn Journey.open(edit self, place: Place) {
  claim @place() == place and identical(@visits, old @visits)
  claim @endless == Endless { ..old @endless, is_open: @endless.is_open }

  @endless.is_open = place == :endless
  if place is :valley(number) { @current = number }
}

pub fn Journey.start_run(edit self, run: RunNumber) {
  claim @endless.run == run and @endless.moves.is_empty()
  claim @endless.record == old @endless.record and identical(@visits, old @visits)

  @endless.run = run
  @endless.moves.clear()
}

pub fn Journey.moves(self) -> List<Move> {
  if @endless.is_open { @endless.moves } else { @visits.get(@current)?.moves else [] }
}

// Any trail gives the same game, but a recent one is quicker.
pub fn Journey.game(self, trail: Trail = Trail()) -> Game {
  trail.followed(level_at(@place(), @endless.run), @moves()).1
}

// No other valley's game is touched, and neither the record nor any best crossing gets worse.
spec fn keeps_progress(before: Journey, after: Journey) -> Bool {
  keeps_the_run = after.endless.is_open == before.endless.is_open
    and after.endless.run == before.endless.run
    and (before.endless.is_open or after.endless == before.endless)
    and (after.endless.record?.distance else 0) >= (before.endless.record?.distance else 0)
  keeps_the_run and after.current == before.current and every number: ValleyNumber {
    (was, now) = (before.visits.get(number), after.visits.get(number))
    (before.place() == :valley(number) or now == was)
      and if was?.most_plumes is some(best) { now?.most_plumes is some(most) and most >= best }
  }
}

pub fn Journey.play(edit self, move: Move, trail: Trail = Trail()) {
  claim if fails {
    identical(self, old self)
  } else {
    @moves() == old @game(trail: trail).moves + [move]
  }

  claim keeps_progress(old self, self)

  // A new record is never further than the chick has flown, by this leap or an earlier one.
  spec before = old @game(trail: trail)
  spec perch = if move == :leap and before.route() is some(route) {
    route.landing().cell
  } else {
    before.perch
  }

  claim @endless.record == old @endless.record
    or (@endless.record is some(record)
      and record.distance == perch.column - before.level.nest.column)

  var game = @game(trail: trail)
  game.play(move)
  if @endless.is_open { @keep_run(game) } else { @keep_valley(game) }
}

fn Journey.keep_run(edit self, game: Game) {
  // The record changes only if the chick is perched further out, and is then just how far that is.
  spec reached = game.perch.column - game.level.nest.column
  claim if reached > (old @endless.record?.distance else 0) {
    @endless.record is some(record) and record.distance == reached and record.run == @endless.run
  } else {
    @endless.record == old @endless.record
  }

  @endless.moves = game.moves
  if game.distance() > (@endless.record?.distance else 0) {
    @endless.record = Record { distance: game.distance(), run: @endless.run }
  }
}

fn Journey.keep_valley(edit self, game: Game) {
  // Only a crossing counts toward the valley's best, and only with the plumes that it caught.
  spec best = old @visits.get(@current)?.most_plumes
  spec caught = game.level.valley.plumes.size - game.valley.plumes.size
  claim @visits.get(@current)?.most_plumes
    == if game.level.eyrie() == game.perch { some(max(caught, best else 0)) } else { best }

  edit visit = @visits.get_or_insert(@current, Visit {})
  visit.moves = game.moves
  if game.is_crossed() {
    visit.most_plumes = max(game.plumes_caught(), visit.most_plumes else 0)
  }
}

// Takes back every move but the first `count`.
pub fn Journey.rewind_to(edit self, count: Size) {
  spec before = old @moves()
  claim @moves() == before[..min(count, before.size)]
  claim keeps_progress(old self, self) and @endless.record == old @endless.record

  if @endless.is_open {
    @endless.moves.truncate(min(count, @endless.moves.size))
  } else if edit @visits.get(@current) is some(visit) {
    visit.moves.truncate(min(count, visit.moves.size))
  }
}
