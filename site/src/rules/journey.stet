// The valleys by number, and how far the player has got in each. This is what's saved.
import json { Json }
import ./chapters { chapters }
import ./chart { Chart }
import ./flags { RunNumber }
import ./game { Game, Move }
import ./level { Level }
import ./trail { Trail }
import ./wild { wild_level, wild_name }

// The wild valleys follow the chapters, and there's one for each of their 77 names.
pub const first_wild = chapters.size + 1
pub const last_valley = 84

pub type ValleyNumber = Int where 1 <= it <= last_valley

pub type Place = valley(ValleyNumber) | endless

// `most_plumes` is none until the valley has been crossed, and outlasts starting it again.
pub data Visit { moves: List<Move> = [], most_plumes: Int? = none }
pub Visit is Json

// The greatest distance in the Endless Valley, and the run that first reached it.
pub data Record { distance: Size, run: RunNumber }
pub Record is Json

pub data Endless {
  is_open: Bool = false,
  run: RunNumber = 1,
  moves: List<Move> = [],
  record: Record? = none,
}

pub Endless is Json

// `current` is the valley that's open, unless the Endless Valley is.
pub data Journey {
  current: ValleyNumber = 1,
  visits: Map<ValleyNumber, Visit> = Map(),
  endless: Endless = Endless {},
}

pub Journey is Json

// Reads a save, and skips any name that the game doesn't know.
pub fn read_save(text: Str) -> Journey? {
  json.try_decode<Journey>(text) else json.try_decode<Journey>(try with_readable_cells(text))
}

// Reads a save only if nothing in it has to be skipped.
pub fn read_whole(text: Str) -> Journey? {
  json.decode_saved<Journey>(text) catch _ {
    json.decode_saved<Journey>(try with_readable_cells(text)) catch _ { return none }
  }
}

// A column or a lane that no Int can hold, such as 2.5, becomes -1. That's outside every valley
// too, so the rules refuse that one move, and the rest of the save can be read.
fn with_readable_cells(text: Str) -> Text? {
  var save = json.parse(text).tree() catch _ { return none }
  mend_cells(edit save)
  save.json()
}

fn mend_cells(edit tree: json.Tree) {
  match edit tree {
    :list(items) => for edit item in items { mend_cells(edit item) }
    :object(fields) => fields.edit_each((name, value) => {
      if name is "column" | "lane" and value is :number(number) and number.int() is none {
        value = :number(json.Number.from_int(-1))
      }

      mend_cells(edit value)
    })
    else => {}
  }
}

pub fn level_of(number: ValleyNumber) -> Level {
  chapter = chapters.get(number - 1) else return wild_level(number)
  Level(Chart.read(chapter.drawing), chapter.spares)
}

pub fn level_at(place: Place, run: RunNumber) -> Level {
  if place is :valley(number) { level_of(number) } else { Level.endless(run) }
}

pub fn name_of(place: Place) -> Text {
  :valley(number) = place else return "The Endless Valley"
  chapter = chapters.get(number - 1) else return wild_name(number)
  chapter.name
}

pub fn title_of(place: Place) -> Text {
  if place is :valley(number) { "{number}. {name_of(place)}" } else { name_of(place) }
}

pub fn lesson_of(place: Place) -> Text {
  :valley(number) = place
    else return "Get as far as you can. A plume earns a ledge to rest on, and a rest earns more tiles."
  chapters.get(number - 1)?.lesson
    else "A wild valley. You're dealt enough tiles to cross it with all three plumes."
}

// The chapters, the wild valleys that have been visited, and the next wild one.
pub fn Journey.last_listed(self) -> ValleyNumber {
  // No saved game is ever left off the list.
  claim result >= @current and every number, _ in @visits { number <= result }

  furthest = max(@current, @visits.keys().max() else 1)
  (furthest + 1).clamp(first_wild, last_valley)
}

pub fn Journey.place(self) -> Place {
  if @endless.is_open { :endless } else { :valley(@current) }
}

pub fn Journey.open(edit self, place: Place) {
  claim @place() == place and identical(@visits, old @visits)
  claim @endless == Endless { ..old @endless, is_open: @endless.is_open }

  @endless.is_open = place == :endless
  if place is :valley(number) { @current = number }
}

pub fn Journey.start_run(edit self, run: RunNumber) {
  claim @endless.run == run and @endless.moves.is_empty()
  claim @endless.record == old @endless.record and identical(@visits, old @visits)

  @endless.run = run
  @endless.moves.clear()
}

pub fn Journey.moves(self) -> List<Move> {
  if @endless.is_open { @endless.moves } else { @visits.get(@current)?.moves else [] }
}

// Any trail gives the same game, but a recent one is quicker.
pub fn Journey.game(self, trail: Trail = Trail()) -> Game {
  trail.followed(level_at(@place(), @endless.run), @moves()).1
}

// No other valley's game is touched, and neither the record nor any best crossing gets worse.
spec fn keeps_progress(before: Journey, after: Journey) -> Bool {
  keeps_the_run = after.endless.is_open == before.endless.is_open
    and after.endless.run == before.endless.run
    and (before.endless.is_open or after.endless == before.endless)
    and (after.endless.record?.distance else 0) >= (before.endless.record?.distance else 0)
  keeps_the_run and after.current == before.current and every number: ValleyNumber {
    (was, now) = (before.visits.get(number), after.visits.get(number))
    (before.place() == :valley(number) or now == was)
      and if was?.most_plumes is some(best) { now?.most_plumes is some(most) and most >= best }
  }
}

pub fn Journey.play(edit self, move: Move, trail: Trail = Trail()) {
  claim if fails {
    identical(self, old self)
  } else {
    @moves() == old @game(trail: trail).moves + [move]
  }

  claim keeps_progress(old self, self)

  // A new record is never further than the chick has flown, by this leap or an earlier one.
  spec before = old @game(trail: trail)
  spec perch = if move == :leap and before.route() is some(route) {
    route.landing().cell
  } else {
    before.perch
  }

  claim @endless.record == old @endless.record
    or (@endless.record is some(record)
      and record.distance == perch.column - before.level.nest.column)

  var game = @game(trail: trail)
  game.play(move)
  if @endless.is_open { @endless.keep(game) } else { @record(game) }
}

fn Endless.keep(edit self, game: Game) {
  // The record changes only if the chick is perched further out, and is then just how far that is.
  spec reached = game.perch.column - game.level.nest.column
  claim if reached > (old @record?.distance else 0) {
    @record is some(record) and record.distance == reached and record.run == @run
  } else {
    @record == old @record
  }

  @moves = game.moves
  if game.distance() > (@record?.distance else 0) {
    @record = Record { distance: game.distance(), run: @run }
  }
}

fn Journey.record(edit self, game: Game) {
  // Only a crossing counts toward the valley's best, and only with the plumes that it caught.
  spec best = old @visits.get(@current)?.most_plumes
  spec caught = game.level.valley.plumes.size - game.valley.plumes.size
  claim @visits.get(@current)?.most_plumes
    == if game.level.eyrie() == game.perch { some(max(caught, best else 0)) } else { best }

  edit visit = @visits.get_or_insert(@current, Visit {})
  visit.moves = game.moves
  if game.is_crossed() {
    visit.most_plumes = max(game.plumes_caught(), visit.most_plumes else 0)
  }
}

// Takes back every move but the first `count`.
pub fn Journey.rewind_to(edit self, count: Size) {
  spec before = old @moves()
  claim @moves() == before[..min(count, before.size)]
  claim keeps_progress(old self, self) and @endless.record == old @endless.record

  if @endless.is_open {
    @endless.moves.truncate(min(count, @endless.moves.size))
  } else if edit @visits.get(@current) is some(visit) {
    visit.moves.truncate(min(count, visit.moves.size))
  }
}
