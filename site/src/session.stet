// What the page knows, and everything that the player can do to it.
import storage
import widgets/dialog
import widgets/toasts
import ./rules/cell { Cell, Spot }
import ./rules/flags { RunNumber }
import ./rules/game { Game, Move, Refusal }
import ./rules/hint { Hint, hint_for }
import ./rules/journey { Journey, Place, Record, level_at, read_save, read_whole }
import ./rules/notice { StandIn, notice_for }
import ./rules/trail { Trail }
import ./rules/trip { Trip }
import ./rules/valley { Kind }
import ./sound

const tiles_per_second = 2.4

// Only the area :unsent outlasts a crash of the browser. Earlier versions saved in :local, so that
// stands in until something has been saved here.
live older_save = storage.slot("journey", Journey {}, from_text: read_save)

live saved = storage.slot(
  "journey",
  @older_save.value,
  from_text: read_save,
  area: :unsent,
  on.outside_change: stop_flying(),
)

// Those two skip a name that they don't know, with all that's under it. These only notice that.
live whole_older_save = storage.slot("journey", Journey {}, from_text: read_whole)
live whole_save = storage.slot("journey", Journey {}, from_text: read_whole, area: :unsent)

var last_trail = Trail()
var chosen = Kind.field
var journey_at_hint: Journey? = none
var journey_at_landing: Journey? = none
var trip: Trip? = none
var record_at_leap: Record? = none

// How many tiles the chick has flown. It's -1 on the perch, and 0 at the top of the leap.
pub var progress = 0.0

pub live journey = @saved.value
pub live place = @journey.place()
pub live run = @journey.endless.run
live level = level_at(@place, @run)
live (trail, saved_game) = @last_trail.followed(@level, @journey.moves())

live is_unreadable = @saved.is_unreadable or (@saved.found is none and @older_save.is_unreadable)

live is_partly_unreadable =
  @whole_save.is_unreadable or (@saved.found is none and @whole_older_save.is_unreadable)

live stand_in: StandIn? = if @saved.has_failed {
  // The player has changed the game since being told, though the damaged text is still there.
  none
} else if @is_unreadable and @journey != @older_save.value {
  // A slot keeps its value if its text is damaged while the page is open.
  :own_copy
} else if @is_unreadable {
  if @older_save.found is none { :new_game } else { :older_save }
} else if @is_partly_unreadable {
  :the_rest
} else {
  none
}

live save_notice = notice_for(@stand_in, @journey, @saved_game)

// A leap is saved at once, but the game is shown without it until the chick has landed.
pub live game: Game = @trip?.game else @saved_game
pub live is_flying = @trip is not none
pub live route = if @trip is some(trip) { some(trip.route) } else { @game.route() }
pub live record = if @is_flying { @record_at_leap } else { @journey.endless.record }

// A trip is news until the next move from the perch, whatever was laid on the way.
pub live has_just_landed = @journey_at_landing == @journey
pub live has_beaten_record = @has_just_landed and @journey.endless.record != @record_at_leap

live spots_passed = @progress.floor().to_int_clamped(-1, (@route?.path.size else 0) - 1) + 1

// The first spot's note and plume come as the chick jumps, and each other's as it gets there.
live flown: List<Spot> = if @is_flying and @route is some(route) {
  route.path[..max(1, @spots_passed)]
} else {
  []
}

// The canopy is what the chick could reach from where it is now, so it shrinks during a flight.
pub live canopy = if @is_flying and @route is some(route) {
  @game.canopy_in_flight(route, @spots_passed)
} else {
  @game.canopy()
}

pub live plumes_left = @game.valley.plumes.filter(plume => not @flown.has(plume))
pub live plumes_caught = @game.plumes_caught() + @game.valley.plumes.size - @plumes_left.size

// The canopy has the spot that the chick is heading for, at just the height that it will have.
tested claim if @is_flying and @route is some(route) {
  every i, spot in route.path {
    if F64(i - 1) <= @progress < F64(i) { @canopy.get(spot.cell) == spot.height }
  }
}

// The chick can't turn back, or cross more than one lane for each column. So in any frame, all of
// the canopy is in a wedge that opens downwind from just where the chick is.
tested claim if @is_flying and @route is some(route) {
  along = @progress.clamp(0.0, F64(route.path.size - 1))
  leg = along.floor().to_int_clamped(0, route.path.size - 2)
  (from, to) = (route.path[leg].cell, route.path[leg + 1].cell)
  column = F64(@game.perch.column) + along
  lane = F64(from.lane) + F64(to.lane - from.lane) * (along - F64(leg))
  every cell, _ in @canopy {
    (F64(cell.lane) - lane).abs() <= F64(cell.column) - column + 1e-9
  }
}

// A flight never brings anything under the canopy that was out of reach from the perch, unless
// a tile has since been laid that changes a lift which the chick has already had.
tested claim every cell, height in @canopy {
  (@game.canopy().get(cell) is some(most) and height <= most) or any i in 1..@flown.size {
    @game.valley.lift(@flown[i].cell) != @flown[i].height - @flown[i - 1].height
  }
}

// In flight, the save has just the tiles that are shown, apart from the earnings and the cloud's.
tested claim if @trip is some(trip) {
  (hand, tiles) = (trip.game.hand + @saved_game.earned, @saved_game.valley.tiles)
  hand.sorted_by(kind => Int(kind)) == @saved_game.hand.sorted_by(kind => Int(kind))
    and trip.game.loose == @saved_game.loose
    and trip.game.valley.tiles == tiles.filter((cell, _) => not trip.game.is_in_cloud(cell))
}

// The tile that a click lays. When one kind runs out, another takes its place.
pub live held: Kind? = if @game.hand.has(@chosen) {
  @chosen
} else {
  Kind.all.first_where(kind => @game.hand.has(kind))
}

pub live can_undo = not @is_flying and not @game.moves.is_empty()
pub live can_leap = not @is_flying and @route is not none

// A hint is about the game as it was when the player asked.
pub live hint: Hint? = if @journey_at_hint == @journey { hint_for(@game) } else { none }
pub live hinted_cell: Cell? = if @hint is some(:play(:lay(_, cell))) { cell } else { none }

pub fn ask_for_hint() {
  if @is_flying or @game.is_crossed() or @place == :endless { return }
  @journey_at_hint = @journey
  if @hint is some(:play(:lay(kind, _))) { @chosen = kind }
}

pub fn choose(kind: Kind) {
  if @game.hand.has(kind) { @chosen = kind }
}

// Lays the held tile on a cell, or picks up the loose one that's there.
pub fn touch(cell: Cell) {
  if @game.is_crossed() { return }
  if @game.valley.tiles.get(cell)?.kind is some(kind) {
    if play(:pick_up(cell)) { @chosen = kind }
  } else if @held is some(kind) {
    if play(:lay(kind, cell)) { sound.chime([3 + @game.valley.lift(cell)]) }
  } else if @trip is some(trip) {
    out_of_tiles = "You're out of tiles. More come when the chick lands."
    toasts.show(if trip.is_last() { Refusal.last_trip.message } else { out_of_tiles }, duration: 3s)
  } else {
    toasts.show("You're out of tiles. Pick one up again, or undo.", duration: 3s)
  }
}

pub fn undo() {
  if not @can_undo or not is_up_to_date() { return }
  count = @game.moves.size - 1
  @saved.change(it => it.rewind_to(count))
}

pub action start_again() {
  skip if running

  asked_about = (@place, @run)
  if not await dialog.confirm(
    "Start this valley again?",
    detail: "The chick goes back to its nest, and your tiles are cleared away.",
    accept: "Clear it",
  ) {
    return
  }

  // Another tab may have moved on to a different valley or run while the question was up.
  if asked_about != (@place, @run) or not is_up_to_date() { return }
  stop_flying()
  @saved.change(it => it.rewind_to(0))
}

pub action start_run(number: RunNumber) {
  skip if running

  if not is_up_to_date() or @place != :endless or number == @run { return }
  asked_about = @journey.endless
  if not asked_about.moves.is_empty()
      and not await dialog.confirm(
        "Leave run {@run} for run {number}?",
        detail: "The chick goes back to its nest, and your tiles are cleared away. The record stays.",
        accept: "Clear it",
      ) {
    return
  }

  // Another tab may have played on while the question was up.
  if asked_about != @journey.endless or not is_up_to_date() { return }
  stop_flying()
  @saved.change(it => it.start_run(number))
}

pub fn open(place: Place) {
  // This writes the save, so the player has to hear of any new damage first.
  if not is_up_to_date() and @stand_in is not none { return }
  stop_flying()
  if place != @place { @saved.change(it => it.open(place)) }
}

pub fn leap() {
  if not @can_leap { return }
  (begun, record_before) = (Trip.begin(@game), @record)
  if not play(:leap) { return }
  @progress = -1.0
  @trip = begun
  @record_at_leap = record_before
  @journey_at_landing = @journey
}

task fly {
  run while @is_flying

  var last_frame = await Window.next_frame()
  while @progress < F64(@route?.path.size else 0) {
    now = await Window.next_frame()

    // A hidden tab gets no frames, and the chick waits for it.
    @progress += min(now - last_frame, 250.0) / 1000.0 * tiles_per_second
    last_frame = now
  }

  stop_flying()
  if @game.is_crossed() { sound.chime([5, 7, 8, 10, 12, 13, 15]) } else { sound.chime([5, 8, 10]) }
}

task sing {
  restart on @flown

  spot = @flown.last() else return
  sound.chime([spot.height])
  if @game.valley.plumes.has(spot) { sound.chime([13, 15]) }
}

task keep_trail {
  restart on @journey

  @last_trail = @trail
}

// The toast goes when this task restarts, as it does if the game or the open valley changes.
task tell_of_losses {
  restart on @save_notice, @journey

  text = @save_notice else return
  _ = await toasts.show_with_button(text, "OK", kind: :warning, duration: 0s)
}

// A tab that the browser has frozen doesn't hear what the others save.
task catch_up {
  loop {
    await Window.wait_for(["visibilitychange", "pageshow"])
    read_save_again()
    sound.read_setting_again()
  }
}

fn stop_flying() { @trip = none }

fn read_save_again() {
  @saved.read_again()
  @whole_save.read_again()
}

// A change is made to the newest save, but the player meant it for the game that's shown. If those
// differ, or the save has since been damaged, this shows that and returns false.
fn is_up_to_date() -> Bool {
  shown = (@journey, @stand_in)
  read_save_again()
  shown == (@journey, @stand_in)
}

// Returns whether the move was made. If the rules refuse it, the player is told why.
fn play(move: Move) -> Bool {
  if not is_up_to_date() { return false }
  recent = @trail

  // In flight, the move is shown only once both the trip and the save have taken it.
  var shown = copy @trip
  {
    if edit shown is some(trip) { trip.play(move, @spots_passed) }
    @saved.change(it => it.play(move, trail: recent))
  } catch refusal {
    toasts.show(refusal.message, duration: 3s)
    return false
  }

  @trip = shown
  @journey_at_hint = none
  @journey_at_landing = if @is_flying { @journey } else { none }
  true
}
