// What the page knows, and everything that the player can do to it.
import storage
import widgets/dialog
import widgets/toasts
import ./flying
import ./rules/cell { Cell }
import ./rules/flags { RunNumber }
import ./rules/game { Game, Move, Refusal }
import ./rules/hint { Hint, hint_for }
import ./rules/journey { Journey, Place, Record, level_at, read_save, read_whole }
import ./rules/notice { StandIn, notice_for }
import ./rules/trail { Trail }
import ./rules/trip { Trip }
import ./rules/valley { Kind }
import ./sound

// Only the area :unsent outlasts a crash of the browser. Earlier versions saved in :local, so that
// stands in until something has been saved here.
live older_save = storage.slot("journey", Journey {}, from_text: read_save)

live saved = storage.slot(
  "journey",
  @older_save.value,
  from_text: read_save,
  area: :unsent,
  on.outside_change: flying.stop(),
)

// Those two skip a name that they don't know, with all that's under it. These only notice that.
live whole_older_save = storage.slot("journey", Journey {}, from_text: read_whole)
live whole_save = storage.slot("journey", Journey {}, from_text: read_whole, area: :unsent)

var last_trail = Trail()
var chosen = Kind.field
var journey_at_hint: Journey? = none
var journey_at_landing: Journey? = none
var record_at_leap: Record? = none

pub live journey = @saved.value
pub live place = @journey.place()
pub live run = @journey.endless.run
live level = level_at(@place, @run)
live (trail, saved_game) = @last_trail.followed(@level, @journey.moves())

live is_unreadable = @saved.is_unreadable or (@saved.found is none and @older_save.is_unreadable)

live is_partly_unreadable =
  @whole_save.is_unreadable or (@saved.found is none and @whole_older_save.is_unreadable)

live stand_in: StandIn? = if @saved.has_failed {
  // The player has changed the game since being told, though the damaged text is still there.
  none
} else if @is_unreadable and @journey != @older_save.value {
  // A slot keeps its value if its text is damaged while the page is open.
  :own_copy
} else if @is_unreadable {
  if @older_save.found is none { :new_game } else { :older_save }
} else if @is_partly_unreadable {
  :the_rest
} else {
  none
}

live save_notice = notice_for(@stand_in, @journey, @saved_game)

// A leap is saved at once, but the game is shown without it until the chick has landed.
pub live game: Game = flying.trip?.game else @saved_game
pub live is_flying = flying.trip is not none
pub live route = if flying.trip is some(trip) { some(trip.route) } else { @game.route() }
pub live canopy = flying.canopy else @game.canopy()
pub live record = if @is_flying { @record_at_leap } else { @journey.endless.record }

// A trip is news until the next move from the perch, whatever was laid on the way.
pub live has_just_landed = @journey_at_landing == @journey
pub live has_beaten_record = @has_just_landed and @journey.endless.record != @record_at_leap

pub live plumes_left = @game.valley.plumes.filter(plume => not flying.flown.has(plume))
pub live plumes_caught = @game.plumes_caught() + @game.valley.plumes.size - @plumes_left.size

// The canopy that's shown is the one that flying.stet makes its claims about, or else the perch's.
tested claim if @is_flying { flying.canopy == @canopy } else { @canopy == @game.canopy() }

// In flight, the save has just the tiles that are shown, apart from the earnings and the cloud's.
tested claim if flying.trip is some(trip) {
  (hand, tiles) = (trip.game.hand + @saved_game.earned, @saved_game.valley.tiles)
  hand.sorted_by(kind => Int(kind)) == @saved_game.hand.sorted_by(kind => Int(kind))
    and trip.game.loose == @saved_game.loose
    and trip.game.valley.tiles == tiles.filter((cell, _) => not trip.game.is_in_cloud(cell))
}

// The tile that a click lays. When one kind runs out, another takes its place.
pub live held: Kind? = if @game.hand.has(@chosen) {
  @chosen
} else {
  Kind.all.first_where(kind => @game.hand.has(kind))
}

pub live can_undo = not @is_flying and not @game.moves.is_empty()
pub live can_leap = not @is_flying and @route is not none

// A hint is about the game as it was when the player asked.
pub live hint: Hint? = if @journey_at_hint == @journey { hint_for(@game) } else { none }
pub live hinted_cell: Cell? = if @hint is some(:play(:lay(_, cell))) { cell } else { none }

pub fn ask_for_hint() {
  if @is_flying or @game.is_crossed() or @place == :endless { return }
  @journey_at_hint = @journey
  if @hint is some(:play(:lay(kind, _))) { @chosen = kind }
}

pub fn choose(kind: Kind) {
  if @game.hand.has(kind) { @chosen = kind }
}

// Lays the held tile on a cell, or picks up the loose one that's there.
pub fn touch(cell: Cell) {
  if @game.is_crossed() { return }
  if @game.valley.tiles.get(cell)?.kind is some(kind) {
    if play(:pick_up(cell)) { @chosen = kind }
  } else if @held is some(kind) {
    if play(:lay(kind, cell)) { sound.chime_tile(@game.valley.lift(cell)) }
  } else if flying.trip is some(trip) {
    out_of_tiles = "You're out of tiles. More come when the chick lands."
    toasts.show(if trip.is_last() { Refusal.last_trip.message } else { out_of_tiles }, duration: 3s)
  } else {
    toasts.show("You're out of tiles. Pick one up again, or undo.", duration: 3s)
  }
}

pub fn undo() {
  if not @can_undo or not is_up_to_date() { return }
  count = @game.moves.size - 1
  @saved.change(it => it.rewind_to(count))
}

pub action start_again() {
  skip if running

  asked_about = (@place, @run)
  if not await dialog.confirm(
    "Start this valley again?",
    detail: "The chick goes back to its nest, and your tiles are cleared away.",
    accept: "Clear it",
  ) {
    return
  }

  // Another tab may have moved on to a different valley or run while the question was up.
  if asked_about != (@place, @run) or not is_up_to_date() { return }
  flying.stop()
  @saved.change(it => it.rewind_to(0))
}

pub action start_run(number: RunNumber) {
  skip if running

  if not is_up_to_date() or @place != :endless or number == @run { return }
  asked_about = @journey.endless
  if not asked_about.moves.is_empty()
      and not await dialog.confirm(
        "Leave run {@run} for run {number}?",
        detail: "The chick goes back to its nest, and your tiles are cleared away. The record stays.",
        accept: "Clear it",
      ) {
    return
  }

  // Another tab may have played on while the question was up.
  if asked_about != @journey.endless or not is_up_to_date() { return }
  flying.stop()
  @saved.change(it => it.start_run(number))
}

pub fn open(place: Place) {
  // This writes the save, so the player has to hear of any new damage first.
  if not is_up_to_date() and @stand_in is not none { return }
  flying.stop()
  if place != @place { @saved.change(it => it.open(place)) }
}

pub fn leap() {
  if not @can_leap { return }
  trip = Trip.begin(@game) else panic("the chick has a route")
  record_before = @record
  if not play(:leap) { return }
  flying.begin(trip)
  @record_at_leap = record_before
  @journey_at_landing = @journey
}

task keep_trail {
  restart on @journey

  @last_trail = @trail
}

// The toast goes when this task restarts, as it does if the game or the open valley changes.
task tell_of_losses {
  restart on @save_notice, @journey

  text = @save_notice else return
  _ = await toasts.show_with_button(text, "OK", kind: :warning, duration: 0s)
}

// A tab that the browser has frozen doesn't hear what the others save.
task catch_up {
  loop {
    await Window.wait_for(["visibilitychange", "pageshow"])
    read_save_again()
  }
}

fn read_save_again() {
  @saved.read_again()
  @whole_save.read_again()
}

// A change is made to the newest save, but the player meant it for the game that's shown. If those
// differ, or the save has since been damaged, this shows that and returns false.
fn is_up_to_date() -> Bool {
  shown = (@journey, @stand_in)
  read_save_again()
  shown == (@journey, @stand_in)
}

// Returns whether the move was made. If the rules refuse it, the player is told why.
fn play(move: Move) -> Bool {
  if not is_up_to_date() { return false }
  recent = @trail
  {
    if @is_flying {
      flying.play(move, () => @saved.change(it => it.play(move, trail: recent)))
    } else {
      @saved.change(it => it.play(move, trail: recent))
    }
  } catch refusal {
    toasts.show(refusal.message, duration: 3s)
    return false
  }

  @journey_at_hint = none
  @journey_at_landing = if @is_flying { @journey } else { none }
  true
}
