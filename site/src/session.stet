// The game as the page shows it, and everything that the player can do to it.
import widgets/dialog
import widgets/toasts
import ./flying
import ./hints
import ./news
import ./rules/cell { Cell }
import ./rules/flags { RunNumber }
import ./rules/game { Game, Move, Refusal }
import ./rules/places { Place }
import ./rules/trip { Trip }
import ./rules/valley { Kind }
import ./save
import ./sound

var chosen = Kind.field

// A leap is saved at once, but the game is shown without it until the chick has landed.
pub live game: Game = flying.trip?.game else save.game
pub live is_flying = flying.trip is not none
pub live route = if flying.trip is some(trip) { some(trip.route) } else { @game.route() }
pub live canopy = flying.canopy else @game.canopy()

pub live plumes_left = @game.valley.plumes.filter(plume => not flying.flown.has(plume))
pub live plumes_caught = @game.plumes_caught() + @game.valley.plumes.size - @plumes_left.size

// The canopy that's shown is the one that flying.stet makes its claims about, or else the perch's.
tested claim if @is_flying { flying.canopy == @canopy } else { @canopy == @game.canopy() }

// In flight, the save has just the tiles that are shown, apart from the earnings and the cloud's.
tested claim if flying.trip is some(trip) {
  (hand, tiles) = (trip.game.hand + save.game.earned, save.game.valley.tiles)
  hand.sorted_by(kind => Int(kind)) == save.game.hand.sorted_by(kind => Int(kind))
    and trip.game.loose == save.game.loose
    and trip.game.valley.tiles == tiles.filter((cell, _) => not trip.game.is_in_cloud(cell))
}

// The tile that a click lays. When one kind runs out, another takes its place.
pub live held: Kind? = if @game.hand.has(@chosen) {
  @chosen
} else {
  Kind.all.first_where(kind => @game.hand.has(kind))
}

pub live can_undo = not @is_flying and not @game.moves.is_empty()
pub live can_leap = not @is_flying and @route is not none

pub fn ask_for_hint() {
  if @is_flying or @game.is_crossed() or save.place == :endless { return }
  hints.ask()
  if hints.shown is some(:play(:lay(kind, _))) { @chosen = kind }
}

pub fn choose(kind: Kind) {
  if @game.hand.has(kind) { @chosen = kind }
}

// Lays the held tile on a cell, or picks up the loose one that's there.
pub fn touch(cell: Cell) {
  if @game.is_crossed() { return }
  if @game.valley.tiles.get(cell)?.kind is some(kind) {
    if play(:pick_up(cell)) { @chosen = kind }
  } else if @held is some(kind) {
    if play(:lay(kind, cell)) { sound.chime_tile(@game.valley.lift(cell)) }
  } else if flying.trip is some(trip) {
    out_of_tiles = "You're out of tiles. More come when the chick lands."
    toasts.show(if trip.is_last() { Refusal.last_trip.message } else { out_of_tiles }, duration: 3s)
  } else {
    toasts.show("You're out of tiles. Pick one up again, or undo.", duration: 3s)
  }
}

pub fn undo() {
  if not @can_undo or not save.is_up_to_date() { return }
  save.rewind_to(@game.moves.size - 1)
}

pub action start_again() {
  skip if running

  asked_about = (save.place, save.run)
  if not await dialog.confirm(
    "Start this valley again?",
    detail: "The chick goes back to its nest, and your tiles are cleared away.",
    accept: "Clear it",
  ) {
    return
  }

  // Another tab may have moved on to a different valley or run while the question was up.
  if asked_about != (save.place, save.run) or not save.is_up_to_date() { return }
  flying.stop()
  save.rewind_to(0)
}

pub action start_run(number: RunNumber) {
  skip if running

  if not save.is_up_to_date() or save.place != :endless or number == save.run { return }
  asked_about = save.journey.endless
  if not asked_about.moves.is_empty()
      and not await dialog.confirm(
        "Leave run {save.run} for run {number}?",
        detail: "The chick goes back to its nest, and your tiles are cleared away. The record stays.",
        accept: "Clear it",
      ) {
    return
  }

  // Another tab may have played on while the question was up.
  if asked_about != save.journey.endless or not save.is_up_to_date() { return }
  flying.stop()
  save.start_run(number)
}

pub fn open(place: Place) {
  // This writes the save, so the player has to hear of any new damage first.
  if not save.is_up_to_date() and save.is_damaged { return }
  flying.stop()
  if place != save.place { save.open(place) }
}

pub fn leap() {
  if not @can_leap { return }
  trip = Trip.begin(@game) else panic("the chick has a route")
  record_before = news.record
  if not play(:leap) { return }
  flying.begin(trip)
  news.note_leap(record_before)
}

// Returns whether the move was made. If the rules refuse it, the player is told why.
fn play(move: Move) -> Bool {
  if not save.is_up_to_date() { return false }
  {
    if @is_flying {
      flying.play(move, () => save.play(move))
    } else {
      save.play(move)
      news.forget()
    }
  } catch refusal {
    toasts.show(refusal.message, duration: 3s)
    return false
  }

  hints.forget()
  true
}
