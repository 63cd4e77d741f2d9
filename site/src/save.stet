// The saved game: where it's kept, what's done if it's damaged, and each change that's made to it.
import storage
import widgets/toasts
import ./flying
import ./rules/flags { RunNumber }
import ./rules/game { Move }
import ./rules/journey { Journey }
import ./rules/notice { StandIn, notice_for }
import ./rules/places { Place, level_at }
import ./rules/save_text { read_save, read_whole }
import ./rules/trail { Trail }

// Only the area :unsent outlasts a crash of the browser. Earlier versions saved in :local, so that
// stands in until something has been saved here.
live older_save = storage.slot("journey", Journey {}, from_text: read_save)

live saved = storage.slot(
  "journey",
  @older_save.value,
  from_text: read_save,
  area: :unsent,
  // A flight began from the game as it was, so another tab's change calls it off.
  on.outside_change: flying.stop(),
)

// Those two skip a name that they don't know, with all that's under it. These only notice that.
live whole_older_save = storage.slot("journey", Journey {}, from_text: read_whole)
live whole_save = storage.slot("journey", Journey {}, from_text: read_whole, area: :unsent)

var last_trail = Trail()
var last_played: Journey? = none

pub live journey = @saved.value
pub live place = @journey.place()
pub live run = @journey.endless.run
live level = level_at(@place, @run)

// `game` is what the open valley's moves lead to, so during a flight it has landed already.
pub live (trail, game) = @last_trail.followed(@level, @journey.moves())

// Whether the save is just as this tab's last move left it.
pub live is_as_last_played = @last_played == @journey

live is_unreadable = @saved.is_unreadable or (@saved.found is none and @older_save.is_unreadable)

live is_partly_unreadable =
  @whole_save.is_unreadable or (@saved.found is none and @whole_older_save.is_unreadable)

live stand_in: StandIn? = if @saved.has_failed {
  // The player has changed the game since being told, though the damaged text is still there.
  none
} else if @is_unreadable and @journey != @older_save.value {
  // A slot keeps its value if its text is damaged while the page is open.
  :own_copy
} else if @is_unreadable {
  if @older_save.found is none { :new_game } else { :older_save }
} else if @is_partly_unreadable {
  :the_rest
} else {
  none
}

pub live is_damaged = @stand_in is not none
live notice = notice_for(@stand_in, @journey, @game)

// A change is made to the newest save, but the player meant it for the game that's shown. If those
// differ, or the save has since been damaged, this shows that and returns false.
pub fn is_up_to_date() -> Bool {
  (shown, told) = (@journey, @stand_in)
  read_again()
  shown == @journey and told == @stand_in
}

// This and the next three write the save, so their callers ask `is_up_to_date` first.
pub fn play(move: Move) {
  recent = @trail
  @saved.change(it => it.play(move, trail: recent))
  @last_played = @journey
}

pub fn rewind_to(count: Size) { @saved.change(it => it.rewind_to(count)) }

pub fn start_run(run: RunNumber) { @saved.change(it => it.start_run(run)) }

pub fn open(place: Place) { @saved.change(it => it.open(place)) }

fn read_again() {
  @saved.read_again()
  @whole_save.read_again()
}

// This has to come before `tell_of_losses`, which reads the game. In the other order, a reload
// replays the whole run twice.
task keep_trail {
  restart on @journey

  @last_trail = @trail
}

// A tab that the browser has frozen doesn't hear what the others save.
task catch_up {
  loop {
    await Window.wait_for(["visibilitychange", "pageshow"])
    read_again()
  }
}

// The toast goes when this task restarts, as it does if the game or the open valley changes.
task tell_of_losses {
  restart on @notice, @journey

  text = @notice else return
  _ = await toasts.show_with_button(text, "OK", kind: :warning, duration: 0s)
}
