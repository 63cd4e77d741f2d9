// What the page knows, and everything that the player can do to it.
import storage
import widgets/toasts
import ./rules/cell { Cell }
import ./rules/game { Move }
import ./rules/journey { Journey }
import ./rules/valley { Kind }

live saved = storage.slot("journey", Journey {})
var chosen = Kind.field

pub live journey = @saved.value
pub live game = @journey.game()
pub live canopy = @game.canopy()

// The tile that a click lays. When one kind runs out, another takes its place.
pub live held: Kind? = if @game.hand.has(@chosen) {
  @chosen
} else {
  Kind.all.first_where(kind => @game.hand.has(kind))
}

pub live can_undo = not @game.moves.is_empty()

pub fn choose(kind: Kind) {
  if @game.hand.has(kind) { @chosen = kind }
}

// Lays the held tile on a cell, or picks up the loose one that's there.
pub fn touch(cell: Cell) {
  if @game.valley.tiles.get(cell)?.kind is some(kind) {
    if play(:pick_up(cell)) { @chosen = kind }
  } else if @held is some(kind) {
    _ = play(:lay(kind, cell))
  } else {
    toasts.show("You're out of tiles. Pick one up again, or undo.", duration: 3s)
  }
}

pub fn undo() {
  if not @can_undo { return }
  count = @game.moves.size - 1
  @saved.change(it => it.rewind_to(count))
}

// Returns false, and tells the player why, if the move is refused.
fn play(move: Move) -> Bool {
  @saved.change(it => it.play(move)) catch refusal {
    toasts.show(refusal.message, duration: 3s)
    return false
  }

  true
}
