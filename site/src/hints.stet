// The hint that's showing. It's about the game as it was when the player asked.
import ./rules/cell { Cell }
import ./rules/hint { Hint, hint_for }
import ./rules/journey { Journey }
import ./save

var asked_about: Journey? = none

pub live shown: Hint? = if @asked_about == save.journey { hint_for(save.game) } else { none }
pub live cell: Cell? = if @shown is some(:play(:lay(_, cell))) { cell } else { none }

pub fn ask() { @asked_about = save.journey }

// Otherwise a hint would come back when the move after it was undone.
pub fn forget() { @asked_about = none }
