// What the player is told about a save that can't all be used.
import ./game { Game }
import ./journey { Journey }

// What's played in place of a save that can't be read.
pub table StandIn | message: Str {
  new_game        | "Your save couldn't be read, so this is a new game."
  older_save      | "Your save couldn't be read, so this is an earlier version's save."
  own_copy        | "Your save couldn't be read, so this is the game as this tab last had it."
  the_rest        | "Part of your save couldn't be read, so some moves or crossings may be missing."
}

// `game` is what came of replaying the open valley's moves.
pub fn notice_for(stand_in: StandIn?, journey: Journey, game: Game) -> Text? {
  // The player is told whenever something that was saved isn't in play, and only then.
  claim (result is none) == (stand_in is none and game.moves.size >= journey.moves().size)

  left_out = journey.moves().size - game.moves.size
  if left_out <= 0 { return stand_in?.message }
  moves = left_out.with_noun("move was", "moves were")
  cut_short = "This valley's save has a move that the rules refuse, so {moves} left out."
  if stand_in is some(it) { "{it.message} {cut_short}" } else { cut_short }
}
