// Sentences that say where the chick would go or why it's staying put, and what a trip would earn.
import ./game { Game, Move }
import ./route { Route, longest_drop }
import ./search { glides_from }
import ./spring { feathers_per_trip }
import ./valley { Kind }

// After tiles have been laid in flight, the moves alone don't show that the chick has just landed.
pub fn advice_for(game: Game, has_just_landed: Bool = false) -> Text {
  if game.is_crossed() { return "The chick is across, and has learned to flap!" }
  if game.level.is_dead_end(game.perch) {
    return "The eyrie can't be reached from this ledge. Undo the leap."
  }

  news = if has_just_landed or game.moves.last() == some(Move.leap) { earnings(game) } else { "" }
  news + outlook(game)
}

fn earnings(game: Game) -> Text {
  tiles = game.earned.size.with_noun("tile", "tiles")
  "That earned {tiles} and {feathers_per_trip} feathers! "
}

// What the next trip will earn, or the one that's under way, by the present route if there is one.
pub fn forecast_for(game: Game, route: Route?, is_flying: Bool = false) -> Text {
  tiles = game.earnings_with(route?.plumes else 0)
  counts = Kind.all.filter(kind => tiles.has(kind)).map(kind => {
    noun = kind.title.lower_ascii()
    tiles.count(other => other == kind).with_noun(noun, "{noun}s")
  })

  (most, last) = (counts[..counts.size - 1].join(", "), counts[counts.size - 1])
  trip = if is_flying { "This trip" } else { "Next trip" }
  if most.is_empty() { "{trip} earns {last}." } else { "{trip} earns {most} and {last}." }
}

fn outlook(game: Game) -> Text {
  if game.route() is some(route) { return describe(route) }
  if overshoot(game) is some(steps) {
    return "The chick would come in {steps.with_noun("step", "steps")} too high to land. Lakes and meadows bring it down."
  }

  if game.hand.is_empty() {
    return "There's no route yet, and no tiles are left. Pick some up again, or undo."
  }

  "The chick will leap to height {game.launch().height}. Lay tiles to stretch its canopy to a ledge."
}

fn describe(route: Route) -> Text {
  heights = route.path.map(spot => "{spot.height}").join(" → ")
  plumes = if route.plumes == 0 { "no plumes" } else { route.plumes.with_noun("plume", "plumes") }
  "Ready to leap: {heights}, with {route.clearance.with_noun("step", "steps")} of clearance and {plumes}."
}

// By how much the nearest miss is too high, if the chick can get over a ledge at all.
fn overshoot(game: Game) -> Int? {
  glides_from(game.valley, game.launch())
    .filter(glide => glide.path.size >= 3 and game.valley.has(:ledge, glide.end().cell))
    .map(glide => glide.end().height - game.valley.tiles[glide.end().cell].height - longest_drop)
    .min()
}
