// What the player is told about a save that can't all be used.
import json
import test_tabs { css, wait }
import ./helpers { Player, start }
import ./rules/cell { Cell }
import ./rules/game { Move }
import ./rules/journey { Journey, ValleyNumber, Visit }

with test_tabs

const new_game = "Your save couldn't be read, so this is a new game."

const two_left_out =
  "This valley's save has a move that the rules refuse, so 2 moves were left out."

// There's no lake in the hand.
const refused_third: List<Move> = [
  :lay(:field, Cell { column: 3, lane: 2 }),
  :leap,
  :lay(:lake, Cell { column: 5, lane: 2 }),
  :lay(:meadow, Cell { column: 5, lane: 4 }),
]

// A save in which valley 1 has these moves, and a best crossing of three plumes.
fn save_of(moves: [Move], current: ValleyNumber = 1) -> Text {
  var journey = Journey { current }
  journey.visits[1] = Visit { moves, most_plumes: 3 }
  json.encode(journey)
}

fn sound_save() -> Text { save_of(refused_third[..2]) }

fn broken_save() -> Text { sound_save().first_bytes(sound_save().size - 1) }

fn start_with(save: Str?, older: Str? = none) -> Player {
  player = start(1)
  player.tab.store(:unsent, "journey", save)
  player.tab.store(:local, "journey", older)
  player.tab.reload()
  wait(500ms)
  player
}

// What's showing in the region that a screen reader announces.
fn notice(player: Player) -> Text {
  player.tab.texts(css(".toasts [aria-live], .toasts[aria-live]")).join("").replace(" OK ×", "")
}

test "a save that can't be read gives a new game, and says so until a tile is laid" {
  set_time_limit(120s)
  player = start_with(broken_save())
  expect player.tab.texts(css("h2")) == ["1. First Leap"] and player.hand() == "1 1 0 0 0 0"
  expect notice(player) == new_game
  player.tab.set_frame_rate(1)
  wait(1m)
  expect notice(player) == new_game
  player.touch(3, 2)
  expect notice(player) == "" and player.tab.stored(:unsent, "journey.unread") == broken_save()
  player.tab.reload()
  expect notice(player) == "" and player.hand() == "1 0 0 0 0 0"
}

test "a valley that's cut short says by how many moves, and keeps its best crossing" {
  player = start_with(save_of(refused_third))
  expect player.tallies()[0] == "3 feathers · leap +1" and notice(player) == two_left_out
  player.tab.reload()
  expect notice(player) == two_left_out
  player.tab.click("Choose a valley")
  expect player.tab.name_of(css(".atlas .plumes")) == "Crossed with 3 plumes"
}

// Each of these loses a move or the crossing of the sound save.
fn some_damaged_save() -> Text {
  (from, to) = each(
    ("]]}", "]]"),
    (`"current":1`, `"current":0`),
    ("leap", "flap"),
    ("field", "lake"),
    ("visits", "visit"),
    ("moves", "movez"),
    ("most_plumes", "most"),
  )

  sound_save().replace(from, to)
}

test "however a save is damaged, and whichever version wrote it, the player is told" {
  set_time_limit(120s)
  damaged = some_damaged_save()
  player = if each(true, false) { start_with(damaged) } else { start_with(none, older: damaged) }
  expect notice(player) != ""
}

test "a tab that hasn't heard of the damage tells the player, and doesn't write over it" {
  set_time_limit(120s)
  damaged = some_damaged_save()
  player = start_with(sound_save())
  player.tab.store(:unsent, "journey", damaged, is_heard: false)
  for button in each("Undo", "Choose a valley, First Leap").split_text(", ") {
    player.tab.click(button)
  }

  expect notice(player) != "" and player.tab.stored(:unsent, "journey") == damaged
}
