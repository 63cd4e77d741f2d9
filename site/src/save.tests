// Saving, and what the player is told about a save that can't all be used.
import json
import test_tabs { css, open_tab, wait }
import ./helpers { Player, start }
import ./rules/cell { Cell }
import ./rules/game { Move }
import ./rules/journey { Endless, Journey, Visit }
import ./rules/move_helpers { at, lay }
import ./rules/places { ValleyNumber, level_of }
import ./screen_helpers { window_shapes }

with test_tabs

const new_game = "Your save couldn't be read, so this is a new game."

const the_rest = "Part of your save couldn't be read, so some moves or crossings may be missing."

const two_left_out =
  "This valley's save has a move that the rules refuse, so 2 moves were left out."

// There's no lake in the hand.
const refused_third: List<Move> = [
  lay(:field, 4, 3),
  :leap,
  lay(:lake, 6, 3),
  lay(:meadow, 6, 5),
]

// A save in which valley 1 has these moves, and a best crossing of three plumes.
fn save_of(moves: [Move], current: ValleyNumber = 1) -> Text {
  var written = Journey { current }
  written.visits[1] = Visit { moves, most_plumes: 3 }
  json.encode(written)
}

fn sound_save() -> Text { save_of(refused_third[..2]) }

fn broken_save() -> Text { sound_save().first_bytes(sound_save().size - 1) }

fn start_with(save: Str?, older: Str? = none) -> Player {
  player = start(1)
  player.store_text(save)
  player.store_older_text(older)
  player.tab.reload()
  wait(500ms)
  player
}

test "a save that can't be read gives a new game, and says so until a tile is laid" {
  set_time_limit(120s)
  player = start_with(broken_save())
  expect player.tab.texts(css("h2")) == ["1. First Leap"] and player.hand() == "1 1 0 0 0 0"
  expect player.notice() == new_game
  player.tab.set_frame_rate(1)
  wait(1m)
  expect player.notice() == new_game
  player.click(at(4, 3))
  expect player.notice() == "" and player.tab.stored(:unsent, "journey.unread") == broken_save()
  player.tab.reload()
  expect player.notice() == "" and player.hand() == "1 0 0 0 0 0"
}

test "a valley that's cut short says by how many moves, and keeps its best crossing" {
  player = start_with(save_of(refused_third))
  expect player.tallies()[0] == "3 feathers · leap +1" and player.notice() == two_left_out
  player.tab.reload()
  expect player.notice() == two_left_out
  player.tab.click("Choose a valley")
  expect player.tab.name_of(css(".atlas .plumes")) == "Crossed with 3 plumes"
}

// Each of these loses a move, the crossing or the run of the sound save.
fn some_damaged_save() -> Text {
  (from, to) = each(
    ("[]}}", "[]}"),
    (`"current":1`, `"current":0`),
    ("leap", "flap"),
    ("field", "lake"),
    ("visits", "visit"),
    ("moves", "movez"),
    ("most_plumes", "most"),
    ("endless", "endles"),
    (`"run":1`, `"run":10000`),
  )

  expect sound_save().contains(from)
  sound_save().replace(from, to)
}

test "however a save is damaged, and whichever version wrote it, the player is told" {
  set_time_limit(120s)
  damaged = some_damaged_save()
  player = if each(true, false) { start_with(damaged) } else { start_with(none, older: damaged) }
  expect player.notice() != ""
}

test "a tab that hasn't heard of the damage tells the player, and doesn't write over it" {
  set_time_limit(120s)
  damaged = some_damaged_save()
  player = start_with(sound_save())
  player.store_text(damaged, is_heard: false)
  for button in each("Undo", "Choose a valley, First Leap").split_text(", ") {
    player.tab.click(button)
  }

  expect player.notice() != "" and player.saved_text() == damaged
}

test "the notice says what's played in place of a save that can't be read" {
  set_time_limit(120s)
  from_older = "Your save couldn't be read, so this is an earlier version's save."
  cases: List<(Text?, Text?, Text, Int)> = [
    (broken_save(), sound_save(), from_older, 3),
    (broken_save(), save_of(refused_third), "{from_older} {two_left_out}", 3),
    (broken_save(), broken_save(), new_game, 0),
    (none, broken_save(), new_game, 0),
    (sound_save().replace("most_plumes", "most"), none, the_rest, 3),
  ]

  (save, older, expected, feathers) = cases[each(0..cases.size)]
  player = start_with(save, older: older)
  expect player.notice() == expected and player.tallies()[0] == "{feathers} feathers · leap +1"
  for button in ["Choose a valley", "First Leap"] { player.tab.click(button) }
  expect player.notice() == expected
  for button in ["Choose a valley", "Cool Water"] { player.tab.click(button) }
  expect player.notice() == "" and player.older_text() == older
  aside = if expected == the_rest { "journey.replaced" } else { "journey.unread" }
  expect player.tab.stored(:unsent, aside) == save
}

test "a tab goes on from its own copy of a save that's damaged while it's open" {
  player = start_with(sound_save())
  player.store_text(broken_save())
  expect player.notice()
    == "Your save couldn't be read, so this is the game as this tab last had it."
  other = Player { ..player, tab: open_tab("/") }
  expect other.notice() == new_game
  player.tab.click("Undo")
  expect player.notice() == "" and other.notice() == "" and other.hand() == "1 0 0 0 0 0"
}

test "a first visit and a sound save get no notice, whichever version wrote it" {
  set_time_limit(120s)
  cases: List<(Text?, Text?)> = [
    (none, none), (sound_save(), none), (none, sound_save()), (sound_save(), broken_save()),
  ]
  (save, older) = cases[each(0..cases.size)]
  expect start_with(save, older: older).notice() == ""
}

test "a valley that's cut short keeps its moves, and has no notice until it's opened" {
  player = Player { ..start_with(save_of(refused_third, current: 2)), level: level_of(2) }
  expect player.notice() == ""
  player.click(at(4, 3))
  after = player.saved_journey()
  expect after.moves().size == 1 and after.visits[1].moves == refused_third
  for (name, expected) in [
    ("First Leap", two_left_out),
    ("Cool Water", ""),
    ("First Leap", two_left_out),
  ] {
    for button in ["Choose a valley", name] { player.tab.click(button) }
    expect player.notice() == expected
  }
}

test "a notice and its save outlast whatever doesn't change the game, until it's dismissed" {
  set_time_limit(120s)
  (save, expected, button) =
    each((broken_save(), new_game, "OK"), (save_of(refused_third), two_left_out, "Dismiss"))
  player = start_with(save)

  // Each of these is refused, with a toast of its own.
  for cell in [at(1, 4), at(2, 3), at(3, 2), at(3, 4)] { player.click(cell) }
  player.press_all("h l 1")
  player.tab.hide()
  player.tab.show()
  wait(4s)
  expect player.notice() == expected
  player.tab.click(button)
  player.tab.hide()
  player.tab.show()
  expect player.notice() == "" and player.saved_text() == save
}

test "a move, an undo or starting again ends the notice, and only they overwrite the moves" {
  set_time_limit(120s)
  player = start_with(save_of(refused_third))
  kept = each(refused_third[..2] + refused_third[3..], refused_third[..1], [])
  match kept.size {
    3 => player.play(refused_third[3..])
    1 => player.tab.click("Undo")
    else => for button in ["Start again", "Clear it"] { player.tab.click(button) }
  }

  expect player.notice() == "" and player.saved_text() == save_of(kept)
}

test "a valley whose first move is refused can be started again" {
  player = start_with(save_of([:leap]))
  expect player.notice().ends_with("so 1 move was left out.")
  for button in ["Start again", "Clear it"] { player.tab.click(button) }
  expect player.notice() == "" and player.saved_text() == save_of([])
}

test "a move ends the notice even if it can't be saved" {
  player = start_with(broken_save())
  player.tab.set_storage_full(true)
  player.click(at(4, 3))
  expect player.notice() == "" and player.hand() == "1 0 0 0 0 0"
}

test "in a window of any shape, the longest notice is in view and covers no control" {
  set_time_limit(120s)
  tab = start_with(broken_save(), older: save_of(refused_third)).tab
  for (width, height) in window_shapes {
    tab.resize(width, height)
    box = tab.bounding_box(css(".toasts [data-kind]"))
    expect box.x >= 0.0 and box.y >= 0.0 and box.x + box.width <= F64(width)
    for control in tab.bounding_boxes(css(".corner button, .dock button")) {
      expect not box.overlaps(control)
    }
  }
}

test "a run's move in the last column that a number can name is left out, like any other" {
  set_time_limit(120s)
  player = start_with(
    `{"endless":{"is_open":true,"moves":[{"lay":["meadow",{"column":9223372036854775807,"lane":2}]}]}}`
  )

  expect player.notice()
    == "This valley's save has a move that the rules refuse, so 1 move was left out."
  expect player.tab.is_visible("Run 1") and player.tab.is_visible("Distance 0")
  expect player.hand() == "2 1 0 1 0 0"
  for button in ["Choose a valley", "First Leap"] { player.tab.click(button) }
  expect player.tab.texts(css("h2")) == ["1. First Leap"] and player.notice() == ""
}

test "whatever numbers a saved move holds, a run or a valley opens just before that move" {
  set_time_limit(120s)
  (is_run, is_lane) = (each(true, false), each(true, false))
  player = start(1)
  moves: List<Move> = [
    lay(:field, 4, 5),
    :lay(
      :meadow,
      if is_lane { Cell { column: 3, lane: 777 } } else { Cell { column: 777, lane: 2 } },
    ),
    :pick_up(Cell { column: 777, lane: 777 }),
  ]

  var written = Journey {}
  written.visits[1] = Visit { moves, most_plumes: 3 }
  written.endless = Endless { is_open: is_run, moves }
  for number in [
    "9223372036854775807", "-9223372036854775808", "9007199254740993", "9223372036854775808",
    "-1e400", "2.5",
  ] {
    player.store_text(json.encode(written).replace("777", number))
    player.tab.reload()
    expect player.notice() == two_left_out
    expect player.hand() == if is_run { "2 0 0 1 0 0" } else { "1 0 0 0 0 0" }
  }
}

test "a save with an unknown name and a lane that isn't whole gets both notices" {
  moves = `[{"lay":["field",{"column":3,"lane":2}]},"leap",{"lay":["meadow",{"column":5,"lane":2.5}]},"leap"]`
  player = start_with(`{"colour":1,"visits":[[1,{"moves":` + moves + `}]]}`)
  expect player.hand() == "4 2 0 0 0 0" and player.notice() == "{the_rest} {two_left_out}"
}

test "a damaged save gives a new game" {
  player = start(3)
  player.store_text(each(`{"current":0}`, "[", `{"visits":[[1,{"moves":["leap"]}]]}`))
  player.tab.reload()
  expect player.hand() == "1 1 0 0 0 0"
}

test "a move can be undone after a reload" {
  player = start(1)
  player.tab.click("Meadow")
  player.click(at(4, 5))
  player.tab.reload()
  expect player.hand() == "0 1 0 0 0 0"
  player.tab.click("Undo")
  expect player.hand() == "1 1 0 0 0 0"
}

test "the game can be played when nothing can be saved" {
  player = start(1)
  player.tab.set_storage_full(true)
  player.click(at(4, 3))
  player.click(at(4, 5))
  expect player.hand() == "0 0 0 0 0 0"
}

test "a move outlasts a crash of the browser" {
  player = start(1)
  player.click(at(4, 3))

  // A test can't kill the browser, so this does what that would: it takes the last minute of
  // :local.
  player.store_older_text(none, is_heard: false)
  player.tab.reload()
  expect player.hand() == "1 0 0 0 0 0"
}

test "a game that an earlier version saved is carried on, with its other valleys" {
  player = start(1)
  older =
    `{"visits":[[1,{"moves":[{"lay":["field",{"column":3,"lane":2}]}]}],[2,{"most_plumes":2}]]}`
  player.store_text(none)
  player.store_older_text(older)
  player.tab.reload()
  wait(1s)
  expect player.hand() == "1 0 0 0 0 0"
  player.click(at(4, 5))
  player.tab.reload()
  expect player.hand() == "0 0 0 0 0 0" and player.older_text() == older
  player.tab.click("Choose a valley")
  expect player.tab.name_of(css(".atlas .plumes")) == "Crossed with 2 plumes"
}
