// A second tab, and a tab that has slept through what another saved.
import json
import test_tabs { css, open_tab }
import ./helpers { Player, canvas, start, start_run, take_off }
import ./rules/advice { advice_for }
import ./rules/game { known_crossing }
import ./rules/journey { Endless, Journey }
import ./rules/move_helpers { at, lay, through_the_plume, way_to_flag }
import ./rules/places { level_of }

with test_tabs

test "an undo in another tab calls a flight off" {
  player = start(1)
  player.click(at(4, 3))
  other = open_tab("/")
  player.tab.click("Leap")
  other.click("Undo")
  expect player.advice().starts_with("Ready to leap")
  other.close()
  player.leap()
  expect player.tallies()[0] == "3 feathers · leap +1"
}

test "a tab that was asleep is silent if the sound was turned off meanwhile" {
  tab = start(1).tab
  tab.hide()
  tab.store(:local, "muted", "true", is_heard: false)
  tab.show()
  expect tab.attribute("Sound", "aria-pressed") == "false"
}

test "a tab that was asleep catches up with the save before it's played in" {
  player = start(1)
  player.tab.hide()
  player.store_text(`{"current":2}`, is_heard: false)
  player.tab.show()
  expect player.tab.texts(css("h2")) == ["2. Cool Water"] and player.hand() == "1 0 0 2 0 0"
}

test "an undo in a tab that was asleep takes back one move, and not all that it missed" {
  player = start(1)
  player.click(at(4, 3))
  player.tab.hide()
  var elsewhere = Journey {}
  for move in known_crossing(level_of(1)) { elsewhere.play(move) }
  player.store_journey(elsewhere, is_heard: false)
  player.tab.show()
  player.tab.click("Undo")
  saved = player.saved_journey()
  expect saved.moves().size == elsewhere.moves().size - 1
}

test "an undo doesn't clear a valley that another tab has just gone to" {
  player = start(1)
  player.click(at(4, 3))
  var elsewhere = Journey { current: 2 }
  for move in known_crossing(level_of(2)) { elsewhere.play(move) }
  player.store_journey(elsewhere, is_heard: false)
  player.tab.click("Undo")
  expect player.saved_journey() == elsewhere
}

test "whatever is done to a game that's out of date, the tab only catches up with the save" {
  set_time_limit(120s)
  player = start(1)
  player.click(at(4, 3))
  var elsewhere = Journey { current: each(1, 2) }
  for move in known_crossing(level_of(elsewhere.current))[..2] { elsewhere.play(move) }
  player.store_journey(elsewhere, is_heard: false)
  match each("lay", "pick up", "start again", "Leap", "Undo") {
    "lay" => player.click(at(4, 5))
    "pick up" => player.click(at(4, 3))
    "start again" => for button in ["Start again", "Clear it"] { player.tab.click(button) }
    button => player.tab.click(button)
  }

  expect player.saved_journey() == elsewhere
  expect player.advice() == advice_for(elsewhere.game())
}

test "a yes to starting again clears nothing if another tab has gone to a different valley" {
  player = start(1)
  player.click(at(4, 3))
  player.tab.click("Start again")
  other = open_tab("/")
  for button in ["Choose a valley", "Cool Water", "Hint"] { other.click(button) }
  other.press_in(canvas, "enter")
  player.tab.click("Clear it")
  expect player.tab.texts(css("h2")) == ["2. Cool Water"] and player.hand() == "1 0 0 1 0 0"
  for button in ["Choose a valley", "First Leap"] { player.tab.click(button) }
  expect player.hand() == "1 0 0 0 0 0"
}

test "a yes clears nothing if another tab has gone on to a different run" {
  set_time_limit(120s)
  player = start_run(1, through_the_plume)
  if each(true, false) { player.tab.click("Start again") } else { player.enter_run("3") }
  var elsewhere = Journey {}
  elsewhere.open(:endless)
  elsewhere.start_run(2)
  for move in way_to_flag(2, 2) { elsewhere.play(move) }
  player.store_journey(elsewhere, is_heard: each(true, false))
  player.tab.click("Clear it")
  expect player.saved_text() == json.encode(elsewhere) and player.tab.is_visible("Distance 9")
}

test "two tabs share a run, and an undo in one during the other's flight keeps the record" {
  set_time_limit(120s)
  player = start_run(1, through_the_plume)
  other = Player { ..player, tab: open_tab("/") }
  player.tab.click("Leap")
  expect other.figures() == "Distance 4 | Record 4, run 1 | Run 1"
  other.tab.click("Undo")
  for it in [player, other] {
    expect it.figures() == "Distance 0 | Record 4, run 1 | Run 1"
  }
}

test "a second tab sees a tile that's laid in flight, and neither can lay it again" {
  set_time_limit(120s)
  player = take_off()
  other = Player { ..player, tab: open_tab("/") }
  player.click(at(6, 5))
  expect other.hand() == "2 2 0 0 0 1" and player.advice() == "Gliding…"
  other.tab.click("Undo")
  expect player.hand() == "2 2 0 1 0 1" and player.advice() != "Gliding…"
}

test "a flight that hasn't heard of another tab's move lays nothing" {
  set_time_limit(120s)
  player = take_off()
  newer = Journey {
    endless: Endless { is_open: true, moves: through_the_plume + [:leap, lay(:lake, 6, 3)] },
  }

  player.store_journey(newer, is_heard: false)
  player.click(at(6, 5))
  expect player.hand() == "2 2 0 0 0 1" and player.saved_text() == json.encode(newer)
}

test "a trip that another tab calls off is news only while the save is as the trip left it" {
  set_time_limit(120s)
  player = take_off()
  landed = player.saved_journey()
  var further = copy landed
  further.play(lay(:lake, 6, 5))
  player.store_journey(further)
  expect player.advice().starts_with("The chick will leap")
  player.store_journey(landed)
  expect player.advice().starts_with("A new record: 4 columns! That earned 5 tiles")
}
