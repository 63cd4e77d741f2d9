import test_tabs { css, wait }
import ./helpers { start }
import ./rules/game { known_crossing }
import ./rules/move_helpers { at }
import ./rules/places { level_of }

with test_tabs

test "a crossing leads on to the next valley, and is recorded in the list" {
  set_time_limit(120s)
  player = start(1)
  player.play(known_crossing(level_of(1)))
  expect player.advice() == "The chick is across, and has learned to flap!"
  expect player.tallies() == ["6 feathers · leap +2", "3 of 3 plumes"]
  player.tab.click("Next valley")
  expect player.tab.texts(css("h2")) == ["2. Cool Water"] and player.hand() == "1 0 0 2 0 0"
  player.tab.click("Choose a valley")
  expect player.tab.name_of(css(".atlas li:nth-child(2) .plumes")) == "Crossed with 3 plumes"
  expect player.tab.count(css(".atlas li"), showing: "Not crossed yet") == 7
}

test "each valley keeps its own tiles, even if it's left in the middle of a flight" {
  player = start(1)
  player.click(at(4, 3))
  for button in ["Leap", "Choose a valley", "Windward Slopes"] { player.tab.click(button) }
  expect player.hand() == "2 0 1 0 0 0"
    and player.advice().starts_with("The chick will leap to height 3.")
  for button in ["Choose a valley", "First Leap"] { player.tab.click(button) }
  expect player.hand() == "4 2 0 0 0 0"
}

test "starting again asks first" {
  player = start(1)
  player.click(at(4, 3))
  for button in ["Start again", "Cancel"] { player.tab.click(button) }
  expect player.hand() == "1 0 0 0 0 0"
  for button in ["Start again", "Clear it"] { player.tab.click(button) }
  expect player.hand() == "1 1 0 0 0 0"
}

test "the list has each valley's own plumes, and ends at the next wild valley" {
  player = start(1)
  player.store_text(`{"visits":[[1,{"most_plumes":0}],[10,{"most_plumes":2}]]}`)
  player.tab.click("Choose a valley")
  expect player.tab.count(css(".atlas li")) == 1 + 11
  expect player.tab.count(css(".atlas li:nth-child(2) .missed")) == 3
  expect player.tab.count(css(".atlas li:nth-child(11) .missed")) == 1
}

test "the last valley can be crossed by its hints and the keyboard, and has none after it" {
  set_time_limit(120s)
  player = start(84)
  for move in known_crossing(level_of(84)) {
    player.tab.press("h")
    player.tab.press(if move == :leap { "l" } else { "enter" })
    if move == :leap { wait(5s) }
  }

  expect player.tallies() == ["9 feathers · leap +2", "3 of 3 plumes"]
  expect player.tab.texts(css(".ending button")) == ["Undo", "Replay"]
}
