import test_tabs { css }
import ./helpers { start }
import ./rules/game { known_crossing }
import ./rules/journey { level_of }

with test_tabs

test "a crossing leads on to the next valley, and is recorded in the list" {
  set_time_limit(120s)
  player = start(1)
  player.play(known_crossing(level_of(1)))
  expect player.advice() == "The chick is across, and has learned to flap!"
  expect player.tallies() == ["6 feathers · leap +2", "3 of 3 plumes"]
  player.tab.click("Next valley")
  expect player.tab.texts(css("h2")) == ["2. Cool Water"] and player.hand() == "1 0 0 2 0 0"
  player.tab.click("Choose a valley")
  expect player.tab.name_of(css(".atlas li:first-child .plumes")) == "Crossed with 3 plumes"
  expect player.tab.count(css(".atlas li"), showing: "Not crossed yet") == 7
}

test "each valley keeps its own tiles, even if it's left in the middle of a flight" {
  player = start(1)
  player.touch(3, 2)
  for button in ["Leap", "Choose a valley", "Windward Slopes"] { player.tab.click(button) }
  expect player.hand() == "2 0 1 0 0 0"
    and player.advice().starts_with("The chick will leap to height 3.")
  for button in ["Choose a valley", "First Leap"] { player.tab.click(button) }
  expect player.hand() == "4 2 0 0 0 0"
}

test "starting again asks first" {
  player = start(1)
  player.touch(3, 2)
  for button in ["Start again", "Cancel"] { player.tab.click(button) }
  expect player.hand() == "1 0 0 0 0 0"
  for button in ["Start again", "Clear it"] { player.tab.click(button) }
  expect player.hand() == "1 1 0 0 0 0"
}
