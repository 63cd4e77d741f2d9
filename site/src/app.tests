import test_tabs { css, open_tab }
import ./helpers { Player, start }
import ./rules/move_helpers { at }
import ./rules/places { level_of }

with test_tabs

test "a new player's first leap goes as README.md shows it" {
  set_time_limit(120s)
  player = Player { tab: open_tab("/"), level: level_of(1) }
  player.tab.set_frame_rate(4)
  expect player.tab.texts(css("h2")) == ["1. First Leap"]
  player.tab.press("h")
  expect player.advice() == "Try a dark field on the marked cell."
  player.tab.press("enter")
  expect player.advice()
    == "Ready to leap: 5 → 4 → 3 → 5 → 5, with 3 steps of clearance and 1 plume."
  player.tab.press("l")
  player.land()
  expect player.advice().starts_with("That earned 5 tiles and 3 feathers!")
}

test "a tile is laid by a click, and picked up by another" {
  player = start(1)
  expect player.hand() == "1 1 0 0 0 0"
  player.click(at(4, 3))
  expect player.hand() == "1 0 0 0 0 0"
  expect player.tab.attribute("Meadow", "aria-pressed") == "true"
  player.click(at(4, 3))
  expect player.hand() == "1 1 0 0 0 0"
  expect player.tab.attribute("Dark field", "aria-pressed") == "true"
}

test "a mistake costs nothing, and is explained" {
  player = start(1)
  player.click(at(6, 7))
  expect player.tab.is_visible("A new tile has to share an edge with the land.")
  player.click(at(3, 4))
  expect player.tab.is_visible("You can only pick up tiles that you've laid since the last leap.")
  expect player.hand() == "1 1 0 0 0 0" and player.tab.is_disabled("Undo")
  for lane in [3, 5, 7] { player.click(at(4, lane)) }
  expect player.tab.is_visible("You're out of tiles. Pick one up again, or undo.")
}

test "the chick leaps only once it has a route, and the trip earns tiles and feathers" {
  player = start(1)
  expect player.advice()
    == "The chick will leap to height 5. Lay tiles to stretch its canopy to a ledge."
  player.tab.click("Meadow")
  player.click(at(4, 5))
  expect player.tab.is_disabled("Leap")
  player.click(at(4, 3))
  expect player.advice()
    == "Ready to leap: 5 → 4 → 3 → 5 → 5, with 3 steps of clearance and 1 plume."
  expect player.tallies() == ["0 feathers · leap +1", "0 of 3 plumes"]
  player.leap()
  expect player.advice()
    .starts_with("That earned 5 tiles and 3 feathers! The chick will leap to height 4.")
  expect player.tallies() == ["3 feathers · leap +1", "1 of 3 plumes"]
  expect player.hand() == "3 2 0 0 0 0"
  player.tab.click("Undo")
  expect player.tallies() == ["0 feathers · leap +1", "0 of 3 plumes"]
  expect player.hand() == "0 0 0 0 0 0"
}

test "the page shows what the next trip will earn" {
  player = start(1)
  expect player.forecast() == "Next trip earns 3 meadows and 2 dark fields."
  player.click(at(4, 3))
  expect player.forecast() == "Next trip earns 3 meadows and 2 dark fields."
  player.leap()
  expect player.hand() == "4 2 0 0 0 0" and player.forecast() == "Next trip earns 1 meadow."
}

test "the route's tiles can't be picked up under a flight, and a reload finishes it" {
  player = start(1)
  player.click(at(4, 3))
  player.tab.double_click("Leap")
  player.click(at(4, 3))
  expect player.hand() == "1 0 0 0 0 0"
  player.click(at(4, 5))
  expect player.advice() == "Gliding…" and player.tab.is_disabled("Undo")
  player.tab.reload()
  expect player.hand() == "3 2 0 0 0 0"
}

test "keys don't reach the game while the help is open" {
  player = start(1)
  player.click(at(4, 3))
  player.tab.click("How to play")
  expect player.tab.count(css(".help li")) == 6
  player.tab.press("l")
  player.tab.click("Play")
  expect player.advice().starts_with("Ready to leap")
}

test "the sound stays off after a reload" {
  tab = start(1).tab
  expect tab.attribute("Sound", "aria-pressed") == "true"
  tab.click("Sound")
  tab.reload()
  expect tab.attribute("Sound", "aria-pressed") == "false"
}

test "random clicks and keys don't break the page" {
  set_time_limit(120s)
  start(each(5, 7)).tab.run_random_steps(50)
}
