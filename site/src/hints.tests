import test_tabs
import ./helpers { start }
import ./rules/move_helpers { at }

with test_tabs

test "a hint picks out a tile, and goes once the player has moved" {
  player = start(2)
  player.tab.click("Hint")
  expect player.advice() == "Try a lake on the marked cell."
  expect player.tab.attribute("Lake", "aria-pressed") == "true"
  player.click(at(4, 3))
  expect player.advice().starts_with("The chick will leap")
  player.click(at(4, 1))
  player.tab.click("Hint")
  expect player.advice() == "The hints know a different way across. Undo 1 move to join it."
}

test "the hints follow a trip, and none is left after an undo" {
  set_time_limit(120s)
  player = start(1)
  player.click(at(4, 3))
  player.tab.click("Hint")
  expect player.advice() == "That's all that this trip needs. Leap!"
  player.leap()
  player.tab.click("Hint")
  expect player.advice() == "Try a meadow on the marked cell."
  player.tab.click("Undo")
  expect player.advice()
    == "Ready to leap: 5 → 4 → 3 → 5 → 5, with 3 steps of clearance and 1 plume."
}

test "a hint doesn't come back when the move after it is undone" {
  player = start(1)
  player.press_all("h enter ctrl+z")
  expect player.advice().starts_with("The chick will leap")
}
