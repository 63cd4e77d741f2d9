// What the page shows during a flight. building.tests lays tiles in one.
import test_tabs { becomes_true, css, wait }
import ./helpers { start, start_run, take_off }
import ./rules/move_helpers { at, lay, through_the_plume, two_ways, under_the_plume }

with test_tabs

test "in flight, the canopy shrinks behind the chick and a plume counts as it's caught" {
  player = start(1)
  player.click(at(4, 3))
  player.point_at(at(2, 5))
  expect player.tab.has_text(css("#cursor"), "Reached at height 4.")
  player.tab.press("l")
  expect becomes_true(5s, () => player.tallies()[1] == "1 of 3 plumes")
  expect player.advice() == "Gliding…" and player.tab.has_text(css("#cursor"), "Out of reach.")
}

test "all through a flight, the canopy is worked out from the height that the chick has" {
  player = start(1)
  for cell in [at(4, 3), at(6, 5)] { player.click(cell) }
  reached = "Column 6, lane 5. Meadow, −1. Reached at height 4."
  expect player.cursor() == reached
  player.tab.press("l")
  var frames = 0
  while player.advice() == "Gliding…" {
    // After 2.1 seconds, the chick starts to come down onto the ledge before this meadow.
    expect player.cursor()
      == if frames < 9 { reached } else { "Column 6, lane 5. Meadow, −1. Out of reach." }
    expect frames < 20
    wait(250ms)
    frames += 1
  }

  expect frames >= 10
  expect player.tallies()[0] == "3 feathers · leap +1"
}

test "once the chick has turned, the way that it didn't take is out of reach" {
  player = start(5)
  player.play(two_ways)
  player.point_at(at(11, 6))
  expect player.cursor() == "Column 11, lane 6. Ledge, land 4–5. Reached at height 5."
  player.tab.press("l")

  // It's now over the meadow at (3, 2), but hasn't got to its middle.
  wait(1100ms)
  expect player.advice() == "Gliding…"
  expect player.cursor() == "Column 11, lane 6. Ledge, land 4–5. Out of reach."
}

test "a flight waits while its tab is hidden, and then goes on" {
  player = start(1)
  player.click(at(4, 3))
  player.tab.click("Leap")
  player.tab.hide()
  wait(1m)
  player.tab.show()
  wait(500ms)
  expect player.advice() == "Gliding…"
  wait(3s)
  expect player.tallies() == ["3 feathers · leap +1", "1 of 3 plumes"]
}

test "a plume is spoken until it's caught in flight, and again after an undo" {
  set_time_limit(120s)
  player = start_run(1, through_the_plume)
  player.tab.click("Leap")
  player.press_all("right right up")
  expect player.tallies()[1] == "0 plumes" and player.cursor().ends_with(" Plume at height 5.")
  wait(1500ms)
  expect player.tallies()[1] == "1 plume" and player.advice() == "Gliding…"
  expect player.cursor() == "Column 3, lane 2. Meadow, −1. Out of reach."
  player.land()
  player.press_all("ctrl+z right right up")
  expect player.cursor().starts_with("Column 3, lane 2.")
  expect player.cursor().ends_with(" Plume at height 5.")
}

test "in flight, the line under the advice says what this trip earns" {
  set_time_limit(120s)
  player = start_run(1, through_the_plume)
  expect player.forecast() == "Next trip earns 2 meadows, 2 dark fields and 1 ledge."
  player.tab.click("Leap")
  expect player.forecast() == "This trip earns 2 meadows, 2 dark fields and 1 ledge."
  player.land()
  expect player.forecast() == "Next trip earns 3 dark fields and 1 lake."
}

test "in every frame of a flight, what's said of a plume and the earnings agrees with the heading" {
  set_time_limit(120s)
  (is_run, is_caught) = (each(true, false), each(true, false))
  player = if is_run { start_run(1, []) } else { start(1) }
  player.play(match (is_run, is_caught) {
    (true, true) => through_the_plume
    (true, false) => under_the_plume
    (false, true) => [lay(:field, 4, 3)]
    (false, false) => [lay(:field, 4, 5)]
  })

  earnings = player.forecast().strip_prefix("Next trip earns ") else panic("it's on its perch")
  player.tab.set_frame_rate(8)
  player.tab.click("Leap")
  keys = if is_run { "right right up" } else { "right right right" }
  player.press_all(keys)
  while player.advice() == "Gliding…" {
    expect player.cursor().ends_with(" Plume at height 5.") == player.tallies()[1].starts_with("0 ")
    expect player.forecast() == "This trip earns {earnings}"
    wait(125ms)
  }

  expect player.tallies()[1].starts_with(if is_caught { "1 " } else { "0 " })
  expect player.cursor().ends_with(" Plume at height 5.") == not is_caught
  expect player.forecast().starts_with("Next trip earns ")
}

test "a landing goes back to the card that had run out, unless another was chosen in flight" {
  set_time_limit(120s)
  player = start_run(1, [])
  for cell in [at(2, 3), at(3, 2), at(4, 3)] { player.click(cell) }
  player.tab.click("Leap")
  expect player.chosen_card() == "Lake"
  is_chosen = each(false, true)
  if is_chosen { player.tab.press("4") }
  player.land()
  expect player.chosen_card() == if is_chosen { "Lake" } else { "Dark field" }
}

test "a trip is still news after a look at another valley, but not after a move from the perch" {
  set_time_limit(120s)
  player = take_off()
  player.click(at(6, 5))
  for name in ["First Leap", "The Endless Valley"] {
    for button in ["Choose a valley", name] { player.tab.click(button) }
  }

  expect player.advice().starts_with("A new record: 4 columns! That earned 5 tiles")

  // These two leave the save just as the trip did.
  player.press_all("ctrl+z 4 right down enter")
  expect player.saved_journey().moves() == through_the_plume + [:leap, lay(:lake, 6, 5)]
  expect player.advice().starts_with("The chick will leap")
}
