import test_tabs { becomes_true, css, open_tab, wait }
import ./helpers { canvas, start }
import ./rules/move_helpers { at, two_ways }
import ./screen_helpers { window_shapes }

with test_tabs

test "a tile is laid by a click, and picked up by another" {
  player = start(1)
  expect player.hand() == "1 1 0 0 0 0"
  player.click(at(4, 3))
  expect player.hand() == "1 0 0 0 0 0"
  expect player.tab.attribute("Meadow", "aria-pressed") == "true"
  player.click(at(4, 3))
  expect player.hand() == "1 1 0 0 0 0"
  expect player.tab.attribute("Dark field", "aria-pressed") == "true"
}

test "a mistake costs nothing, and is explained" {
  player = start(1)
  player.click(at(6, 7))
  expect player.tab.is_visible("A new tile has to share an edge with the land.")
  player.click(at(3, 4))
  expect player.tab.is_visible("You can only pick up tiles that you've laid since the last leap.")
  expect player.hand() == "1 1 0 0 0 0" and player.tab.is_disabled("Undo")
  for lane in [3, 5, 7] { player.click(at(4, lane)) }
  expect player.tab.is_visible("You're out of tiles. Pick one up again, or undo.")
}

test "a move can be undone after a reload" {
  player = start(1)
  player.tab.click("Meadow")
  player.click(at(4, 5))
  player.tab.reload()
  expect player.hand() == "0 1 0 0 0 0"
  player.tab.click("Undo")
  expect player.hand() == "1 1 0 0 0 0"
}

test "the game can be played when nothing can be saved" {
  player = start(1)
  player.tab.set_storage_full(true)
  player.click(at(4, 3))
  player.click(at(4, 5))
  expect player.hand() == "0 0 0 0 0 0"
}

test "the chick leaps only once it has a route, and the trip earns tiles and feathers" {
  player = start(1)
  expect player.advice()
    == "The chick will leap to height 5. Lay tiles to stretch its canopy to a ledge."
  player.tab.click("Meadow")
  player.click(at(4, 5))
  expect player.tab.is_disabled("Leap")
  player.click(at(4, 3))
  expect player.advice()
    == "Ready to leap: 5 → 4 → 3 → 5 → 5, with 3 steps of clearance and 1 plume."
  expect player.tallies() == ["0 feathers · leap +1", "0 of 3 plumes"]
  player.leap()
  expect player.advice()
    .starts_with("That earned 5 tiles and 3 feathers! The chick will leap to height 4.")
  expect player.tallies() == ["3 feathers · leap +1", "1 of 3 plumes"]
  expect player.hand() == "3 2 0 0 0 0"
  player.tab.click("Undo")
  expect player.tallies() == ["0 feathers · leap +1", "0 of 3 plumes"]
  expect player.hand() == "0 0 0 0 0 0"
}

test "the page shows what the next trip will earn" {
  player = start(1)
  expect player.forecast() == "Next trip earns 3 meadows and 2 dark fields."
  player.click(at(4, 3))
  expect player.forecast() == "Next trip earns 3 meadows and 2 dark fields."
  player.leap()
  expect player.hand() == "4 2 0 0 0 0" and player.forecast() == "Next trip earns 1 meadow."
}

test "the route's tiles can't be picked up under a flight, and a reload finishes it" {
  player = start(1)
  player.click(at(4, 3))
  player.tab.double_click("Leap")
  player.click(at(4, 3))
  expect player.hand() == "1 0 0 0 0 0"
  player.click(at(4, 5))
  expect player.advice() == "Gliding…" and player.tab.is_disabled("Undo")
  player.tab.reload()
  expect player.hand() == "3 2 0 0 0 0"
}

test "an undo in another tab calls a flight off" {
  player = start(1)
  player.click(at(4, 3))
  other = open_tab("/")
  player.tab.click("Leap")
  other.click("Undo")
  expect player.advice().starts_with("Ready to leap")
  other.close()
  player.leap()
  expect player.tallies()[0] == "3 feathers · leap +1"
}

test "a hint picks out a tile, and goes once the player has moved" {
  player = start(2)
  player.tab.click("Hint")
  expect player.advice() == "Try a lake on the marked cell."
  expect player.tab.attribute("Lake", "aria-pressed") == "true"
  player.click(at(4, 3))
  expect player.advice().starts_with("The chick will leap")
  player.click(at(4, 1))
  player.tab.click("Hint")
  expect player.advice() == "The hints know a different way across. Undo 1 move to join it."
}

test "keys don't reach the game while the help is open" {
  player = start(1)
  player.click(at(4, 3))
  player.tab.click("How to play")
  expect player.tab.count(css(".help li")) == 6
  player.tab.press("l")
  player.tab.click("Play")
  expect player.advice().starts_with("Ready to leap")
}

test "the sound stays off after a reload" {
  tab = start(1).tab
  expect tab.attribute("Sound", "aria-pressed") == "true"
  tab.click("Sound")
  tab.reload()
  expect tab.attribute("Sound", "aria-pressed") == "false"
}

test "in flight, the canopy shrinks behind the chick and a plume counts as it's caught" {
  player = start(1)
  player.click(at(4, 3))
  player.point_at(at(2, 5))
  expect player.tab.has_text(css("#cursor"), "Reached at height 4.")
  player.tab.press("l")
  expect becomes_true(5s, () => player.tallies()[1] == "1 of 3 plumes")
  expect player.advice() == "Gliding…" and player.tab.has_text(css("#cursor"), "Out of reach.")
}

test "all through a flight, the canopy is worked out from the height that the chick has" {
  player = start(1)
  for cell in [at(4, 3), at(6, 5)] { player.click(cell) }
  reached = "Column 6, lane 5. Meadow, −1. Reached at height 4."
  expect player.cursor() == reached
  player.tab.press("l")
  var frames = 0
  while player.advice() == "Gliding…" {
    // After 2.1 seconds, the chick starts to come down onto the ledge before this meadow.
    expect player.cursor()
      == if frames < 9 { reached } else { "Column 6, lane 5. Meadow, −1. Out of reach." }
    expect frames < 20
    wait(250ms)
    frames += 1
  }

  expect frames >= 10
  expect player.tallies()[0] == "3 feathers · leap +1"
}

test "a move outlasts a crash of the browser" {
  player = start(1)
  player.click(at(4, 3))

  // A test can't kill the browser, so this does what that would: it takes the last minute of
  // :local.
  player.store_older_text(none, is_heard: false)
  player.tab.reload()
  expect player.hand() == "1 0 0 0 0 0"
}

test "a game that an earlier version saved is carried on, with its other valleys" {
  player = start(1)
  older =
    `{"visits":[[1,{"moves":[{"lay":["field",{"column":3,"lane":2}]}]}],[2,{"most_plumes":2}]]}`
  player.store_text(none)
  player.store_older_text(older)
  player.tab.reload()
  wait(1s)
  expect player.hand() == "1 0 0 0 0 0"
  player.click(at(4, 5))
  player.tab.reload()
  expect player.hand() == "0 0 0 0 0 0" and player.older_text() == older
  player.tab.click("Choose a valley")
  expect player.tab.name_of(css(".atlas .plumes")) == "Crossed with 2 plumes"
}

test "a tab that was asleep is silent if the sound was turned off meanwhile" {
  tab = start(1).tab
  tab.hide()
  tab.store(:local, "muted", "true", is_heard: false)
  tab.show()
  expect tab.attribute("Sound", "aria-pressed") == "false"
}

test "the advice can be read on a small phone that's on its side" {
  tab = start(1).tab
  tab.resize(640, 360)
  expect not tab.bounding_box(css(".advice")).overlaps(tab.bounding_box(canvas))
}

test "in a window of any shape, the advice and every control are in view below the valley" {
  set_time_limit(120s)
  tab = start(1).tab
  for (width, height) in window_shapes {
    tab.resize(width, height)
    valley = tab.bounding_box(canvas)
    for box in tab.bounding_boxes(css(".advice, .forecast, .dock button")) {
      expect box.y >= valley.y + valley.height and box.y + box.height <= F64(height)
      expect box.x >= 0.0 and box.x + box.width <= F64(width) and box.width >= 32.0
    }
  }
}

test "once the chick has turned, the way that it didn't take is out of reach" {
  player = start(5)
  player.play(two_ways)
  player.point_at(at(11, 6))
  expect player.cursor() == "Column 11, lane 6. Ledge, land 4–5. Reached at height 5."
  player.tab.press("l")

  // It's now over the meadow at (3, 2), but hasn't got to its middle.
  wait(1100ms)
  expect player.advice() == "Gliding…"
  expect player.cursor() == "Column 11, lane 6. Ledge, land 4–5. Out of reach."
}
