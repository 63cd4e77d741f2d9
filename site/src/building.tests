// Laying tiles in flight.
import test_tabs { role, wait }
import ./draw/pen { Lettering }
import ./draw/space { middle_of }
import ./helpers { Player, canvas, start, start_run, take_off }
import ./lettering_helpers { BlankLettering, next_signs }
import ./rules/game { Refusal }
import ./rules/move_helpers { at, lay, through_the_plume }

with test_tabs, Lettering = BlankLettering {}

const news = "A new record: 4 columns! That earned 5 tiles and 3 feathers! "

fn frames_to_land(player: Player) -> Int {
  var frames = 0
  while player.advice() == "Gliding…" {
    expect frames < 40
    wait(250ms)
    frames += 1
  }

  frames
}

test "a tile that's laid in flight shows at once, and the trip's news comes with the landing" {
  set_time_limit(120s)
  player = take_off()
  player.click(at(6, 5))
  expect player.cursor() == "Column 6, lane 5. Lake, −3. Reached at height 1."
  expect player.hand() == "0 0 0 0 0 0" and player.advice() == "Gliding…"
  expect player.tallies()[2..] == ["Distance 0", "No record yet"]
  signs = next_signs()
  expect signs.starts_with("land 4–5 [4], ") and signs.contains("+2 [6], −1 [5], −1 [4], −3 (1), ")
  player.land()
  expect player.hand() == "2 2 0 0 0 1" and player.advice().starts_with(news)
  expect player.tallies() == ["3 feathers · leap +1", "1 plume", "Distance 4", "Record 4, run 1"]

  // It can still be picked up, and that ends the news.
  wait(1s)
  Player { ..player, focus: middle_of(at(5, 4)) }.click(at(6, 5))
  expect player.hand() == "2 2 0 1 0 1" and player.advice().starts_with("The chick will leap")
}

test "a flight takes as long whether or not a tile is laid" {
  set_time_limit(120s)
  player = take_off()
  if each(true, false) { player.click(at(6, 5)) }

  // The whole flight takes two and a half seconds.
  expect frames_to_land(player) == 8
}

test "in flight, a tile can be picked up again unless it was laid before the leap" {
  set_time_limit(120s)
  player = take_off()
  player.click(at(6, 5))
  player.click(at(6, 3))
  expect player.tab.is_visible("You're out of tiles. More come when the chick lands.")
  expect player.cursor() == "Column 6, lane 3. Mist. Out of reach."
  player.click(at(6, 5))
  expect player.cursor() == "Column 6, lane 5. Mist. Out of reach."
  player.click(at(2, 3))
  expect player.tab.is_visible(Refusal.rooted.message)
  expect player.hand() == "0 0 0 1 0 0" and player.advice() == "Gliding…"
  player.land()
  expect player.hand() == "2 2 0 1 0 1" and player.advice().starts_with(news)
}

test "in flight, a refusal gives its reason and costs nothing" {
  set_time_limit(120s)
  player = take_off()
  for (column, lane, refusal) in [(11, 4, Refusal.cloud), (6, 1, :adrift)] {
    player.click(at(column, lane))
    expect player.tab.is_visible(refusal.message)
    expect player.hand() == "0 0 0 1 0 0" and player.advice() == "Gliding…"
  }

  player.land()
  expect player.hand() == "2 2 0 1 0 1"
}

test "a lake can't cool a field on the route until the chick has passed it" {
  set_time_limit(120s)
  player = take_off()
  player.click(at(3, 4))
  expect player.tab.is_visible(Refusal.under_way.message) and player.hand() == "0 0 0 1 0 0"
  expect next_signs().contains("+2 [6]")
  wait(500ms)
  player.click(at(3, 4))
  expect player.hand() == "0 0 0 0 0 0" and next_signs().contains(", +1, −1, −1 [4], −3, ")
  player.land()
  expect player.hand() == "2 2 0 0 0 1" and player.advice().starts_with(news)
}

test "a reload in flight gives the game that waiting would, and an undo takes the tile first" {
  set_time_limit(120s)
  player = take_off()
  player.click(at(6, 5))
  if each(true, false) { player.tab.reload() } else { player.land() }
  wait(1s)
  expect player.hand() == "2 2 0 0 0 1" and player.notice() == ""
  expect player.tallies() == ["3 feathers · leap +1", "1 plume", "Distance 4", "Record 4, run 1"]
  player.press_all("right down")
  expect player.cursor() == "Column 6, lane 5. Lake, −3. Reached at height 1."
  player.tab.click("Undo")
  expect player.hand() == "2 2 0 1 0 1" and player.tallies()[2] == "Distance 4"
  player.tab.click("Undo")
  expect player.hand() == "0 0 0 1 0 0" and player.tallies()[2] == "Distance 0"
}

test "a tile is laid in flight by keyboard, and none on the flight to the eyrie" {
  set_time_limit(120s)
  player = start(1)
  player.press_all("right right right enter l")
  wait(500ms)
  player.press_all("right right down enter l h ctrl+z")
  expect player.cursor() == "Column 6, lane 5. Meadow, −1. Reached at height 4."
  expect player.advice() == "Gliding…" and player.hand() == "0 0 0 0 0 0"
  player.land()
  expect player.cursor() == "Column 6, lane 5. Meadow, −1. Reached at height 3."
  expect player.hand() == "3 2 0 0 0 0" and player.advice().starts_with("That earned 5 tiles")

  player.play([lay(:field, 7, 6), lay(:field, 9, 4), lay(:meadow, 8, 5)])
  player.tab.click("Leap")
  wait(500ms)
  player.click(at(6, 3))
  expect player.tab.is_visible(Refusal.last_trip.message) and player.hand() == "2 0 0 0 0 0"
  player.land()
  expect player.tab.is_visible(role(:img, "Crossed with 3 plumes"))
}

test "a tap lays a tile in flight, even when nothing can be saved" {
  set_time_limit(120s)
  player = take_off()
  player.tab.set_storage_full(true)
  player.tap(at(6, 5))
  expect player.hand() == "0 0 0 0 0 0" and player.advice() == "Gliding…"
  player.land()
  expect player.hand() == "2 2 0 0 0 1"
}

// The column that the mouse finds halfway across the canvas, in the nest's lane.
fn in_the_middle(player: Player) -> Text {
  box = player.tab.bounding_box(canvas)
  player.tab.point_at(canvas, box.width / 2.0, player.locate(middle_of(at(1, 4))).y)
  player.cursor().cut(',').0
}

test "on a phone, the view follows the chick until it's dragged, and again in the next flight" {
  set_time_limit(120s)
  player = start_run(1, through_the_plume)
  player.tab.resize(390, 800)
  player.tab.click("Leap")
  player.tab.finger_down(canvas, 350.0, 300.0)
  player.tab.finger_move(canvas, 30.0, 300.0)
  player.tab.finger_up()

  // A drag stops at the last column before the cloud.
  ahead = in_the_middle(player)
  wait(2s)
  expect ahead == "Column 10" and in_the_middle(player) == ahead and player.advice() == "Gliding…"
  player.land()
  wait(1s)
  expect in_the_middle(player) == "Column 9"
  player.tab.click("Undo")
  wait(1s)
  expect in_the_middle(player) == "Column 5"
  player.tab.click("Leap")
  wait(2250ms)
  expect in_the_middle(player) == "Column 7" and player.advice() == "Gliding…"
}

test "a landing clears the cursor, unless the arrows have moved it in flight" {
  set_time_limit(120s)
  player = start_run(1, through_the_plume)
  player.press_all("right l")
  is_moved = each(true, false)
  if is_moved { player.tab.press("right") }
  player.land()
  expect player.cursor() == if is_moved { "Column 3, lane 4. Mist. Out of reach." } else { "" }
  player.tab.press("ctrl+z")
  expect player.cursor() == ""
}

test "on a flight to the eyrie with an empty hand, the reason is the eyrie and not the hand" {
  set_time_limit(120s)
  player = start(1)
  player.play([lay(:field, 4, 3), :leap, lay(:field, 7, 6), lay(:field, 9, 4)])
  player.play([lay(:meadow, 6, 5), lay(:meadow, 8, 5), lay(:meadow, 4, 1), lay(:meadow, 4, 7)])
  expect player.hand() == "0 0 0 0 0 0"
  player.tab.click("Leap")
  player.click(at(6, 3))
  expect player.tab.is_visible("Nothing can be laid on a flight to the eyrie.")
  player.land()
  expect player.tab.is_visible(role(:img, "Crossed with 3 plumes"))
}
