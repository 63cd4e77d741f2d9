import json
import test_tabs { BrowserTab, css, open_tab, wait }
import ./draw/space { Point }
import ./helpers { Player, canvas, start_run }
import ./rules/journey { Journey }
import ./rules/move_helpers { through_the_plume, way_to_flag }
import ./screen_helpers { window_shapes }

with test_tabs

fn figures(player: Player) -> Text { player.tab.texts(css(".run > *")).join(" | ") }

fn enter_run(tab: BrowserTab, entry: Str) {
  tab.click(css(".run button"))
  tab.type("Run number", entry)
  tab.press("enter")
}

fn listed_record(tab: BrowserTab) -> Text {
  tab.click("Choose a valley")
  shown = tab.texts(css(".atlas li:first-child small")).join("")
  tab.click("Close")
  shown
}

test "the distance and the record change on landing, and only the distance goes back" {
  set_time_limit(120s)
  player = start_run(1, through_the_plume)
  player.tab.click("Leap")
  wait(2s)
  expect figures(player) == "Distance 0 | No record yet | Run 1"
  expect listed_record(player.tab) == "No record yet" and player.advice() == "Gliding…"
  wait(2s)
  expect figures(player) == "Distance 4 | Record 4, run 1 | Run 1"
  expect player.advice().starts_with("A new record: 4 columns! That earned")
  player.tab.click("Undo")
  expect figures(player) == "Distance 0 | Record 4, run 1 | Run 1"
  expect listed_record(player.tab) == "Record 4, run 1"
  player.leap()
  expect player.advice().starts_with("That earned")
}

test "a number that's refused, declined or the present one leaves the game as it was" {
  set_time_limit(120s)
  player = start_run(1, way_to_flag(1, 1))
  save = player.saved_text()
  for entry in ["0", "10000", "2.5", "abc", ""] {
    enter_run(player.tab, entry)
    expect player.tab.texts(css("dialog [role=alert]"))
      == ["A run's number has to be a whole number from 1 to 9999."]
    player.tab.click("Cancel")
  }

  enter_run(player.tab, "9999")
  expect player.tab.is_visible("Leave run 1 for run 9999?")
  player.tab.click("Cancel")
  expect player.tab.is_focused("Run 1")
  enter_run(player.tab, "1")
  expect player.tab.count(css("dialog")) == 0 and player.saved_text() == save
}

test "another run keeps the record, is saved, and keeps its number when it's started again" {
  set_time_limit(120s)

  // The view will be back at the nest before any tile is laid.
  player = Player { ..start_run(1, way_to_flag(1, 1)), focus: Point {} }
  enter_run(player.tab, "9999")
  player.tab.click("Clear it")
  expect figures(player) == "Distance 0 | Record 4, run 1 | Run 9999"
  expect player.hand() == "2 1 0 1 0 0"
  wait(1s)
  player.play(through_the_plume + [:leap])
  expect player.advice().starts_with("That earned")
  for button in ["Choose a valley", "Windward Slopes"] { player.tab.click(button) }
  player.tab.reload()
  expect player.tab.texts(css("h2")) == ["3. Windward Slopes"] and figures(player) == ""
  for button in ["Choose a valley", "The Endless Valley"] { player.tab.click(button) }
  expect figures(player) == "Distance 4 | Record 4, run 1 | Run 9999"
  expect player.hand() == "0 2 0 2 1 1"
  for button in ["Start again", "Clear it"] { player.tab.click(button) }
  expect figures(player) == "Distance 0 | Record 4, run 1 | Run 9999"

  // There are no moves to lose now, so there's no question.
  enter_run(player.tab, "2")
  expect figures(player) == "Distance 0 | Record 4, run 1 | Run 2"
}

test "a yes clears nothing if another tab has gone on to a different run" {
  set_time_limit(120s)
  player = start_run(1, through_the_plume)
  if each(true, false) { player.tab.click("Start again") } else { enter_run(player.tab, "3") }
  var elsewhere = Journey {}
  elsewhere.open(:endless)
  elsewhere.start_run(2)
  for move in way_to_flag(2, 2) { elsewhere.play(move) }
  player.store_journey(elsewhere, is_heard: each(true, false))
  player.tab.click("Clear it")
  expect player.saved_text() == json.encode(elsewhere) and player.tab.is_visible("Distance 9")
}

test "two tabs share a run, and an undo in one during the other's flight keeps the record" {
  set_time_limit(120s)
  player = start_run(1, through_the_plume)
  other = Player { ..player, tab: open_tab("/") }
  player.tab.click("Leap")
  expect figures(other) == "Distance 4 | Record 4, run 1 | Run 1"
  other.tab.click("Undo")
  for it in [player, other] { expect figures(it) == "Distance 0 | Record 4, run 1 | Run 1" }
}

test "in a window of any shape, the figures and the buttons are in view and apart" {
  set_time_limit(120s)
  tab = start_run(9999, way_to_flag(9999, 12)).tab
  for (width, height) in window_shapes {
    tab.resize(width, height)
    boxes = tab.bounding_boxes(css(".corner > *"))
    for box in boxes {
      expect box.x >= 0.0 and box.x + box.width <= F64(width)
      expect box.y + box.height <= tab.bounding_box(canvas).height
      expect boxes.count(other => other.overlaps(box)) == 1
    }
  }
}

test "on a small phone, the figures stay above the middle of the back lane" {
  set_time_limit(120s)
  player = start_run(9999, way_to_flag(9999, 100))
  for (width, height) in [(320, 568), (375, 667), (390, 800), (640, 360)] {
    player.tab.resize(width, height)
    box = player.tab.bounding_box(css(".run"))
    expect box.y + box.height < player.locate(Point {}).y
    expect not player.tab.overflows_horizontally("Undo")
  }
}
