import test_tabs { BrowserTab, css, wait }
import ./draw/space { Point }
import ./helpers { Player, start_run }
import ./rules/move_helpers { through_the_plume, way_to_flag }

with test_tabs

fn listed_record(tab: BrowserTab) -> Text {
  tab.click("Choose a valley")
  shown = tab.texts(css(".atlas li:first-child small")).join("")
  tab.click("Close")
  shown
}

test "the distance and the record change on landing, and only the distance goes back" {
  set_time_limit(120s)
  player = start_run(1, through_the_plume)
  player.tab.click("Leap")
  wait(2s)
  expect player.figures() == "Distance 0 | No record yet | Run 1"
  expect listed_record(player.tab) == "No record yet" and player.advice() == "Gliding…"
  wait(2s)
  expect player.figures() == "Distance 4 | Record 4, run 1 | Run 1"
  expect player.advice().starts_with("A new record: 4 columns! That earned")
  player.tab.click("Undo")
  expect player.figures() == "Distance 0 | Record 4, run 1 | Run 1"
  expect listed_record(player.tab) == "Record 4, run 1"
  player.leap()
  expect player.advice().starts_with("That earned")
}

test "a number that's refused, declined or the present one leaves the game as it was" {
  set_time_limit(120s)
  player = start_run(1, way_to_flag(1, 1))
  save = player.saved_text()
  for entry in ["0", "10000", "2.5", "abc", ""] {
    player.enter_run(entry)
    expect player.tab.texts(css("dialog [role=alert]"))
      == ["A run's number has to be a whole number from 1 to 9999."]
    player.tab.click("Cancel")
  }

  player.enter_run("9999")
  expect player.tab.is_visible("Leave run 1 for run 9999?")
  player.tab.click("Cancel")
  expect player.tab.is_focused("Run 1")
  player.enter_run("1")
  expect player.tab.count(css("dialog")) == 0 and player.saved_text() == save
}

test "another run keeps the record, is saved, and keeps its number when it's started again" {
  set_time_limit(120s)

  // The view will be back at the nest before any tile is laid.
  player = Player { ..start_run(1, way_to_flag(1, 1)), focus: Point {} }
  player.enter_run("9999")
  player.tab.click("Clear it")
  expect player.figures() == "Distance 0 | Record 4, run 1 | Run 9999"
  expect player.hand() == "2 1 0 1 0 0"
  wait(1s)
  player.play(through_the_plume + [:leap])
  expect player.advice().starts_with("That earned")
  for button in ["Choose a valley", "Windward Slopes"] { player.tab.click(button) }
  player.tab.reload()
  expect player.tab.texts(css("h2")) == ["3. Windward Slopes"] and player.figures() == ""
  for button in ["Choose a valley", "The Endless Valley"] { player.tab.click(button) }
  expect player.figures() == "Distance 4 | Record 4, run 1 | Run 9999"
  expect player.hand() == "0 2 0 2 1 1"
  for button in ["Start again", "Clear it"] { player.tab.click(button) }
  expect player.figures() == "Distance 0 | Record 4, run 1 | Run 9999"

  // There are no moves to lose now, so there's no question.
  player.enter_run("2")
  expect player.figures() == "Distance 0 | Record 4, run 1 | Run 2"
}

test "a run's number can have spaces around it and zeros in front" {
  player = start_run(1, [])
  player.enter_run(" 0042 ")
  expect player.figures() == "Distance 0 | No record yet | Run 42"
  expect player.tab.count(css("dialog")) == 0
}
