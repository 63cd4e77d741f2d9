// The page at the hundredth flag of the Endless Valley.
import test_tabs { TestColor, wait }
import ./draw/space { Point, middle_of }
import ./helpers { start_run }
import ./rules/flags { RunNumber, flag_of }
import ./rules/move_helpers { way_to_flag }

with test_tabs

test "a reload shows the chick on its flag with the forest in front, and play goes on" {
  set_time_limit(120s)
  run: RunNumber = each(1, 2, 9999)
  moves = way_to_flag(run, 100)
  player = start_run(run, moves)
  expect player.tallies()
    == ["585 feathers · leap +4", "100 plumes", "Distance 1164", "Record 1164, run {run}"]
  flag = flag_of(run, 100)
  top = middle_of(flag.cell, height: flag.height)
  head = top.moved(7.0, -33.0)
  expect player.color_at(head) == TestColor { r: 255, g: 250, b: 240, a: 255 }
  expect player.color_at(Point(top.x, 298.0)).r < 130
  hand = player.hand()
  player.play([way_to_flag(run, 101)[moves.size]])
  expect player.hand() != hand
  player.tab.click("Undo")
  expect player.hand() == hand and player.notice() == ""
}

test "if the second move is refused, the notice counts the rest and the record stays" {
  set_time_limit(120s)
  player = start_run(1, way_to_flag(1, 100))
  var journey = player.saved_journey()
  journey.endless.moves[1] = :leap
  player.store_journey(journey)
  if each(true, false) { player.tab.reload() }
  wait(500ms)
  expect player.notice().ends_with("so {journey.moves().size - 1} moves were left out.")
  expect player.tallies()[2..] == ["Distance 0", "Record 1164, run 1"]
  player.tab.click("Undo")
  expect player.notice() == "" and player.tallies()[3] == "Record 1164, run 1"
}
