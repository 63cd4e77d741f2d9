import test_tabs { css, wait }
import ./draw/space { middle_of }
import ./helpers { canvas, start }
import ./rules/move_helpers { at, over_the_lake }

with test_tabs

test "a trip can be made by the keyboard alone" {
  player = start(1)
  player.press_all("right right right 1 2 6")
  expect player.tab.texts(css("#cursor"))
    == ["Column 4, lane 3. Mist. Out of reach. Plume at height 5."]
  player.press_all("l enter")
  expect player.tab.texts(css("#cursor"))
    == ["Column 4, lane 3. Dark field, +2. Reached at height 5 on the route. Plume at height 5."]
  player.press_all("l l ctrl+z h enter")
  wait(4s)
  expect player.tallies() == ["3 feathers · leap +1", "1 of 3 plumes"]
  player.tab.press("ctrl+z")
  expect player.advice().starts_with("Ready to leap")
}

test "a drag moves the valley and lays nothing, and nor does a right click" {
  player = start(1)
  player.point_at(at(4, 3))
  player.tab.right_click(canvas)
  player.tab.pointer_down()
  player.point_at(at(6, 3))
  player.tab.pointer_up()
  expect player.hand() == "1 1 0 0 0 0"
  player.click(at(6, 3))
  expect player.advice().starts_with("Ready to leap")
}

test "a cliff is picked up by a click on its face" {
  player = start(7)
  player.tab.click("Cliff")
  player.click(at(3, 4))
  expect player.hand() == "3 3 1 2 0 2"
  player.click_at(middle_of(at(3, 4), height: 3))
  expect player.hand() == "3 3 1 2 1 2"
}

test "on a phone, a tap lays a tile and an interrupted touch doesn't" {
  player = start(1)
  player.tab.resize(390, 800)
  wait(1s)
  expect not player.tab.overflows_horizontally(css("html"))
  place = player.locate(middle_of(at(4, 3)))
  player.tab.finger_down(canvas, place.x, place.y)
  player.tab.cancel_touch()
  expect player.hand() == "1 1 0 0 0 0"
  player.tab.finger_down(canvas, place.x, place.y)
  player.tab.finger_up()
  expect player.advice().starts_with("Ready to leap")
}

test "a screen reader is told the height on the sign, where the chick could also be higher" {
  player = start(5)
  player.click(at(4, 3))
  player.point_at(at(5, 2))
  expect player.cursor()
    == "Column 5, lane 2. Ledge, land 4–5. Reached at height 4 on the route, or 7 at most by another way."
}

test "a screen reader is told which height is the route's, and both only where they differ" {
  player = start(4)
  player.play(over_the_lake)
  for (column, lane, heights) in [
    (2, 3, "6 on the route"),
    (3, 4, "3 on the route"),
    (4, 3, "3 on the route, or 5 at most by another way"),
    (3, 2, "5"),
    (5, 2, "4"),
  ] {
    player.point_at(at(column, lane))
    expect player.cursor().ends_with(". Reached at height {heights}.")
  }
}

test "a pinch zooms in and lays nothing, and a tap then finds the cell where it has moved to" {
  player = start(1)
  middle = player.locate(middle_of(at(5, 4)))
  player.tab.finger_down(canvas, middle.x - 60.0, middle.y, finger: 1)
  player.tab.finger_down(canvas, middle.x + 60.0, middle.y, finger: 2)
  player.tab.finger_move(canvas, middle.x - 120.0, middle.y, finger: 1)
  player.tab.finger_move(canvas, middle.x + 120.0, middle.y, finger: 2)
  for finger in [1, 2] { player.tab.finger_up(finger: finger) }
  expect player.hand() == "1 1 0 0 0 0"

  // Everything is now twice as far from the middle, so (4, 3) is where (3, 2) was.
  player.tap(at(3, 2))
  expect player.advice().ends_with("with 3 steps of clearance and 1 plume.")
}

test "H and then Enter lays the hinted tile" {
  player = start(1)
  player.press_all("h enter")
  expect player.advice().ends_with("with 3 steps of clearance and 1 plume.")
}

test "asking for the same hint again goes back to its cell" {
  player = start(1)
  player.press_all("h down h")
  expect player.cursor().starts_with("Column 4, lane 3.")
}

test "wherever the focus and the cursor were, Enter follows a hint" {
  set_time_limit(120s)
  player = start(2)
  player.tab.click("Lake")
  player.click(at(4, 3))
  for focused in [canvas, "Undo", "Meadow", "Start again", "Hint"] {
    player.press_all("h down")
    player.tab.press_in(focused, if focused == "Hint" { "enter" } else { "h" })
    player.tab.press("enter")
    expect player.cursor().starts_with("Column 5, lane 4. Lake")
    player.tab.click("Undo")
  }
}

test "the wheel moves the valley, and the cursor stays under the mouse" {
  player = start(1)
  player.point_at(at(4, 3))
  two_columns = player.locate(middle_of(at(3, 1))) - player.locate(Point {})
  player.tab.scroll_by(canvas, two_columns.x, 0.0)
  expect player.cursor().starts_with("Column 6, lane 3.")
}

test "whatever changes under a mouse that's still, the cursor is where a nudge would put it" {
  set_time_limit(120s)
  player = start(7)
  player.tab.click("Cliff")
  player.click(at(3, 4))
  face = player.locate(middle_of(at(3, 4), height: 3))
  player.tab.point_at(canvas, face.x, face.y)
  match each("wheel", "undo", "resize") {
    "wheel" => player.tab.scroll_by(canvas, 0.0, 100.0)
    "undo" => player.tab.press("ctrl+z")
    else => player.tab.resize(1280, 600)
  }

  wait(500ms)
  shown = player.cursor()
  player.tab.point_at(canvas, face.x + 1.0, face.y)
  expect shown == player.cursor() and not shown.starts_with("Column 3, lane 4.")
}

test "the keyboard zooms in on the chick" {
  player = start(1)
  player.tab.press("=")
  expect player.right_of_middle(6.0).starts_with("Column 5, lane 4.")
}

test "at any zoom, the arrows and a hint keep that zoom, and bring their cell to the middle" {
  set_time_limit(120s)
  player = start(1)
  (zooming, scale) = each(("=", 1.5), ("= =", 2.25), ("= - -", 1.0 / 1.5))
  player.press_all(zooming)
  for _ in 0..2 { player.tab.press("right") }
  expect player.right_of_middle(4.0 * scale).starts_with("Column 7, lane 4.")
  player.tab.press("h")
  expect player.right_of_middle(4.0 * scale).starts_with("Column 8, lane 3.")
}

test "a ledge is picked up by a click on the back of its top" {
  player = start(7)
  player.tab.click("Ledge")
  player.click(at(3, 6))
  player.click_at(middle_of(at(3, 6), height: 2).moved(0.0, -9.0))
  expect player.hand() == "3 3 1 2 1 2"
}
