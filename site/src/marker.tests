import test_tabs { css, wait }
import ./helpers { Player, canvas, start, start_run }
import ./rules/move_helpers { way_to_flag }
import ./screen_helpers { window_shapes }

with test_tabs

fn marker(player: Player) -> Text {
  if player.tab.count(css(".marker")) == 0 { return "" }
  "{player.tab.texts(css(".marker"))[0]} {player.tab.name_of(css(".marker [role=img]"))}"
}

fn swipe_left(player: Player) {
  player.tab.finger_down(canvas, 350.0, 400.0)
  player.tab.finger_move(canvas, 50.0, 400.0)
  player.tab.finger_up()
}

test "on a phone, a marker points to the eyrie until it's dragged into view" {
  set_time_limit(120s)
  player = start(6)
  expect marker(player) == ""
  player.tab.resize(390, 800)
  wait(1s)
  box = player.tab.bounding_box(css(".marker"))
  expect 380.0 <= box.x + box.width <= 390.0
  for _ in 0..2 {
    expect marker(player) == "Eyrie: 20 columns away. Land from 6 or 7. Beyond the right edge"
    swipe_left(player)
  }

  expect marker(player) == ""
}

test "the next flag is counted from the perch, and its marker is at whichever edge it's beyond" {
  set_time_limit(120s)

  // The chick is in column 10, and the third flag is 2 tall, at the back of column 16.
  player = start_run(1, way_to_flag(1, 2))
  player.tab.resize(390, 800)
  wait(1s)
  player.tab.press("=")
  for (across, down, side) in [(0.0, 0.0, "right"), (400.0, 900.0, "top"), (900.0, 0.0, "left")] {
    player.tab.scroll_by(canvas, across, down)
    expect marker(player) == "Next flag: 6 columns away. Land from 3 or 4. Beyond the {side} edge"
  }
}

test "in a window of any shape, the marker is over the valley and covers no button" {
  set_time_limit(120s)
  tab = if each(true, false) { start(6).tab } else { start_run(1, way_to_flag(1, 9)).tab }
  for (width, height) in window_shapes {
    tab.resize(width, height)
    wait(250ms)
    for _ in 0..3 { tab.press("=") }
    (box, valley) = (tab.bounding_box(css(".marker")), tab.bounding_box(canvas))
    expect box.x >= 0.0 and box.x + box.width <= valley.width
    expect box.y >= 0.0 and box.y + box.height <= valley.height
    expect not tab.bounding_boxes(css(".corner > *")).any(other => other.overlaps(box))
  }
}

test "the marker points down to an eyrie that's below the view" {
  player = start(1)
  player.resize(1280, 800)
  player.press_all("= = =")
  player.tab.scroll_by(canvas, 1500.0, -2000.0)
  expect marker(player) == "Eyrie: 9 columns away. Land from 5 or 6. Beyond the bottom edge"
}
