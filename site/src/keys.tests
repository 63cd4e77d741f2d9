// Columns and lanes count from 1 here, as they do for the player.
import test_tabs { TestColor, becomes_true, css, wait }
import ./helpers { Player, canvas, start, start_run }
import ./pointing { right_of_middle }
import ./rules/runs { through_the_plume }

with test_tabs

// A US keyboard's + is on the = key.
const plus = "shift+="

// `press` would hold Shift to type a +, which the number pad doesn't need.
fn press_pad_plus(player: Player) {
  player.tab.key_down("+")
  player.tab.key_up("+")
}

// Whether this cell is in the middle, and the picture is within 2% of this many times its first
// size. The next cell in a lane ends three columns away. This moves the cursor, so ask it last.
fn is_zoomed_on(player: Player, column: Int, lane: Int, scale: F64) -> Bool {
  [(0.0, 0), (2.94, 2), (3.06, 4)].all(
    ((away, columns)) => right_of_middle(player, away * scale)
      .starts_with("Column {column + columns}, lane {lane}.")
  )
}

// Whether both ends of the nest's lane are where they were at the start. This moves the cursor too.
fn is_unzoomed(player: Player) -> Bool {
  [1, 9].all(column => {
    player.point_at(column - 1, 3)
    player.cursor().starts_with("Column {column}, lane 4.")
  })
}

// Loads the page again with nothing moving in it, so that two pictures can be compared.
fn reload_still(player: Player) {
  player.tab.set_reduced_motion(true)
  player.tab.reload()
  wait(1s)
}

// The colors along the canvas's diagonal, a moment later.
fn picture(player: Player) -> List<TestColor> {
  wait(250ms)
  box = player.tab.bounding_box(canvas)
  List.filled_by(16, i => {
    share = (F64(i) + 0.5) / 16.0
    player.tab.color_at(canvas, box.width * share, box.height * share)
  })
}

test "a + that's typed with Shift zooms in on the nest, and lays nothing" {
  set_time_limit(120s)
  player = start(1)
  player.resize(1280, 800)
  player.tab.press(plus)
  expect player.cursor() == "Column 1, lane 4. Ledge, land 5–6. Reached at height 5."
  expect player.hand() == "1 1 0 0 0 0" and player.tab.is_disabled("Undo")
  expect is_zoomed_on(player, 1, 4, 1.5)
}

test "either +, or two and a −, paints just what = does" {
  set_time_limit(120s)
  player = start(1)
  reload_still(player)
  unzoomed = picture(player)
  player.tab.press("=")
  zoomed = picture(player)
  expect zoomed != unzoomed

  reload_still(player)
  player.tab.press(plus)
  expect picture(player) == zoomed
  for key in [plus, "-"] { player.tab.press(key) }
  expect picture(player) == zoomed

  reload_still(player)
  press_pad_plus(player)
  expect picture(player) == zoomed
}

test "+ zooms in on the cursor, and Enter then lays a tile there" {
  set_time_limit(120s)
  player = start(1)
  for key in ["right", "right", "right", plus, "enter"] { player.tab.press(key) }
  expect player.cursor().starts_with("Column 4, lane 3. Dark field")
  expect player.advice()
    == "Ready to leap: 5 → 4 → 3 → 5 → 5, with 3 steps of clearance and 1 plume."
  expect is_zoomed_on(player, 4, 3, 1.5)
}

test "+ zooms in during a flight, and the trip ends as it would have" {
  set_time_limit(120s)
  player = start_run(1, through_the_plume)
  player.tab.click("Leap")
  wait(500ms)
  player.tab.press(plus)
  wait(250ms)
  expect is_zoomed_on(player, 1, 4, 1.5) and player.advice() == "Gliding…"
  expect becomes_true(10s, () => player.advice() != "Gliding…")
  expect player.tallies()[1..3] == ["1 plume", "Distance 4"] and player.hand() == "2 2 0 1 0 1"
}

test "+ doesn't reach the valley from the help, and with Ctrl nor does + or −" {
  set_time_limit(120s)
  player = start(1)
  player.tab.click("How to play")
  player.tab.press(plus)
  player.tab.click("Play")

  // The mouse would be a cursor, if it were left over the valley.
  player.tab.hover("Hint")
  for key in ["ctrl+{plus}", "ctrl+-"] {
    player.tab.press(key)
    expect player.cursor() == ""
  }

  expect is_unzoomed(player)
}

test "a + in the run's number is typed there, and refused" {
  set_time_limit(120s)
  player = start_run(1, [])
  player.tab.click("Run 1")
  for key in [plus, "7", "enter"] { player.tab.press(key) }
  expect player.tab.value("Run number") == "+7"
  expect player.tab.texts(css("dialog [role=alert]"))
    == ["A run's number has to be a whole number from 1 to 9999."]
  player.tab.click("Cancel")
  expect is_unzoomed(player)
}
