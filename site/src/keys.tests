import test_tabs { TestColor, css, wait }
import ./draw/space { Point }
import ./helpers { Player, canvas, start, start_run }
import ./rules/move_helpers { at, through_the_plume }

with test_tabs

// A US keyboard's + is on the = key.
const plus = "shift+="

// `press` would hold Shift to type a +, which the number pad doesn't need.
fn press_pad_plus(player: Player) {
  player.tab.key_down("+")
  player.tab.key_up("+")
}

// Whether this cell is in the middle, and the picture is within 2% of this many times its first
// size. The next cell in a lane ends three columns away. This leaves the mouse in the middle.
fn is_zoomed_on(player: Player, column: Int, lane: Int, scale: F64) -> Bool {
  [(3.06, 4), (2.94, 2), (0.0, 0)].all(
    ((away, columns)) => player.right_of_middle(away * scale)
      .starts_with("Column {column + columns}, lane {lane}.")
  )
}

// Whether both ends of the nest's lane are where they were at the start. This moves the mouse too.
fn is_unzoomed(player: Player) -> Bool {
  [1, 9].all(column => {
    player.point_at(at(column, 4))
    player.cursor().starts_with("Column {column}, lane 4.")
  })
}

// Loads the page again with nothing moving in it, so that two pictures can be compared.
fn reload_still(player: Player) {
  player.tab.set_reduced_motion(true)
  player.tab.reload()
  wait(1s)
}

// The colors along the canvas's diagonal, a moment later.
fn picture(player: Player) -> List<TestColor> {
  wait(250ms)
  box = player.tab.bounding_box(canvas)
  List.filled_by(16, i => {
    share = (F64(i) + 0.5) / 16.0
    player.tab.color_at(canvas, box.width * share, box.height * share)
  })
}

test "a + that's typed with Shift zooms in on the nest, and lays nothing" {
  set_time_limit(120s)
  player = start(1)
  player.resize(1280, 800)
  player.tab.press(plus)
  expect player.cursor() == "Column 1, lane 4. Ledge, land 5–6. Reached at height 5."
  expect player.hand() == "1 1 0 0 0 0" and player.tab.is_disabled("Undo")
  expect is_zoomed_on(player, 1, 4, 1.5)
}

test "either +, or two and a −, paints just what = does" {
  set_time_limit(120s)
  player = start(1)
  reload_still(player)
  unzoomed = picture(player)
  player.tab.press("=")
  zoomed = picture(player)
  expect zoomed != unzoomed

  reload_still(player)
  player.tab.press(plus)
  expect picture(player) == zoomed
  player.press_all("{plus} -")
  expect picture(player) == zoomed

  reload_still(player)
  press_pad_plus(player)
  expect picture(player) == zoomed
}

test "+ zooms in on the cursor, and Enter then lays a tile there" {
  set_time_limit(120s)
  player = start(1)
  player.press_all("right right right {plus} enter")
  expect player.cursor().starts_with("Column 4, lane 3. Dark field")
  expect player.advice()
    == "Ready to leap: 5 → 4 → 3 → 5 → 5, with 3 steps of clearance and 1 plume."
  expect is_zoomed_on(player, 4, 3, 1.5)
}

test "+ zooms in during a flight, and the trip ends as it would have" {
  set_time_limit(120s)
  player = start_run(1, through_the_plume)
  player.tab.click("Leap")
  wait(500ms)
  player.tab.press(plus)
  wait(250ms)
  expect is_zoomed_on(player, 1, 4, 1.5) and player.advice() == "Gliding…"
  player.land()
  expect player.tallies()[1..3] == ["1 plume", "Distance 4"] and player.hand() == "2 2 0 1 0 1"
}

test "+ doesn't reach the valley from the help, and with Ctrl nor does + or −" {
  set_time_limit(120s)
  player = start(1)
  player.tab.click("How to play")
  player.tab.press(plus)
  player.tab.click("Play")

  // The mouse would be a cursor, if it were left over the valley.
  player.tab.hover("Hint")
  for key in ["ctrl+{plus}", "ctrl+-"] {
    player.tab.press(key)
    expect player.cursor() == ""
  }

  expect is_unzoomed(player)
}

test "a + in the run's number is typed there, and refused" {
  set_time_limit(120s)
  player = start_run(1, [])
  player.tab.click("Run 1")
  player.press_all("{plus} 7 enter")
  expect player.tab.value("Run number") == "+7"
  expect player.tab.texts(css("dialog [role=alert]"))
    == ["A run's number has to be a whole number from 1 to 9999."]
  player.tab.click("Cancel")
  expect is_unzoomed(player)
}

// Types the key that the help shows on this cap, and checks that it does what the help says.
fn try_key(cap: Str) {
  // The seventh valley's hand has every kind of tile.
  player = start(if cap is "1" | "6" { 7 } else { 1 })
  match cap {
    "+" => {
      player.tab.press(plus)
      expect is_zoomed_on(player, 1, 4, 1.5)
    }
    "-" => {
      player.tab.press("-")
      expect is_zoomed_on(player, 1, 4, 1.0 / 1.5)
    }
    "1" | "6" => for i, card in ["Meadow", "Dark field", "Slope", "Lake", "Cliff", "Ledge"] {
      player.tab.press("{i + 1}")
      expect player.chosen_card() == card
    }
    "Enter" => {
      player.press_all("right right right enter")
      expect player.cursor().starts_with("Column 4, lane 3. Dark field")
    }
    "L" => {
      player.click(at(4, 3))
      player.tab.press("l")
      expect player.advice() == "Gliding…"
    }
    "H" => {
      player.tab.press("h")
      expect player.advice() == "Try a dark field on the marked cell."
    }
    "Ctrl Z" => {
      player.click(at(4, 3))
      expect player.hand() == "1 0 0 0 0 0"
      player.tab.press("ctrl+z")
      expect player.hand() == "1 1 0 0 0 0"
    }
    else => panic("the help names {cap}, which isn't tried here")
  }

  player.tab.close()
}

test "each key that the help shows does what it says, as it's typed on a US keyboard" {
  set_time_limit(120s)
  tab = start(1).tab
  tab.click("How to play")
  caps = tab.texts(css(".help p > kbd"))
  tab.close()
  expect not caps.is_empty()
  for cap in caps { try_key(cap) }
}

test "each arrow moves the cursor its own way" {
  player = start(1)
  for (arrow, column, lane) in [("right", 2, 3), ("down", 2, 5), ("left", 1, 6), ("up", 1, 4)] {
    player.tab.press(arrow)
    expect player.cursor().starts_with("Column {column}, lane {lane}.")
  }
}

// All that the page says of the game, and its save.
fn game_of(player: Player) -> List<Text> {
  save = player.saved_text() else panic("the game began from a save")
  [save, player.hand(), player.chosen_card(), player.advice()] + player.tallies()
}

test "any key that zooms in goes step by step to the limit, and no zoom changes the game" {
  set_time_limit(120s)
  (key, is_flying) = (each(plus, "pad", "="), each(true, false))
  player = start_run(1, through_the_plume)
  if is_flying {
    player.tab.click("Leap")
    wait(500ms)
  }

  // The cursor is on a cell where Enter would lay the lake.
  player.press_all("right right right right right down")
  game = game_of(player)

  // The picture is never drawn at more than three times its own size.
  limit = 3.0 / (player.locate(Point(1.0, 0.0)) - player.locate(Point {})).x
  expect 2.25 < limit < 5.0
  for scale in [1.5, 2.25, min(3.375, limit), limit, limit] {
    if key == "pad" { press_pad_plus(player) } else { player.tab.press(key) }
    expect is_zoomed_on(player, 6, 5, scale) and game_of(player) == game
  }

  player.tab.press("-")
  expect is_zoomed_on(player, 6, 5, limit / 1.5) and game_of(player) == game
  player.tab.press("enter")
  expect player.cursor().starts_with("Column 6, lane 5. Lake")
}
