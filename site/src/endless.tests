// The Endless Valley, as it's played on the page.
import test_tabs { TestColor, css, wait }
import ./draw/sign_helpers { some_crowded_slope, tie_of }
import ./draw/space { Point, middle_of }
import ./helpers { Player, in_the_cloud, start, start_run }
import ./rules/game { Game }
import ./rules/move_helpers { at, through_the_plume, under_the_plume }

with test_tabs

// What's said of the furthest cell that the right arrow gets to.
fn furthest_cell(player: Player) -> Text {
  for _ in 0..14 { player.tab.press("right") }
  player.cursor()
}

test "the Endless Valley heads the list, and has no hints" {
  player = start(1)
  expect player.tab.is_visible("Hint")
  player.tab.click("Choose a valley")
  expect player.tab.texts(css(".atlas button"))[..2] == ["The Endless Valley", "1. First Leap"]
  player.tab.click("The Endless Valley")
  expect player.tab.texts(css("h2")) == ["The Endless Valley"] and player.hand() == "2 1 0 1 0 0"
  player.tab.press("h")
  expect not player.tab.is_visible("Hint")
  expect player.advice().starts_with("The chick will leap to height 4.")
}

test "the cloud draws back when the chick lands, and an undo brings it back" {
  set_time_limit(120s)
  player = start_run(1, [])
  player.play(through_the_plume)
  expect player.advice()
    == "Ready to leap: 4 → 6 → 5 → 4 → 4, with 4 steps of clearance and 1 plume."
  player.click(at(11, 4))
  expect player.tab.is_visible(in_the_cloud) and player.hand() == "0 0 0 1 0 0"
  player.tab.click("Leap")
  wait(2s)
  expect furthest_cell(player) == "Column 11, lane 4. Cloud. Out of reach."
  wait(2s)
  expect player.tallies()[..2] == ["3 feathers · leap +1", "1 plume"]
  expect player.advice().contains("That earned 5 tiles and 3 feathers!")
  expect player.hand() == "2 2 0 1 0 1"
  expect furthest_cell(player) == "Column 17, lane 4. Cloud. Out of reach."
  player.tab.press("ctrl+z")
  expect player.hand() == "0 0 0 1 0 0" and player.tallies()[1] == "0 plumes"
  expect furthest_cell(player) == "Column 11, lane 4. Cloud. Out of reach."
}

test "by keyboard, a flag is named, and a tile in the cloud is refused" {
  player = start_run(1, [])
  for _ in 0..4 { player.tab.press("right") }
  expect player.cursor() == "Column 5, lane 4. Ledge with a flag, land 4–5. Out of reach."
  _ = furthest_cell(player)
  player.tab.press("enter")
  expect player.tab.is_visible(in_the_cloud) and player.hand() == "2 1 0 1 0 0"
}

test "the cloud is painted white over its own columns, and the mist isn't" {
  set_time_limit(120s)
  player = start_run(1, [])
  white = TestColor { r: 253, g: 251, b: 255, a: 255 }
  for (column, lane) in [(4, 7), (10, 7), (11, 4), (11, 6)] {
    color = player.color_at(middle_of(at(column, lane)).moved(10.0, 15.0))
    expect (color == white) == (column == 11)
  }
}

test "the next trip's tiles include a ledge just when the route has a plume" {
  set_time_limit(120s)
  player = start_run(1, under_the_plume)
  expect player.forecast() == "Next trip earns 2 meadows and 2 dark fields."
  player.leap()
  expect player.hand() == "2 2 0 1 0 0"
  for button in ["Start again", "Clear it"] { player.tab.click(button) }
  wait(1s)
  player.play(through_the_plume)
  expect player.forecast() == "Next trip earns 2 meadows, 2 dark fields and 1 ledge."
}

test "the sign of the meadow behind the second flag is on that meadow, and not on the flag" {
  set_time_limit(120s)
  var player = start_run(1, [])
  player.tab.set_reduced_motion(true)
  (width, height) = each((1280, 800), (390, 800))
  player.tab.resize(width, height)
  for _ in 0..8 { player.tab.press("right") }
  wait(2s)
  player.focus = middle_of(at(6, 1))
  meadow = middle_of(at(10, 1))
  turf = TestColor { r: 181, g: 207, b: 124, a: 255 }
  expect colors_across(player, meadow.moved(0.0, 10.0)).all(color => color == turf)

  // There's white writing on a dark patch.
  sign = colors_across(player, meadow.moved(0.0, -15.0))
  expect sign.any(color => color.b > 200) and sign.any(color => color.g < 110)
}

test "a sign that has left its tile is joined to it by a solid line, which ends in a pin" {
  set_time_limit(120s)
  (run, moves, slope) = some_crowded_slope()
  player = start_run(run, moves)
  tie = tie_of(Game.replay(player.level, moves), slope)
  along = List.filled_by(10, i => tie.pin.toward(tie.from, F64(i) / 12.0))
  for point in along + [tie.pin.moved(-3.0, 0.0), tie.pin.moved(3.0, 0.0)] {
    color = player.color_at(middle_of(slope) + point)

    // It's the sign's orange. Where the pin's rim is blended over the line, that rounds down by
    // one.
    expect color.r is 200..=201 and color.g is 79..=80 and color.b is 27..=28
  }
}

fn colors_across(player: Player, middle: Point) -> List<TestColor> {
  List.filled_by(15, x => player.color_at(middle.moved(F64(x - 7), 0.0)))
}
