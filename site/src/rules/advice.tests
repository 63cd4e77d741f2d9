import ./cell { Cell }
import ./chart { Chart }
import ./level { Level }

fn game_in(drawing: Str) -> Game { Game(Level(Chart.read(drawing), [:lake])) }

test "an overshoot is measured along the lowest way to the ledge" {
  expect advice_for(game_in("F\nL5 L1\nM")).starts_with("The chick would come in 2 steps too high")
}

test "a player who is stuck is told how to get out" {
  var empty_handed = game_in(".\nL1 L1")
  empty_handed.play(:lay(:lake, Cell { column: 1, lane: 0 }))
  expect advice_for(empty_handed).starts_with("There's no route yet, and no tiles are left.")

  var stranded = game_in("M\nL2 L1\n.\n.\n. L1")
  stranded.play(:leap)
  expect advice_for(stranded) == "The eyrie can't be reached from this ledge. Undo the leap."
}

test "the forecast names each kind once, and a plume earns nothing in a valley with an eyrie" {
  (short, long) = (game_in("M*3\nL3 L2"), game_in("M c c\nL3 L2 m L2"))
  expect forecast_for(short, short.route()) == "Next trip earns 1 lake."
  expect forecast_for(long, long.route()) == "Next trip earns 1 meadow, 1 lake and 2 cliffs."
}
