import ./game { Move }
import ./journey { Endless }

test "a save from before the Endless Valley is read whole, and has run 1 still to begin" {
  save = `{"current":2,"visits":[[2,{"moves":["leap"],"most_plumes":1}]]}`
  journey = read_whole(save) else panic("nothing is skipped")
  expect journey.place() == :valley(2) and journey.moves() == [Move.leap]
  expect journey.endless == Endless { is_open: false, run: 1, moves: [], record: none }
}
