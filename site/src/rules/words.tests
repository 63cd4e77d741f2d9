import ./chart { Chart }
import ./places { level_of }
import ./valley { lift_of }

test "each tile's sign has the lift that it gives where it stands" {
  valley = Chart.read("F S F\nL3 W C6 M").valley
  signs = valley.tiles.keys().map(cell => tile_sign(valley, cell))
  expect signs == ["+1", "+3 ▲1", "+2", "land 4–5", "−3", "−1 ▲6", "−1"]
}

test "a slope's sign ends in its height, with or without a cliff downwind" {
  expect tile_sign(level_of(4).valley, Cell { column: 5, lane: 4 }) == "+3 ▲1"
  expect tile_sign(Chart.read("S").valley, Cell { column: 1, lane: 0 }) == "+1 ▲1"
}

test "the cards give the numbers that the rules use" {
  plain = Kind.all.map(kind => signed(lift_of(kind, false, false)))
  expect Kind.all.map(kind => "{kind_summary(kind)}") == [
    plain[0],
    "{plain[1]}, or {signed(lift_of(:field, true, false))} by a lake",
    "{plain[2]}, or {signed(lift_of(:slope, false, true))} up a cliff",
    plain[3],
    "{plain[4]}, and {Kind.cliff.height} tall",
    "Land from {Kind.ledge.height + 1} or {Kind.ledge.height + longest_drop}",
  ]
}
