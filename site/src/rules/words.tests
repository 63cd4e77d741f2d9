import ./chart { Chart }

test "each tile's sign has the lift that it gives where it stands" {
  valley = Chart.read("F S F\nL3 W C6 M").valley
  signs = valley.tiles.keys().map(cell => tile_sign(valley, cell))
  expect signs == ["+1", "+3", "+2", "land 4–5", "−3", "−1 ▲6", "−1"]
}
