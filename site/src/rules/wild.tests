import ./places { first_wild, last_valley }

test "every wild valley can be crossed with three plumes, and none without laying a tile" {
  set_time_limit(120s)
  for number in first_wild..=last_valley {
    level = wild_level(number)
    var game = Game(level)
    for move in known_crossing(level) { game.play(move) }
    expect game.is_crossed() and game.plumes_caught() == 3
    expect not Game.replay(level, [:leap, :leap, :leap]).is_crossed()
  }
}
