import ../rules/game { known_crossing }
import ../rules/places { ValleyNumber, level_of }

fn is_near(place: Point, expected: Point, margin: F64 = 0.01) -> Bool {
  (place.x - expected.x).abs() <= margin and (place.y - expected.y).abs() <= margin
}

test "the first flight goes from the nest, through each spot of its route, and onto the ledge" {
  game = Game.replay(level_of(1), [:lay(:field, Cell { column: 3, lane: 2 })])
  route = game.route() else panic("the field makes a route")

  // A column is 56 across, a lane is 33 down, and a step is 14 up.
  for (progress, x, y) in [
    (-1.0, 0.0, 43.0), (0.0, 0.0, 29.0), (1.0, 56.0, 10.0), (2.0, 112.0, -9.0), (3.0, 168.0, -4.0),
    (4.0, 224.0, 29.0), (5.0, 224.0, 57.0),
  ] {
    expect is_near(flying_chick(game, route, progress).place, Point(x, y))
  }
}

test "in any valley the chick keeps to its route, with no jump as it leaves or lands" (
  number: ValleyNumber,
) {
  var game = Game(level_of(number))
  for move in known_crossing(level_of(number)) {
    before = copy game
    game.play(move)
    if move != :leap { continue }
    route = before.route() else panic("it has leapt")
    places = [resting_chick(before, true, 0.0).place]
      + route.path.map(spot => middle_of(spot.cell, height: spot.height))
      + [middle_of(game.perch, height: game.valley.tiles[game.perch].height)]
    for i in 1..places.size {
      expect is_near(flying_chick(before, route, F64(i - 2)).place, places[i - 1])
      expect is_near(flying_chick(before, route, F64(i - 1)).place, places[i])

      // Between two spots, the curve is never as much as a step from the straight line.
      for share in [0.25, 0.5, 0.75] {
        chick = flying_chick(before, route, F64(i - 2) + share)
        expect is_near(chick.place, places[i - 1].toward(places[i], share), margin: 13.9)
        expect chick.pose == :gliding
        expect chick.feathers == 3 * before.trips and chick.plumes == before.plumes_caught()
      }
    }

    resting = resting_chick(game, false, 0.0)
    expect (resting.pose == :flapping) == game.is_crossed() and resting.feathers == 3 * game.trips
  }
}
