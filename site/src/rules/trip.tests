import ./cell { cells_within }
import ./chart { Chart }
import ./flags { RunNumber }
import ./level { Level }
import ./move_helpers { at, lay, through_the_plume, way_to_flag }
import ./valley { Kind }

fn trip_after(level: Level, moves: [Move]) -> Trip {
  Trip.begin(Game.replay(level, moves)) else panic("the tiles make a route")
}

fn trip_in(drawing: Str, spare: Kind) -> Trip {
  trip_after(Level(Chart.read(drawing), [spare]), [])
}

test "in flight, only what was left in the hand is laid, and only where the valley is showing" {
  var trip = trip_after(Level.endless(1), through_the_plume)
  expect trip.play(lay(:meadow, 6, 5), 1) fails Refusal.none_left
  expect trip.play(lay(:lake, 11, 4), 1) fails Refusal.cloud
  expect trip.play(lay(:lake, 6, 1), 1) fails Refusal.adrift
  expect trip.play(:pick_up(at(2, 3)), 1) fails Refusal.rooted
  trip.play(lay(:lake, 6, 5), 1)
  expect trip.game.hand.is_empty() and trip.game.canopy_in_flight(trip.route, 1)[at(6, 5)] == 1
  trip.play(:pick_up(at(6, 5)), 1)
  expect trip.game.hand == [:lake] and not trip.game.valley.tiles.has(at(6, 5))
}

test "a better way that's laid in flight doesn't change the route" {
  var trip = trip_in("S M\nL1 L2 L1\n. .", :field)
  trip.play(lay(:field, 2, 3), 0)
  expect trip.route.clearance == 2 and trip.game.route()?.clearance == 4
}

test "a tile that would change a lift on the route waits until the chick has passed" {
  (letter, kind) = each(("F", Kind.lake), ("S", Kind.cliff))
  var trip = trip_in(".\nL2 . L1 L1\n{letter} M\n. M", kind)
  for passed in 0..=1 {
    expect trip.play(lay(kind, 3, 2), passed) fails Refusal.under_way
  }

  expect trip.game.hand == [kind]
  trip.play(lay(kind, 3, 2), 2)
  trip.play(:pick_up(at(3, 2)), 2)
}

test "a lake can go beside a field on the route that another has cooled already" {
  var trip = trip_in(".\nL2 . L1 L1\nF M\nW M", :lake)
  trip.play(lay(:lake, 3, 2), 0)
  expect trip.game.hand.is_empty()
}

test "nothing is laid on a flight to the eyrie" {
  var trip = trip_in("M\nL3 L2", :lake)
  expect trip.play(lay(:lake, 2, 3), each(0..=3)) fails Refusal.last_trip
}

test "a move in flight can be made in the save too, and the two differ by just the earnings" (
  run: RunNumber,
  picks: List<(u8, u8)>,
) {
  set_time_limit(120s)
  moves = way_to_flag(run, 1 + run % 7)
  var trip = trip_after(Level.endless(run), moves[..moves.size - 1])
  var landed = Game.replay(trip.game.level, moves)
  cells = cells_within(trip.game.column_count() + 2, from_column: trip.game.perch.column)
  for passed, (which, place) in picks {
    cell = cells[Int(place) % cells.size]
    move = if which % 3 == 0 {
      Move.pick_up(trip.game.loose.last() else cell)
    } else {
      Move.lay(landed.hand[Int(which) % landed.hand.size], cell)
    }

    trip.play(move, passed) catch _ { continue }
    landed.play(move)
    expect landed.hand.sorted_by(it => Int(it))
      == (trip.game.hand + landed.earned).sorted_by(it => Int(it))
    expect landed.loose == trip.game.loose
    expect every showing, tile in trip.game.valley.tiles {
      landed.valley.tiles.get(showing) == tile
    }
  }
}
