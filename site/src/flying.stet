// The chick's flight, from the leap to the landing. The leap is saved at once, so this has the game
// as it's shown in the meantime.
import ./rules/cell { Spot }
import ./rules/game { Move, Refusal }
import ./rules/trip { Trip }
import ./sound

const tiles_per_second = 2.4

// It's none while the chick is perched.
pub var trip: Trip? = none

// How many tiles the chick has flown. It's -1 on the perch, and 0 at the top of the leap.
pub var progress = 0.0

live spot_count = @trip?.route.path.size else 0
live spots_passed = @progress.floor().to_int_clamped(-1, @spot_count - 1) + 1

// The first spot's note and plume come as the chick jumps, and each other's as it gets there.
pub live flown: List<Spot> = if @trip is some(trip) {
  trip.route.path[..max(1, @spots_passed)]
} else {
  []
}

// The canopy is what the chick could reach from where it is now, so it shrinks during a flight.
pub live canopy = @trip.map(trip => trip.game.canopy_in_flight(trip.route, @spots_passed))

pub fn begin(take trip: Trip) {
  @progress = -1.0
  @trip = trip
}

// The move is shown only once both the trip and the save have taken it.
pub fn play(move: Move, save_move: fn() fails Refusal) {
  var after = copy (@trip else panic("the chick is flying"))
  after.play(move, @spots_passed)
  save_move()
  @trip = after
}

// The page goes back to showing the saved game, whether or not the chick has got to its ledge.
pub fn stop() { @trip = none }

task fly {
  run while @trip is not none

  var last_frame = await Window.next_frame()
  while @progress < F64(@spot_count) {
    now = await Window.next_frame()

    // A hidden tab gets no frames, and the chick waits for it.
    @progress += min(now - last_frame, 250.0) / 1000.0 * tiles_per_second
    last_frame = now
  }

  sound.chime_landing(@trip?.is_last() == true)
  stop()
}

task sing {
  restart on @flown

  spot = @flown.last() else return
  sound.chime_spot(spot.height, @trip?.game.valley.plumes.has(spot) == true)
}

// The canopy has the spot that the chick is heading for, at just the height that it will have.
tested claim if @trip is some(trip) {
  every i, spot in trip.route.path {
    if F64(i - 1) <= @progress < F64(i) { @canopy?.get(spot.cell) == spot.height }
  }
}

// The chick can't turn back, or cross more than one lane for each column. So in any frame, all of
// the canopy is in a wedge that opens downwind from just where the chick is.
tested claim if @trip is some(trip) and @canopy is some(canopy) {
  path = trip.route.path
  along = @progress.clamp(0.0, F64(path.size - 1))
  leg = along.floor().to_int_clamped(0, path.size - 2)
  (from, to) = (path[leg].cell, path[leg + 1].cell)
  column = F64(trip.game.perch.column) + along
  lane = F64(from.lane) + F64(to.lane - from.lane) * (along - F64(leg))
  every cell, _ in canopy {
    (F64(cell.lane) - lane).abs() <= F64(cell.column) - column + 1e-9
  }
}

// A flight never brings anything under the canopy that was out of reach from the perch, unless
// a tile has since been laid that changes a lift which the chick has already had.
tested claim if @trip is some(trip) and @canopy is some(canopy) {
  from_perch = trip.game.canopy()
  has_lift_changed = any i in 1..@flown.size {
    trip.game.valley.lift(@flown[i].cell) != @flown[i].height - @flown[i - 1].height
  }

  every cell, height in canopy {
    has_lift_changed or (from_perch.get(cell) is some(most) and height <= most)
  }
}
