// Cells and moves that the tests of the rules, the drawing and the page share.
import ./cell { Cell }
import ./flags { RunNumber }
import ./game { Move }
import ./stretch { leg_after, trips_before }
import ./valley { Kind }

// These two count columns and lanes from 1, as the player does. A Cell counts from 0.
pub fn at(column: Int, lane: Int) -> Cell { Cell { column: column - 1, lane: lane - 1 } }

pub fn lay(kind: Kind, column: Int, lane: Int) -> Move { :lay(kind, at(column, lane)) }

// In any run, each of these makes a route to the first flag.
pub const through_the_plume: List<Move> = [
  lay(:field, 2, 3), lay(:meadow, 3, 2), lay(:meadow, 4, 3),
]

pub const under_the_plume: List<Move> = [lay(:meadow, 2, 3), lay(:meadow, 3, 2), lay(:field, 4, 3)]

// In valley 5, these give the chick a long way to its right, and a route that turns left.
pub const two_ways: List<Move> = [lay(:field, 3, 4), lay(:lake, 4, 5)]

// In valley 4, these make a route over the lake, to a ledge that the chick could be higher over.
pub const over_the_lake: List<Move> = [lay(:meadow, 2, 3), lay(:meadow, 3, 2), lay(:ledge, 4, 3)]

fn known_trip(run: RunNumber, trips: Size) -> List<Move> {
  leg_after(run, trips).to_lay.map(tile => Move.lay(tile.kind, tile.cell)) + [Move.leap]
}

// The moves of a run's own way from its nest to a flag.
pub fn way_to_flag(run: RunNumber, flag: Int) -> List<Move> {
  var moves = List<Move>()
  for trips in 0..trips_before(flag + 1) { moves.append(known_trip(run, trips)) }
  moves
}
