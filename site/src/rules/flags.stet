// Where the Endless Valley's flags stand. Flag 1 ends the first stretch, and the nest counts as
// flag 0.
import random
import ./cell { Cell, Spot, cells_within }

pub const last_run = 9999

pub type RunNumber = Int where 1 <= it <= last_run

pub fn read_run_number(entry: Str) -> RunNumber? { RunNumber.of(try entry.trim().parse_digits(10)) }

pub table flag_column(number: Int) -> Int {
  0    => 0
  1    => 4
  2    => 9
  3    => 15
  4    => 22
  5    => 30
  6    => 39
  7    => 49
  else => 12 * (number - 3)
}

// The first stretch is 4 columns long, and each is one longer than the last, up to 12.
pub proof fn stretches_lengthen(number: Size) {
  claim flag_column(0) == 0 and flag_column(number + 1) - flag_column(number) == min(4 + number, 12)
}

// The column of the first flag beyond this one. After the seventh, they're at multiples of 12.
pub spec fn flag_beyond(column: Int) -> Int {
  [4, 9, 15, 22, 30, 39, 49].first_where(flag => flag > column) else (column / 12 * 12 + 12)
}

// The number of the first flag whose column is beyond this one.
pub fn flag_after(column: Int) -> Int {
  claim result >= 1 and column < flag_column(result)
  claim column < 0 or flag_column(result - 1) <= column
  claim flag_column(result) == flag_beyond(column)
  claim flag_column(result + 1) == flag_beyond(flag_beyond(column))

  if column >= flag_column(8) { return column / 12 + 4 }
  1 + [1, 2, 3, 4, 5, 6, 7].count(number => flag_column(number) <= column)
}

// The top of a flag's ledge. It doesn't depend on the land, so any stretch can be made by itself.
pub fn flag_of(run: RunNumber, number: Int) -> Spot {
  claim 2 <= result.height <= 6

  column = flag_column(number)
  if number <= 1 { return Spot { cell: Cell { column, lane: 3 }, height: 3 } }

  // The stretches have the streams that count up.
  var rng = random.stream(run, -number)
  cells = cells_within(column + 1, from_column: column)
  Spot { cell: cells[rng.below(cells.size)], height: rng.between(2, 6) }
}
