// The valley's grid of diamonds. Columns count from left to right, which is the way that the wind
// blows, and lanes count from the back to the front. The diamonds interlock, so a cell shares its
// edges with the four that are one column and one lane away.
import json { Json }

pub const lane_count = 7

pub data Cell { column: Int, lane: Int }
pub Cell is Json

// A place in the air, so many whole steps above the valley's floor.
pub data Spot { cell: Cell, height: Int }

// The two ways to go downwind, as the chick sees them.
pub type Side = left | right

pub fn Cell.downwind(self, side: Side) -> Cell {
  claim result.is_just_downwind_of(self)

  Cell { column: @column + 1, lane: if side == :left { @lane - 1 } else { @lane + 1 } }
}

pub fn Cell.upwind(self, side: Side) -> Cell {
  claim @is_just_downwind_of(result)

  Cell { column: @column - 1, lane: if side == :left { @lane - 1 } else { @lane + 1 } }
}

pub spec fn Cell.is_just_downwind_of(self, other: Cell) -> Bool {
  @column == other.column + 1 and (@lane == other.lane - 1 or @lane == other.lane + 1)
}

pub spec fn Cell.shares_edge_with(self, other: Cell) -> Bool {
  @is_just_downwind_of(other) or other.is_just_downwind_of(self)
}

pub fn Cell.neighbors(self) -> [Cell; 4] {
  claim every other: Cell { result.has(other) == @shares_edge_with(other) }

  [@upwind(:left), @downwind(:left), @downwind(:right), @upwind(:right)]
}

// Whether this is a cell of a valley that has no end.
pub fn Cell.is_on_grid(self) -> Bool {
  0 <= @column and 0 <= @lane < lane_count and @column % 2 != @lane % 2
}

// Whether this is a cell of a valley that has this many columns.
pub fn Cell.is_within(self, column_count: Int) -> Bool { @is_on_grid() and @column < column_count }

// All the cells of a valley, from the back to the front.
pub fn cells_within(column_count: Int, from_column: Int = 0) -> List<Cell> {
  var cells = List<Cell>()
  for lane in 0..lane_count {
    for column in from_column..column_count {
      cell = Cell { column, lane }
      if cell.is_within(column_count) { cells.push(cell) }
    }
  }

  cells
}

expect cells_within(2).map(cell => cell.column) == [1, 0, 1, 0, 1, 0, 1]
