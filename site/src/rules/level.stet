// A valley as the player first finds it, and the tiles that it deals.
import ./cell { Cell, Spot }
import ./flags { RunNumber, flag_after, flag_beyond, flag_column, flag_of }
import ./stretch { joins_unnoticed, land_between, leg_after, stretch_of }
import ./chart { Chart, Placement }
import ./valley { Kind, Tile, Valley }

pub type Spares = List<Kind> where it.size >= 1

// `stages` is one way across, with the tiles to lay before each leap. The player is dealt just
// those, in time for each leap, and the spares on top, so every valley can be crossed.
pub data Crossing { eyrie: Cell, stages: List<List<Placement>>, spares: Spares }

pub type Course = crossing(Crossing) | endless(RunNumber)

pub data Level { valley: Valley, nest: Cell, course: Course }
  where valley.has(:ledge, nest)
    and (course is :crossing(_) or valley.tiles.all((cell, _) => cell.column <= flag_column(2)))

// The chart's first ledge is the nest and its last is the eyrie. A stage ends at each column that
// has a ledge.
pub fn Level.new(chart: Chart, take spares: Spares) -> Level {
  given = chart.valley.tiles.keys().filter(cell => chart.valley.has(:ledge, cell))
  nest = given.min_by(cell => cell.column) else panic("a chart has no nest")
  eyrie = given.max_by(cell => cell.column) else panic("a chart has no eyrie")
  ledges = given + chart.dealt.filter(tile => tile.kind == :ledge).map(tile => tile.cell)

  var stages = List<List<Placement>>(), stage = List<Placement>()
  for column in 1..chart.column_count {
    stage.append(chart.dealt.filter(tile => tile.cell.column == column))
    if ledges.any(cell => cell.column == column) { stages.push(replace(edit stage, [])) }
  }

  Level { valley: chart.valley, nest, course: :crossing(Crossing { eyrie, stages, spares }) }
}

// A run of the Endless Valley, with the two stretches that show from its nest.
pub fn Level.endless(run: RunNumber) -> Level {
  claim result.run() == run

  nest = flag_of(run, 0)
  var valley = Valley {}
  valley.tiles[nest.cell] = Tile { kind: :ledge, height: nest.height }
  for number in 1..=2 { valley.add(stretch_of(run, number).land) }
  Level { valley, nest: nest.cell, course: :endless(run) }
}

pub fn Level.eyrie(self) -> Cell? {
  if @course is :crossing(crossing) { crossing.eyrie } else { none }
}

pub fn Level.run(self) -> RunNumber? {
  if @course is :endless(run) { run } else { none }
}

pub fn Level.is_endless(self) -> Bool { @course is :endless(_) }

pub fn Level.stages(self) -> List<List<Placement>> {
  if @course is :crossing(crossing) { crossing.stages } else { [] }
}

// The valley shows up to the eyrie, or to the second flag whose column is beyond the perch's.
pub spec fn Level.last_column_from(self, perch: Cell) -> Int {
  @eyrie()?.column else flag_beyond(flag_beyond(perch.column))
}

// How many columns show while the chick is on this perch.
pub fn Level.columns_seen_from(self, perch: Cell) -> Int {
  claim result == @last_column_from(perch) + 1

  match @course {
    :crossing(crossing) => crossing.eyrie.column + 1
    :endless(_) => flag_column(flag_after(perch.column) + 1) + 1
  }
}

// Adds the land that comes out of the cloud when the chick goes from one perch to the other.
pub fn Level.uncover(self, edit valley: Valley, from: Cell, to: Cell) {
  proved require @is_clear_of_cloud(valley.tiles, from) and from.column < to.column
  claim @is_clear_of_cloud(valley.tiles, to)
  claim if @is_endless() {
    only_adds_from(@last_column_from(from) + 1, old valley.tiles, old valley.plumes, valley)
  } else {
    identical(valley, old valley)
  }

  // No tile that was showing changes, and nor does its lift.
  claim every cell, tile in old valley.tiles {
    valley.tiles.get(cell) == tile and valley.lift(cell) == (old valley).lift(cell)
  }

  run = @run() else return
  (first, last) = (flag_after(from.column) + 1, flag_after(to.column) + 1)
  more = land_between(run, first, last)
  spec before = valley
  valley.add(more)
  proof joins_unnoticed(before, more, valley, flag_column(first), flag_column(last))
}

pub spec fn Level.is_clear_of_cloud(self, tiles: Map<Cell, Tile>, perch: Cell) -> Bool {
  not @is_endless() or every cell, _ in tiles { cell.column <= @last_column_from(perch) }
}

// The valley has just these tiles and plumes, apart from any in this column or beyond it.
pub spec fn only_adds_from(
  column: Int,
  tiles: Map<Cell, Tile>,
  plumes: [Spot],
  valley: Valley,
) -> Bool {
  valley.plumes.size >= plumes.size
    and valley.plumes[..plumes.size] == plumes
    and every i in plumes.size..valley.plumes.size { valley.plumes[i].cell.column >= column }
    and every cell: Cell {
      cell.column >= column or valley.tiles.get(cell) == tiles.get(cell)
    }
}

// The eyrie, or the first flag beyond this column.
pub fn Level.goal_after(self, column: Int) -> Cell {
  match @course {
    :crossing(crossing) => crossing.eyrie
    :endless(run) => flag_of(run, flag_after(column)).cell
  }
}

pub fn Level.has_flag(self, cell: Cell) -> Bool { @goal_after(cell.column - 1) == cell }

// The tiles that the player is given once the chick has made this many trips.
pub fn Level.deal(self, trips: Size) -> List<Kind> {
  claim result.size >= 1
  claim if @is_endless() { result.size == 4 and not result.has(:ledge) }

  match @course {
    :crossing(Crossing { stages, spares, .. }) => {
      stage = stages.get(trips) else return spares
      stage.map(tile => tile.kind) + spares
    }
    :endless(run) => leg_after(run, trips).deal
  }
}

// Whether there's an eyrie, and it isn't far enough downwind of a cell to be reached from there.
pub fn Level.is_dead_end(self, cell: Cell) -> Bool {
  eyrie = @eyrie() else return false
  eyrie.column - cell.column < max(2, (eyrie.lane - cell.lane).abs())
}
