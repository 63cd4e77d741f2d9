// A valley as the player first finds it, and the tiles that it deals.
import ./cell { Cell }
import ./chart { Chart, Placement }
import ./valley { Kind, Valley }

pub type Spares = List<Kind> where it.size >= 1

// `stages` is one way across, with the tiles to lay before each leap. The player is dealt just
// those, in time for each leap, and the spares on top, so every valley can be crossed.
pub data Level {
  valley: Valley,
  nest: Cell,
  eyrie: Cell,
  stages: List<List<Placement>>,
  spares: Spares,
} where valley.has(:ledge, nest)

// The chart's first ledge is the nest and its last is the eyrie. A stage ends at each column that
// has a ledge.
pub fn Level.new(chart: Chart, take spares: Spares) -> Level {
  given = chart.valley.tiles.keys().filter(cell => chart.valley.has(:ledge, cell))
  nest = given.min_by(cell => cell.column) else panic("a chart has no nest")
  eyrie = given.max_by(cell => cell.column) else panic("a chart has no eyrie")
  ledges = given + chart.dealt.filter(tile => tile.kind == :ledge).map(tile => tile.cell)

  var stages = List<List<Placement>>(), stage = List<Placement>()
  for column in 1..chart.column_count {
    stage.append(chart.dealt.filter(tile => tile.cell.column == column))
    if ledges.any(cell => cell.column == column) { stages.push(replace(edit stage, [])) }
  }

  Level { valley: chart.valley, nest, eyrie, stages, spares }
}

pub fn Level.column_count(self) -> Int { @eyrie.column + 1 }

// The tiles that the player is given once the chick has made this many trips.
pub fn Level.deal(self, trips: Size) -> List<Kind> {
  claim result.size >= 1

  stage = @stages.get(trips) else return @spares
  stage.map(tile => tile.kind) + @spares
}

// Whether the eyrie is far enough downwind of a cell to be reached by a trip from it.
pub fn Level.leads_to_eyrie(self, cell: Cell) -> Bool {
  @eyrie.column - cell.column >= max(2, (@eyrie.lane - cell.lane).abs())
}
