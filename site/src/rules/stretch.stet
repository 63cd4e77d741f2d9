// Makes up a stretch of the Endless Valley, from the run's number and its own. It lays a flight
// from flag to flag, takes most of its tiles away to deal to the player, scatters other land
// around it, and keeps the result only if the chick would really fly that way.
import random { Rng }
import ./cell { Cell, Side, Spot, cells_within, lane_count }
import ./chart { Chart, Placement }
import ./flags { RunNumber, flag_column, flag_of }
import ./route { best_route, longest_drop }
import ./sketch { glide_along, lay_at_random }
import ./spring { feathers_per_trip, spring_with }
import ./valley { Kind, Tile, Valley }

pub const tiles_per_trip = 4

// One trip's tiles are enough for each of these. The rest have a second trip, from a laid ledge.
const short_stretches = 5

const land_kinds: List<Kind> = [:cliff, :lake, :slope, :field, :meadow, :meadow]

// One trip of the known way: the tiles that are dealt in time for it, and those to lay.
pub data Leg { deal: List<Kind>, to_lay: List<Placement> }
  where deal.size == tiles_per_trip and not deal.has(:ledge)

// The land runs from just after one flag's column to the next flag's.
pub data Stretch { land: Valley, legs: List<Leg> }

const first_drawing = """
     .     .
  .     m*5   .
     f     m
  .     .     L3
  """

pub fn stretch_of(run: RunNumber, number: Int) -> Stretch {
  claim number == 1 or lies_between(result.land, flag_column(number - 1), flag_column(number))

  if number == 1 {
    chart = Chart.read(first_drawing)
    to_lay = chart.dealt.sorted_by(tile => tile.cell.column)
    return Stretch {
      land: chart.valley,
      legs: [Leg { deal: [:meadow, :meadow, :field, :lake], to_lay }],
    }
  }

  var rng = random.stream(run, number)
  stretch_between(edit rng, number, flag_of(run, number - 1), flag_of(run, number))
}

// The stretches from one flag to another, other than the first stretch.
pub fn land_between(run: RunNumber, from_flag: Int, to_flag: Int) -> Valley {
  require 1 <= from_flag <= to_flag
  claim lies_between(result, flag_column(from_flag), flag_column(to_flag))

  var land = Valley {}
  for flag in from_flag..to_flag {
    invariant lies_between(land, flag_column(from_flag), flag_column(flag))

    land.add(stretch_of(run, flag + 1).land)
  }

  land
}

// The trip that the known way makes after it has made this many.
pub fn leg_after(run: RunNumber, trips: Size) -> Leg {
  number = 1 + if trips < short_stretches { trips } else { (trips + short_stretches) / 2 }
  stretch_of(run, number).legs[trips - trips_before(number)]
}

pub fn trips_before(number: Int) -> Int { number - 1 + max(0, number - 1 - short_stretches) }

fn stretch_between(edit rng: Rng, number: Int, from: Spot, to: Spot) -> Stretch {
  loop {
    if propose(edit rng, number, from, to) is some(stretch) { return stretch }
  }
}

fn propose(edit rng: Rng, number: Int, from: Spot, to: Spot) -> Stretch? {
  claim if result is some(found) {
    lies_between(found.land, flag_column(number - 1), flag_column(number))
  }

  way = wander(edit rng, from.cell, to.cell)
  var ledges: List<Spot> = [from, to]
  if number > short_stretches {
    ledges.insert(1, Spot { cell: way[rng.between(3, way.size - 5)], height: Kind.ledge.height })
  }

  var land = Valley {}, legs = List<Leg>(), flights = List<List<Spot>>()
  for i in 1..ledges.size {
    (perch, ledge) = (ledges[i - 1], ledges[i])
    spring = spring_with((trips_before(number) + i - 1) * feathers_per_trip, is_endless: true)
    cells = way[perch.cell.column - from.cell.column..ledge.cell.column - from.cell.column]
    path = add_flight(edit rng, edit land, perch.height + spring, cells, ledge.height)
    flights.push([Spot { ..perch, height: perch.height + spring }] + path)
    legs.push(deal_from(edit rng, edit land, cells, is_rest: ledge != to))
  }

  aloft = flights.flat_map(path => path[1..path.size - 1])
  land.plumes.push(aloft[rng.below(aloft.size)])
  (first, last) = (flag_column(number - 1) + 1, flag_column(number))
  if not keeps_to(land, first, last) or not is_half_mist(land, first, last) { return none }
  add_scenery(edit rng, edit land, way)
  if not keeps_to(land, first, last) or not land_kinds.all(kind => has_any(land, kind)) {
    return none
  }

  stretch = Stretch { land, legs }
  if is_flown(stretch, flights) { stretch } else { none }
}

// The cells of a way between two flags, without the first.
fn wander(edit rng: Rng, from: Cell, to: Cell) -> List<Cell> {
  var cells = List<Cell>(), here = from
  while here != to {
    next = here.downwind(Side.all[rng.below(2)])
    if 0 <= next.lane < lane_count and (to.lane - next.lane).abs() <= to.column - next.column {
      cells.push(next)
      here = next
    }
  }

  cells
}

// Fills these cells with tiles that bring the chick to a ledge in the last, and returns its path.
fn add_flight(
  edit rng: Rng,
  edit land: Valley,
  from_height: Int,
  cells: [Cell],
  ledge_height: Int,
) -> List<Spot> {
  loop {
    var attempt = Valley {}
    lay_at_random(edit rng, edit attempt, cells[..cells.size - 1])
    attempt.tiles[cells[cells.size - 1]] = Tile { kind: :ledge, height: ledge_height }
    path = glide_along(attempt, from_height, cells) else continue
    if path[path.size - 1].height > ledge_height + longest_drop { continue }
    land.add(attempt)
    return path
  }
}

// Takes three or four of a flight's tiles away, and makes up the deal with a spare. The ledge for a
// rest is taken too, but isn't dealt, since an earlier plume has paid for it.
fn deal_from(edit rng: Rng, edit land: Valley, cells: [Cell], is_rest: Bool = false) -> Leg {
  usual = cells[..cells.size - 1].filter(cell => land.tiles[cell] == Tile(land.tiles[cell].kind))
  count = rng.between(tiles_per_trip - 1, tiles_per_trip)
  var taken = rng.sample(usual, count).sorted_by(cell => cell.column)
  var deal = taken.map(cell => land.tiles[cell].kind)
  while deal.size < tiles_per_trip { deal.push(land_kinds[rng.below(land_kinds.size)]) }
  if is_rest { taken.push(cells[cells.size - 1]) }
  to_lay = taken.map(cell => Placement { kind: land.tiles[cell].kind, cell })
  for cell in taken { _ = land.tiles.swap_remove(cell) }
  Leg { deal, to_lay }
}

// Scatters land off the way, with each missing kind first, wherever it leaves enough mist.
fn add_scenery(edit rng: Rng, edit land: Valley, way: [Cell]) {
  (first, last) = (way[0].column, way[way.size - 1].column)
  var cells = cells_within(last + 1, from_column: first).filter(cell => not way.has(cell))
  rng.shuffle(edit cells)
  for cell in cells[..cells.size * 2 / 3] {
    kinds = land_kinds.filter(kind => suits(kind, first < cell.column < last, cell.lane <= 1))
    kind = kinds.first_where(it => not has_any(land, it)) else kinds[rng.below(kinds.size)]
    land.tiles[cell] = Tile(kind)
    if not is_half_mist(land, first, last) { _ = land.tiles.swap_remove(cell) }
  }
}

// Lakes and cliffs change their neighbors' lift, so they keep off a stretch's ends. Cliffs stand at
// the back, where they hide little.
table suits(kind: Kind, is_inside: Bool, is_at_back: Bool) -> Bool {
  :lake or :cliff | false | _     => false
  :cliff          | true  | false => false
  _               | _     | _     => true
}

fn keeps_to(land: Valley, first: Int, last: Int) -> Bool {
  claim result == lies_between(land, first - 1, last)

  land.plumes.all(plume => first <= plume.cell.column <= last) and land.tiles.all((cell, tile) => {
    first <= cell.column <= last and (cell.column > first or tile.kind is not :lake | :cliff)
  })
}

// The land is all after one column and up to another, with nothing at its start that could change
// the lift of an earlier tile.
spec fn lies_between(land: Valley, edge: Int, last: Int) -> Bool {
  (every plume in land.plumes { edge < plume.cell.column <= last })
    and every cell, tile in land.tiles {
      edge < cell.column <= last and (cell.column > edge + 1 or tile.kind is not :lake | :cliff)
    }
}

// So adding it to land that ends before those columns changes no tile that was there, nor its lift.
pub proof fn joins_unnoticed(before: Valley, more: Valley, after: Valley, edge: Int, last: Int) {
  require lies_between(more, edge, last) and every cell, _ in before.tiles { cell.column <= edge }
  require every cell: Cell {
    after.tiles.get(cell) == (more.tiles.get(cell) else before.tiles.get(cell))
  }

  claim every cell, tile in before.tiles {
    after.tiles.get(cell) == tile and after.lift(cell) == before.lift(cell)
  }
}

fn has_any(land: Valley, kind: Kind) -> Bool { land.tiles.any((_, tile) => tile.kind == kind) }

// Whether every way through these columns, from any lane to any lane, is at least half mist.
fn is_half_mist(land: Valley, first: Int, last: Int) -> Bool {
  // The most land on any way to each lane. Columns use the odd and the even lanes in turn.
  var most = [0; lane_count]
  for column in first..=last {
    for lane in (column + 1) % 2..lane_count by 2 {
      before = max(most.get(lane - 1) else 0, most.get(lane + 1) else 0)
      most[lane] = before + if land.tiles.has(Cell { column, lane }) { 1 } else { 0 }
    }
  }

  most.all(tiles => 2 * tiles <= last - first + 1)
}

// Whether the chick chooses each of these flights, once its tiles have been laid.
fn is_flown(stretch: Stretch, flights: [List<Spot>]) -> Bool {
  var land = copy stretch.land
  for i, leg in stretch.legs {
    for tile in leg.to_lay { land.tiles[tile.cell] = Tile(tile.kind) }
    if best_route(land, flights[i][0])?.path != flights[i] { return false }
  }

  true
}
