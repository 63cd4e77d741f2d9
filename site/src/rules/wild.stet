// Makes up a valley from a number. It lays a flight at random, takes most of its tiles away to deal
// to the player, and keeps the result only if the real rules can cross it.
import random { Rng }
import ./cell { Cell, Side, Spot, cells_within, lane_count }
import ./chart { Chart, Placement }
import ./game { Game, known_crossing }
import ./level { Level }
import ./sketch { glide_along, lay_at_random }
import ./spring { feathers_per_trip, spring_with }
import ./valley { Tile, Valley }

const trip_count = 3

pub fn wild_level(number: Int) -> Level {
  var rng = random.new(number)
  loop {
    level = Level(propose(edit rng), [:meadow])
    if Game.replay(level, known_crossing(level)).is_perfect() { return level }
  }
}

pub fn wild_name(number: Size) -> Text {
  first = [
    "Heather", "Kestrel", "Juniper", "Thistle", "Lark", "Rowan", "Amber", "Foxglove", "Tansy",
    "Merlin", "Sorrel",
  ]
  second = ["Dale", "Gap", "Reach", "Hollow", "Glen", "Pass", "Combe"]
  "{first[number % first.size]} {second[number % second.size]}"
}

fn propose(edit rng: Rng) -> Chart {
  var perch = Cell { column: 0, lane: 1 + 2 * rng.below(3) }
  var land = Valley {}, flown = List<Cell>()
  land.tiles[perch] = Tile { kind: :ledge, height: 2 + rng.below(4) }
  for trip in 0..trip_count {
    height = land.tiles[perch].height + spring_with(trip * feathers_per_trip)
    path = add_trip(edit rng, edit land, Spot { cell: perch, height })
    land.plumes.push(path[1 + rng.below(path.size - 2)])
    flown.append(path.map(spot => spot.cell))
    perch = path[path.size - 1].cell
  }

  var chart = Chart { valley: land, column_count: perch.column + 1 }
  add_scenery(edit rng, edit chart, flown)
  for cell in flown[..flown.size - 1] {
    kind = chart.valley.tiles[cell].kind
    if chart.valley.tiles[cell] == Tile(kind) and rng.chance(0.8) {
      _ = chart.valley.tiles.swap_remove(cell)
      chart.dealt.push(Placement { kind, cell })
    }
  }

  chart
}

// Adds a run of tiles that ends in a ledge, and returns the spots that the chick flies through.
fn add_trip(edit rng: Rng, edit land: Valley, start: Spot) -> List<Spot> {
  loop {
    var attempt = copy land
    cells = wander(edit rng, start.cell, 5 + rng.below(3))
    lay_at_random(edit rng, edit attempt, cells[..cells.size - 1])
    path = glide_along(attempt, start.height, cells) else continue
    landing = path[path.size - 1]
    if not 2 <= landing.height <= 7 { continue }
    attempt.tiles[landing.cell] = Tile { kind: :ledge, height: max(1, landing.height - 2) }
    land = attempt
    return path
  }
}

fn wander(edit rng: Rng, from: Cell, length: Int) -> List<Cell> {
  var cells = List<Cell>(), here = from
  while cells.size < length {
    next = here.downwind(Side.all[rng.below(2)])
    if not 0 <= next.lane < lane_count { continue }
    cells.push(next)
    here = next
  }

  cells
}

// Scenery keeps away from the flight. Its cliffs stand at the back, where they hide nothing.
fn add_scenery(edit rng: Rng, edit chart: Chart, flown: [Cell]) {
  for cell in cells_within(chart.column_count) {
    is_near =
      flown.any(other => other.column == cell.column and (other.lane - cell.lane).abs() <= 2)
    if is_near or chart.valley.tiles.has(cell) or rng.chance(0.2) { continue }
    chart.valley.tiles[cell] = if cell.lane == 0 and rng.chance(0.6) {
      Tile { kind: :cliff, height: 4 + rng.below(4) }
    } else {
      Tile(if rng.chance(0.35) { :lake } else { :meadow })
    }
  }
}
