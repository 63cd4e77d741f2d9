import crc
import ./flags { flag_column, last_run }

// The fewest cells of mist on a way from this cell to the last column, found by trying each turn.
fn least_mist(land: Valley, cell: Cell, last: Int) -> Int {
  here = if land.tiles.has(cell) { 0 } else { 1 }
  if cell.column == last { return here }
  onward = [cell.lane - 1, cell.lane + 1]
    .filter(lane => 0 <= lane < 7)
    .map(lane => least_mist(land, Cell { column: cell.column + 1, lane }, last))
  here + (onward.min() else panic("there's always a turn to take"))
}

test "a later stretch has a flag, a plume and every other kind, and is at least half mist" (
  run: RunNumber,
  far: u32,
) {
  set_time_limit(120s)
  for number in [2, 3, 4, 5, 6, 7, 8, 9 + Int(far)] {
    (first, last) = (flag_column(number - 1) + 1, flag_column(number))
    cells = cells_within(last + 1, from_column: first)
    Stretch { land, legs } = stretch_of(run, number)
    flag = flag_of(run, number)
    expect flag.cell.column == last and 2 <= flag.height <= 6
    expect land.tiles[flag.cell] == Tile { kind: :ledge, height: flag.height }
    kinds = land.tiles.values().map(tile => tile.kind)
    expect Set.of(kinds).size == 6 and kinds.count(kind => kind == :ledge) == 1
    expect land.tiles.all((cell, _) => cells.has(cell))
    expect land.plumes.size == 1 and cells.has(land.plumes[0].cell)
    expect legs.all(leg => leg.deal.size == 4 and not leg.deal.has(:ledge))
    for cell in cells.filter(it => it.column == first) {
      expect 2 * least_mist(land, cell, last) >= last - first + 1
    }
  }
}

fn every_flag(number: Int) -> List<Spot> {
  if number == 1 { return [flag_of(1, 1)] }
  cells_within(flag_column(number) + 1, from_column: flag_column(number))
    .flat_map(cell => [2, 3, 4, 5, 6].map(height => Spot { cell, height }))
}

// From the ninth on, every stretch has the same length, lanes and jump, so these are all the jobs
// that any run can set.
test "wherever two flags stand, a stretch between them is soon found" {
  set_time_limit(120s)
  number = each(2..=9)
  var rng = random.new(number)
  for from in every_flag(number - 1) {
    for to in every_flag(number) {
      var tries = 1
      while propose(edit rng, number, from, to) is none {
        tries += 1
        expect tries < 300
      }
    }
  }
}

// All of a stretch that a saved run depends on.
fn outline(stretch: Stretch) -> Text {
  tiles = stretch.land.tiles.map((at, tile) => "{at.column},{at.lane}{tile.kind.name}{tile.height}")
  plumes = stretch.land.plumes.map(it => "{it.cell.column},{it.cell.lane}*{it.height}")
  deals = stretch.legs.map(leg => leg.deal.map(kind => kind.name).sorted().join(","))
  (tiles.sorted() + plumes + deals).join(" ")
}

test "no two runs are the same as far as the third flag" {
  set_time_limit(120s)
  var seen = Set<Text>()
  for run in 1..=last_run {
    seen.add(outline(stretch_of(run, 2)) + outline(stretch_of(run, 3)))
  }

  expect seen.size == 9999
}

// A save is only moves, so if this fails, someone's saved run may be about to be cut short.
test "the runs are as they were when they were first saved" {
  var checksum: u32 = 0
  for run in [1, 2, 9999] {
    for number in 1..=100 {
      checksum = crc.crc32(checksum, outline(stretch_of(run, number)))
    }
  }

  expect checksum == 466809717
}
