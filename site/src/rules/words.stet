// What the page says about the game.
import ./cell { Cell, Spot }
import ./flight { is_step }
import ./game { Game }
import ./journey { Record }
import ./preview { Heights }
import ./route { longest_drop }
import ./valley { Kind, Tile, Valley }

pub fn signed(steps: Int) -> Text {
  if steps > 0 { "+{steps}" } else if steps < 0 { "−{-steps}" } else { "0" }
}

spec fn says(sign: Str, tile: Tile, gain: Int) -> Bool {
  match tile.kind {
    :ledge => gain == 0 and sign == "land {tile.height + 1}–{tile.height + 2}"
    :cliff => sign == "−{-gain} ▲{tile.height}"
    :slope => sign == "+{gain} ▲{tile.height}"
    else => sign == if gain > 0 { "+{gain}" } else { "−{-gain}" }
  }
}

// What's written on a tile. A ledge has no lift, so it shows the heights that the chick can land
// from.
pub fn tile_sign(valley: Valley, cell: Cell) -> Text {
  // However the chick comes to a tile, it gains or loses just what the sign says.
  claim every from: Spot {
    every to: Spot {
      if to.cell == cell and is_step(valley, from, to) {
        says(result, valley.tiles[cell], to.height - from.height)
      }
    }
  }

  tile = valley.tiles[cell]
  match tile.kind {
    :ledge => "land {tile.height + 1}–{tile.height + longest_drop}"
    :cliff | :slope => "{signed(valley.lift(cell))} ▲{tile.height}"
    else => signed(valley.lift(cell))
  }
}

pub table kind_summary(kind: Kind) -> Str {
  :meadow => "−1"
  :field  => "+2, or +1 by a lake"
  :slope  => "+1, or +3 up a cliff"
  :lake   => "−3"
  :cliff  => "−1, and 4 tall"
  :ledge  => "Land from 3 or 4"
}

pub fn describe_record(record: Record?) -> Text {
  if record is some(best) { "Record {best.distance}, run {best.run}" } else { "No record yet" }
}

// All that the picture shows of one cell, for someone who can't see it.
pub fn describe_cell(game: Game, heights: Map<Cell, Heights>, plumes: [Spot], cell: Cell) -> Text {
  valley = game.valley
  land = if valley.tiles.get(cell) is some(tile) {
    flag = if game.level.is_endless() and game.level.has_flag(cell) { " with a flag" } else { "" }
    "{tile.kind.title}{flag}, {tile_sign(valley, cell)}"
  } else if game.is_in_cloud(cell) {
    "Cloud"
  } else {
    "Mist"
  }

  reach = describe_reach(heights.get(cell))
  overhead =
    plumes.filter(plume => plume.cell == cell).map(plume => " Plume at height {plume.height}.")
  "Column {cell.column + 1}, lane {cell.lane + 1}. {land}. {reach}.{overhead.join("")}"
}

fn describe_reach(heights: Heights?) -> Text {
  some(Heights { most, on_route }) = heights else return "Out of reach"
  height = on_route else return "Reached at height {most}"
  if height == most { return "Reached at height {height} on the route" }
  "Reached at height {height} on the route, or {most} at most by another way"
}
