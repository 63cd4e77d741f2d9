// The land, and what it does to the air above it.
import json { Json }
import ./cell { Cell, Spot, cells_within }

// `height` is how many steps tall a tile is when the player lays it.
pub table Kind | title: Str   | height: Int {
  meadow       | "Meadow"     | 0
  field        | "Dark field" | 0
  slope        | "Slope"      | 1
  lake         | "Lake"       | 0
  cliff        | "Cliff"      | 4
  ledge        | "Ledge"      | 2
}

pub Kind is Json

pub data Tile { kind: Kind, height: Int }

claim every kind: Kind {
  kind.height == match kind {
    :slope => 1
    :ledge => 2
    :cliff => 4
    else => 0
  }
}

pub fn Tile.new(kind: Kind) -> Tile { Tile { kind, height: kind.height } }

// A cell that has no tile is mist, which the chick won't fly into. Golden plumes hang in the air,
// and are caught by gliding through them at just their height.
pub data Valley { tiles: Map<Cell, Tile> = Map(), plumes: List<Spot> = [] }

// A tile of this kind shares an edge with the cell.
pub spec fn Valley.has_beside(self, kind: Kind, cell: Cell) -> Bool {
  any other, tile in @tiles { tile.kind == kind and other.shares_edge_with(cell) }
}

pub fn Valley.has(self, kind: Kind, cell: Cell) -> Bool {
  claim result == (@tiles.has(cell) and @tiles[cell].kind == kind)

  @tiles.get(cell) is some(tile) and tile.kind == kind
}

pub fn Valley.add(edit self, more: Valley) {
  claim every cell: Cell {
    @tiles.get(cell) == (more.tiles.get(cell) else old @tiles.get(cell))
  }

  claim @plumes == old @plumes + more.plumes
  claim if more.tiles.is_empty() { identical(@tiles, old @tiles) }

  for cell, tile in more.tiles { @tiles[cell] = tile }
  @plumes.extend(more.plumes)
}

// Just the tiles from one column until another, with no plumes.
pub fn Valley.cropped(self, from_column: Int, to_column: Int) -> Valley {
  cells = cells_within(to_column, from_column: from_column).filter(cell => @tiles.has(cell))
  Valley { tiles: Map.of(cells, cell => (cell, @tiles[cell])) }
}

pub fn Valley.plumes_at(self, spot: Spot) -> Int { @plumes.count(plume => plume == spot) }

pub fn Valley.touches_land(self, cell: Cell) -> Bool {
  cell.neighbors().any(neighbor => @tiles.has(neighbor))
}

// The steps that the chick gains over a cell, or loses if it's negative. The flight and the number
// that's drawn on the tile both come from here.
pub fn Valley.lift(self, cell: Cell) -> Int {
  // Every flight is defined by this function, so here is the README's table for it to answer to.
  spec has_cliff_downwind = any other, tile in @tiles {
    tile.kind == :cliff and other.is_just_downwind_of(cell)
  }

  claim if @tiles.get(cell)?.kind is some(kind) {
    result == match kind {
      :meadow => -1
      :field => if @has_beside(:lake, cell) { 1 } else { 2 }
      :slope => if has_cliff_downwind { 3 } else { 1 }
      :lake => -3
      :cliff => -1
      :ledge => 0
    }
  }

  tile = @tiles.get(cell) else return 0
  is_by_lake = cell.neighbors().any(neighbor => @has(:lake, neighbor))
  is_under_cliff = @has(:cliff, cell.downwind(:left)) or @has(:cliff, cell.downwind(:right))
  lift_of(tile.kind, is_by_lake, is_under_cliff)
}

pub table lift_of(kind: Kind, is_by_lake: Bool, is_under_cliff: Bool) -> Int {
  :field            | false | _     => 2
  :field            | true  | _     => 1
  :slope            | _     | false => 1
  :slope            | _     | true  => 3
  :lake             | _     | _     => -3
  :meadow or :cliff | _     | _     => -1
  :ledge            | _     | _     => 0
}

pub proof fn fields_and_slopes_lift_and_lakes_sink(valley: Valley, cell: Cell) {
  require cell.is_within(Int.max_value())
  claim (valley.lift(cell) > 0) == (valley.has(:field, cell) or valley.has(:slope, cell))
  claim (valley.lift(cell) < -1) == valley.has(:lake, cell)
}
