// What would come of laying a tile, which is shown before the player commits to it.
import ./cell { Cell, Spot, cells_within }
import ./game { Game }
import ./route { Route }
import ./valley { Kind, Valley }

// The most height that the chick could have over a cell, and what it will have if its route goes
// there.
pub data Heights { most: Int, on_route: Int? }

// The height that's shown on white. There's none if the route's tag already says the same.
pub fn Heights.white_number(self) -> Int? {
  if @on_route == @most { none } else { @most }
}

pub data Preview { cell: Cell, valley: Valley, route: Route?, heights: Map<Cell, Heights> }

pub fn preview_of(game: Game, kind: Kind, cell: Cell) -> Preview? {
  var after = copy game
  after.play(:lay(kind, cell)) catch _ { return none }
  route = after.route()
  Preview { cell, valley: after.valley, route, heights: heights_to_show(after.canopy(), route) }
}

// What the signs and the red line are read from.
pub data Prospect { valley: read Valley, route: read Route?, heights: read Map<Cell, Heights> }

// A tile can change its neighbors, so while one is being tried, they all show what would be.
pub fn Prospect.or_preview(self, preview: Preview?) -> Prospect {
  tried = preview else return self
  Prospect { valley: tried.valley, route: tried.route, heights: tried.heights }
}

// The heights follow the canopy, so in flight the part of the route that's behind has none.
pub fn heights_to_show(canopy: Map<Cell, Int>, route: Route?) -> Map<Cell, Heights> {
  claim every cell: Cell { result.get(cell)?.most == canopy.get(cell) }
  claim every cell, heights in result {
    if route is some(way) and way.path.any(spot => spot.cell == cell) {
      heights.on_route is some(height) and way.path.has(Spot { cell, height })
    } else {
      heights.on_route is none
    }
  }

  Map.of(
    canopy.keys(),
    cell => (cell, Heights { most: canopy[cell], on_route: height_on(route, cell) }),
  )
}

fn height_on(route: Route?, cell: Cell) -> Int? {
  (try route).path.first_where(spot => spot.cell == cell)?.height
}

// The cells where this tile could be laid, and would carry the chick further.
pub fn openings_for(game: Game, kind: Kind) -> List<Cell> {
  canopy = game.canopy()
  cells_within(game.column_count(), from_column: game.perch.column)
    .filter(cell => canopy.has(cell.upwind(:left)) or canopy.has(cell.upwind(:right)))
    .filter(cell => preview_of(game, kind, cell) is some(preview) and preview.heights.has(cell))
}
