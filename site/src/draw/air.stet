// The canopy, drawn as a tent of silk whose roof is as high as the chick can be.
import ../rules/cell { Cell }
import ../rules/route { Route }
import ../rules/valley { Valley }
import ./labels { draw_plumb_line }
import ./motion { place_along }
import ./pen { Pen }
import ./space { Point, diamond, middle_of }

// Tints a cell that's under the canopy, and draws the hem where the canopy ends.
pub fn draw_footprint(pen: Pen, heights: Map<Cell, F64>, cell: Cell) {
  corners = diamond(middle_of(cell))
  pen.polygon(corners, "#ffe9a028")
  for edge, neighbor in cell.neighbors() {
    if not heights.has(neighbor) {
      pen.line([corners[edge], corners[(edge + 1) % 4]], "#ffe48a", 3.0)
    }
  }
}

pub fn draw_canopy(pen: Pen, heights: Map<Cell, F64>, seconds: F64) {
  for cell, height in heights {
    ground = diamond(middle_of(cell))
    roof = roof_corners(heights, cell)
    peak = middle_of(cell).raised(height)
    for edge, neighbor in cell.neighbors() {
      next = (edge + 1) % 4
      sheen = 0.34 + 0.08 * (seconds * 1.5 - F64(cell.column) + F64(edge) * 1.6).sin()
      pen.polygon([peak, roof[edge], roof[next]], "rgb(255 222 178 / {sheen.to_fixed(2)})")
      if heights.has(neighbor) {
        pen.line([roof[edge], roof[next]], "#fff6d038", 1.0)
      } else {
        pen.polygon([roof[edge], roof[next], ground[next], ground[edge]], "#fff0b81c")
        pen.line([roof[edge], ground[edge]], "#fff6d050", 1.0)
        pen.line([roof[edge], roof[next]], "#fff6d0d0", 1.5)
      }
    }
  }
}

// Four cells meet at each corner. It's as high as the average of those that are under the canopy,
// so that the roof is one sheet.
fn roof_corners(heights: Map<Cell, F64>, cell: Cell) -> List<Point> {
  around(cell).map(corner => {
    meeting = around(corner).filter_map(other => heights.get(other))
    middle_of(corner).raised(meeting.sum() / F64(meeting.size))
  })
}

// Corners lie in the gaps of the grid, so this gives a cell's corners or a corner's cells.
fn around(cell: Cell) -> List<Cell> {
  [(-1, 0), (0, -1), (1, 0), (0, 1)].map(((x, y)) => Cell {
    column: cell.column + x,
    lane: cell.lane + y,
  })
}

// The route as a line of dashes through the air, with a thread down to its tag on each tile.
pub fn draw_route(pen: Pen, valley: Valley, route: Route, seconds: F64) {
  curve =
    List.filled_by((route.path.size - 1) * 8 + 1, i => place_along(valley, route, F64(i) / 8.0))
  pen.line(curve, "#d6455d", 6.0)
  pen.dashed(-seconds * 24.0, () => pen.line(curve, "#ffffff", 2.5))
  for spot in route.path[1..] {
    draw_plumb_line(pen, valley, spot, "#d6455d")
    pen.line([middle_of(spot.cell, height: spot.height), middle_of(spot.cell)], "#d6455d", 2.2)
    pen.dot(middle_of(spot.cell, height: spot.height), 5.5, "#d6455d")
    pen.dot(middle_of(spot.cell, height: spot.height), 3.0, "#ffffff")
  }
}
