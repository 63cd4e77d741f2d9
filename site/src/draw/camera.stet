// Which part of the picture fills the canvas.
import extra/gestures { Placement }
import ../rules/cell { Cell, cells_within }
import ../rules/game { Game }
import ../rules/level { Level }
import ./space { Point, half_depth, half_width, middle_of, whole }
import ./tiles { covers }

// The picture's height, from the top of the sky that's flown in to the valley's near edge.
const top = -210.0
const bottom = 290.0

// The top of the chick's head, on the tallest ledge that the back lane can have.
const highest_perch = -140.0

// How far above the eyrie the chick's head comes, as it hovers there.
const hover_height = 125.0

// The picture can do without the forest below this, which leaves the marker room.
const forest_edge = 275.0

// Any smaller and the tiles are too small to read, so a narrow screen shows part of the valley.
const smallest_fit = 0.8

// The Endless Valley is drawn at the scale of one this long, so that it doesn't shrink as it grows.
const endless_columns = 19

// Shows the whole valley if there's room, and otherwise what's just downwind of `focus`. The lanes
// and every perch are kept below the top `heading` pixels, or two thirds of the canvas if less.
pub fn framing(level: Level, size: Point, focus: Point, heading: F64) -> Placement {
  left = -1.5 * half_width
  columns = if level.eyrie() is some(eyrie) { eyrie.column + 1 } else { endless_columns }
  width = F64(columns + 2) * half_width
  (skyline, covered) = (skyline_of(level), min(heading, size.y * 2.0 / 3.0))
  scale = min(
    min(max(size.x / width, smallest_fit), max(size.y, 1.0) / (bottom - top)),
    max(size.y - covered, 1.0) / (forest_edge - skyline),
  )

  seen = size.x / scale
  start = if level.is_endless() {
    max(focus.x - half_width, left)
  } else if seen >= width {
    left - (seen - width) / 2.0
  } else {
    (focus.x - half_width).clamp(left, left + width - seen)
  }

  spare = size.y - (bottom - top) * scale
  Placement {
    x: -start * scale,
    y: max(spare * 0.7 - top * scale, covered - skyline * scale),
    scale,
  }
}

// The highest that the chick is drawn in this level, between its flights.
fn skyline_of(level: Level) -> F64 {
  eyrie = level.eyrie() else return highest_perch
  min(highest_perch, middle_of(eyrie, height: level.valley.tiles[eyrie].height).y - hover_height)
}

pub fn centered_on(cell: Cell, size: Point, scale: F64) -> Placement {
  origin = size / 2.0 - middle_of(cell) * scale
  Placement { x: origin.x, y: origin.y, scale }
}

// The column that's this far across the canvas.
pub fn column_at(camera: Placement, x: F64) -> Int {
  whole(camera.point_under(x, 0.0).0 / half_width)
}

pub type Edge = left | right | top | bottom

// The edge of the canvas that a point of the picture is beyond, if it's out of view.
pub fn edge_toward(point: Point, camera: Placement, size: Point) -> Edge? {
  place = (point * camera.scale).moved(camera.x, camera.y)
  if place.x > size.x { return :right }
  if place.x < 0.0 { return :left }
  if place.y > size.y { return :bottom }
  if place.y < 0.0 { return :top }
  none
}

// However far the picture is dragged, the middle of the canvas stays over the valley.
pub fn kept_in_view(camera: Placement, game: Game, size: Point) -> Placement {
  middle = size / 2.0
  length = F64(game.column_count() - 1) * half_width * camera.scale
  Placement {
    x: camera.x.clamp(middle.x - length, middle.x),
    y: camera.y.clamp(middle.y - bottom * camera.scale, middle.y - top * camera.scale),
    scale: camera.scale,
  }
}

// The cell that a point of the picture belongs to. Only a tile that can be picked up gets in the
// way of the ground behind it. The cloud has cells too, so that a click there can be answered.
pub fn cell_at(game: Game, point: Point) -> Cell? {
  column = whole(point.x / half_width)
  cells = cells_within(column + 2, from_column: column - 1)
    .filter(cell => cell.column < game.column_count() or game.is_in_cloud(cell))
  standing = cells.last_where(
    cell => game.loose.has(cell) and covers(game.valley, cell, point - middle_of(cell))
  )
  if standing is not none { return standing }
  cells.first_where(cell => {
    offset = point - middle_of(cell)
    offset.x.abs() / half_width + offset.y.abs() / half_depth <= 1.0
  })
}
