// Puts the whole picture together, from the back to the front.
import extra/gestures { Placement }
import ../rules/cell { cells_within }
import ../rules/game { Game }
import ./backdrop { Frame, draw_distance, draw_foreground, draw_wind }
import ./pen { Pen }
import ./space { Point, diamond, middle_of }
import ./tiles { draw_tile }

pub data Scene { game: read Game, seconds: F64 }

pub fn draw_scene(pen: Pen, scene: Scene, camera: Placement, size: Point) {
  (left, top) = camera.point_under(0.0, 0.0)
  (right, bottom) = camera.point_under(size.x, size.y)
  frame = Frame { left, top, right, bottom }
  pen.at(Point(camera.x, camera.y), scale: camera.scale, () => {
    draw_distance(pen, frame, scene.seconds)
    draw_land(pen, scene)
    draw_foreground(pen, frame)
    draw_wind(pen, frame, scene.seconds)
  })
}

fn draw_land(pen: Pen, scene: Scene) {
  cells = cells_within(scene.game.level.column_count())
  for cell in cells { pen.polygon(diamond(middle_of(cell), 0.92), "#ffffff20") }
  for cell in cells {
    pen.at(middle_of(cell), () => draw_tile(pen, scene.game.valley, cell, scene.seconds))
  }
}
