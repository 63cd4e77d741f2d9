// Puts the whole picture together, from the back to the front.
import extra/gestures { Placement }
import ../rules/cell { Cell, cells_within }
import ../rules/game { Game }
import ./backdrop { Frame, draw_distance, draw_foreground, draw_wind }
import ./air { draw_canopy, draw_footprint }
import ./chick { Chick, draw_chick, draw_nest, draw_pennant, draw_plume }
import ./labels { draw_plumb_line, draw_sign }
import ./pen { Pen }
import ./space { Point, diamond, middle_of }
import ./tiles { draw_features, draw_floor }

pub data Scene {
  game: read Game,
  canopy: read Map<Cell, Int>,
  // The canopy's heights as they're drawn, which take a moment to follow the real ones.
  roof: read Map<Cell, F64>,
  chick: Chick,
  seconds: F64,
}

pub fn draw_scene(pen: Pen, scene: Scene, camera: Placement, size: Point) {
  (left, top) = camera.point_under(0.0, 0.0)
  (right, bottom) = camera.point_under(size.x, size.y)
  frame = Frame { left, top, right, bottom }
  pen.at(Point(camera.x, camera.y), scale: camera.scale, () => {
    draw_distance(pen, frame, scene.seconds)
    draw_land(pen, scene)
    draw_foreground(pen, frame)
    draw_wind(pen, frame, scene.seconds)
    draw_air(pen, scene)
  })
}

fn draw_land(pen: Pen, scene: Scene) {
  game = scene.game
  cells = cells_within(game.level.column_count())
  for cell in cells {
    pen.polygon(diamond(middle_of(cell), size: 0.92), "#ffffff20")
  }

  for cell in cells {
    pen.at(middle_of(cell), () => draw_floor(pen, game.valley, cell))
  }

  for cell, _ in scene.canopy { draw_footprint(pen, scene.roof, cell) }
  for cell in cells {
    pen.at(middle_of(cell), () => draw_features(pen, game.valley, cell, scene.seconds))
    if cell != game.level.nest and cell != game.level.eyrie { continue }
    top = middle_of(cell, height: game.valley.tiles[cell].height)
    if cell == game.level.eyrie { draw_pennant(pen, top.moved(16.0, -6.0), scene.seconds) }
    draw_nest(pen, top)
  }
}

fn draw_air(pen: Pen, scene: Scene) {
  valley = scene.game.valley
  draw_canopy(pen, scene.roof, scene.seconds)
  for cell, _ in valley.tiles {
    if cell.column > scene.game.perch.column {
      draw_sign(pen, valley, cell, scene.canopy.get(cell))
    }
  }

  for plume in valley.plumes {
    place = middle_of(plume.cell, height: plume.height)
    draw_plumb_line(pen, valley, plume, "#c9800f")
    draw_plume(pen, place, scene.seconds)
    pen.at(
      place.moved(-14.0, -15.0),
      scale: 0.8,
      () => pen.label(Point {}, "{plume.height}", "#4a3410", "#ffc933"),
    )
  }

  draw_chick(pen, scene.chick, scene.seconds)
}
