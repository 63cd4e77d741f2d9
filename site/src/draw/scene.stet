// Puts the whole picture together, from the back to the front.
import extra/gestures { Placement }
import ../rules/cell { Cell, Spot, cells_within }
import ../rules/game { Game }
import ../rules/preview { Heights, Preview, Prospect }
import ../rules/route { Route }
import ../rules/valley { Valley }
import ./air { draw_canopy, draw_footprint, draw_route }
import ./backdrop { Frame, draw_distance, draw_foreground, draw_wind }
import ./bloom { draw_petals }
import ./chick { Chick, draw_chick, draw_nest, draw_pennant, draw_plume }
import ./cloud { draw_cloud }
import ./easing { Easing }
import ./labels {
  draw_hidden_edges, draw_hint_arrow, draw_plumb_line, draw_plume_sign, draw_sign, draw_tie,
}
import ./layout { MovedSign }
import ./pen { Pen }
import ./space { Point, diamond, half_width, middle_of }
import ./tiles { draw_features, draw_floor }

pub data Scene {
  game: read Game,
  land: read Valley,
  heights: read Map<Cell, Heights>,
  moved_signs: read Map<Cell, MovedSign>,
  openings: [Cell],
  cursor: Cell?,
  hinted: Cell?,
  preview: Preview?,
  route: Route?,
  plumes: [Spot],
  chick: Chick,
  easing: read Easing,
  seconds: F64,
}

pub fn draw_scene(pen: Pen, scene: Scene, camera: Placement, size: Point) {
  // The ground is tinted just where the canopy's roof is.
  claim before draw_footprint(_, _, cell) { scene.easing.roof.has(cell) }
  claim every place, _ in scene.easing.roof { draw_footprint(cell: place) called }
  claim before draw_canopy(_, roof, _) { identical(roof, scene.easing.roof) }
  claim scene.game.is_crossed() or draw_canopy called

  // Signs are read from the land as the player has made it, or as it would be with the tile that's
  // being tried. Until the chick is across, every tile ahead of it has one, and so does each plume.
  spec valley = if scene.preview is some(preview) { preview.valley } else { scene.game.valley }
  spec heights = if scene.preview is some(preview) { preview.heights } else { scene.heights }

  claim before draw_sign(_, land, cell, height, _) {
    identical(land, valley) and height == heights.get(cell)
  }

  claim if not scene.game.is_crossed() {
    every place, _ in valley.tiles {
      place.column <= scene.game.perch.column or draw_sign(cell: place) called
    }
  }

  claim if not scene.game.is_crossed() {
    every place, moved in scene.moved_signs {
      if moved.tie is some(line) { draw_tie(cell: place, tie: line) called }
    }
  }

  claim if not scene.game.is_crossed() {
    every spot in scene.plumes { draw_plume_sign(plume: spot) called }
  }

  (left, top) = camera.point_under(0.0, 0.0)
  (right, bottom) = camera.point_under(size.x, size.y)
  frame = Frame { left, top, right, bottom }
  (first, last) = frame.span(half_width)
  cells = cells_within(min(last + 1, scene.game.column_count()), from_column: first)
  pen.at(Point(camera.x, camera.y), scale: camera.scale, () => {
    draw_distance(pen, frame, scene.seconds)
    if scene.easing.cloud is some(column) { draw_cloud(pen, frame, column, scene.seconds) }
    draw_ground(pen, scene, cells)
    for cell in cells { draw_standing(pen, scene, cell) }
    draw_foreground(pen, frame)
    draw_wind(pen, frame, scene.seconds)
    if scene.game.is_crossed() {
      draw_petals(pen, middle_of(scene.game.perch), scene.seconds)
    } else {
      draw_air(pen, scene)
    }

    draw_chick(pen, scene.chick, scene.seconds)
  })
}

fn draw_ground(pen: Pen, scene: Scene, cells: [Cell]) {
  for cell in cells {
    pen.polygon(diamond(middle_of(cell), size: 0.92), "#ffffff20")
  }

  for cell in cells {
    draw_rising(pen, scene, cell, () => draw_floor(pen, scene.land, cell))
  }

  for cell in scene.openings {
    pen.at(middle_of(cell), opacity: 0.8 + 0.2 * (scene.seconds * 3.0).sin(), () => {
      pen.polygon(diamond(Point {}, size: 0.8), "#ffffff48")
      pen.dashed(0.0, () => pen.outline(diamond(Point {}, size: 0.8), "#ffffff", 1.8))
    })
  }

  for plume in scene.plumes {
    pen.outline(diamond(middle_of(plume.cell), size: 0.45), "#e9a416", 2.0)
  }

  for cell, _ in scene.easing.roof { draw_footprint(pen, scene.easing.roof, cell) }
}

fn draw_rising(pen: Pen, scene: Scene, cell: Cell, draw: fn()) {
  risen = scene.easing.risen.get(cell) else return
  pen.at(middle_of(cell).raised(2.0 * (risen - 1.0)), opacity: risen, () => draw())
}

fn draw_standing(pen: Pen, scene: Scene, cell: Cell) {
  game = scene.game
  draw_rising(pen, scene, cell, () => {
    draw_features(pen, scene.land, cell, scene.seconds)
    if not game.valley.has(:ledge, cell) { return }
    top = Point {}.raised(F64(game.valley.tiles[cell].height))
    if game.level.has_flag(cell) { draw_pennant(pen, top.moved(16.0, -6.0), scene.seconds) }
    if cell == game.level.nest or game.level.eyrie() == cell { draw_nest(pen, top) }
  })

  if scene.preview is some(preview) and preview.cell == cell {
    pen.at(middle_of(cell).raised(0.4), opacity: 0.7, () => {
      draw_floor(pen, preview.valley, cell)
      draw_features(pen, preview.valley, cell, scene.seconds)
    })
  }
}

fn draw_air(pen: Pen, scene: Scene) {
  present = Prospect { valley: scene.game.valley, route: scene.route, heights: scene.heights }
  prospect = present.or_preview(scene.preview)
  draw_canopy(pen, scene.easing.roof, scene.seconds)
  if scene.cursor is some(cell) { pen.outline(diamond(middle_of(cell)), "#ffffff", 2.5) }
  draw_red_line(pen, scene, prospect)
  for plume in scene.plumes {
    draw_plumb_line(pen, scene.game.valley, plume, "#b36b05")
    draw_plume(pen, middle_of(plume.cell, height: plume.height), scene.seconds)
  }

  draw_signs(pen, scene, prospect)
  if scene.hinted is some(cell) { draw_hint_arrow(pen, cell, scene.seconds) }
}

// The tags hang from this line, so it follows a preview as they do. It's faint until it's real.
fn draw_red_line(pen: Pen, scene: Scene, prospect: Prospect) {
  route = prospect.route else return
  pen.at(Point {}, opacity: if route.path == scene.route?.path { 1.0 } else { 0.6 }, () => {
    draw_route(pen, prospect.valley, route, scene.seconds)
  })
}

fn draw_signs(pen: Pen, scene: Scene, prospect: Prospect) {
  // This is a step toward `draw_scene`'s claim, which takes ten times as long to prove without it.
  claim every place, _ in prospect.valley.tiles {
    place.column <= scene.game.perch.column or draw_sign(cell: place) called
  }

  Prospect { valley, heights, .. } = prospect
  for cell, moved in scene.moved_signs {
    draw_hidden_edges(pen, valley.tiles[cell].kind, cell, moved)
  }

  for cell, moved in scene.moved_signs {
    if moved.tie is some(tie) { draw_tie(pen, valley.tiles[cell].kind, cell, tie) }
  }

  for cell, _ in valley.tiles {
    // The chick can't turn back, so the tiles behind it need no signs.
    if cell.column > scene.game.perch.column {
      draw_sign(pen, valley, cell, heights.get(cell), scene.moved_signs.get(cell))
    }
  }

  for plume in scene.plumes {
    draw_plume_sign(pen, plume, heights.get(plume.cell)?.on_route is not none)
  }
}
