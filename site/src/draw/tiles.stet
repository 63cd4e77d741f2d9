// The six kinds of tile. Each is drawn with the middle of its cell's floor at the origin.
import math { pi }
import ../rules/cell { Cell }
import ../rules/valley { Kind, Tile, Valley }
import ./pen { Pen }
import ./space { Point, diamond, fraction, on_tile, scatter }

// Rocks narrow toward the top, so that they hide less of what's behind them.
const rock_top = 25.0
const rock_foot = 34.0

const floor = diamond(Point {})

// Whatever is on a tile's floor or stands above it.
pub fn draw_features(pen: Pen, valley: Valley, cell: Cell, seconds: F64) {
  Tile { kind, height } = valley.tiles.get(cell) else return
  seed = seed_of(cell)
  match kind {
    :meadow => draw_meadow(pen, seed)
    :field => draw_field(pen)
    :slope => draw_slope(pen, valley, cell)
    :lake => draw_lake(pen, valley, cell, seed, seconds)
    :cliff => draw_cliff(pen, height, seed)
    :ledge => draw_ledge(pen, height, seed)
  }

  lift = valley.lift(cell)
  if lift > 0 or kind == :lake { draw_draft(pen, lift, seed, seconds) }
}

// Whether a tile's rock or ramp is painted over this point, which is measured from the same origin.
pub fn covers(valley: Valley, cell: Cell, point: Point) -> Bool {
  Tile { kind, height } = valley.tiles[cell]
  match kind {
    :meadow | :field | :lake => false
    :slope => {
      [_, _, right, front] = floor
      [left, near, far, low] = ramp(valley, cell)
      point.is_inside([left, near, far, low]) or point.is_inside([front, right, far])
    }
    :cliff | :ledge => any layer in 0..=height {
      point.is_inside(rock_ring(layer, height, seed_of(cell)))
    }
  }
}

fn seed_of(cell: Cell) -> Int { cell.column * 7 + cell.lane }

pub fn draw_floor(pen: Pen, valley: Valley, cell: Cell) {
  tile = valley.tiles.get(cell) else return
  color = match tile.kind {
    :meadow | :ledge => ["#93c36b", "#9cc970", "#8bbd69"][(cell.column + cell.lane) % 3]
    :field => "#54362f"
    :slope => "#a9bd62"
    :lake => "#459ccb"
    :cliff => "#86ad70"
  }

  [left, _, right, front] = floor
  pen.polygon([left, front, front.moved(0.0, 16.0), left.moved(0.0, 16.0)], "#77688a")
  pen.polygon([front, right, right.moved(0.0, 16.0), front.moved(0.0, 16.0)], "#a3878a")
  rim = [left, front, right, right.moved(0.0, 5.0), front.moved(0.0, 5.0), left.moved(0.0, 5.0)]
  pen.polygon(rim, color)
  pen.polygon(rim, "#1c2a4a40")
  pen.polygon(floor, color)
  pen.outline(floor, "#ffffff30", 1.0)
}

// A point somewhere on the tile, away from its edges.
fn somewhere(seed: Int, index: Int) -> Point {
  on_tile(1.5 * scatter(seed, index) - 0.75, 1.5 * scatter(seed, index + 50) - 0.75)
}

fn draw_meadow(pen: Pen, seed: Int) {
  for i in 0..4 {
    root = somewhere(seed, i)
    pen.line([root.moved(-3.0, -4.0), root, root.moved(2.0, -5.0)], "#689f52", 1.3)
    pen.dot(somewhere(seed, i + 10), 1.7, ["#fffaf0", "#ffe27a", "#f7b7cd"][i % 3])
  }

  if scatter(seed, 20) > 0.7 {
    pen.at(on_tile(0.6, -0.45), () => draw_pine(pen))
    pen.at(on_tile(0.65, 0.1), scale: 0.7, () => draw_pine(pen))
  } else if scatter(seed, 20) < 0.35 {
    bush = on_tile(0.5, scatter(seed, 21) - 0.5)
    pen.oval(bush.moved(-3.0, 2.0), 11.0, 4.0, "#2f5a3a40")
    pen.dot(bush.moved(-4.0, -2.0), 5.5, "#4d8a4d")
    pen.dot(bush.moved(3.0, -4.0), 7.0, "#5e9f55")
  }
}

fn draw_field(pen: Pen) {
  for row in 0..5 {
    across = F64(row - 2) * 0.36
    (from, to) = (on_tile(-0.8, across), on_tile(0.8, across))
    pen.line([from.moved(0.0, 2.0), to.moved(0.0, 2.0)], "#3b2525", 4.0)
    pen.line([from, to], "#774c39", 3.0)
  }
}

fn rises_to_front(valley: Valley, cell: Cell) -> Bool { valley.has(:cliff, cell.downwind(:right)) }

// The corners of a slope, which rises toward one of its downwind edges.
fn ramp(valley: Valley, cell: Cell) -> [Point; 4] {
  [left, back, right, front] = floor
  (low, high) = if rises_to_front(valley, cell) { (back, front) } else { (front, back) }
  [left, high.raised(1.7), right.raised(1.7), low]
}

fn draw_slope(pen: Pen, valley: Valley, cell: Cell) {
  [_, _, right, front] = floor
  [left, near, far, low] = ramp(valley, cell)
  faces_front = rises_to_front(valley, cell)
  pen.polygon([front, right, far, if faces_front { near } else { front }], "#b99774")
  if faces_front { pen.polygon([left, front, near], "#8a7068") }
  pen.polygon([left, near, far, low], if faces_front { "#b9c463" } else { "#ccd372" })
  for share in [0.25, 0.5, 0.75] {
    pen.line([left.toward(near, share), low.toward(far, share)], "#97a74e", 1.3)
  }

  pen.line([near, far], "#f3f0b4", 2.0)
}

fn draw_lake(pen: Pen, valley: Valley, cell: Cell, seed: Int, seconds: F64) {
  pen.glow(Point {}, 42.0, 23.0, "#2f7ab8")

  // Lakes that touch run together, with no shore between them.
  shore = diamond(Point {}, size: 0.95)
  for edge, neighbor in cell.neighbors() {
    if not valley.has(:lake, neighbor) {
      pen.line([shore[edge], shore[(edge + 1) % 4]], "#9fdbe6", 3.0)
    }
  }

  for i in 0..5 {
    ripple = somewhere(seed, i) * 0.85
    reach = 4.0 + 3.0 * (seconds * 1.3 + F64(i + seed)).sin()
    pen.line([ripple.moved(-reach, 0.0), ripple.moved(reach, 0.0)], "#d8f4ffa0", 1.3)
  }
}

fn draw_cliff(pen: Pen, height: Int, seed: Int) {
  top = if height >= 6 { "#f4f3fb" } else { "#c0bccb" }
  draw_rock(pen, height, seed, ["#555879", "#696b8b", "#85849f", "#a29db2"], top)
  for (root, size) in [(on_tile(-0.78, -0.6), 1.0), (on_tile(0.55, 0.8), 0.8)] {
    pen.at(root, scale: size, () => draw_pine(pen))
  }
}

fn draw_pine(pen: Pen) {
  pen.line([Point {}, Point(0.0, -8.0)], "#54362f", 2.5)
  for tier in [0.0, 1.0, 2.0] {
    (foot, reach) = (Point(0.0, -4.0 - 7.0 * tier), 9.0 - 2.0 * tier)
    pen.polygon(
      [foot.moved(-reach, 0.0), foot.moved(0.0, -13.0), foot.moved(reach, 0.0)],
      "#2f6553",
    )
    pen.polygon([foot, foot.moved(0.0, -13.0), foot.moved(reach, 0.0)], "#468360")
  }
}

fn draw_ledge(pen: Pen, height: Int, seed: Int) {
  draw_rock(pen, height, seed, ["#9f6557", "#bb7c60", "#db9c70", "#efb983"], "#f8dcaa")
  pen.polygon(
    rock_ring(height, height, seed).map(point => point.toward(Point {}.raised(F64(height)), 0.22)),
    "#b5cf7c",
  )
}

// A rock has one layer for each step of its height, so that they can be counted.
fn draw_rock(pen: Pen, height: Int, seed: Int, faces: [Str], top: Str) {
  for layer in 0..height {
    (lower, upper) = (rock_ring(layer, height, seed), rock_ring(layer + 1, height, seed))
    for i, color in faces {
      face = [lower[i], lower[i + 1], upper[i + 1], upper[i]]
      pen.polygon(face, color)
      pen.outline(face, color, 1.0)
    }

    pen.line(lower[..5], "#2a204028", 1.5)
  }

  pen.polygon(rock_ring(height, height, seed), top)
}

// Eight corners round a rock at one layer. The first five are the ones in view, from left to right.
fn rock_ring(layer: Int, height: Int, seed: Int) -> List<Point> {
  radius = rock_foot + (rock_top - rock_foot) * F64(layer) / F64(height)
  List.filled_by(8, corner => {
    angle = pi - F64(corner) * pi / 4.0 + 0.3 * (scatter(seed, corner) - 0.5)
    reach = radius + 5.0 * (scatter(seed + layer * 31, corner) - 0.5)
    Point(angle.cos() * reach, angle.sin() * reach * 0.58).raised(F64(layer))
  })
}

// Small arrows that ride the air, up or down. There are more of them where it's stronger.
fn draw_draft(pen: Pen, lift: Int, seed: Int, seconds: F64) {
  count = 2 * lift.abs()
  (color, point) = if lift > 0 { ("#ffbe6b", -4.0) } else { ("#e6f8ff", 4.0) }
  for i in 0..count {
    age = fraction(seconds * 0.3 + F64(i) / F64(count) + scatter(seed, 30))
    place = (somewhere(seed, i + 40) * 0.8).raised(4.0 * if lift > 0 { age } else { 1.0 - age })
    pen.at(place, opacity: (age * pi).sin(), () => {
      pen.line([Point(-4.0, 0.0), Point(0.0, point), Point(4.0, 0.0)], color, 1.8)
    })
  }
}

// A tile by itself, as on a card.
pub fn draw_sample(pen: Pen, kind: Kind) {
  cell = Cell { column: 0, lane: 1 }
  var valley = Valley {}
  valley.tiles[cell] = Tile(kind)
  draw_floor(pen, valley, cell)
  draw_features(pen, valley, cell, 0.0)
}
