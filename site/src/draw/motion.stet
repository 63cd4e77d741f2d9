// Where the chick is drawn. A flight's progress is counted in tiles, and is 0 at the top of the
// leap.
import ../rules/cell { Cell }
import ../rules/game { Game }
import ../rules/route { Route }
import ../rules/valley { Valley }
import ./chick { Chick }
import ./space { Point, middle_of }

pub fn resting_chick(game: Game, has_route: Bool, seconds: F64) -> Chick {
  chick = Chick {
    place: summit(game.valley, game.perch),
    pose: if has_route { :eager } else { :perched },
    feathers: game.feathers,
    plumes: game.plumes_caught(),
  }

  if not game.is_crossed() { return chick }
  hover = Point(-24.0 + 24.0 * (seconds * 0.9).sin(), -58.0 + 12.0 * (seconds * 1.8).sin())
  Chick { ..chick, place: chick.place + hover, pose: :flapping, tilt: -0.25 }
}

pub fn flying_chick(game: Game, route: Route, progress: F64) -> Chick {
  place = place_along(game.valley, route, progress)
  ahead = place_along(game.valley, route, progress + 0.3) - place
  Chick {
    place,
    pose: :gliding,
    tilt: (ahead.y / 50.0).clamp(-0.45, 0.45),
    feathers: game.feathers,
    plumes: game.plumes_caught(),
  }
}

// A smooth curve from the perch, through every spot of the route, and down onto the ledge.
pub fn place_along(valley: Valley, route: Route, progress: F64) -> Point {
  index = progress.floor().to_int_clamped(-1, route.path.size)
  t = progress - F64(index)
  before = waypoint(valley, route, index - 1)
  from = waypoint(valley, route, index)
  to = waypoint(valley, route, index + 1)
  after = waypoint(valley, route, index + 2)
  bend = (from * 2.0 - before - to).toward(to * 2.0 - from - after, t)
  from.toward(to, t) + bend * (t * (1.0 - t) / 2.0)
}

fn waypoint(valley: Valley, route: Route, index: Int) -> Point {
  if index < 0 { return summit(valley, route.path[0].cell) }
  spot = route.path.get(index) else return summit(valley, route.landing().cell)
  middle_of(spot.cell, height: spot.height)
}

fn summit(valley: Valley, cell: Cell) -> Point {
  middle_of(cell, height: valley.tiles[cell].height)
}
