// Finds another place for each sign that would be painted on the rock in front of its tile.
import ../rules/cell { Cell, Spot, cells_within }
import ../rules/preview { Heights }
import ../rules/valley { Valley }
import ../rules/words { tile_sign }
import ./space { Point, diamond, half_depth, half_width, middle_of, whole }
import ./tiles { covers }

// Where a tile's labels usually go, measured from the middle of its floor.
pub const sign_place = Point(0.0, 10.0)
pub const tag_place = Point(0.0, -8.0)

// A sign goes this far left to make room for a white number.
pub const white_shift = 9.0

pub fn plume_sign_place(is_beside_tag: Bool) -> Point {
  Point(if is_beside_tag { -21.0 } else { 0.0 }, -7.0)
}

// A sign that isn't over its own tile is tied to it, by a line from its edge to a pin. These points
// are measured from the middle of the tile's floor too.
pub data Tie { from: Point, pin: Point }
pub data MovedSign { place: Point, tie: Tie? = none }

// How far a rock reaches to either side of its middle, and behind the middle of its top.
const rock_reach = 29.0
const rock_depth = 15.0

// Any shorter, and a tie's line would be lost between its pin and its sign.
const shortest_tie = 16.0

// The places on a tile for its sign, with the best first: further back or up its own rock, and then
// at a side corner.
const own_places = [
  Point(0.0, -16.0), Point(0.0, -26.0), Point(0.0, -42.0), Point(0.0, -56.0), Point(42.0, 0.0),
  Point(-42.0, 0.0),
]

// A tied sign stays within about two columns of its tile. It can go up far enough to clear the
// tallest rock, which is 7 steps, and down to just below the tile's front corner.
const tied_area = Patch { left: -130.0, top: -124.0, right: 130.0, bottom: 40.0 }

// The places that are tried are this far apart. A sign is wide and low, and so are the gaps for it.
const tied_spacing = Point(10.0, 4.0)

// The places for a sign that's tied, with the nearest first.
const tied_places: List<Point> = tied_area.grid(tied_spacing).sorted_by(it => whole(it.length()))

// No part of a sign is ever this far from the back lane, or beyond either end of the view, so a
// patch that goes on for this far might as well have no end.
const beyond_any_sign = 400.0

const floor_pins = [
  Point(42.0, 0.0), Point(-42.0, 0.0), Point(34.0, -6.0), Point(-34.0, -6.0), Point(0.0, -22.0),
  Point(18.0, -14.0), Point(-18.0, -14.0),
]

data Patch { left: F64, top: F64, right: F64, bottom: F64 }

fn patch_at(middle: Point, width: F64, height: F64 = 16.0) -> Patch {
  (x, y) = (width / 2.0, height / 2.0)
  Patch { left: middle.x - x, top: middle.y - y, right: middle.x + x, bottom: middle.y + y }
}

fn Patch.moved(self, by: Point) -> Patch {
  Patch { left: @left + by.x, top: @top + by.y, right: @right + by.x, bottom: @bottom + by.y }
}

fn Patch.grown(self, by: F64) -> Patch {
  Patch { left: @left - by, top: @top - by, right: @right + by, bottom: @bottom + by }
}

fn Patch.overlap(self, other: Patch) -> F64 {
  max(0.0, min(@right, other.right) - max(@left, other.left))
    * max(0.0, min(@bottom, other.bottom) - max(@top, other.top))
}

// Points that fill the patch to its edges, a row at a time from the top.
fn Patch.grid(self, spacing: Point) -> List<Point> {
  across = whole((@right - @left) / spacing.x) + 1
  down = whole((@bottom - @top) / spacing.y) + 1
  List.filled_by(across * down, i => {
    Point(@left + F64(i % across) * spacing.x, @top + F64(i / across) * spacing.y)
  })
}

// Where a line from this point would meet a label, whose ends are round.
fn Patch.edge_toward(self, point: Point) -> Point {
  radius = (@bottom - @top) / 2.0
  core = Point(point.x.clamp(@left + radius, @right - radius), @top + radius)
  core.toward(point, radius / max(radius, (point - core).length()))
}

// Something that a sign should keep off, and how much that matters for each square pixel.
data Obstacle { patch: Patch, weight: F64 }

// Adds what a patch costs to `cost`, but stops once that's no better than `least`.
fn add_cost(edit cost: F64, patch: Patch, obstacles: [Obstacle], least: F64) {
  for it in obstacles {
    if cost >= least { return }
    cost += it.weight * it.patch.overlap(patch)
  }
}

// About how wide a label is. Fonts differ, so this errs on the wide side.
fn width_of(words: Str) -> F64 { 12.0 + 7.6 * F64(words.char_count()) }

// A sign at the origin, with its white number if it has one.
fn sign_of(valley: Valley, cell: Cell, heights: Heights?) -> Patch {
  sign = patch_at(Point {}, width_of(tile_sign(valley, cell)))
  white = heights?.white_number() else return sign
  Patch { ..sign, right: sign.right + width_of("{white}") }.moved(Point(-white_shift, 0.0))
}

fn has_rock(valley: Valley, cell: Cell) -> Bool {
  valley.has(:cliff, cell) or valley.has(:ledge, cell)
}

fn rock_on(valley: Valley, cell: Cell) -> Patch? {
  if not has_rock(valley, cell) { return none }
  (foot, top) = (middle_of(cell), middle_of(cell, height: valley.tiles[cell].height))
  Patch {
    left: foot.x - rock_reach,
    top: top.y - rock_depth,
    right: foot.x + rock_reach,
    bottom: foot.y + rock_depth,
  }
}

// Whether the usual place for a tile's sign is on the rock just in front of it.
fn is_behind_rock(valley: Valley, cell: Cell) -> Bool {
  rock = rock_on(valley, Cell { ..cell, lane: cell.lane + 2 }) else return false
  rock.overlap(patch_at(middle_of(cell) + sign_place, 1.0)) > 0.0
}

// Whether a tile's floor or its rock is painted at this point, with nothing standing in front.
fn shows(valley: Valley, cell: Cell, point: Point) -> Bool {
  is_own =
    point.is_inside(diamond(Point {})) or (has_rock(valley, cell) and covers(valley, cell, point))
  is_own and not tiles_around(valley, cell, 1).any(other => {
    other.lane > cell.lane and covers(valley, other, point + middle_of(cell) - middle_of(other))
  })
}

fn tiles_around(valley: Valley, cell: Cell, columns: Int) -> List<Cell> {
  cells_within(cell.column + columns + 1, from_column: cell.column - columns)
    .filter(other => other != cell and valley.tiles.has(other))
}

// The new place of each sign downwind of the perch that has to move.
pub fn moved_signs(
  valley: Valley,
  perch: Cell,
  signed: [Cell],
  heights: Map<Cell, Heights>,
  plumes: [Spot],
) -> Map<Cell, MovedSign> {
  cells = signed.filter(cell => valley.tiles.has(cell))
  var labels =
    labels_that_stay(valley, cells, heights, plumes) + out_of_sight(valley, perch, signed)
  var signs = Map<Cell, MovedSign>()
  for cell in cells.filter(it => is_behind_rock(valley, it)) {
    (sign, origin) = (sign_of(valley, cell, heights.get(cell)), middle_of(cell))

    // For speed, this leaves out the labels that no sign in `tied_area` could come near.
    near = labels
      .filter(it => it.overlap(patch_at(origin, 400.0, height: 300.0)) > 0.0)
      .map(it => it.moved(Point {} - origin))
    moved = place_on_tile(valley, cell, sign, near) else tied_place(valley, cell, sign, near)
    labels.push(sign.moved(origin + moved.place))
    if moved.tie is some(tie) { labels.extend(beads(tie).map(it => it.moved(origin))) }
    signs[cell] = moved
  }

  signs
}

// A sign would be hidden behind the chick, or off the screen beyond either end of the view.
fn out_of_sight(valley: Valley, perch: Cell, signed: [Cell]) -> List<Patch> {
  last = signed.map(cell => cell.column).max() else perch.column
  (left, right) = (F64(perch.column - 1) * half_width, (F64(last) + 1.5) * half_width)
  (top, bottom) = (-beyond_any_sign, beyond_any_sign)
  [
    patch_at(middle_of(perch, height: valley.tiles[perch].height + 2), 56.0, height: 56.0),
    Patch { left: left - beyond_any_sign, top, right: left, bottom },
    Patch { left: right, top, right: right + beyond_any_sign, bottom },
  ]
}

// A clear place at which all of the sign's writing is over its own tile.
fn place_on_tile(valley: Valley, cell: Cell, sign: Patch, labels: [Patch]) -> MovedSign? {
  place = try own_places.first_where(place => {
    moved = sign.moved(place)
    labels.all(label => label.overlap(moved) == 0.0)
      and [moved.left + 10.0, place.x, moved.right - 10.0].all(x => {
        shows(valley, cell, Point(x, place.y - 5.0))
          and shows(valley, cell, Point(x, place.y + 5.0))
      })
  })

  MovedSign { place }
}

// The place and the tie that get least in the way, and then are nearest.
fn tied_place(valley: Valley, cell: Cell, sign: Patch, labels: [Patch]) -> MovedSign {
  (pins, obstacles) = (pins_on(valley, cell), obstacles_around(valley, cell, labels))
  var best: MovedSign? = none, least = 1e30
  for place in tied_places {
    moved = sign.moved(place)
    var crowding = 0.0
    add_cost(edit crowding, moved, obstacles, least)
    for pin in pins {
      if crowding >= least { break }
      tie = Tie { from: moved.edge_toward(pin), pin }
      var cost = crowding + tie.length()
      if tie.length() < shortest_tie or cost >= least { continue }
      for bead in beads(tie) { add_cost(edit cost, bead, obstacles, least) }
      if cost < least { (best, least) = (some(MovedSign { place, tie }), cost) }
    }
  }

  best else panic("some place is far enough from a pin")
}

// The places for a pin that show. A tile that's walled in has only the corners of its outline.
fn pins_on(valley: Valley, cell: Cell) -> List<Point> {
  top = Point {}.raised(F64(valley.tiles[cell].height))
  on_rock: List<Point> = if has_rock(valley, cell) { [top, top.moved(0.0, -9.0)] } else { [] }
  pins = (on_rock + floor_pins[..]).filter(pin => {
    [-3.0, 3.0].all(x => shows(valley, cell, pin.moved(x, 2.0)))
  })

  if pins.is_empty() { diamond(Point {}, size: 0.94)[..3] } else { pins }
}

// From the worst: covering a label, touching one, being on a rock, near a label or on other land.
fn obstacles_around(valley: Valley, cell: Cell, labels: [Patch]) -> List<Obstacle> {
  others = tiles_around(valley, cell, 3)
  rocks = others
    .filter_map(other => rock_on(valley, other))
    .map(it => it.moved(Point {} - middle_of(cell)))
  floors = others.map(
    other => patch_at(middle_of(other) - middle_of(cell), half_width, height: half_depth)
  )
  labels.map(patch => Obstacle { patch, weight: 200.0 })
    + labels.map(it => Obstacle { patch: it.grown(4.0), weight: 20.0 })
    + rocks.map(patch => Obstacle { patch, weight: 1.0 })
    + labels.map(it => Obstacle { patch: it.grown(10.0), weight: 0.1 })
    + floors.map(patch => Obstacle { patch, weight: 0.03 })
}

fn Tie.length(self) -> F64 { (@pin - @from).length() }

// A row of small patches that stands for a tie's line.
fn beads(tie: Tie) -> List<Patch> {
  List.filled_by(whole(tie.length() / 4.0), i => {
    patch_at(tie.pin.toward(tie.from, 4.0 * F64(i) / tie.length()), 2.0, height: 2.0)
  })
}

fn labels_that_stay(
  valley: Valley,
  cells: [Cell],
  heights: Map<Cell, Heights>,
  plumes: [Spot],
) -> List<Patch> {
  signs = cells
    .filter(cell => not is_behind_rock(valley, cell))
    .map(cell => sign_of(valley, cell, heights.get(cell)).moved(middle_of(cell) + sign_place))
  tags = cells
    .filter(cell => heights.get(cell)?.on_route is not none)
    .map(cell => patch_at(middle_of(cell) + tag_place.moved(11.0, 0.0), 38.0))
  signs + tags + plumes.map(plume => {
    place = plume_sign_place(heights.get(plume.cell)?.on_route is not none)
    patch_at(middle_of(plume.cell) + place, width_of("{plume.height}"))
  })
}
