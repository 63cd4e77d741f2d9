// Finds another place for each sign that would be painted on the rock in front of its tile.
import ../rules/cell { Cell, Spot, cells_within }
import ../rules/preview { Heights }
import ../rules/valley { Valley }
import ../rules/words { tile_sign }
import ./space { Point, middle_of, step_height, whole }

// Where a tile's labels usually go, measured from the middle of its floor.
pub const sign_place = Point(0.0, 10.0)
pub const tag_place = Point(0.0, -8.0)

pub fn plume_sign_place(is_beside_tag: Bool) -> Point {
  Point(if is_beside_tag { -21.0 } else { 0.0 }, -7.0)
}

// A sign that isn't over its own tile is tied to it, by a line from its edge to a pin. These points
// are measured from the middle of the tile's floor too.
pub data Tie { from: Point, pin: Point }
pub data MovedSign { place: Point, tie: Tie? = none }

// How far a rock reaches to either side of its middle, and behind the middle of its top.
const rock_reach = 29.0
const rock_depth = 15.0

data Patch { left: F64, top: F64, right: F64, bottom: F64 }

fn label_at(middle: Point, width: F64) -> Patch {
  (x, y) = (width / 2.0, 8.0)
  Patch { left: middle.x - x, top: middle.y - y, right: middle.x + x, bottom: middle.y + y }
}

fn Patch.overlap(self, other: Patch) -> F64 {
  max(0.0, min(@right, other.right) - max(@left, other.left))
    * max(0.0, min(@bottom, other.bottom) - max(@top, other.top))
}

// About how wide a label is. Fonts differ, so this errs on the wide side.
fn width_of(words: Str) -> F64 { 12.0 + 7.0 * F64(words.char_count()) }

// A sign's width, with its white number if it has one.
fn sign_width(valley: Valley, cell: Cell, heights: Heights?) -> F64 {
  white = if heights is some(it) and it.most != it.on_route { width_of("{it.most}") } else { 0.0 }
  width_of(tile_sign(valley, cell)) + white
}

fn rock_on(valley: Valley, cell: Cell) -> Patch? {
  tile = try valley.tiles.get(cell)
  if tile.kind is not :cliff | :ledge { return none }
  (foot, top) = (middle_of(cell), middle_of(cell, height: tile.height))
  Patch {
    left: foot.x - rock_reach,
    top: top.y - rock_depth,
    right: foot.x + rock_reach,
    bottom: foot.y + rock_depth,
  }
}

// Whether the usual place for a tile's sign is on the rock just in front of it.
fn is_behind_rock(valley: Valley, cell: Cell) -> Bool {
  rock = rock_on(valley, Cell { ..cell, lane: cell.lane + 2 }) else return false
  rock.overlap(label_at(middle_of(cell) + sign_place, 1.0)) > 0.0
}

// The other places for a sign, with the best first: further back or up its own rock, then at a side
// corner, and if it's walled in, just beyond the back corner.
fn places_on(height: Int, width: F64) -> List<Point> {
  up = [16.0, 26.0, 42.0, 56.0].filter(rise => rise <= max(26.0, F64(height) * step_height))
  aside = rock_reach + width / 2.0
  up.map(rise => Point(0.0, -rise)) + [Point(aside, -6.0), Point(-aside, -6.0), Point(0.0, -40.0)]
}

// The new place of each sign in these cells that has to move, from the middle of its floor.
pub fn moved_signs(
  valley: Valley,
  signed: [Cell],
  heights: Map<Cell, Heights>,
  plumes: [Spot],
) -> Map<Cell, MovedSign> {
  cells = signed.filter(cell => valley.tiles.has(cell))
  var labels = labels_that_stay(valley, cells, heights, plumes), signs = Map<Cell, MovedSign>()
  for cell in cells.filter(it => is_behind_rock(valley, it)) {
    width = sign_width(valley, cell, heights.get(cell))
    rocks = cells_within(cell.column + 3, from_column: cell.column - 2)
      .filter(it => it.lane > cell.lane)
      .filter_map(it => rock_on(valley, it))
    best = places_on(valley.tiles[cell].height, width).min_by(place => {
      sign = label_at(middle_of(cell) + place, width)

      // It's worse to cover another label than to be on a rock.
      whole(10.0 * labels.sum(it => it.overlap(sign)) + rocks.sum(it => it.overlap(sign)))
    })

    signs[cell] = MovedSign { place: best else panic("every tile has corners") }
    labels.push(label_at(middle_of(cell) + signs[cell].place, width))
  }

  signs
}

fn labels_that_stay(
  valley: Valley,
  cells: [Cell],
  heights: Map<Cell, Heights>,
  plumes: [Spot],
) -> List<Patch> {
  signs = cells
    .filter(cell => not is_behind_rock(valley, cell))
    .map(
      cell => label_at(middle_of(cell) + sign_place, sign_width(valley, cell, heights.get(cell)))
    )
  tags = cells
    .filter(cell => heights.get(cell)?.on_route is not none)
    .map(cell => label_at(middle_of(cell) + tag_place.moved(9.0, 0.0), 34.0))
  signs + tags + plumes.map(plume => {
    place = plume_sign_place(heights.get(plume.cell)?.on_route is not none)
    label_at(middle_of(plume.cell) + place, width_of("{plume.height}"))
  })
}
