import random
import ../rules/flags { RunNumber }
import ../rules/game { Game, Move, known_crossing }
import ../rules/level { Level }
import ../rules/move_helpers { at, way_to_flag }
import ../rules/places { level_of }
import ../rules/preview { heights_to_show }
import ../rules/valley { Kind, Tile }
import ./sign_helpers { signs_in, some_crowded_slope, tie_of }

// The tile that's painted at a point of the picture. This asks where the rocks are really painted,
// and doesn't use the layout's own guess.
fn tile_at(valley: Valley, point: Point) -> Cell? {
  near = valley.tiles.keys().filter(cell => (middle_of(cell).x - point.x).abs() <= half_width)
  standing = near.filter(cell => covers(valley, cell, point - middle_of(cell)))
  standing.max_by(cell => cell.lane)
    else near.first_where(cell => point.is_inside(diamond(middle_of(cell))))
}

fn is_on_other_rock(valley: Valley, cell: Cell, point: Point) -> Bool {
  other = tile_at(valley, point) else return false
  other != cell
    and valley.tiles[other].kind is :cliff | :ledge
    and covers(valley, other, point - middle_of(other))
}

// The middle of a sign, and of its white number if it has one.
fn writing_of(valley: Valley, cell: Cell, heights: Heights?, place: Point) -> List<Point> {
  middle = middle_of(cell) + place
  if heights is none or heights?.most == heights?.on_route { return [middle] }
  [middle.moved(-9.0, 0.0), middle.moved(width_of(tile_sign(valley, cell)) / 2.0, 0.0)]
}

// Whether rocks hide both side corners of a tile and its back.
fn is_walled_in(valley: Valley, cell: Cell) -> Bool {
  [Point(-42.0, 0.0), Point(42.0, 0.0), Point(0.0, -20.0)].all(
    point => tile_at(valley, middle_of(cell) + point) != cell
  )
}

// However crowded the valley is, each moved sign is over its own tile or is tied to it.
fn expect_owned_signs(valley: Valley, heights: Map<Cell, Heights>, signs: Map<Cell, MovedSign>) {
  for cell, moved in signs {
    if moved.tie is some(tie) {
      sign = sign_of(valley, cell, heights.get(cell)).moved(moved.place)
      expect sign.overlap(patch_at(tie.from, 1.0, height: 1.0)) > 0.0
      expect sign.overlap(patch_at(tie.pin, 16.0)) == 0.0
      expect tile_at(valley, middle_of(cell) + tie.pin) == cell
        or (is_walled_in(valley, cell) and tie.pin.is_inside(diamond(Point {})))
    } else {
      for point in writing_of(valley, cell, heights.get(cell), moved.place) {
        expect tile_at(valley, point) == cell
      }
    }
  }
}

fn expect_plain_signs(game: Game) {
  (valley, signs) = (game.valley, signs_in(game))
  cells = cells_within(game.column_count(), from_column: game.perch.column + 1)
    .filter(cell => valley.tiles.has(cell))
  heights = heights_to_show(game.canopy(), game.route())
  expect_owned_signs(valley, heights, signs)
  for cell in cells {
    sign = middle_of(cell) + (signs.get(cell)?.place else sign_place)
    rocks = valley.tiles.keys()
      .filter(it => it.lane > cell.lane and valley.tiles[it].kind is :cliff | :ledge)
    expect not rocks.any(rock => covers(valley, rock, sign - middle_of(rock)))
  }

  var labels = labels_that_stay(valley, cells, heights, valley.plumes)
  for cell, moved in signs {
    sign = sign_of(valley, cell, heights.get(cell)).moved(middle_of(cell) + moved.place)

    // One that's off its tile doesn't even touch another label, or it might read as part of that.
    gap = if moved.tie is none { 0.0 } else { 3.0 }
    expect labels.all(other => other.overlap(sign.grown(gap)) == 0.0)
    for point in writing_of(valley, cell, heights.get(cell), moved.place) {
      expect not is_on_other_rock(valley, cell, point)
    }

    // It's in the part of the picture that the view shows.
    expect sign.left >= F64(game.perch.column - 1) * half_width
    expect sign.right <= (F64(game.column_count()) + 0.5) * half_width
    labels.push(sign)
  }

  // No label hides any of a tie.
  for cell, moved in signs {
    tie = moved.tie else continue
    for step in 0..20 {
      point = middle_of(cell) + tie.pin.toward(tie.from, F64(step) / 25.0)
      expect labels.all(label => label.overlap(patch_at(point, 1.0, height: 1.0)) == 0.0)
    }
  }
}

fn expect_plain_signs_along(level: Level, moves: [Move]) {
  var game = Game(level)
  for move in moves {
    if move == :leap or game.loose.is_empty() { expect_plain_signs(game) }
    game.play(move)
  }
}

test "in the chapters, no sign is on another tile's rock, and none moves onto a label" {
  level = level_of(each(1, 2, 3, 4, 5, 6, 7))
  expect_plain_signs_along(level, known_crossing(level))
}

test "in a run, no sign is on another tile's rock, and none moves onto a label" (run: RunNumber) {
  set_time_limit(120s)
  expect_plain_signs_along(Level.endless(run), way_to_flag(run, 6))
}

test "a sign moves back, or to a corner if the rock is taller, and stays behind a low one" {
  var valley = Valley {}
  (valley.tiles[at(1, 4)], valley.tiles[at(4, 1)]) = (Tile(:ledge), Tile(:meadow))
  for (height, place) in [(2, none), (3, some(Point(0.0, -16.0))), (6, some(Point(42.0, 0.0)))] {
    valley.tiles[at(4, 3)] = Tile { kind: :ledge, height }
    expect moved_signs(valley, at(1, 4), [at(4, 1), at(4, 3)], Map(), []).get(at(4, 1))
      == place.map(it => MovedSign { place: it })
  }
}

test "a sign finds room beside a neighbor's, and where rocks stand on three sides of it" {
  run: RunNumber = each(958, 3254, 3514)
  expect_plain_signs_along(Level.endless(run), way_to_flag(run, 6))
}

test "a slope's sign and its white number aren't left on a neighbor" {
  (run, moves, slope) = some_crowded_slope()
  game = Game.replay(Level.endless(run), moves)
  expect tile_sign(game.valley, slope) == "+1 ▲1"
  expect tile_at(game.valley, middle_of(slope) + tie_of(game, slope).pin) == slope
  expect_plain_signs(game)
}

test "in a valley of any tiles, each moved sign is over its own tile or is tied to it" (seed: u32) {
  set_time_limit(120s)
  var rng = random.new(seed), valley = Valley {}, heights = Map<Cell, Heights>()
  cells = cells_within(6, from_column: 1)
  valley.tiles[at(1, 4)] = Tile(:ledge)
  for cell in cells {
    kind = Kind.all[rng.below(Kind.all.size)]
    height = if kind is :cliff | :ledge { rng.between(kind.height, 7) } else { kind.height }
    valley.tiles[cell] = Tile { kind, height }
    on_route = if rng.chance(0.2) { some(5) } else { none }
    if rng.chance(0.7) {
      heights[cell] = Heights { most: rng.between(5, 12), on_route }
    }
  }

  expect_owned_signs(valley, heights, moved_signs(valley, at(1, 4), cells, heights, []))
}
