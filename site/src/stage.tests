import test_tabs { TestColor, wait }
import ./draw/camera { cell_at }
import ./draw/space { middle_of }
import ./helpers { Player, start }
import ./rules/game { Game }
import ./rules/move_helpers { at }
import ./rules/places { level_of }
import ./rules/valley { Kind }

with test_tabs

// The first valley, with nothing moving in it.
fn start_still() -> Player {
  player = start(1)
  player.tab.set_reduced_motion(true)
  player
}

// The color at a point of the picture, once the pointer has left and everything has settled.
fn settled_color(player: Player, point: Point) -> TestColor {
  player.tab.hover("Hint")
  wait(1500ms)
  player.color_at(point)
}

test "the canopy is painted over a meadow only while the chick can reach it" {
  set_time_limit(60s)
  player = start_still()
  meadow = middle_of(at(6, 1)).moved(-20.0, -4.0)
  bare = settled_color(player, meadow)
  player.click(at(5, 2))
  expect settled_color(player, meadow) == bare
  player.click(at(4, 1))
  expect settled_color(player, meadow).r > bare.r + 10
  player.tab.click("Undo")
  expect settled_color(player, meadow) == bare
}

test "the canopy's roof is painted up to the chick's height, and no higher" {
  set_time_limit(60s)
  player = start_still()

  // Over a field here the chick is at 5, and over the meadows after it at 4 and 3.
  back_corner = middle_of(at(6, 0))
  (under, over) = (back_corner.raised(2.5).moved(4.0, 0.0), back_corner.raised(3.5).moved(4.0, 0.0))
  player.tab.click("Meadow")
  player.click(at(5, 2))
  (bare_under, bare_over) = (settled_color(player, under), player.color_at(over))
  player.click(at(4, 1))
  expect settled_color(player, under).r > bare_under.r + 10
  expect player.color_at(over) == bare_over
}

test "in flight, the canopy is no longer painted over ground that the chick has passed" {
  set_time_limit(60s)
  player = start_still()
  meadow = middle_of(at(3, 6)).moved(20.0, -4.0)
  player.click(at(4, 3))
  covered = settled_color(player, meadow)
  player.tab.click("Leap")
  wait(1500ms)
  passed = player.color_at(meadow)
  expect player.advice() == "Gliding…" and covered.r > passed.r + 10
  wait(2s)
  expect player.advice() != "Gliding…" and player.color_at(meadow) == passed
}

test "the route is painted over the tiles that it crosses, at its height" {
  set_time_limit(60s)
  player = start_still()
  red = TestColor { r: 214, g: 69, b: 93, a: 255 }
  white = TestColor { r: 255, g: 255, b: 255, a: 255 }
  player.click(at(4, 5))
  expect settled_color(player, middle_of(at(4, 5))) == red
  expect settled_color(player, middle_of(at(3, 2))) != red
  expect settled_color(player, middle_of(at(5, 4)).raised(5.0)) == white
  expect settled_color(player, middle_of(at(5, 4)).raised(4.0)) != white
}

test "a tag is tied to the red line, and a plume's sign makes room for it" {
  set_time_limit(60s)
  player = start_still()
  red = TestColor { r: 214, g: 69, b: 93, a: 255 }
  gold = TestColor { r: 255, g: 201, b: 51, a: 255 }
  top_of_sign = middle_of(at(4, 3)).moved(0.0, -13.5)
  expect settled_color(player, top_of_sign) == gold
  player.click(at(4, 3))
  expect settled_color(player, top_of_sign) == red
  expect player.color_at(top_of_sign.moved(-21.0, 0.0)) == gold
  expect every steps in 1..=4 {
    player.color_at(middle_of(at(5, 4)).raised(F64(steps))) == red
  }
}

test "while a tile is being tried, the route that it would make is painted faintly" {
  set_time_limit(60s)
  player = start_still()
  thread = middle_of(at(5, 4)).raised(4.0)
  bare = settled_color(player, thread)
  player.point_at(at(4, 3))
  wait(250ms)
  tried = player.color_at(thread)
  player.click(at(4, 3))
  expect settled_color(player, thread).g + 20 < tried.g < bare.g - 20
}

test "a tile's sign has a height beside it only if the chick can get there" {
  set_time_limit(60s)
  player = start_still()
  for (column, lane, is_reached) in [(2, 3, true), (3, 2, true), (2, 7, false)] {
    color = settled_color(player, middle_of(at(column, lane)).moved(12.0, 4.0))
    expect (color.b > 230) == is_reached
  }
}

test "a tile that's laid gets a sign with writing on it, on its own cell" {
  set_time_limit(60s)
  player = start_still()
  orange = TestColor { r: 201, g: 80, b: 28, a: 255 }
  sign = middle_of(at(6, 5)).moved(0.0, 10.0)
  expect settled_color(player, sign.moved(0.0, 6.5)) != orange
  player.click(at(6, 5))
  expect settled_color(player, sign.moved(0.0, 6.5)) == orange
  expect any x in -6..=6 { player.color_at(sign.moved(F64(x), 0.0)).b > 150 }
}

test "a tile is painted where it's laid, and a rock is as tall as its sign says" {
  set_time_limit(60s)
  player = start_still()
  earth = TestColor { r: 84, g: 54, b: 47, a: 255 }
  snow = TestColor { r: 244, g: 243, b: 251, a: 255 }
  turf = TestColor { r: 181, g: 207, b: 124, a: 255 }
  corner = middle_of(at(6, 5)).moved(51.0, 0.0)
  expect settled_color(player, corner) != earth
  player.click(at(6, 5))
  expect settled_color(player, corner) == earth
  for (column, lane, height, top) in [(8, 1, 6.0, snow), (5, 4, 3.0, turf)] {
    for depth in [-7.0, 7.0] {
      expect player.color_at(middle_of(at(column, lane)).raised(height).moved(0.0, depth)) == top
    }
  }
}

test "a plume is painted at its height until the chick catches it" {
  set_time_limit(60s)
  player = start_still()
  plume = middle_of(at(4, 3)).raised(5.0)
  player.click(at(4, 3))
  expect shows_plume(player, plume)
  expect not shows_plume(player, plume.raised(-1.0)) and not shows_plume(player, plume.raised(1.0))
  player.tab.click("Leap")
  wait(2250ms)
  expect player.advice() == "Gliding…" and not shows_plume(player, plume)
  expect shows_plume(player, middle_of(at(7, 6)).raised(5.0))
}

fn shows_plume(player: Player, middle: Point) -> Bool {
  gold = TestColor { r: 255, g: 201, b: 51, a: 255 }
  any x in -4..=4 { player.color_at(middle.moved(F64(x), 0.0)) == gold }
}

test "a hint marks its own cell, and the mist is lit where the held tile would help" {
  set_time_limit(60s)
  player = start_still()
  expect settled_color(player, middle_of(at(4, 7))).r > player.color_at(middle_of(at(6, 7))).r + 10
  red = TestColor { r: 214, g: 69, b: 93, a: 255 }
  rim = middle_of(at(4, 3)).moved(50.0, 0.0)
  expect player.color_at(rim) != red
  player.tab.click("Hint")
  expect settled_color(player, rim) == red
}

// Whether there's fur just above this point, as there is when the chick's feet are at it. It tilts
// as it flies, so this looks in three places.
fn shows_chick(player: Player, feet: Point) -> Bool {
  fur = TestColor { r: 217, g: 145, b: 63, a: 255 }
  [-12.0, -9.0, -6.0].any(x => player.color_at(feet.moved(x, -12.0)) == fur)
}

test "the chick is painted on its nest, then at each spot of its route, and then on the ledge" {
  set_time_limit(120s)
  player = start_still()
  (nest, ledge) = (middle_of(at(1, 4)).raised(4.0), middle_of(at(5, 4)).raised(3.0))
  player.click(at(4, 3))
  expect shows_chick(player, nest) and not shows_chick(player, ledge)

  // At this rate, it's over the middle of a tile in every fifth frame.
  player.tab.set_frame_rate(12)
  player.tab.click("Leap")
  route = [(2, 3, 4), (3, 2, 3), (4, 3, 5), (5, 4, 5)]
  var seen = List<(Int, Int, Int)>()
  var frames_out_of_step = 0
  for _ in 0..33 {
    wait(1s / 12)
    for spot in route {
      feet = middle_of(at(spot.0, spot.1)).raised(F64(spot.2))
      if seen.last() != spot and shows_chick(player, feet) { seen.push(spot) }
    }

    // The plume is counted as the chick is seen to get to it.
    if seen.has((4, 3, 5)) != (player.tallies()[1] == "1 of 3 plumes") { frames_out_of_step += 1 }
  }

  expect seen == route and frames_out_of_step <= 2
  expect shows_chick(player, ledge) and not shows_chick(player, nest)
}

test "a loose tile takes a click wherever it's painted, and nowhere that it isn't" {
  set_time_limit(120s)
  (kind, paints) = each(
    (Kind.cliff, "555879 696b8b 85849f a29db2 c0bccb"),
    (Kind.ledge, "9f6557 bb7c60 db9c70 efb983 f8dcaa b5cf7c"),
    (Kind.slope, "b99774 ccd372"),
  )

  player = start(7)
  player.tab.set_reduced_motion(true)
  cell = at(19, 6)
  bare = Game(level_of(7))
  laid = Game.replay(bare.level, [:lay(kind, cell)])

  // These are over the cells behind it.
  points = List
    .filled_by(80, i => middle_of(at(19, 6)).moved(F64(i % 10 * 9 - 40), F64(-9 - i / 10 * 10)))
    .filter(point => cell_at(bare, point) != cell)
  _ = settled_color(player, points[0])
  before = points.map(point => player.color_at(point))
  player.play(laid.moves)
  _ = settled_color(player, points[0])
  var painted = 0
  for i, point in points {
    color = player.color_at(point)
    if color == before[i] { expect cell_at(laid, point) == cell_at(bare, point) }
    if paints.contains("{color.r.hex(2)}{color.g.hex(2)}{color.b.hex(2)}") {
      expect cell_at(laid, point) == cell
      painted += 1
    }
  }

  expect painted >= 5
}
