// The page in windows of every shape, and on small screens by touch.
import test_tabs { BoundingBox, css, wait }
import ./draw/motion { resting_chick }
import ./draw/space { Point, half_depth, middle_of }
import ./helpers { Player, canvas, start, start_run }
import ./rules/cell { Cell, lane_count }
import ./rules/game { known_crossing }
import ./rules/journey { Journey }
import ./rules/move_helpers { at, way_to_flag }
import ./rules/places { ValleyNumber, lesson_of, level_of }
import ./screen_helpers { is_on_screen, screens, upright_screens, window_shapes }

with test_tabs

test "on a small phone, a tap on the first hint's cell lays a dark field" {
  player = start(1, by_touch: true)
  player.resize(320, 568)
  player.tab.tap("Hint")
  wait(1s)
  player.tap(at(4, 3))
  expect player.hand() == "1 0 0 0 0 0" and player.advice().starts_with("Ready to leap")
}

test "on a small phone, a tap on each hint's cell lays its tile, through the seven chapters" {
  set_time_limit(120s)
  var player = start(each(1, 2, 3, 4, 5, 6, 7), by_touch: true)
  (width, height) = each((320, 568), (375, 553))
  player.resize(width, height)
  for move in known_crossing(player.level) {
    if move is :lay(kind, cell) {
      player.tab.tap("Hint")
      expect player.advice() == "Try a {kind.title.lower_ascii()} on the marked cell."
      wait(500ms)
      player.focus = middle_of(Cell { ..cell, column: cell.column - 3 })
      player.tap(cell)
    } else {
      player.leap()
    }
  }

  expect player.tab.name_of(css(".ending .plumes")) == "Crossed with 3 plumes"
}

test "on a small phone, a tap on the back lane reaches it, and doesn't open the list" {
  player = start(5, by_touch: true)
  player.resize(375, 553)
  player.tap(at(6, 1))
  expect player.tab.count(css("dialog")) == 0 and player.tab.is_enabled("Undo")
  player.point_at(at(6, 1))
  expect player.cursor().starts_with("Column 6, lane 1. Dark field")
}

test "on the smallest screen, the help's button is in view and opens it" {
  player = start(6, by_touch: true)
  player.resize(320, 320)
  expect is_on_screen(player.tab.bounding_box("How to play"), 320, 320)
  player.tab.tap("How to play")
  expect player.tab.is_visible(css(".help"))
}

// A valley with a long title, or a run with long figures.
fn start_crowded() -> Player {
  if each(true, false) { return start(5, by_touch: true) }
  start_run(9999, way_to_flag(9999, 12), by_touch: true)
}

test "on any screen, every button is wholly in view, during a game and at its end" {
  set_time_limit(120s)
  player = start_crowded()
  if each(false, true) {
    var journey = Journey {}
    for move in known_crossing(level_of(1)) { journey.play(move) }
    player.store_journey(journey)
    expect player.tab.is_visible("Next valley")
  }

  for (width, height) in screens {
    player.resize(width, height)
    for box in player.tab.bounding_boxes(css("button")) { expect is_on_screen(box, width, height) }
  }
}

test "on any screen, the valley is reached wherever no button, tally or message is drawn" {
  set_time_limit(120s)
  player = start_crowded()
  (width, height) = each((320, 320), (320, 553), (568, 250), (704, 769), (1280, 800))
  player.resize(width, height)
  player.tab.press_in(canvas, "right")
  player.tab.press("left")
  player.tab.press("enter")
  wait(250ms)
  expect player.tab.is_visible(css(".toast"))

  // Whatever holds these things would be found just beside one of them.
  valley = player.tab.bounding_box(canvas)
  drawn = player.tab.bounding_boxes(css("button, .tally, .toast"))
  for box in player.tab.bounding_boxes(css(".view hgroup, .corner > *, .toast")) {
    (right, bottom) = (box.x + box.width, box.y + box.height)
    for (x, y) in [
      (right + 2.0, box.y + box.height / 2.0),
      (box.x + box.width / 2.0, bottom + 2.0),
    ] {
      spot = BoundingBox { x: x - 1.0, y: y - 1.0, width: 2.0, height: 2.0 }
      is_on_valley = is_on_screen(spot, width, height) and y < valley.height
      if is_on_valley and not drawn.any(it => it.overlaps(spot)) {
        player.tab.point_at(canvas, x, y)
      }
    }
  }
}

// How far the plumes on the chick's head are above its feet.
const chick_height = 55.0

fn expect_clear_view(player: Player, journey: Journey) {
  game = journey.game()
  player.store_journey(journey)

  // A chick that's across hovers up and down.
  feet = List.filled_by(20, i => resting_chick(game, false, F64(i) / 4.0).place.y).min() else 0.0
  top = Point(0.0, min(feet - chick_height, -half_depth))
  bottom = Point(0.0, F64(lane_count) * half_depth)
  for (width, height) in upright_screens {
    player.resize(width, height)
    expect player.tab.texts(css(".view hgroup p")) == [lesson_of(journey.place())]
    (back, front) = (player.locate(top).y, player.locate(bottom).y)
    for box in player.tab.bounding_boxes(css(".view hgroup > *, .corner > *")) {
      expect is_on_screen(box, width, height) and box.y + box.height <= back
    }

    expect front <= player.tab.bounding_box(canvas).height
    if player.tab.count(css(".marker")) > 0 {
      marker = player.tab.bounding_box(css(".marker"))
      expect marker.y >= front
        or marker.y + marker.height <= player.locate(Point(0.0, -half_depth)).y
    }

    // The room isn't made by shrinking the picture to under half of its size.
    expect front - back >= (bottom.y - top.y) / 2.0
  }
}

test "the valley is drawn below the heading from a height of 480, unless the screen is wider" {
  set_time_limit(120s)
  player = start(1)
  for (width, height, is_below) in [
    (320, 479, false), (320, 480, true), (320, 500, true), (500, 500, true), (501, 500, false),
  ] {
    player.resize(width, height)

    // The mouse finds the front lane where `locate` has it, so that has the back lane right too.
    player.point_at(at(4, 7))
    expect player.cursor().starts_with("Column 4, lane 7.")
    heading = player.tab.bounding_box(css(".view > header"))
    expect (heading.height <= player.locate(Point(0.0, -half_depth)).y) == is_below
  }
}

test "on an upright screen, the heading is clear of the chick and the lanes in a valley" {
  set_time_limit(120s)

  // No eyrie is further up the picture than valley 10's.
  number: ValleyNumber = each(1, 2, 3, 4, 5, 6, 7, 10)
  player = start(number, by_touch: true)
  var journey = Journey { current: number }
  expect_clear_view(player, journey)
  for move in known_crossing(player.level) {
    journey.play(move)
    if move == :leap { expect_clear_view(player, journey) }
  }
}

test "on an upright screen, the heading is clear of the chick and the lanes in a run" {
  set_time_limit(120s)

  // Run 3's second flag is as tall and as far back as any, and run 9999 has the longest figures.
  (run, flag) = each((1, 0), (3, 2), (9999, 100))
  player = start_run(run, way_to_flag(run, flag), by_touch: true)
  expect_clear_view(player, player.saved_journey())
}

test "the advice can be read on a small phone that's on its side" {
  tab = start(1).tab
  tab.resize(640, 360)
  expect not tab.bounding_box(css(".advice")).overlaps(tab.bounding_box(canvas))
}

test "in a window of any shape, the advice and every control are in view below the valley" {
  set_time_limit(120s)
  tab = start(1).tab
  for (width, height) in window_shapes {
    tab.resize(width, height)
    valley = tab.bounding_box(canvas)
    for box in tab.bounding_boxes(css(".advice, .forecast, .dock button")) {
      expect box.y >= valley.y + valley.height and box.y + box.height <= F64(height)
      expect box.x >= 0.0 and box.x + box.width <= F64(width) and box.width >= 32.0
    }
  }
}

test "in a window of any shape, the figures and the buttons are in view and apart" {
  set_time_limit(120s)
  tab = start_run(9999, way_to_flag(9999, 12)).tab
  for (width, height) in window_shapes {
    tab.resize(width, height)
    boxes = tab.bounding_boxes(css(".corner > *"))
    for box in boxes {
      expect box.x >= 0.0 and box.x + box.width <= F64(width)
      expect box.y + box.height <= tab.bounding_box(canvas).height
      expect boxes.count(other => other.overlaps(box)) == 1
    }
  }
}

test "on a small phone, the figures stay above the middle of the back lane" {
  set_time_limit(120s)
  player = start_run(9999, way_to_flag(9999, 100))
  for (width, height) in [(320, 568), (375, 667), (390, 800), (640, 360)] {
    player.tab.resize(width, height)
    box = player.tab.bounding_box(css(".run"))
    expect box.y + box.height < player.locate(Point {}).y
    expect not player.tab.overflows_horizontally("Undo")
  }
}
