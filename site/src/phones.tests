// The page on small screens, by touch. Columns and lanes count from 1 here, as for the player.
import test_tabs { BoundingBox, css, wait }
import ./draw/space { middle_of }
import ./helpers { start }
import ./rules/cell { Cell }
import ./rules/game { known_crossing }
import ./rules/runs { at }

with test_tabs

fn is_on_screen(box: BoundingBox, width: Int, height: Int) -> Bool {
  box.x >= 0.0
    and box.y >= 0.0
    and box.x + box.width <= F64(width)
    and box.y + box.height <= F64(height)
}

test "on a small phone, a tap on the first hint's cell lays a dark field" {
  player = start(1, by_touch: true)
  player.resize(320, 568)
  player.tab.tap("Hint")
  wait(1s)
  player.tap(at(4, 3))
  expect player.hand() == "1 0 0 0 0 0" and player.advice().starts_with("Ready to leap")
}

test "on a small phone, a tap on each hint's cell lays its tile, through the seven chapters" {
  set_time_limit(120s)
  var player = start(each(1, 2, 3, 4, 5, 6, 7), by_touch: true)
  (width, height) = each((320, 568), (375, 553))
  player.resize(width, height)
  for move in known_crossing(player.level) {
    if move is :lay(kind, cell) {
      player.tab.tap("Hint")
      expect player.advice() == "Try a {kind.title.lower_ascii()} on the marked cell."
      wait(500ms)
      player.focus = middle_of(Cell { ..cell, column: cell.column - 3 })
      player.tap(cell)
    } else {
      player.leap()
    }
  }

  expect player.tab.name_of(css(".ending .plumes")) == "Crossed with 3 plumes"
}

test "on a small phone, a tap on the back lane reaches it, and doesn't open the list" {
  player = start(5, by_touch: true)
  player.resize(375, 553)
  player.tap(at(6, 1))
  expect player.tab.count(css("dialog")) == 0 and player.tab.is_enabled("Undo")
  player.point_at(5, 0)
  expect player.cursor().starts_with("Column 6, lane 1. Meadow")
}

test "on the smallest screen, the help's button is in view and opens it" {
  player = start(6, by_touch: true)
  player.resize(320, 320)
  expect is_on_screen(player.tab.bounding_box("How to play"), 320, 320)
  player.tab.tap("How to play")
  expect player.tab.is_visible(css(".help"))
}
