// Steps and questions that the page tests share. A test names a cell by `at`, which is in
// rules/move_helpers.tests and counts from 1.
import json
import test_tabs { BrowserTab, becomes_true, css, open_blank_tab, wait }
import ./draw/camera { framing }
import ./draw/space { Point, middle_of }
import ./rules/cell { Cell }
import ./rules/flags { RunNumber }
import ./rules/game { Game, Move }
import ./rules/journey { Endless, Journey, Record, ValleyNumber, level_of }
import ./rules/level { Level }

pub const canvas = css("#valley")

pub data Player { tab: BrowserTab, level: Level, focus: Point = Point {} }

pub fn start(number: ValleyNumber, by_touch: Bool = false) -> Player {
  tab = open_blank_tab()
  if by_touch { tab.add_touch_screen() }
  tab.set_frame_rate(4)
  tab.visit("/")
  tab.store(:unsent, "journey", "\{\"current\":{number}}")
  wait(1s)
  Player { tab, level: level_of(number) }
}

// The Endless Valley, opened from a save in which these moves have been made.
pub fn start_run(run: RunNumber, moves: [Move], by_touch: Bool = false) -> Player {
  game = Game.replay(Level.endless(run), moves)
  player = Player {
    tab: start(1, by_touch: by_touch).tab,
    level: game.level,
    focus: middle_of(game.perch),
  }

  distance = game.distance()
  record = if distance > 0 { some(Record { distance, run }) } else { none }
  journey = Journey { endless: Endless { is_open: true, run, moves, record } }
  player.tab.store(:unsent, "journey", json.encode(journey))
  player.tab.reload()
  wait(1s)
  player
}

// Where a point of the picture is on the canvas, while the view is as it was at the start.
pub fn Player.locate(self, point: Point) -> Point {
  box = @tab.bounding_box(canvas)
  page = @tab.bounding_box(css(".game"))
  is_upright = page.height >= max(page.width, 480.0)
  heading = if is_upright { @tab.bounding_box(css(".view > header")).height } else { 0.0 }
  camera = framing(@level, Point(box.width, box.height), @focus, heading)
  (point * camera.scale).moved(camera.x, camera.y)
}

pub fn Player.point_at(self, cell: Cell) {
  place = @locate(middle_of(cell))
  @tab.point_at(canvas, place.x, place.y)
}

pub fn Player.click(self, cell: Cell) {
  @point_at(cell)
  @tab.pointer_down()
  @tab.pointer_up()
}

pub fn Player.tap(self, cell: Cell) {
  place = @locate(middle_of(cell))
  @tab.finger_down(canvas, place.x, place.y)
  @tab.finger_up()
}

// The picture takes a frame to fit the new window.
pub fn Player.resize(self, width: Int, height: Int) {
  @tab.resize(width, height)
  wait(250ms)
}

// How many meadows, fields, slopes, lakes, cliffs and ledges the cards show.
pub fn Player.hand(self) -> Text { @tab.texts(css(".tile .count")).join(" ") }

pub fn Player.advice(self) -> Text { @tab.texts(css(".advice")).join("") }

pub fn Player.forecast(self) -> Text { @tab.texts(css(".forecast")).join("") }

pub fn Player.cursor(self) -> Text { @tab.texts(css("#cursor")).join("") }

pub fn Player.tallies(self) -> List<Text> { @tab.texts(css(".tally")) }

pub fn Player.leap(self) {
  @tab.click("Leap")
  expect becomes_true(10s, () => @advice() != "Gliding…")
}

pub fn Player.play(self, moves: [Move]) {
  for move in moves {
    match move {
      :lay(kind, cell) => {
        @tab.click(kind.title)
        @click(cell)
      }
      :pick_up(cell) => @click(cell)
      :leap => @leap()
    }
  }
}
