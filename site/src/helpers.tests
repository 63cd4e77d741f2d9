// Steps and questions that the page tests share. The others that are shared are in the files whose
// names end in _helpers. A test names a cell by `at`, which counts from 1.
import json
import test_tabs { BrowserTab, TestColor, becomes_true, css, open_blank_tab, wait }
import ./draw/camera { framing }
import ./draw/space { Point, half_width, middle_of }
import ./rules/cell { Cell }
import ./rules/flags { RunNumber }
import ./rules/game { Game, Move }
import ./rules/journey { Endless, Journey, Record }
import ./rules/level { Level }
import ./rules/move_helpers { through_the_plume }
import ./rules/places { ValleyNumber, level_of }

pub const canvas = css("#valley")

pub const in_the_cloud =
  "Nothing can be laid in the cloud. It draws back as the chick gets further."

pub data Player { tab: BrowserTab, level: Level, focus: Point = Point {} }

pub fn start(number: ValleyNumber, by_touch: Bool = false) -> Player {
  tab = open_blank_tab()
  if by_touch { tab.add_touch_screen() }
  tab.set_frame_rate(4)
  tab.visit("/")
  player = Player { tab, level: level_of(number) }
  player.store_text("\{\"current\":{number}}")
  wait(1s)
  player
}

// The Endless Valley, opened from a save in which these moves have been made.
pub fn start_run(run: RunNumber, moves: [Move], by_touch: Bool = false) -> Player {
  game = Game.replay(Level.endless(run), moves)
  player = Player {
    tab: start(1, by_touch: by_touch).tab,
    level: game.level,
    focus: middle_of(game.perch),
  }

  distance = game.distance()
  record = if distance > 0 { some(Record { distance, run }) } else { none }
  player.store_journey(Journey { endless: Endless { is_open: true, run, moves, record } })
  player.tab.reload()
  wait(1s)
  player
}

// Half a second into the first flight of run 1, with the lake left in the hand.
pub fn take_off() -> Player {
  player = start_run(1, through_the_plume)
  player.tab.click("Leap")
  wait(500ms)
  player
}

// Writes the save as another tab would. A tab that's asleep doesn't hear of that.
pub fn Player.store_text(self, text: Str?, is_heard: Bool = true) {
  @tab.store(:unsent, "journey", text, is_heard: is_heard)
}

pub fn Player.store_journey(self, journey: Journey, is_heard: Bool = true) {
  @store_text(json.encode(journey), is_heard: is_heard)
}

pub fn Player.saved_text(self) -> Text? { @tab.stored(:unsent, "journey") }

pub fn Player.saved_journey(self) -> Journey { json.decode<Journey>(@saved_text() else "") }

// The save that an earlier version of the game kept.
pub fn Player.store_older_text(self, text: Str?, is_heard: Bool = true) {
  @tab.store(:local, "journey", text, is_heard: is_heard)
}

pub fn Player.older_text(self) -> Text? { @tab.stored(:local, "journey") }

// Where a point of the picture is on the canvas, while the view is as it was at the start.
pub fn Player.locate(self, point: Point) -> Point {
  box = @tab.bounding_box(canvas)
  page = @tab.bounding_box(css(".game"))

  // This is `upright_screen`, in stage.stet.
  is_upright = page.height >= max(page.width, 480.0)
  heading = if is_upright { @tab.bounding_box(css(".view > header")).height } else { 0.0 }
  camera = framing(@level, Point(box.width, box.height), @focus, heading)
  (point * camera.scale).moved(camera.x, camera.y)
}

pub fn Player.color_at(self, point: Point) -> TestColor {
  place = @locate(point)
  @tab.color_at(canvas, place.x, place.y)
}

pub fn Player.point_at(self, cell: Cell) {
  place = @locate(middle_of(cell))
  @tab.point_at(canvas, place.x, place.y)
}

// What the mouse finds this far right of the canvas's middle, in columns as they are with no zoom.
pub fn Player.right_of_middle(self, columns: F64) -> Text {
  box = @tab.bounding_box(canvas)
  column = @locate(Point(half_width, 0.0)) - @locate(Point {})
  @tab.point_at(canvas, box.width / 2.0 + columns * column.x, box.height / 2.0)
  @cursor()
}

pub fn Player.click(self, cell: Cell) { @click_at(middle_of(cell)) }

pub fn Player.click_at(self, point: Point) {
  place = @locate(point)
  @tab.point_at(canvas, place.x, place.y)
  @tab.pointer_down()
  @tab.pointer_up()
}

pub fn Player.tap(self, cell: Cell) {
  place = @locate(middle_of(cell))
  @tab.finger_down(canvas, place.x, place.y)
  @tab.finger_up()
}

// The keys have spaces between them.
pub fn Player.press_all(self, keys: Str) {
  for key in keys.words() { @tab.press(key) }
}

pub fn Player.enter_run(self, entry: Str) {
  @tab.click(css(".run button"))
  @tab.type("Run number", entry)
  @tab.press("enter")
}

// The picture takes a frame to fit the new window.
pub fn Player.resize(self, width: Int, height: Int) {
  @tab.resize(width, height)
  wait(250ms)
}

// How many meadows, fields, slopes, lakes, cliffs and ledges the cards show.
pub fn Player.hand(self) -> Text { @tab.texts(css(".tile .count")).join(" ") }

pub fn Player.chosen_card(self) -> Text {
  @tab.texts(css(".tile[aria-pressed=true] strong")).join("")
}

pub fn Player.advice(self) -> Text { @tab.texts(css(".advice")).join("") }

pub fn Player.forecast(self) -> Text { @tab.texts(css(".forecast")).join("") }

pub fn Player.cursor(self) -> Text { @tab.texts(css("#cursor")).join("") }

pub fn Player.tallies(self) -> List<Text> { @tab.texts(css(".tally")) }

// The Endless Valley's distance, record and run.
pub fn Player.figures(self) -> Text { @tab.texts(css(".run > *")).join(" | ") }

// What's showing in the region that a screen reader announces, less the buttons and their shortcut.
pub fn Player.notice(self) -> Text {
  shown = @tab.texts(css(".toasts [aria-live], .toasts[aria-live]")).join("")
  shown.replace(" F8", "").replace(" OK ×", "")
}

pub fn Player.leap(self) {
  @tab.click("Leap")
  @land()
}

// Waits for the flight to end.
pub fn Player.land(self) { expect becomes_true(10s, () => @advice() != "Gliding…") }

pub fn Player.play(self, moves: [Move]) {
  for move in moves {
    match move {
      :lay(kind, cell) => {
        @tab.click(kind.title)
        @click(cell)
      }
      :pick_up(cell) => @click(cell)
      :leap => @leap()
    }
  }
}
