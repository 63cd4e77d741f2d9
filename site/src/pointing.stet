// Where the player is looking and pointing, by mouse, finger or keyboard.
import extra/gestures { Motion, Placement, Pointers }
import ./draw/camera { cell_at, centered_on, framing, kept_in_view }
import ./draw/easing { ease }
import ./draw/space { Point, half_width }
import ./flying
import ./hints
import ./news
import ./rules/cell { Cell, lane_count }
import ./save
import ./session

// A mouse points at a place on the canvas, whichever cell comes to be there.
type Target = mouse(Point) | cell(Cell)

// The camera jumps to anywhere that's more columns away than this.
const longest_glide = 30.0

pub var size = Point(1.0, 1.0)
pub var is_sized = false
var heading = 0.0
var target: Target? = none
var pointers = Pointers.new()

// The camera glides toward a column, unless the player has put it somewhere by hand.
var aimed_column = 0.0
var shown_column = 0.0
var moved_camera: Placement? = none

// Whether the player has moved the view during this flight, to build somewhere else.
var has_looked_away = false

live gliding_camera =
  framing(session.game.level, @size, Point(@shown_column * half_width, 0.0), @heading)

pub live camera: Placement = @moved_camera else @gliding_camera
live is_zoomed = (@camera.scale - @gliding_camera.scale).abs() > 0.01

pub live cursor: Cell? = match @target {
  some(:mouse(place)) => cell_under(place)
  some(:cell(cell)) => cell
  none => none
}

fn aim_at(column: F64) {
  @aimed_column = column
  if (column - @shown_column).abs() > longest_glide { @shown_column = column }
  @moved_camera = none
}

fn put_cursor(cell: Cell) {
  @target = :cell(cell)
  @has_looked_away = session.is_flying
  Window.focus("valley")
  if @is_zoomed {
    @moved_camera = centered_on(cell, @size, @camera.scale)
  } else {
    aim_at(F64(cell.column - 3))
  }
}

task follow_chick {
  restart on save.place, save.run, session.game.perch

  aim_at(F64(session.game.perch.column))

  // A landing can come between two keys, and mustn't move the tile that they were about to lay.
  if not (@has_looked_away and news.has_just_landed) { @target = none }
}

task watch_flight {
  run while session.is_flying

  @has_looked_away = false
}

// If the hint is to lay a tile, this goes to its cell, so that Enter will lay it.
pub fn show_hint() {
  session.ask_for_hint()
  if hints.cell is some(cell) { put_cursor(cell) }
}

pub fn advance(canvas_size: Point, heading_height: F64, seconds: F64) {
  if canvas_size.x != @size.x { @moved_camera = none }
  @size = canvas_size
  @heading = heading_height
  @is_sized = true
  if session.is_flying and not @has_looked_away {
    aim_at(F64(session.game.perch.column) + flying.progress - 2.0)
  }

  @shown_column = ease(@shown_column, @aimed_column, seconds)
}

fn cell_under(place: Point) -> Cell? {
  (x, y) = @camera.point_under(place.x, place.y)
  cell_at(session.game, Point(x, y))
}

fn move_camera(motion: Motion) {
  var moved = copy @camera
  moved.follow(motion, min_scale: 0.3, max_scale: 3.0)
  @moved_camera = kept_in_view(moved, session.game, @size)
  @has_looked_away = session.is_flying
}

pub fn press(event: PointerEvent) {
  if event.button == 0 { @pointers.press(event) }
}

pub fn move(event: PointerEvent) {
  if @pointers.move(event) is some(motion) { move_camera(motion) }
  @target = if event.touch { none } else { :mouse(Point(event.x, event.y)) }
}

pub fn lift(event: PointerEvent) {
  if @pointers.lift(event) and cell_under(Point(event.x, event.y)) is some(cell) {
    session.touch(cell)
  }
}

pub fn cancel(event: PointerEvent) { @pointers.cancel(event) }

pub fn leave() { @target = none }

pub fn wheel(event: PointerEvent) {
  event.prevent_default()
  move_camera(gestures.wheel(event))
}

pub fn zoom(scale: F64) {
  // Every move is saved as it's made, so this rules out laying a tile too.
  claim never uses Storage

  cell = @cursor else session.game.perch
  move_camera(Motion { x: 0.0, y: 0.0, scale })
  put_cursor(cell)
}

// Cells in neighboring columns are never in the same lane, so the cursor zigzags as it goes across.
pub fn step_cursor(across: Int, down: Int) {
  from = @cursor else session.game.perch
  zigzag = if from.lane % 2 == 0 and from.lane + 1 < lane_count { 1 } else { -1 }
  next = Cell { column: from.column + across, lane: from.lane + 2 * down + across.abs() * zigzag }

  // It goes one column into the cloud, so that a screen reader can tell where that begins.
  column_count = session.game.column_count()
  is_near = session.game.is_in_cloud(next) and next.column <= max(column_count, from.column)
  put_cursor(if is_near or next.is_within(column_count) { next } else { from })
}

pub fn touch_cursor() {
  if @cursor is some(cell) { session.touch(cell) }
}
