// The canvas: its frames, and the pointer on it.
import browser
import extra/gestures { Placement }
import ./draw/bloom { land_to_draw }
import ./draw/camera { cell_at, framing }
import ./draw/easing { Easing }
import ./draw/motion { flying_chick, resting_chick }
import ./draw/pen { Pen }
import ./draw/scene { Scene, draw_scene }
import ./draw/space { Point, middle_of }
import ./rules/cell { Cell }
import ./rules/preview { openings_for, preview_of }
import ./session

var size = Point(1.0, 1.0)
var cursor: Cell? = none

live camera: Placement = framing(session.game.level, @size, middle_of(session.game.perch))

live land = land_to_draw(session.game)
live to_lay = if session.is_flying { none } else { session.held }

live openings = if @to_lay is some(kind) and not session.can_leap {
  openings_for(session.game, kind)
} else {
  List<Cell>()
}

live preview = if (@to_lay, @cursor) is (some(kind), some(cell)) {
  preview_of(session.game, kind, cell)
} else {
  none
}

fn cell_under(event: PointerEvent) -> Cell? {
  (x, y) = @camera.point_under(event.x, event.y)
  cell_at(session.game, Point(x, y))
}

fn animate(canvas: HTMLCanvasElement) {
  var easing = Easing {}, seconds = 0.0
  var last_frame = await Window.next_frame()
  loop {
    now = await Window.next_frame()
    elapsed = (now - last_frame) / 1000.0
    last_frame = now
    seconds += elapsed
    easing.advance(@land, session.canopy, elapsed)
    @size = Point(F64(canvas.client_width), F64(canvas.client_height))
    paint(Pen.on(canvas) else return, easing, seconds)
  }
}

fn paint(pen: Pen, easing: Easing, seconds: F64) {
  game = session.game
  chick = if session.is_flying and session.route is some(route) {
    flying_chick(game, route, session.progress)
  } else {
    resting_chick(game, session.can_leap, seconds)
  }

  scene = Scene {
    game,
    land: @land,
    canopy: session.canopy,
    openings: @openings,
    cursor: @cursor,
    hinted: session.hinted_cell,
    preview: @preview,
    route: session.route,
    plumes: session.plumes_left,
    chick,
    easing,
    seconds,
  }

  draw_scene(pen, scene, @camera, @size)
}

pub view Stage() {
  <canvas
    id="valley"
    role="img"
    aria-label="The valley"
    on.mount={await animate(element)}
    on.pointermove={@cursor = cell_under(event)}
    on.pointerleave={@cursor = none}
    on.click={if cell_under(event) is some(cell) { session.touch(cell) }}
  ></canvas>
}
