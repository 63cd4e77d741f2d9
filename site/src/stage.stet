// The canvas, and the loop that paints it.
import browser
import ./draw/bloom { land_in_bloom }
import ./draw/camera { column_at }
import ./draw/easing { Easing }
import ./draw/layout { moved_signs }
import ./draw/motion { flying_chick, resting_chick }
import ./draw/pen { Pen }
import ./draw/scene { Scene, draw_scene }
import ./draw/space { Point }
import ./flying
import ./hints
import ./pointing
import ./rules/cell { Cell, cells_within }
import ./rules/preview { Prospect, heights_to_show, openings_for, preview_of }
import ./rules/valley { Valley }
import ./rules/words { describe_cell }
import ./session

// Land this many columns out of view is kept ready, so that a drag doesn't find it still rising.
const margin = 24

live from_column = column_at(pointing.camera, 0.0) - margin
live to_column = column_at(pointing.camera, pointing.size.x) + margin

// The Endless Valley is too long to draw whole.
live land: Valley = if session.game.level.is_endless() {
  session.game.valley.cropped(@from_column, @to_column)
} else if session.game.is_crossed() {
  land_in_bloom(session.game)
} else {
  session.game.valley
}

live plumes = session.plumes_left.filter(plume => @from_column <= plume.cell.column < @to_column)
live heights = heights_to_show(session.canopy, session.route)
live to_lay = if session.is_flying { none } else { session.held }

live openings = if @to_lay is some(kind) and not session.can_leap {
  openings_for(session.game, kind)
} else {
  List<Cell>()
}

live preview = if (@to_lay, pointing.cursor) is (some(kind), some(cell)) {
  preview_of(session.game, kind, cell)
} else {
  none
}

live cells_ahead =
  cells_within(session.game.column_count(), from_column: session.game.perch.column + 1)

live sign_places = {
  present = Prospect { valley: session.game.valley, route: session.route, heights: @heights }
  prospect = present.or_preview(@preview)
  moved_signs(prospect.valley, session.game.perch, @cells_ahead, prospect.heights, @plumes)
}

fn animate(canvas: HTMLCanvasElement) {
  var easing = Easing {}, seconds = 0.0
  var last_frame = await Window.next_frame()
  loop {
    now = await Window.next_frame()
    elapsed = (now - last_frame) / 1000.0
    last_frame = now

    // Stopping this clock stills the wind, the water and everything else that only decorates.
    if not Window.matches_media("(prefers-reduced-motion: reduce)") { seconds += elapsed }
    easing.advance(@land, session.canopy, elapsed)
    easing.move_cloud(session.game, elapsed)
    pointing.advance(
      Point(F64(canvas.client_width), F64(canvas.client_height)),
      heading_to_clear(),
      elapsed,
    )
    paint(Pen.on(canvas) else return, easing, seconds)
  }
}

// Only on such a screen is the valley drawn below the heading. 480 is the height of the smallest
// phones. Any lower or wider screen has too little to spare, so there the heading lies over the
// sky. This doesn't follow the layouts in style.css, since the heading is measured in each of them.
const upright_screen = "(orientation: portrait) and (min-height: 480px)"

fn heading_to_clear() -> F64 {
  if not Window.matches_media(upright_screen) { return 0.0 }
  heading = document.query_selector(".view > header") else panic("the page has a heading")
  heading.get_bounding_client_rect().height
}

fn paint(pen: Pen, easing: Easing, seconds: F64) {
  game = session.game
  chick = if flying.trip is some(trip) {
    flying_chick(game, trip.route, flying.progress)
  } else {
    resting_chick(game, session.can_leap, seconds)
  }

  scene = Scene {
    game,
    land: @land,
    heights: @heights,
    moved_signs: @sign_places,
    openings: @openings,
    cursor: pointing.cursor,
    hinted: hints.cell,
    preview: @preview,
    route: session.route,
    plumes: @plumes,
    chick,
    easing,
    seconds,
  }

  draw_scene(pen, scene, pointing.camera, pointing.size)
}

pub view Stage() {
  <canvas
    id="valley"
    role="application"
    tabindex="0"
    aria-label="The valley. Move with the arrow keys, and press Enter to lay a tile or pick it up."
    on.mount={await animate(element)}
    on.pointerdown={pointing.press(event)}
    on.pointermove={pointing.move(event)}
    on.pointerup={pointing.lift(event)}
    on.pointercancel={pointing.cancel(event)}
    on.pointerleave={pointing.leave()}
    on.wheel={pointing.wheel(event)}
    on.keydown.enter={if not event.repeat { pointing.touch_cursor() }}
  ></canvas>
  <p id="cursor" class="sr-only" aria-live="polite">
    if pointing.cursor is some(cell) {
      {describe_cell(session.game, @heights, session.plumes_left, cell)}
    }
  </p>
}
