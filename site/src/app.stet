import browser
import ./draw/camera { framing }
import ./draw/chick { Chick }
import ./draw/pen { Pen }
import ./draw/scene { Scene, draw_scene }
import ./draw/space { Point, middle_of }
import ./rules/chapters { chapters }
import ./rules/chart { Chart }
import ./rules/game { Game }
import ./rules/level { Level }

var game = Game(Level(Chart.read(chapters[4].drawing), chapters[4].spares))

fn animate(canvas: HTMLCanvasElement) {
  loop {
    seconds = (await Window.next_frame()) / 1000.0
    size = Point(F64(canvas.client_width), F64(canvas.client_height))
    pen = Pen.on(canvas) else return
    canopy = @game.canopy()
    roof = Map.of(canopy.keys(), cell => (cell, F64(canopy[cell])))
    place = middle_of(@game.perch, height: @game.valley.tiles[@game.perch].height)
    chick = Chick { place, pose: :perched, feathers: 0, plumes: 0 }
    draw_scene(
      pen,
      Scene { game: @game, canopy, roof, chick, seconds },
      framing(@game.level, size, Point {}),
      size,
    )
  }
}

view Page() {
  <canvas id="valley" role="img" aria-label="The valley" on.mount={await animate(element)}></canvas>
}
