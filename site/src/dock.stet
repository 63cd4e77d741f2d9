// The bar along the bottom, which has the player's tiles.
import browser
import icons { Icon }
import ./atlas { Plumes }
import ./draw/pen { Pen }
import ./draw/space { Point }
import ./draw/tiles { draw_sample }
import ./hints
import ./news
import ./pointing
import ./rules/advice { advice_for, forecast_for }
import ./rules/places { ValleyNumber }
import ./rules/valley { Kind }
import ./rules/words { kind_summary }
import ./save
import ./session

pub view Dock() {
  <footer class="dock">
    <p class="advice" role="status">
      if session.is_flying {
        "Gliding…"
      } else if hints.shown is some(hint) {
        {hint.message()}
      } else {
        if news.has_beaten_record { "A new record: {session.game.distance()} columns! " }
        {advice_for(session.game, has_just_landed: news.has_just_landed)}
      }
    </p>
    if session.game.is_crossed() { <Ending/> } else { <Controls/> }
  </footer>
}

view Controls() {
  live forecast = forecast_for(session.game, session.route, is_flying: session.is_flying)

  <p class="forecast" aria-live="polite">{@forecast}</p>
  <div class="controls">
    <div class="hand" role="group" aria-label="Your tiles">
      for kind in Kind.all { <Card kind={kind}/> }
    </div>
    <div class="actions" class.without-hint={save.place == :endless}>
      <button class="go" disabled={not session.can_leap} on.click={session.leap()}>
        <Icon name={icons.wind}/>"Leap"
      </button>
      <button disabled={not session.can_undo} on.click={session.undo()}>
        <Icon name={icons.undo_2}/>"Undo"
      </button>
      if save.place != :endless {
        <button disabled={session.is_flying} on.click={pointing.show_hint()}>
          <Icon name={icons.lightbulb}/>"Hint"
        </button>
      }
    </div>
  </div>
}

view Ending() {
  <div class="ending">
    <Plumes count={session.plumes_caught}/>
    <div class="actions">
      if ValleyNumber.of(save.journey.current + 1) is some(next) {
        <button class="go" autofocus on.click={session.open(:valley(next))}>"Next valley"</button>
      }
      <button on.click={session.undo()}><Icon name={icons.undo_2}/>"Undo"</button>
      <button on.click={session.start_again()}><Icon name={icons.rotate_ccw}/>"Replay"</button>
    </div>
  </div>
}

view Card(kind: Kind) {
  live count = session.game.hand.count(other => other == kind)

  <button
    class="plain tile"
    aria-label={kind.title}
    aria-description="{@count} left. {kind_summary(kind)}"
    aria-pressed={session.held == kind}
    disabled={@count == 0}
    on.click={session.choose(kind)}
  >
    <Sample kind={kind}/>
    <span class="count">{@count}</span>
    <strong>{kind.title}</strong>
    <small>{kind_summary(kind)}</small>
  </button>
}

pub view Sample(kind: Kind) {
  <canvas class="sample" aria-hidden="true" on.mount={await paint_sample(element, kind)}></canvas>
}

fn paint_sample(canvas: HTMLCanvasElement, kind: Kind) {
  _ = await Window.next_frame()
  pen = Pen.on(canvas) else return
  width = F64(canvas.client_width)
  foot = Point(width / 2.0, width * (if kind.height == 0 { 0.38 } else { 0.5 }))
  pen.at(
    foot,
    scale: width / if kind.height == 0 { 120.0 } else { 160.0 },
    () => draw_sample(pen, kind),
  )
}
