// How to play.
import widgets/dialog
import widgets/shortcuts { KeyCaps }
import ./dock { Sample }
import ./rules/flags { last_run }
import ./rules/spring { feathers_per_spring, feathers_per_trip, highest_spring }
import ./rules/stretch { tiles_per_trip }
import ./rules/valley { Kind }

table explanation(kind: Kind) -> Str {
  :meadow => "Still air. The chick loses 1 step."
  :field  => "Warm air lifts it 2 steps, or 1 if a lake shares an edge."
  :slope  => "The wind lifts it 1 step, or 3 if a cliff is just downwind. The slope is 1 tall, marked ▲1, which costs a step of clearance."
  :lake   => "Cool air sinks it 3 steps."
  :cliff  => "It loses 1 step, and must still be above the top, marked ▲."
  :ledge  => "It keeps its height, and can land from 1 or 2 steps above."
}

pub view Help(on.close) {
  <dialog.Dialog class="help" aria-label="How to play" on.close={on.close()}>
    <h2 tabindex="-1" autofocus>"How to play"</h2>
    <p>
      "Lay tiles in the mist to get the chick to the eyrie with the red flag. It can't flap, so it "
      "only glides downwind, over either of the two edges on a tile's right."
    </p>
    <ul>
      for kind in Kind.all {
        <li>
          <Sample kind={kind}/><span><strong>"{kind.title}. "</strong>{explanation(kind)}</span>
        </li>
      }
    </ul>
    <p>
      <strong>"The canopy "</strong>
      "covers everywhere that the chick could reach. A number on white is the most height that it "
      "could have there. If a rock stands in front of a tile, the tile's sign moves clear of it, and "
      "dashes show the tile's edges. A sign that has to leave its tile is joined to it by a line and a pin."
    </p>
    <p>
      <strong>"The chick chooses its own route: "</strong>
      "the one with the most clearance, which is the room under it at the tightest point. Each trip "
      "earns tiles and {feathers_per_trip} feathers, and every {feathers_per_spring} feathers add a step to its leap."
    </p>
    <p>
      <strong>"The red line "</strong>
      "is that route, and the pointed tags that hang from it give the chick's height over each tile. "
      "A tile with a tag has a white number too only if the chick could be higher there."
    </p>
    <p>
      <strong>"Golden plumes "</strong>
      "are an extra. To catch one, glide over its cell at exactly its height."
    </p>
    <p>
      <strong>"While the chick glides, "</strong>
      "you can lay the tiles that are left in your hand, unless it's flying to the eyrie. They belong "
      "to the next trip, so you can pick them up until the next leap, and the chick keeps to its route. "
      "A lake or a cliff that would change a lift on that route has to wait until the chick has passed. "
      "Leap, Undo, Hint, the preview and the tiles that the trip earns all wait for the landing."
    </p>
    <p>
      <strong>"To plan ahead, "</strong>
      "the line above your tiles says what the next trip will earn, or in flight what this one does. While the next flag or the eyrie "
      "is off the screen, a marker at the edge says how far it is from the perch, and what heights it "
      "can be landed on from."
    </p>
    <p>
      <strong>"The Endless Valley "</strong>
      "heads the list of valleys. It has no eyrie and no hints, so get as far as you can. It shows as "
      "far as the second flag ahead, and the chick may glide past a flag. Beyond that is white cloud, "
      "where nothing can be laid or flown until it draws back. Each trip earns {tiles_per_trip} tiles, "
      "and a ledge for each plume that it caught, and you keep what you don't use. So a plume buys a "
      "rest, and a rest earns the tiles that a long stretch needs. Here the leap stops growing at "
      "{highest_spring} steps."
    </p>
    <p>
      <strong>"A run's number, "</strong>
      "from 1 to {last_run}, decides its land and its tiles. Press Run to enter another. The distance "
      "is the number of columns from the nest to the perch, and the record is the greatest ever, with "
      "the run that first reached it."
    </p>
    <p>
      "Click a tile that you've just laid to pick it up. Drag to look around, and pinch to zoom. "
      "With a keyboard, the arrows move, "
      <KeyCaps keys="plus"/> " and " <KeyCaps keys="-"/> " zoom, "
      <KeyCaps keys="1"/>
      " to "
      <KeyCaps keys="6"/>
      " choose a tile, "
      <KeyCaps keys="enter"/> " lays it, " <KeyCaps keys="l"/> " leaps, "
      <KeyCaps keys="h"/> " gives a hint and " <KeyCaps keys="mod+z"/> " undoes."
    </p>
    <footer><button class="primary" on.click={on.close()}>"Play"</button></footer>
  </dialog.Dialog>
}
