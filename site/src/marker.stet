// Points to the next flag or the eyrie while it's off the screen.
import icons { Icon }
import ./draw/camera { edge_toward }
import ./draw/space { middle_of }
import ./pointing
import ./rules/route { longest_drop }
import ./session

live goal = session.game.level.goal_after(session.game.perch.column)
live height = session.game.valley.tiles[@goal].height
live columns = @goal.column - session.game.perch.column
live edge = edge_toward(middle_of(@goal).raised(F64(@height) / 2.0), pointing.camera, pointing.size)

pub view EdgeMarker() {
  side = @edge else return

  if session.game.is_crossed() or not pointing.is_sized { return }

  name = if session.game.level.is_endless() { "Next flag" } else { "Eyrie" }
  arrow = match side {
    :left => icons.arrow_left
    :right => icons.arrow_right
    :top => icons.arrow_up
    :bottom => icons.arrow_down
  }

  <p class="marker at-{side.name}">
    <span>
      <strong>"{name}: {@columns.with_noun("column", "columns")} away. "</strong>
      "Land from {@height + 1} or {@height + longest_drop}."
    </span>
    <span role="img" aria-label="Beyond the {side.name} edge"><Icon name={arrow}/></span>
  </p>
}
