// Which part of the picture fills the canvas.
import extra/gestures { Placement }
import ../rules/level { Level }
import ./space { Point, half_width }

// The picture's height, from the top of the sky that's flown in to the valley's near edge.
const top = -210.0
const bottom = 290.0

// Any smaller and the tiles are too small to read, so a narrow screen shows part of the valley.
const smallest_fit = 0.75

// Shows the whole valley if there's room, and otherwise what's just downwind of `focus`.
pub fn framing(level: Level, size: Point, focus: Point) -> Placement {
  left = -1.5 * half_width
  width = F64(level.column_count() + 2) * half_width
  scale = min(max(size.x / width, smallest_fit), max(size.y, 1.0) / (bottom - top))
  seen = size.x / scale
  start = if seen >= width {
    left - (seen - width) / 2.0
  } else {
    (focus.x - half_width).clamp(left, left + width - seen)
  }

  spare = size.y - (bottom - top) * scale
  Placement { x: -start * scale, y: spare * 0.7 - top * scale, scale }
}
