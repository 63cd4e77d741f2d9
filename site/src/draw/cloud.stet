// The bank of cloud that hides the rest of the Endless Valley. It's solid and heaped up, where the
// mist is thin and flat.
import ./backdrop { Frame }
import ./pen { Pen }
import ./space { Point, half_depth, half_width, scatter }

const billow_width = 92.0

// `column` is the first that's hidden. The rows above the back lane lean away from it.
pub fn draw_cloud(pen: Pen, frame: Frame, column: F64, seconds: F64) {
  for row in -2..=4 {
    edge = column * half_width + 30.0 + 45.0 * F64(max(0, -row))
    in_view = Frame { ..frame, left: frame.left - edge, right: frame.right - edge }
    (first, last) = in_view.span(billow_width)
    for i in max(0, first)..=last {
      stagger = if i == 0 { 0.0 } else { 0.45 * scatter(i, row) }
      radius = 56.0 + 50.0 * stagger + 2.0 * (seconds * 0.7 + F64(i + 2 * row)).sin()
      middle = Point(edge + (F64(i) - stagger) * billow_width, F64(2 * row) * half_depth - 10.0)
      pen.dot(middle, radius, "#e3dff1")
      pen.dot(middle.moved(3.0, 6.0), radius - 4.0, "#fdfbff")
    }
  }
}
