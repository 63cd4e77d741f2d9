// The dawn sky, the mountains and the mist. None of it is part of the game.
import ./pen { Pen }
import ./space { Point, fraction, scatter, whole }

// The part of the picture that's in view.
pub data Frame { left: F64, top: F64, right: F64, bottom: F64 }

const mist = "#aab4d8"

pub fn draw_distance(pen: Pen, frame: Frame, seconds: F64) {
  pen.fade(frame.below(frame.top), -430.0, -130.0, ["#a5c8ea", "#e9dcea", "#ffe3bd"])
  sun = Point(frame.left + (frame.right - frame.left) * 0.62, -205.0)
  pen.glow(sun, 210.0, 170.0, "#fff6dc")
  pen.dot(sun, 30.0, "#fffaea")
  draw_range(pen, frame, 1, -120.0, 130.0, ["#b9b0d6", "#ecd5d6"])
  draw_range(pen, frame, 2, -70.0, 95.0, ["#8f97c6", "#cbc2dc"])
  draw_forest(pen, frame, -56.0, 30.0, "#7686b3")
  pen.fade(frame.below(-85.0), -85.0, -35.0, ["{mist}00", mist])
  for i in 0..7 {
    drift = fraction(scatter(i, 1) + seconds * 0.006)
    x = frame.left - 300.0 + drift * (frame.right - frame.left + 600.0)
    pen.glow(Point(x, -30.0 + F64(i) * 50.0), 300.0, 40.0, "#dcdaf0")
  }
}

pub fn draw_foreground(pen: Pen, frame: Frame) {
  draw_forest(pen, frame, 282.0, 38.0, "#8091bd")
  draw_forest(pen, frame, 308.0, 52.0, "#586d99")
  draw_forest(pen, frame, 345.0, 68.0, "#384a70")
}

// Wisps that show which way the wind blows.
pub fn draw_wind(pen: Pen, frame: Frame, seconds: F64) {
  for i in 0..9 {
    drift = fraction(scatter(i, 2) + seconds * (0.04 + 0.03 * scatter(i, 3)))
    x = frame.left - 90.0 + drift * (frame.right - frame.left + 90.0)
    from = Point(x, -190.0 + F64(i) * 50.0)
    pen.curve(
      from,
      from.moved(40.0, 8.0 * (x / 60.0).sin()),
      from.moved(80.0, 0.0),
      "#ffffff60",
      1.5,
    )
  }
}

fn Frame.below(self, y: F64) -> [Point; 4] {
  [Point(@left, y), Point(@right, y), Point(@right, @bottom), Point(@left, @bottom)]
}

// The first and last of a row of things this far apart that fills the view.
pub fn Frame.span(self, spacing: F64) -> (Int, Int) {
  (whole(@left / spacing) - 2, whole(@right / spacing) + 2)
}

fn draw_range(pen: Pen, frame: Frame, seed: Int, foot: F64, tallest: F64, colors: [Str]) {
  (first, last) = frame.span(tallest * 1.3)
  for i in first..=last {
    height = tallest * (0.45 + 0.55 * scatter(i, seed))
    peak = Point((F64(i) + 0.6 * scatter(i, seed + 9)) * tallest * 1.3, foot - height)
    drop = height + 60.0
    (left, right) = (peak.moved(-drop * 1.4, drop), peak.moved(drop * 1.4, drop))
    pen.fade([left, peak, right], foot - tallest, foot + 10.0, colors)
    lit = [
      peak,
      peak.moved(drop * 0.15, drop * 0.3),
      peak.moved(-drop * 0.05, drop * 0.45),
      peak.moved(drop * 0.4, drop),
      right,
    ]
    pen.fade(lit, peak.y, foot, ["#fff1e070", "#fff1e000"])
  }
}

fn draw_forest(pen: Pen, frame: Frame, foot: F64, tallest: F64, color: Str) {
  spacing = tallest * 0.42
  (first, last) = frame.span(spacing)
  var edge: List<Point> = [Point(frame.left, max(frame.bottom, foot))]
  for i in first..=last {
    root = Point(F64(i) * spacing, foot + 10.0 * (F64(i) * 0.21 + foot).sin())
    height = tallest * (0.45 + 0.55 * scatter(i, 4))
    for (across, up) in pine { edge.push(root.moved(across * spacing, -up * height)) }
  }

  edge.push(Point(frame.right, max(frame.bottom, foot)))
  pen.polygon(edge, color)
}

const pine = [
  (-0.5, 0.1), (-0.2, 0.5), (-0.35, 0.48), (0.0, 1.0), (0.35, 0.48), (0.2, 0.5), (0.5, 0.1),
]
