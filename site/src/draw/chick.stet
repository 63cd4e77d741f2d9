// The griffin chick, facing downwind with its feet at the origin, and the things that are its own.
import math { tau }
import ./pen { Pen }
import ./space { Point, fraction, scatter }

pub type Pose = perched | eager | gliding | flapping

pub data Chick { place: Point, pose: Pose, tilt: F64 = 0.0, feathers: Int, plumes: Int }

const fur = "#d9913f"
const dark_fur = "#a9622c"
const down = "#fffaf0"
const ink = "#3a2a36"
const gold = "#ffc933"

// There's no room on the chick for more than these, and a long run earns hundreds.
const most_quills = 30
const most_plumes = 3

pub fn draw_chick(pen: Pen, chick: Chick, seconds: F64) {
  is_aloft = chick.pose is :gliding | :flapping
  breath = (seconds * 2.5).sin()
  wing_turn = match chick.pose {
    :perched => -0.25
    :eager => 0.55 + 0.1 * breath
    :gliding => 0.95 + 0.04 * breath
    :flapping => 0.5 + 0.9 * (seconds * 11.0).sin()
  }

  pen.at(chick.place, turn: chick.tilt, () => {
    draw_tail(pen, breath - if is_aloft { 4.0 } else { 0.0 })
    if chick.pose != :perched {
      pen.at(Point(5.0, -21.0), turn: wing_turn + 0.45, () => draw_wing(pen, chick.feathers))
    }

    draw_body(pen, is_aloft)
    head = if is_aloft { Point(17.0, -24.0) } else { Point(10.0, -31.0 + 0.6 * breath) }
    pen.at(head, () => draw_head(pen, chick.plumes, is_blinking: fraction(seconds / 4.0) > 0.96))
    pen.at(
      Point(3.0, -19.0),
      scale: if is_aloft { 1.3 } else { 0.85 },
      turn: wing_turn,
      () => draw_wing(pen, chick.feathers),
    )
  })
}

fn draw_tail(pen: Pen, sway: F64) {
  tip = Point(-27.0 + 2.0 * sway, -27.0 - 2.0 * sway)
  pen.curve(Point(-14.0, -12.0), Point(-30.0, -10.0), tip, fur, 2.6)
  pen.oval(tip, 3.2, 5.0, "#7a4326", turn: 0.2 * sway)
}

fn draw_body(pen: Pen, is_aloft: Bool) {
  // In the air, the legs trail behind.
  foot = if is_aloft { Point(-8.0, -3.0) } else { Point(0.0, -1.0) }
  for (x, color, width) in [
    (-6.0, dark_fur, 4.5),
    (-12.0, fur, 5.0),
    (9.0, "#d99a1e", 2.5),
    (4.0, "#f2b52e", 2.5),
  ] {
    pen.line([Point(x, -10.0), foot.moved(x, 0.0), foot.moved(x + 3.0, 0.5)], color, width)
  }

  pen.oval(Point(-4.0, -14.0), 14.0, 9.0, fur)
  pen.dot(Point(6.0, -16.0), 10.0, "#f1e2cb")
  for x in [2.0, 7.0, 11.0] { pen.oval(Point(x, -14.0), 3.5, 7.0, down) }
}

// The wing has three stubs to begin with, and then one quill for each feather that's been earned.
fn draw_wing(pen: Pen, feathers: Int) {
  count = 3 + min(feathers, most_quills)
  length = 10.0 + min(F64(feathers), 15.0) * 0.5
  for i in 0..count {
    spread = F64(i) / F64(count - 1)
    reach = length * (0.65 + 0.35 * spread)
    color = if i % 2 == 0 { "#6b4a63" } else { "#9a6f7c" }
    pen.at(
      Point {},
      turn: 0.85 * spread - 0.6,
      () => pen.oval(Point(-reach, 0.0), reach, 3.2, color),
    )
  }

  pen.oval(Point(-5.0, 0.5), 7.5, 5.0, "#e9cfae")
}

fn draw_head(pen: Pen, plumes: Int, is_blinking: Bool = false) {
  for i in 0..min(plumes, most_plumes) {
    pen.at(
      Point(0.0, -7.0),
      turn: F64(i) * 0.45 - 0.35,
      () => pen.oval(Point(0.0, -9.0), 2.4, 7.5, gold),
    )
  }

  pen.polygon([Point(-9.0, -2.0), Point(-14.0, -14.0), Point(-2.0, -9.0)], dark_fur)
  pen.dot(Point {}, 11.3, "#d8c0a8")
  pen.dot(Point {}, 10.5, down)
  pen.polygon(
    [Point(-8.0, -3.0), Point(-14.0, 3.0), Point(-9.0, 4.0), Point(-11.0, 9.0), Point(0.0, 9.0)],
    down,
  )
  pen.polygon(
    [
      Point(8.0, -3.0), Point(14.0, -2.0), Point(17.0, 1.5), Point(16.0, 6.0), Point(13.5, 3.5),
      Point(8.0, 4.0),
    ],
    "#f2a522",
  )
  pen.oval(Point(0.0, 4.0), 3.0, 1.8, "#f8c5b8")
  pen.oval(Point(3.5, -2.0), 2.5, if is_blinking { 0.6 } else { 3.0 }, ink)
  if not is_blinking { pen.dot(Point(4.3, -3.2), 0.9, down) }
}

pub fn draw_nest(pen: Pen, middle: Point) {
  pen.oval(middle, 23.0, 12.0, "#6d4630")
  pen.oval(middle.moved(0.0, -1.0), 16.0, 7.0, "#e8cb96")
  for i in 0..26 {
    angle = F64(i) * tau / 26.0
    reach = 19.0 + 8.0 * scatter(i, 5)
    from = middle.moved(angle.cos() * 19.0, angle.sin() * 9.0)
    to = middle.moved((angle + 0.6).cos() * reach, (angle + 0.6).sin() * reach * 0.52)
    pen.line([from, to], ["#8b5c38", "#b9854d", "#5d3a2a"][i % 3], 2.0)
  }
}

pub fn draw_pennant(pen: Pen, foot: Point, seconds: F64) {
  top = foot.moved(0.0, -44.0)
  flutter = 2.5 * (seconds * 5.0).sin()
  pen.line([foot, top], "#5d3a2a", 2.2)
  pen.polygon(
    [
      top,
      top.moved(14.0, 2.0 + flutter),
      top.moved(30.0, 7.0 - flutter),
      top.moved(14.0, 12.0 + flutter),
      top.moved(0.0, 15.0),
    ],
    "#e2524d",
  )
}

pub fn draw_plume(pen: Pen, place: Point, seconds: F64) {
  pen.glow(place, 26.0, 26.0, "#fff3b8")
  pen.at(place, turn: 0.6 + 0.2 * (seconds * 1.7 + place.x).sin(), () => {
    pen.oval(Point(0.0, -2.0), 6.0, 14.0, "#c9800f")
    pen.oval(Point(0.0, -2.0), 5.0, 13.0, gold)
    pen.line([Point(0.0, -11.0), Point(0.0, 18.0)], "#a8650c", 1.3)
    for y in [-5.0, 0.0, 5.0] {
      pen.line([Point(-4.0, y - 3.0), Point(0.0, y + 1.0), Point(4.0, y - 3.0)], "#d9951a", 1.0)
    }
  })
}
