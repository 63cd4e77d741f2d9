// The numbers on the picture. They're drawn last, so that no rock hides one.
import ../rules/cell { Cell, Spot }
import ../rules/preview { Heights }
import ../rules/valley { Kind, Valley }
import ../rules/words { tile_sign }
import ./layout { MovedSign, Tie, plume_sign_place, sign_place, tag_place, white_shift }
import ./pen { Pen }
import ./space { Point, diamond, middle_of }

table paper_for(kind: Kind) -> Str {
  :field or :slope  => "#c9501c"
  :lake             => "#1c5c9c"
  :ledge            => "#7a3f6d"
  :meadow or :cliff => "#34474ad0"
}

// Shows the whole of a tile whose sign has moved, right through the rock that's in front of it.
pub fn draw_hidden_edges(pen: Pen, kind: Kind, cell: Cell, moved: MovedSign) {
  // A sign that has gone up its own rock is plain enough.
  if kind is :cliff | :ledge and moved.place.x == 0.0 and moved.tie is none { return }
  edges = diamond(middle_of(cell), size: 0.94)
  pen.dashed(0.0, () => {
    pen.outline(edges, "#ffffffb0", 3.8)
    pen.outline(edges, paper_for(kind), 2.0)
  })
}

// Joins a sign to its tile. It's solid and edged in white, unlike the dashes and the route's
// threads.
pub fn draw_tie(pen: Pen, kind: Kind, cell: Cell, tie: Tie) {
  pen.at(middle_of(cell), () => {
    for (color, edge) in [("#ffffff", 1.5), (paper_for(kind), 0.0)] {
      pen.line([tie.from, tie.pin], color, 3.5 + 2.0 * edge)
      pen.dot(tie.pin, 4.5 + edge, color)
    }
  })
}

// A tile's lift, with its white number beside it and the route's tag above it.
pub fn draw_sign(pen: Pen, valley: Valley, cell: Cell, heights: Heights?, moved: MovedSign?) {
  claim Pen.label(words: tile_sign(valley, cell)) called
  claim if heights is some(known) and known.on_route != known.most {
    Pen.label(words: "{known.most}", paper: "#ffffff") called and Pen.label.calls.size == 2
  } else {
    Pen.label.calls.size == 1
  }

  claim if heights?.on_route is some(steps) {
    Pen.tag(words: "{steps}") called and Pen.tag.calls.size == 1
  } else {
    Pen.tag never called
  }

  height = heights?.white_number()
  paper = paper_for(valley.tiles[cell].kind)
  words = tile_sign(valley, cell)
  place = middle_of(cell) + (moved?.place else sign_place)
  pen.at(place.moved(if height is none { 0.0 } else { -white_shift }, 0.0), scale: 0.88, () => {
    // One frame goes round a tied sign and its white number, so that the tie holds for both.
    if moved?.tie is not none {
      half = pen.width_of(words) / 2.0
      white = if height is some(steps) { pen.width_of("{steps}") + 10.0 } else { 0.0 }
      ends = [Point(4.0 - half, 0.0), Point(half + white - 4.0, 0.0)]
      pen.line(ends, "#ffffff", 24.0)
      pen.line(ends, paper, 21.0)
    }

    pen.label(Point {}, words, "#ffffff", paper)
    if height is some(steps) {
      beside = (pen.width_of(words) + pen.width_of("{steps}")) / 2.0 + 10.0
      pen.label(Point(beside, 0.0), "{steps}", "#3a2a36", "#ffffff")
    }
  })

  on_route = heights?.on_route else return
  pen.at(middle_of(cell), scale: 0.88, () => {
    pen.tag(tag_place, "{on_route}", "#ffffff", "#d6455d")
  })
}

// A plume's height, on the cell that it hangs over.
pub fn draw_plume_sign(pen: Pen, plume: Spot, is_beside_tag: Bool) {
  claim Pen.label(words: "{plume.height}") called and Pen.label.calls.size == 1

  pen.at(middle_of(plume.cell) + plume_sign_place(is_beside_tag), scale: 0.88, () => {
    pen.label(Point {}, "{plume.height}", "#3a2a36", "#ffc933")
  })
}

// A thread from a spot in the air down to the ground, which shows what cell it's over.
pub fn draw_plumb_line(pen: Pen, valley: Valley, spot: Spot, color: Str) {
  foot = middle_of(spot.cell, height: valley.tiles.get(spot.cell)?.height else 0)
  pen.dashed(0.0, () => pen.line([foot, middle_of(spot.cell, height: spot.height)], color, 1.4))
  pen.oval(foot, 5.0, 3.0, color)
}

// A bobbing arrow over the cell that a hint is about.
pub fn draw_hint_arrow(pen: Pen, cell: Cell, seconds: F64) {
  pen.outline(diamond(middle_of(cell), size: 0.9), "#d6455d", 4.0)
  tip = middle_of(cell).moved(0.0, -10.0 + 4.0 * (seconds * 5.0).sin())
  arrow = [tip, tip.moved(-12.0, -20.0), tip.moved(12.0, -20.0)]
  pen.polygon(arrow, "#d6455d")
  pen.outline(arrow, "#ffffff", 2.0)
}
