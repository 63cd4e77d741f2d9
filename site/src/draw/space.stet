// Where things are in the picture, before the camera moves and scales it.
import ../rules/cell { Cell }

// Half the size of a cell's diamond, and the height of one step.
pub const half_width = 56.0
pub const half_depth = 33.0
pub const step_height = 14.0

pub data Point { x: F64 = 0.0, y: F64 = 0.0 }
pub Point is vector

pub fn Point.new(x: F64, y: F64) -> Point { Point { x, y } }

pub fn Point.moved(self, x: F64, y: F64) -> Point { Point(@x + x, @y + y) }

pub fn Point.raised(self, steps: F64) -> Point { @moved(0.0, -steps * step_height) }

pub fn Point.length(self) -> F64 { (@x * @x + @y * @y).sqrt() }

pub fn Point.toward(self, other: Point, share: F64) -> Point { self + (other - self) * share }

// A line going right from a point that's inside a polygon crosses an odd number of its edges.
pub fn Point.is_inside(self, corners: [Point]) -> Bool {
  var crossings = 0
  for i, from in corners {
    to = corners[(i + 1) % corners.size]
    if (from.y > @y) == (to.y > @y) { continue }
    if @x < from.toward(to, (@y - from.y) / (to.y - from.y)).x { crossings += 1 }
  }

  crossings % 2 == 1
}

// The middle of a cell, so many steps above the valley's floor.
pub fn middle_of(cell: Cell, height: Int = 0) -> Point {
  Point(F64(cell.column) * half_width, F64(cell.lane) * half_depth).raised(F64(height))
}

// The left, back, right and front corners. The edges from each to the next are in the same order as
// a cell's neighbors.
pub fn diamond(middle: Point, size: F64 = 1.0) -> [Point; 4] {
  (x, y) = (half_width * size, half_depth * size)
  [middle.moved(-x, 0.0), middle.moved(0.0, -y), middle.moved(x, 0.0), middle.moved(0.0, y)]
}

// A point on a tile, measured from its middle toward each of its downwind edges, which are at 1.
pub fn on_tile(left: F64, right: F64) -> Point {
  Point((left + right) * half_width / 2.0, (right - left) * half_depth / 2.0)
}

// A number from 0 to 1 that looks random, but is the same in every frame.
pub fn scatter(seed: Int, index: Int) -> F64 {
  fraction((F64(seed) * 12.9898 + F64(index) * 78.233).sin() * 43758.5453)
}

pub fn fraction(number: F64) -> F64 { number - number.floor() }

pub fn whole(number: F64) -> Int {
  number.to_int() else panic("a place in the picture isn't finite")
}
