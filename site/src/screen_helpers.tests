// The sizes of window that the page tests try.
import test_tabs { BoundingBox }

// On these, the heading has to be clear of the chick and the lanes. With the others below, they're
// the smallest screens, and those on either side of each size at which the layout changes.
pub const upright_screens = [
  (320, 553), (375, 553), (552, 553), (560, 561), (360, 640), (320, 769), (390, 800), (704, 705),
  (705, 706), (704, 769), (768, 1024),
]

const other_screens = [
  (320, 320), (320, 480), (559, 320), (568, 250), (667, 320), (720, 513), (1280, 800),
]

pub const screens: List<(Int, Int)> = upright_screens[..] + other_screens

// Each of five widths with each of five heights, as a window might be dragged to.
pub const window_shapes: List<(Int, Int)> = [320, 568, 700, 720, 1000].flat_map(
  width => [320, 375, 500, 520, 800].map(height => (width, height))
)

pub fn is_on_screen(box: BoundingBox, width: Int, height: Int) -> Bool {
  box.x >= 0.0
    and box.y >= 0.0
    and box.x + box.width <= F64(width)
    and box.y + box.height <= F64(height)
}
