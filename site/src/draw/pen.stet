// The few shapes that the whole picture is made of.
import browser
import math { tau }
import ./space { Point }

pub type Pen { context: CanvasRenderingContext2D }

// Words are painted through a port, since a test can't read them back from pixels.
pub port Lettering {
  write(context: CanvasRenderingContext2D, words: Str, x: F64, y: F64)
}

pub data CanvasLettering {}

pub CanvasLettering is Lettering {
  fn write(self, context: CanvasRenderingContext2D, words: Str, x: F64, y: F64) {
    context.fill_text(words, x, y)
  }
}

// Sizes the canvas for sharp lines, and returns a pen that measures in the page's pixels.
pub fn Pen.on(canvas: HTMLCanvasElement) -> Pen? {
  context = try canvas.get_context("2d")
  ratio = min(window.device_pixel_ratio, 2.0)
  width = (F64(canvas.client_width) * ratio).to_int_clamped(1, 8192)
  height = (F64(canvas.client_height) * ratio).to_int_clamped(1, 8192)
  if canvas.width != width { canvas.width = width }
  if canvas.height != height { canvas.height = height }
  context.set_transform(ratio, 0, 0, ratio, 0, 0)
  context.line_cap = :round
  context.line_join = :round
  context.text_align = :center
  context.text_baseline = :middle
  context.font = "700 13px system-ui, sans-serif"
  Pen { context }
}

// Draws with the origin at this point.
pub fn Pen.at(
  self,
  origin: Point,
  draw: fn(),
  scale: F64 = 1.0,
  turn: F64 = 0.0,
  opacity: F64 = 1.0,
) {
  @context.save()
  @context.translate(origin.x, origin.y)
  @context.rotate(turn)
  @context.scale(scale, scale)
  @context.global_alpha = @context.global_alpha * opacity.clamp(0.0, 1.0)
  draw()
  @context.restore()
}

fn Pen.trace(self, points: [Point]) {
  @context.begin_path()
  for point in points { @context.line_to(point.x, point.y) }
}

fn Pen.fill(self, color: Str) {
  @context.fill_style = color
  @context.fill()
}

fn Pen.stroke(self, color: Str, width: F64) {
  @context.stroke_style = color
  @context.line_width = width
  @context.stroke()
}

pub fn Pen.polygon(self, points: [Point], color: Str) {
  @trace(points)
  @fill(color)
}

// A polygon whose colors are spread evenly from `top` down to `bottom`.
pub fn Pen.fade(self, points: [Point], top: F64, bottom: F64, colors: [Str]) {
  gradient = @context.create_linear_gradient(0, top, 0, bottom)
  for i, color in colors {
    gradient.add_color_stop(F64(i) / F64(colors.size - 1), color)
  }

  @trace(points)
  @context.fill_style = gradient
  @context.fill()
}

// An ellipse that fades out toward its edge. The color is written as #rrggbb.
pub fn Pen.glow(self, middle: Point, width: F64, height: F64, color: Str) {
  gradient = @context.create_radial_gradient(0, 0, 0, 0, 0, 1)
  gradient.add_color_stop(0, "{color}b0")
  gradient.add_color_stop(1, "{color}00")
  @context.save()
  @context.transform(width, 0, 0, height, middle.x, middle.y)
  @context.fill_style = gradient
  @context.fill_rect(-1, -1, 2, 2)
  @context.restore()
}

pub fn Pen.line(self, points: [Point], color: Str, width: F64) {
  @trace(points)
  @stroke(color, width)
}

pub fn Pen.outline(self, points: [Point], color: Str, width: F64) {
  @trace(points)
  @context.close_path()
  @stroke(color, width)
}

pub fn Pen.curve(self, from: Point, pull: Point, to: Point, color: Str, width: F64) {
  @trace([from])
  @context.quadratic_curve_to(pull.x, pull.y, to.x, to.y)
  @stroke(color, width)
}

pub fn Pen.dashed(self, offset: F64, draw: fn()) {
  @context.save()
  @context.set_line_dash([5.0, 7.0])
  @context.line_dash_offset = offset
  draw()
  @context.restore()
}

pub fn Pen.oval(self, middle: Point, width: F64, height: F64, color: Str, turn: F64 = 0.0) {
  @context.begin_path()
  @context.ellipse(middle.x, middle.y, width, height, turn, 0, tau)
  @fill(color)
}

pub fn Pen.dot(self, middle: Point, radius: F64, color: Str) {
  @oval(middle, radius, radius, color)
}

pub fn Pen.width_of(self, words: Str) -> F64 { @context.measure_text(words).width }

// Words on a rounded patch of color.
pub fn Pen.label(self, middle: Point, words: Str, ink: Str, paper: Str) {
  reach = max(0.1, @width_of(words) / 2.0 - 4.0)
  @line([middle.moved(-reach, 0.0), middle.moved(reach, 0.0)], paper, 18.0)
  @context.fill_style = ink
  Lettering.write(@context, words, middle.x, middle.y + 1.0)
}

// Words on a pointed tag that hangs by its eyelet. Its shape tells it from a label without color.
pub fn Pen.tag(self, eyelet: Point, words: Str, ink: Str, paper: Str) {
  (start, end) = (7.0, 7.0 + @width_of(words))
  corners = [(-7.0, -8.5), (end, -8.5), (end + 10.0, 0.0), (end, 8.5), (-7.0, 8.5)]
  shape = corners.map(((x, y)) => eyelet.moved(x, y))
  @outline(shape, ink, 3.0)
  @polygon(shape, paper)
  @line([eyelet.moved(0.0, -12.0), eyelet], paper, 2.5)
  @dot(eyelet, 3.0, ink)
  @context.fill_style = ink
  Lettering.write(@context, words, eyelet.x + (start + end) / 2.0, eyelet.y + 1.0)
}
