// The picture's coordinates, in which y points down. A length that's an F64 is in pixels. One
// that's an Int is in whole hundredths of a pixel, as the drawing writes them.
import vectors { Vec2, vec2 }
import ../audit { Plan }
import ../bounds
import ../outlines { Outline }
import ../segments { Point }
import ../units { metre }

pub const pixel = 100
pub const picture_width = 1000 * pixel
pub const margin = 50.0
const plan_size = in_pixels(picture_width) - 2 * margin

// With more markers or names than this, they're left where they start, since moving them takes
// quadratic time.
pub const max_moved = 100

pub data Position { x: Int, y: Int }
pub data Frame { left: Int, top: Int, width: Int, height: Int }

type Pixels = Decimal(2)

pub fn from_pixels(pixels: F64) -> Int {
  Pixels.from_float(pixels, :half_up)?.units else panic("it's a length in the picture")
}

pub fn in_pixels(length: Int) -> F64 { F64(length) / F64(pixel) }

pub fn Position.in_pixels(self) -> Vec2<F64> { vec2(in_pixels(@x), in_pixels(@y)) }

pub fn frame_around(middle: Vec2<F64>, size: Vec2<F64>) -> Frame {
  (width, height) = (from_pixels(size.x), from_pixels(size.y))
  Frame {
    left: from_pixels(middle.x) - width / 2,
    top: from_pixels(middle.y) - height / 2,
    width,
    height,
  }
}

pub fn Frame.right(self) -> Int { @left + @width }

pub fn Frame.bottom(self) -> Int { @top + @height }

// The area that's in both frames.
pub fn Frame.shared(self, other: Frame) -> Int {
  width = min(@right(), other.right()) - max(@left, other.left)
  height = min(@bottom(), other.bottom()) - max(@top, other.top)
  max(width, 0) * max(height, 0)
}

// Whether the frames overlap, or come within a pixel of it. Claims use this, and the code uses
// `are_apart`, so that one slip can't change both.
pub spec fn collide(a: Frame, b: Frame) -> Bool {
  a.left - 100 < b.left + b.width
    and b.left - 100 < a.left + a.width
    and a.top - 100 < b.top + b.height
    and b.top - 100 < a.top + a.height
}

// The pixel between them is for their rims.
pub fn are_apart(a: Frame, b: Frame) -> Bool {
  b.left - a.right() >= pixel
    or a.left - b.right() >= pixel
    or b.top - a.bottom() >= pixel
    or a.top - b.bottom() >= pixel
}

// Centres a name or a marker on the pixel `x`, or as near to that as keeps it in the picture.
pub fn middle_near(x: F64, width: F64) -> F64 {
  whole = in_pixels(picture_width)
  half = min(width, whole) / 2
  x.clamp(half, whole - half)
}

// Maps micrometres to pixels. Viewers have too few digits to be given a map grid's coordinates.
// Its `left` and `top` are on the plan, in micrometres.
pub data View { left: Int, top: Int, scale: F64, height: F64 }

pub fn View.pixel(self, point: Point) -> Vec2<F64> {
  vec2(F64(point.x - @left), F64(@top - point.y)) * @scale + margin
}

pub fn View.frame(self, outline: Outline) -> Frame {
  box = bounds.around(outline)
  corner = @pixel(Point { x: box.left, y: box.top })
  Frame {
    left: from_pixels(corner.x),
    top: from_pixels(corner.y),
    width: from_pixels(F64(box.right - box.left) * @scale),
    height: from_pixels(F64(box.top - box.bottom) * @scale),
  }
}

// The height of the plan with its margins.
pub fn View.bottom(self) -> F64 { @height + 2 * margin }

// Fits every zone, area and obstacle into the picture.
pub fn fit(plan: Plan, clearances: [Int]) -> View {
  boxes = List.filled_by(
    plan.pieces.size,
    i => (bounds.around(plan.pieces[i].outline), clearances[i]),
  )
    + plan.areas().map(area => (bounds.around(area.outline), 0))
    + plan.obstacles.map(obstacle => (bounds.around(obstacle.outline), 0))
  if boxes.is_empty() {
    return View { left: 0, top: 0, scale: 100 / F64(metre), height: 0 }
  }

  var left = Int.max_value(), right = Int.min_value()
  var bottom = Int.max_value(), top = Int.min_value()
  for (box, clearance) in boxes {
    left = min(left, box.left - clearance)
    right = max(right, box.right + clearance)
    bottom = min(bottom, box.bottom - clearance)
    top = max(top, box.top + clearance)
  }

  scale = plan_size / F64(max(right - left, top - bottom))
  View { left, top, scale, height: F64(top - bottom) * scale }
}

pub fn pair(at: Vec2<F64>) -> Text { "{number(at.x)} {number(at.y)}" }

pub fn number(pixels: F64) -> Text { pixels.to_fixed(2) }
