// Exact geometry of points and line segments. Every decision is made from `dot` and `cross`, which
// don't depend on where the origin is or which way the axes point.
import ./units { Coordinate }

part proofs/segments

pub data Point { x: Coordinate, y: Coordinate }

// Writes the point to the nearest millimetre.
pub fn Point.in_metres(self) -> Text {
  "({units.in_metres(nearest_millimetre(@x))}, {units.in_metres(nearest_millimetre(@y))})"
}

fn nearest_millimetre(coordinate: Coordinate) -> Int { (coordinate + 500).floor_div(1000) * 1000 }

// The dot product of the vectors from `origin` to `a` and to `b`.
pub fn dot(origin: Point, a: Point, b: Point) -> i128 {
  i128(a.x - origin.x) * (b.x - origin.x) + i128(a.y - origin.y) * (b.y - origin.y)
}

// Positive if `b` is to the left of the line from `origin` through `a`, and 0 if it's on that line.
pub fn cross(origin: Point, a: Point, b: Point) -> i128 {
  i128(a.x - origin.x) * (b.y - origin.y) - i128(a.y - origin.y) * (b.x - origin.x)
}

// The square of the distance from `point` to the segment, rounded down.
pub fn squared_distance(point: Point, start: Point, end: Point) -> i128 {
  claim never panics
  claim result == distance_formula(point, start, end)

  proof pythagoras(point, start, end)
  along = dot(start, end, point)
  squared_length = dot(start, end, end)
  if along <= 0 { return dot(start, point, point) }
  if along >= squared_length { return dot(end, point, point) }

  across = cross(start, end, point).abs()
  proof mul_monotonic(dot(start, point, point), i128.max_value(), squared_length)
  square_over(across, squared_length)
}

// `n * n / divisor`, where the square alone may not fit in an i128.
fn square_over(n: i128, divisor: i128) -> i128 {
  require n >= 0, divisor > 0
  proved require n * n <= i128.max_value() * divisor

  claim never panics
  claim result == n * n / divisor

  rest = n.mul_div(n % divisor, divisor, :floor) else never
  proof multiply_both_sides(n, n / divisor * divisor + n % divisor, n)
  proof division_is_unique(
    n * n,
    divisor,
    n * (n / divisor) + rest,
    n * (n % divisor) - rest * divisor,
  )
  n * (n / divisor) + rest
}

// Whether the segments `a b` and `c d` pass through each other. Those that only touch don't, and
// there an end of one is at distance 0 from the other.
pub fn crosses(a: Point, b: Point, c: Point, d: Point) -> Bool {
  have_opposite_signs(cross(a, b, c), cross(a, b, d))
    and have_opposite_signs(cross(c, d, a), cross(c, d, b))
}

fn have_opposite_signs(a: i128, b: i128) -> Bool { a < 0 < b or b < 0 < a }

// The point that's `part / whole` of the way from `start` to `end`, to the micrometre.
pub fn between(start: Point, end: Point, part: i128, whole: i128) -> Point {
  if part <= 0 { return start }
  if part >= whole { return end }

  Point { x: blend(start.x, end.x, part, whole), y: blend(start.y, end.y, part, whole) }
}

fn blend(start: Coordinate, end: Coordinate, part: i128, whole: i128) -> Coordinate {
  require 0 < part < whole

  step = Int(i128(end - start).abs().mul_div(part, whole, :half_even) else never)
  if start <= end { start + step } else { start - step }
}

pub fn nearest_point(point: Point, start: Point, end: Point) -> Point {
  between(start, end, dot(start, end, point), dot(start, end, end))
}

// Where the segments `a b` and `c d` cross.
pub fn crossing_point(a: Point, b: Point, c: Point, d: Point) -> Point {
  require crosses(a, b, c, d)

  before = cross(c, d, a).abs()
  between(a, b, before, before + cross(c, d, b).abs())
}
