// Why `squared_distance` is the distance to a segment.
part of segments

// A point and a segment, with no trace of where they are. `length` and `reach` are the squared
// distances from the segment's start to its end and to the point. `along` and `across` are the dot
// and cross products of those two vectors.
spec data Triangle { along: Int, across: Int, length: Int, reach: Int }

spec fn triangle(point: Point, start: Point, end: Point) -> Triangle {
  Triangle {
    along: dot(start, end, point),
    across: cross(start, end, point),
    length: dot(start, end, end),
    reach: dot(start, point, point),
  }
}

spec fn is_real(t: Triangle) -> Bool {
  t.along * t.along + t.across * t.across == t.length * t.reach and t.length >= 0 and t.reach >= 0
}

spec fn height(t: Triangle) -> Int {
  if t.along <= 0 { return t.reach }
  if t.along >= t.length { return t.reach - 2 * t.along + t.length }
  t.across * t.across / t.length
}

pub spec fn distance_formula(point: Point, start: Point, end: Point) -> Int {
  opaque

  claim 0 <= result <= 8 * units.max_length * units.max_length by {
    pythagoras(point, start, end)
    quotient_bound(
      cross(start, end, point) * cross(start, end, point),
      max(dot(start, end, end), 1),
      dot(start, point, point) + 1,
    )
  }

  height(triangle(point, start, end))
}

proof fn pythagoras(point: Point, start: Point, end: Point) {
  spec t = triangle(point, start, end)
  claim is_real(t)
  claim dot(end, point, point) == t.reach - 2 * t.along + t.length
  claim t.across * t.across <= t.reach * t.length
}

// The squared distance from `point` to the spot that's `part / whole` of the way along the segment,
// times the square of `whole`.
pub spec fn scaled_distance(point: Point, start: Point, end: Point, part: Int, whole: Int) -> Int {
  x = whole * (point.x - start.x) - part * (end.x - start.x)
  y = whole * (point.y - start.y) - part * (end.y - start.y)
  x * x + y * y
}

spec fn expanded(t: Triangle, part: Int, whole: Int) -> Int {
  whole * whole * t.reach - 2 * whole * part * t.along + part * part * t.length
}

proof fn expand(point: Point, start: Point, end: Point, part: Int, whole: Int) {
  claim scaled_distance(point, start, end, part, whole)
    == expanded(triangle(point, start, end), part, whole)
}

// No spot on the segment is nearer than `squared_distance` says.
pub proof fn nothing_is_nearer(point: Point, start: Point, end: Point, part: Int, whole: Int) {
  require 0 <= part <= whole

  claim distance_formula(point, start, end) * whole * whole
    <= scaled_distance(point, start, end, part, whole)

  is_least(triangle(point, start, end), part, whole)
}

proof fn is_least(t: Triangle, part: Int, whole: Int) {
  require 0 <= part <= whole, is_real(t)

  claim height(t) * whole * whole <= expanded(t, part, whole)

  if t.along <= 0 {
    // The start is nearest, since going along the segment only adds to the distance.
    mul_nonnegative(whole * part, -t.along)
  } else if t.along >= t.length {
    // The end is nearest.
    mul_monotonic(t.length, t.along, whole)
  } else {
    // The foot of the perpendicular is nearest, and `miss` is how far the spot is from it.
    spec miss = whole * t.along - part * t.length
    spec least = t.across * t.across / t.length
    prove t.length * expanded(t, part, whole) == whole * whole * t.across * t.across + miss * miss
    mul_monotonic(least * t.length, t.across * t.across, whole * whole)
    prove t.length * (least * whole * whole) <= t.length * expanded(t, part, whole)
  }
}

// And some spot is that near, but for the rounding.
pub proof fn something_is_that_near(point: Point, start: Point, end: Point) {
  spec whole = max(dot(start, end, end), 1)
  spec part = min(max(dot(start, end, point), 0), whole)
  claim scaled_distance(point, start, end, part, whole)
    < (distance_formula(point, start, end) + 1) * whole * whole
  expand(point, start, end, part, whole)
  is_reached(triangle(point, start, end), part, whole)
}

proof fn is_reached(t: Triangle, part: Int, whole: Int) {
  require is_real(t), whole == max(t.length, 1), part == min(max(t.along, 0), whole)

  claim expanded(t, part, whole) < (height(t) + 1) * whole * whole
}
