// What the claims mean by distance and by being inside, in the terms of a geometry book. These are
// only for proofs, and share no code with the program, so a slip in its tests for crossing and
// nesting can't change them too. Keep it that way.
import ./segments { Point }

// A spot on each of two segments, which are `first / whole` and `second / whole` of the way along.
pub spec data Spots { first: Int, second: Int, whole: Int }

pub spec fn is_on_both(at: Spots) -> Bool {
  0 <= at.first <= at.whole and 0 <= at.second <= at.whole
}

// One coordinate of the arrow between the spots, given that coordinate of the four ends.
pub spec fn offset(a: Int, b: Int, c: Int, d: Int, at: Spots) -> Int {
  at.whole * (a - c) + at.first * (b - a) - at.second * (d - c)
}

// The squared distance between those spots of `a b` and `c d`, times the square of `whole`.
pub spec fn squared_span(a: Point, b: Point, c: Point, d: Point, at: Spots) -> Int {
  x = offset(a.x, b.x, c.x, d.x, at)
  y = offset(a.y, b.y, c.y, d.y, at)
  x * x + y * y
}

// Whether every spot of `a b` is at least the root of `square` from every spot of `c d`.
pub spec fn edges_keep(a: Point, b: Point, c: Point, d: Point, square: Int) -> Bool {
  opaque
  every at: Spots {
    if is_on_both(at) { square * at.whole * at.whole <= squared_span(a, b, c, d, at) }
  }
}
