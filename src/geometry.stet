// What the claims mean by distance and by being inside, in the terms of a geometry book. These are
// only for proofs, and share no code with the program, so a slip in its tests for crossing and
// nesting can't change them too. Keep it that way.
import ./segments { Point }

// A spot on each of two segments, which are `first / whole` and `second / whole` of the way along.
pub spec data Spots { first: Int, second: Int, whole: Int }

pub spec fn is_on_both(at: Spots) -> Bool {
  0 <= at.first <= at.whole and 0 <= at.second <= at.whole
}

// One coordinate of the arrow between the spots, given that coordinate of the four ends.
pub spec fn offset(a: Int, b: Int, c: Int, d: Int, at: Spots) -> Int {
  at.whole * (a - c) + at.first * (b - a) - at.second * (d - c)
}

// The squared distance between those spots of `a b` and `c d`, times the square of `whole`.
pub spec fn squared_span(a: Point, b: Point, c: Point, d: Point, at: Spots) -> Int {
  x = offset(a.x, b.x, c.x, d.x, at)
  y = offset(a.y, b.y, c.y, d.y, at)
  x * x + y * y
}

// Whether every spot of `a b` is at least the root of `square` from every spot of `c d`.
pub spec fn edges_keep(a: Point, b: Point, c: Point, d: Point, square: Int) -> Bool {
  opaque
  every at: Spots {
    if is_on_both(at) { square * at.whole * at.whole <= squared_span(a, b, c, d, at) }
  }
}

// 1 if the edge passes upward to the east of the point, and -1 if it passes downward there.
pub spec fn passes_east(point: Point, start: Point, end: Point) -> Int {
  // Where the edge is level with the point, it's `lead / rise` to the east of it.
  rise = end.y - start.y
  lead = (start.x - point.x) * rise + (point.y - start.y) * (end.x - start.x)
  if start.y <= point.y < end.y and lead > 0 { return 1 }
  if end.y <= point.y < start.y and lead < 0 { return -1 }
  0
}

pub spec fn after(outline: [Point], corner: Int) -> Point {
  require 0 <= corner < outline.size

  outline[(corner + 1) % outline.size]
}

// Whether the outline's winding number around the point is 0.
pub spec fn is_outside(point: Point, outline: [Point]) -> Bool {
  passes_before(point, outline, outline.size) == 0
}

pub spec fn passes_before(point: Point, outline: [Point], edge: Int) -> Int {
  if edge <= 0 or edge > outline.size { return 0 }
  passes_before(point, outline, edge - 1)
    + passes_east(point, outline[edge - 1], after(outline, edge - 1))
}

// Whether two shapes are at least `distance` apart: their edges are that far apart everywhere, and
// no corner of either is inside the other.
pub spec fn stay_apart(a: [Point], b: [Point], distance: Int) -> Bool {
  (every corner in a { is_outside(corner, b) })
    and (every corner in b { is_outside(corner, a) })
    and every i in 0..a.size {
      every j in 0..b.size {
        edges_keep(a[i], after(a, i), b[j], after(b, j), distance * distance)
      }
    }
}

// Whether one shape is inside another, with at least `distance` to spare: their edges are that far
// apart everywhere, all of its corners are inside the other, and none of the other's is inside it.
pub spec fn stays_within(inner: [Point], outer: [Point], distance: Int) -> Bool {
  (every corner in inner { not is_outside(corner, outer) })
    and (every corner in outer { is_outside(corner, inner) })
    and every i in 0..inner.size {
      every j in 0..outer.size {
        edges_keep(inner[i], after(inner, i), outer[j], after(outer, j), distance * distance)
      }
    }
}

// Whether the point is less than `reach` from some spot on the outline's edge.
pub spec fn is_near_edge(point: Point, outline: [Point], reach: Int) -> Bool {
  any i in 0..outline.size {
    not edges_keep(outline[i], after(outline, i), point, point, reach * reach)
  }
}

// Whether every point that's inside `inner`, or less than `reach` from it, is inside `outer`.
pub spec fn holds_zone(outer: [Point], inner: [Point], reach: Int) -> Bool {
  opaque
  every point: Point {
    if not is_outside(point, inner) or is_near_edge(point, inner, reach) {
      not is_outside(point, outer)
    }
  }
}

// Whether each of the outline's corners is less than `distance` from all of the others.
pub spec fn spans_less_than(outline: [Point], distance: Int) -> Bool {
  every a in outline {
    every b in outline {
      (a.x - b.x) * (a.x - b.x) + (a.y - b.y) * (a.y - b.y) < distance * distance
    }
  }
}

// Whether the outline steps from any corner to another as often as it steps back.
pub spec fn only_retraces(outline: [Point]) -> Bool {
  every from: Point {
    every to: Point {
      times_stepped(outline, from, to) == times_stepped(outline, to, from)
    }
  }
}

pub spec fn times_stepped(outline: [Point], from: Point, to: Point) -> Int {
  range_list(0, outline.size).count(i => outline[i] == from and after(outline, i) == to)
}
