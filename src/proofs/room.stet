// Why a shape that has room inside another has its whole zone inside it too.
part of outlines

// Rounding adds at most 0.05 mm to a room.
pub proof fn room_is_kept(inner: Outline, outer: Outline, least: Int) {
  require least > 1500, keeps_room(inner, outer, least)

  spec distance = max(least - 50, 1550)
  claim geometry.stays_within(inner, outer, distance)

  less_room_is_kept(inner, outer, distance, (max(least, 1) + 99) / 100 * 100 - 50)
  within_matches_geometry(inner, outer, distance)
}

proof fn less_room_is_kept(inner: Outline, outer: Outline, less: Int, more: Int) {
  require 0 <= less <= more, is_within(inner, outer, more)

  claim is_within(inner, outer, less)
}

pub proof fn room_holds_zone(inner: Outline, outer: Outline, reach: Int) {
  require reach >= 2, geometry.stays_within(inner, outer, reach + 1)

  claim geometry.holds_zone(outer, inner, reach)

  prove every point: Point {
    if not geometry.is_outside(point, inner) or is_near_edge(point, inner, reach) {
      not geometry.is_outside(point, outer)
    }
  } by {
    if is_near_edge(point, inner, reach) {
      near_point_agrees(point, inner, outer, reach)
    } else {
      inner_point_is_inside(point, inner, outer, reach)
    }
  }
}

// Walk east a micrometre at a time. The walk nears the inner edge before it can near the outer one.
proof fn inner_point_is_inside(point: Point, inner: Outline, outer: Outline, reach: Int) {
  require reach >= 2, geometry.stays_within(inner, outer, reach + 1)
  require not geometry.is_outside(point, inner)
  decreases max_length - point.x

  claim not geometry.is_outside(point, outer)

  if is_near_edge(point, inner, reach) {
    near_point_agrees(point, inner, outer, reach)
  } else if is_near_edge(point, outer, reach) {
    near_point_agrees(point, outer, inner, reach)  // Then it wouldn't be in the inner shape.
  } else if point.x == max_length {
    nothing_is_east(point, inner, inner.size)
  } else {
    spec next = Point { x: point.x + 1, y: point.y }
    step_agrees(point, next, inner, reach)
    step_agrees(point, next, outer, reach)
    inner_point_is_inside(next, inner, outer, reach)
  }
}

proof fn nothing_is_east(point: Point, outline: Outline, edge: Int) {
  require point.x == max_length, 0 <= edge <= outline.size

  claim passes_before(point, outline, edge) == 0

  if edge > 0 { nothing_is_east(point, outline, edge - 1) }
}

// A step of one micrometre, from a point that's near no edge, stays on its side of the outline.
proof fn step_agrees(point: Point, next: Point, outline: Outline, reach: Int) {
  require reach >= 2, not is_near_edge(point, outline, reach)
  require next.x == point.x + 1, next.y == point.y

  claim passes_before(point, outline, outline.size) == passes_before(next, outline, outline.size)

  prove every j in 0..outline.size {
    edges_keep(point, next, outline[j], after(outline, j), 1)
  } by {
    step_misses(point, next, outline[j], after(outline, j), reach)
  }

  ends_agree(point, next, outline, 1)
}

proof fn step_misses(point: Point, next: Point, c: Point, d: Point, reach: Int) {
  require reach >= 2, edges_keep(c, d, point, point, reach * reach)
  require next.x == point.x + 1, next.y == point.y

  claim edges_keep(point, next, c, d, 1)

  swap_edges(c, d, point, point, reach * reach)
  prove every at: Spots {
    if is_on_both(at) {
      1 * at.whole * at.whole <= squared_span(point, next, c, d, at)
    }
  } by {
    spots_keep(point, point, c, d, reach * reach, at)
    detour(
      span(point, point, c, d, at),
      Arrow { x: at.first, y: 0 },
      (reach - 1) * at.whole,
      at.whole,
    )
  }
}

// A point that's near an edge of `a` is on the same side of `b` as that edge's first corner.
proof fn near_point_agrees(point: Point, a: Outline, b: Outline, reach: Int) {
  require reach > 0, all_edges_keep(a, b, (reach + 1) * (reach + 1)), is_near_edge(point, a, reach)

  claim any i in 0..a.size {
    passes_before(point, b, b.size) == passes_before(a[i], b, b.size)
  }

  prove every i in 0..a.size {
    if not edges_keep(a[i], after(a, i), point, point, reach * reach) {
      passes_before(point, b, b.size) == passes_before(a[i], b, b.size)
    }
  } by {
    prove every j in 0..b.size { edges_keep(a[i], point, b[j], after(b, j), 1) } by {
      line_to_point_misses(a[i], after(a, i), point, b[j], after(b, j), reach)
    }

    ends_agree(a[i], point, b, 1)
  }
}

// All of the line from `a` to the point is within `reach` of the edge `a b`, so it can't meet
// `c d`.
proof fn line_to_point_misses(a: Point, b: Point, point: Point, c: Point, d: Point, reach: Int) {
  require reach > 0, edges_keep(a, b, c, d, (reach + 1) * (reach + 1))
  require not edges_keep(a, b, point, point, reach * reach)

  claim edges_keep(a, point, c, d, 1)

  prove every near: Spots {
    if is_on_both(near)
        and squared_span(a, b, point, point, near) < reach * reach * near.whole * near.whole {
      edges_keep(a, point, c, d, 1)
    }
  } by {
    prove every at: Spots {
      if is_on_both(at) { 1 * at.whole * at.whole <= squared_span(a, point, c, d, at) }
    } by {
      spot_misses(a, b, point, c, d, reach, near, at)
    }
  }
}

// `near` is the spot of `a b` that the point is near. A spot on the way to the point is no further
// from the spot that's the same share of the way to `near`.
proof fn spot_misses(
  a: Point,
  b: Point,
  point: Point,
  c: Point,
  d: Point,
  reach: Int,
  near: Spots,
  at: Spots,
) {
  require reach > 0,
    edges_keep(a, b, c, d, (reach + 1) * (reach + 1)),
    is_on_both(near),
    is_on_both(at)
  require squared_span(a, b, point, point, near) < reach * reach * near.whole * near.whole

  claim at.whole * at.whole <= squared_span(a, point, c, d, at)

  spec whole = at.whole * near.whole
  spec beside = Spots { first: at.first * near.first, second: at.second * near.whole, whole }
  spec from_edge = span(a, b, c, d, beside)
  spec aside = scaled(span(a, b, point, point, near), -at.first)
  spots_keep(a, b, c, d, (reach + 1) * (reach + 1), beside)
  shorter_when_scaled(span(a, b, point, point, near), reach * near.whole, at.first, at.whole)
  detour(from_edge, aside, whole, reach * whole)
  prove joined(from_edge, aside) == scaled(span(a, point, c, d, at), near.whole)
  longer_unscaled(span(a, point, c, d, at), at.whole, near.whole)
}

// The arrow between the spots, times `at.whole`.
spec fn span(a: Point, b: Point, c: Point, d: Point, at: Spots) -> Arrow {
  Arrow { x: offset(a.x, b.x, c.x, d.x, at), y: offset(a.y, b.y, c.y, d.y, at) }
}

spec fn squared(u: Arrow) -> Int { u.x * u.x + u.y * u.y }

spec fn scaled(u: Arrow, factor: Int) -> Arrow { Arrow { x: factor * u.x, y: factor * u.y } }

spec fn joined(u: Arrow, v: Arrow) -> Arrow { Arrow { x: u.x + v.x, y: u.y + v.y } }

proof fn shorter_when_scaled(u: Arrow, length: Int, part: Int, whole: Int) {
  require squared(u) <= length * length, 0 <= part <= whole

  claim squared(scaled(u, -part)) <= (length * whole) * (length * whole)
}

proof fn longer_unscaled(u: Arrow, length: Int, factor: Int) {
  require factor > 0, (length * factor) * (length * factor) <= squared(scaled(u, factor))

  claim length * length <= squared(u)
}

// The triangle inequality: an arrow of at most `lost` takes no more than that off another.
proof fn detour(u: Arrow, v: Arrow, left: Int, lost: Int) {
  require left >= 0,
    lost >= 0,
    (left + lost) * (left + lost) <= squared(u),
    squared(v) <= lost * lost

  spec w = joined(u, v)
  claim left * left <= squared(w)

  if squared(w) < left * left {
    spec along = w.x * v.x + w.y * v.y
    prove along * along + wedge(w, v) * wedge(w, v) == squared(w) * squared(v)
    product_grows(squared(w), squared(v), left * left, lost * lost)
    root_is_within(along, left * lost)
    prove squared(u) == squared(w) - 2 * along + squared(v)  // So `u` would be too short.
  }
}

proof fn root_is_within(n: Int, limit: Int) {
  require limit >= 0, n * n <= limit * limit

  claim -limit <= n
}
