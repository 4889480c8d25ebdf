// Why it's enough to test one corner of each outline for nesting, with a ray that's aimed at a
// corner of the other.
part of outlines

// The program's tests for outlines that are apart mean just what the geometry does.
pub proof fn matches_geometry(a: Outline, b: Outline, distance: Int) {
  require distance > 0

  claim are_apart(a, b, distance) == geometry.stay_apart(a, b, distance)

  spec square = distance * distance
  edges_decide(a, b, square)
  if all_edges_keep(a, b, square) {
    swap_outlines(a, b, square)  // The edges keep apart from either side.
    first_corner_decides(a, b, square)
    first_corner_decides(b, a, square)  // Either outline could be the inner one.
  }
}

// So do its tests for one outline inside another.
pub proof fn within_matches_geometry(a: Outline, b: Outline, distance: Int) {
  require distance > 0

  claim is_within(a, b, distance) == geometry.stays_within(a, b, distance)

  spec square = distance * distance
  edges_decide(a, b, square)
  if all_edges_keep(a, b, square) {
    swap_outlines(a, b, square)  // The edges keep apart from either side.
    first_corner_decides(a, b, square)
    first_corner_decides(b, a, square)
  }
}

spec fn all_edges_keep(a: Outline, b: Outline, square: Int) -> Bool {
  every i in 0..a.size { keeps_off(a[i], after(a, i), b, square) }
}

spec fn keeps_off(start: Point, end: Point, outline: Outline, square: Int) -> Bool {
  every j in 0..outline.size {
    edges_keep(start, end, outline[j], after(outline, j), square)
  }
}

proof fn edges_decide(a: Outline, b: Outline, square: Int) {
  require square > 0

  claim all_edges_keep(a, b, square)
    == (not edges_cross(a, b) and corners_keep(a, b, square) and corners_keep(b, a, square))

  prove every i in 0..a.size {
    every j in 0..b.size {
      edges_keep(a[i], after(a, i), b[j], after(b, j), square)
        == (not crosses(a[i], edge_end(a, i), b[j], edge_end(b, j))
          and ends_keep(a[i], edge_end(a, i), b[j], edge_end(b, j), square))
    }
  } by {
    ends_decide(a[i], edge_end(a, i), b[j], edge_end(b, j), square)
  }
}

proof fn swap_outlines(a: Outline, b: Outline, square: Int) {
  require all_edges_keep(a, b, square)

  claim all_edges_keep(b, a, square)

  prove every j in 0..b.size {
    every i in 0..a.size { edges_keep(b[j], after(b, j), a[i], after(a, i), square) }
  } by {
    swap_edges(a[i], after(a, i), b[j], after(b, j), square)
  }
}

// If the edges stay apart, then all of one outline's corners are on the same side of the other.
proof fn first_corner_decides(a: Outline, b: Outline, square: Int) {
  require square > 0, all_edges_keep(a, b, square)

  claim (winding(b, a[0]) == 0) == every corner in a { geometry.is_outside(corner, b) }
  claim (winding(b, a[0]) != 0) == every corner in a { not geometry.is_outside(corner, b) }

  stays_off(a[0], after(a, 0), b, square)
  winding_is_counted(b, a[0], b.size)
  any_ray_will_do(b, a[0], arrow(a[0], b[0]))
  prove every i in 0..a.size {
    passes_before(a[i], b, b.size) == passes_before(a[0], b, b.size)
  } by {
    corners_agree(a, b, square, i)
  }
}

proof fn corners_agree(a: Outline, b: Outline, square: Int, i: Int) {
  require square > 0, all_edges_keep(a, b, square), 0 <= i < a.size

  claim passes_before(a[i], b, b.size) == passes_before(a[0], b, b.size)

  if i > 0 {
    corners_agree(a, b, square, i - 1)
    ends_agree(a[i - 1], a[i], b, square)
  }
}

// Aim both ends' rays along the segment. They then pass the same edges, as none comes between them.
proof fn ends_agree(start: Point, end: Point, outline: Outline, square: Int) {
  require square > 0, keeps_off(start, end, outline, square)

  claim passes_before(start, outline, outline.size) == passes_before(end, outline, outline.size)

  if start != end {
    stays_off(start, end, outline, square)
    any_ray_will_do(outline, start, arrow(start, end))
    any_ray_will_do(outline, end, arrow(start, end))
    same_edges_pass(start, end, outline, square, outline.size)
  }
}

proof fn same_edges_pass(start: Point, end: Point, outline: Outline, square: Int, edge: Int) {
  require square > 0, keeps_off(start, end, outline, square), 0 <= edge <= outline.size

  claim count(outline, start, arrow(start, end), edge)
    == count(outline, end, arrow(start, end), edge)

  if edge > 0 {
    same_edges_pass(start, end, outline, square, edge - 1)
    passes_both(start, end, outline[edge - 1], after(outline, edge - 1), square)
  }
}

proof fn passes_both(a: Point, b: Point, c: Point, d: Point, square: Int) {
  require square > 0, edges_keep(a, b, c, d, square)

  spec ray = arrow(a, b)
  claim passes(ray, arrow(a, c), arrow(a, d)) == passes(ray, arrow(b, c), arrow(b, d))

  kept_edges_miss(a, b, c, d, square)
}

spec data Arrow { x: Int, y: Int }

spec fn arrow(from: Point, to: Point) -> Arrow { Arrow { x: to.x - from.x, y: to.y - from.y } }

spec fn wedge(u: Arrow, v: Arrow) -> Int { u.x * v.y - u.y * v.x }

// Whether a point is off an edge, given the arrows from it to the edge's ends.
spec fn misses(u: Arrow, v: Arrow) -> Bool { wedge(u, v) != 0 or u.x * v.x + u.y * v.y > 0 }

spec fn is_off(point: Point, outline: Outline) -> Bool {
  every j in 0..outline.size {
    misses(arrow(point, outline[j]), arrow(point, after(outline, j)))
  }
}

proof fn stays_off(start: Point, end: Point, outline: Outline, square: Int) {
  require square > 0, keeps_off(start, end, outline, square)

  claim is_off(start, outline) and is_off(end, outline) and start != outline[0]

  prove every j in 0..outline.size {
    misses(arrow(start, outline[j]), arrow(start, after(outline, j)))
      and misses(arrow(end, outline[j]), arrow(end, after(outline, j)))
  } by {
    first_ends_keep(start, end, outline[j], after(outline, j), square)
    distant_point_misses(start, outline[j], after(outline, j))
    distant_point_misses(end, outline[j], after(outline, j))  // The same goes for this end.
  }
}

proof fn distant_point_misses(point: Point, start: Point, end: Point) {
  require distance_formula(point, start, end) > 0

  claim misses(arrow(point, start), arrow(point, end))

  prove wedge(arrow(point, start), arrow(point, end)) == cross(start, end, point)
}

// Like `passing`, for a ray in any direction.
spec fn passes(ray: Arrow, u: Arrow, v: Arrow) -> Int {
  if wedge(ray, u) <= 0 < wedge(ray, v) and wedge(u, v) > 0 { return 1 }
  if wedge(ray, v) <= 0 < wedge(ray, u) and wedge(u, v) < 0 { return -1 }
  0
}

spec fn count(outline: Outline, point: Point, ray: Arrow, edge: Int) -> Int {
  if edge <= 0 or edge > outline.size { return 0 }
  count(outline, point, ray, edge - 1)
    + passes(ray, arrow(point, outline[edge - 1]), arrow(point, after(outline, edge - 1)))
}

proof fn winding_is_counted(outline: Outline, point: Point, edge: Int) {
  require 0 <= edge <= outline.size

  claim winding_before(outline, point, edge)
    == count(outline, point, arrow(point, outline[0]), edge)

  if edge > 0 {
    winding_is_counted(outline, point, edge - 1)
    passing_is_passes(point, outline[0], outline[edge - 1], edge_end(outline, edge - 1))
  }
}

proof fn passing_is_passes(point: Point, toward: Point, start: Point, end: Point) {
  claim passing(point, toward, start, end)
    == passes(arrow(point, toward), arrow(point, start), arrow(point, end))
}

// An edge passes the two rays differently just when it enters or leaves the sector between them. On
// the way around the outline, those differences cancel out.
proof fn any_ray_will_do(outline: Outline, point: Point, ray: Arrow) {
  require is_off(point, outline), ray.x != 0 or ray.y != 0

  claim count(outline, point, ray, outline.size) == passes_before(point, outline, outline.size)

  rays_differ_by_sector(outline, point, ray, outline.size)
}

proof fn rays_differ_by_sector(outline: Outline, point: Point, ray: Arrow, edge: Int) {
  require is_off(point, outline), ray.x != 0 or ray.y != 0, 0 < edge <= outline.size

  claim passes_before(point, outline, edge) - count(outline, point, ray, edge)
    == in_sector(ray, arrow(point, after(outline, edge - 1)))
      - in_sector(ray, arrow(point, outline[0]))

  east_is_a_ray(point, outline[edge - 1], after(outline, edge - 1))
  edge_differs_by_sector(
    ray,
    arrow(point, outline[edge - 1]),
    arrow(point, after(outline, edge - 1)),
  )
  if edge > 1 { rays_differ_by_sector(outline, point, ray, edge - 1) }
}

spec fn east() -> Arrow { Arrow { x: 1, y: 0 } }

proof fn east_is_a_ray(point: Point, start: Point, end: Point) {
  claim geometry.passes_east(point, start, end)
    == passes(east(), arrow(point, start), arrow(point, end))
}

// 1 if a counterclockwise turn from just past east comes to `u` no later than to the ray.
spec fn in_sector(ray: Arrow, u: Arrow) -> Int {
  comes_first = if is_upper(u) == is_upper(ray) { wedge(ray, u) <= 0 } else { is_upper(u) }
  if comes_first { 1 } else { 0 }
}

spec fn is_upper(u: Arrow) -> Bool { u.y > 0 or (u.y == 0 and u.x < 0) }

proof fn edge_differs_by_sector(ray: Arrow, u: Arrow, v: Arrow) {
  require misses(u, v), ray.x != 0 or ray.y != 0

  claim passes(east(), u, v) - passes(ray, u, v) == in_sector(ray, v) - in_sector(ray, u)

  // With this identity, only the signs matter.
  prove wedge(u, v) * ray.y == wedge(ray, v) * u.y - wedge(ray, u) * v.y
}
