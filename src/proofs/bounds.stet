// Why a pair whose boxes are far apart needn't be measured.
part of bounds

// Outlines are at least as far apart as their boxes.
pub proof fn boxes_keep_apart(a: Outline, b: Outline, a_box: Bounds, b_box: Bounds, distance: Int) {
  require holds(a_box, a), holds(b_box, b), distance > 0, a_box.is_apart(b_box, distance)

  claim are_apart(a, b, distance)

  if b_box.left - a_box.right >= distance {
    wall_keeps_apart(a, b, :east, a_box.right, distance)
  } else if a_box.left - b_box.right >= distance {
    wall_keeps_apart(a, b, :west, -a_box.left, distance)
  } else if b_box.bottom - a_box.top >= distance {
    wall_keeps_apart(a, b, :north, a_box.top, distance)
  } else {
    wall_keeps_apart(a, b, :south, -a_box.bottom, distance)
  }
}

type Way = east | west | north | south

spec fn opposite(way: Way) -> Way {
  match way {
    :east => :west
    :west => :east
    :north => :south
    :south => :north
  }
}

// How far the point is in that direction.
spec fn far(way: Way, point: Point) -> Int {
  match way {
    :east => point.x
    :west => -point.x
    :north => point.y
    :south => -point.y
  }
}

proof fn wall_keeps_apart(a: Outline, b: Outline, way: Way, wall: Int, distance: Int) {
  require distance > 0
  require every corner in a { far(way, corner) <= wall }
  require every corner in b { far(way, corner) >= wall + distance }

  claim are_apart(a, b, distance)

  stays_clear(a, b, way, wall, distance)
  stays_clear(b, a, opposite(way), -wall - distance, distance)
  prove every i in 0..a.size {
    every j in 0..b.size { not crosses(a[i], edge_end(a, i), b[j], edge_end(b, j)) }
  } by {
    edges_miss(a[i], edge_end(a, i), b[j], edge_end(b, j), way, wall)
  }
}

proof fn stays_clear(a: Outline, b: Outline, way: Way, wall: Int, distance: Int) {
  require distance > 0
  require every corner in a { far(way, corner) <= wall }
  require every corner in b { far(way, corner) >= wall + distance }

  claim corners_keep(a, b, distance * distance) and winding(b, a[0]) == 0
  prove every e in 0..b.size {
    every c in 0..a.size {
      distance * distance <= distance_formula(a[c], b[e], edge_end(b, e))
    }
  } by {
    edge_is_beyond(a[c], b[e], edge_end(b, e), way, distance)
  }

  passings_cancel(b, a[0], way, b.size)
}

proof fn edge_is_beyond(point: Point, start: Point, end: Point, way: Way, distance: Int) {
  require distance > 0,
    far(way, start) >= far(way, point) + distance,
    far(way, end) >= far(way, point) + distance

  claim distance * distance <= distance_formula(point, start, end)

  spec whole = max(dot(start, end, end), 1)
  spec part = min(max(dot(start, end, point), 0), whole)
  spec to_start = far(way, start) - far(way, point)
  spec to_end = far(way, end) - far(way, point)
  spec offset = to_start * (whole - part) + to_end * part
  segments.something_is_that_near(point, start, end)
  prove offset * offset <= segments.scaled_distance(point, start, end, part, whole) by { cases way }
  blend_is_beyond(to_start, to_end, part, whole, distance, distance_formula(point, start, end))
}

proof fn blend_is_beyond(
  to_start: Int,
  to_end: Int,
  part: Int,
  whole: Int,
  distance: Int,
  square: Int,
) {
  spec offset = to_start * (whole - part) + to_end * part

  require 0 < distance <= min(to_start, to_end), 0 <= part <= whole
  require offset * offset < (square + 1) * whole * whole

  claim distance * distance <= square
  product_grows(distance * whole, distance * whole, offset, offset)
}

// Segments that crossed would share a point, which would be on both sides of the wall.
proof fn edges_miss(a: Point, b: Point, c: Point, d: Point, way: Way, wall: Int) {
  require far(way, a) <= wall, far(way, b) <= wall, far(way, c) > wall, far(way, d) > wall

  claim not crosses(a, b, c, d)

  // If they crossed, the two sides of this would have different signs.
  prove cross(a, b, d) * (far(way, c) - wall) - cross(a, b, c) * (far(way, d) - wall)
    == cross(c, d, b) * (wall - far(way, a)) - cross(c, d, a) * (wall - far(way, b))

  keeps_sign(cross(a, b, d), far(way, c) - wall)
  keeps_sign(cross(a, b, c), far(way, d) - wall)
  keeps_sign(cross(c, d, a), wall - far(way, b))
}

proof fn keeps_sign(n: Int, factor: Int) {
  require factor >= 0

  claim if n >= 0 { n * factor >= 0 }
  claim if n <= 0 { n * factor <= 0 }
  claim if n != 0 and factor != 0 { n * factor != 0 }
}

spec fn is_left(point: Point, toward: Point, corner: Point) -> Int {
  if cross(point, toward, corner) > 0 { 1 } else { 0 }
}

// Seen from beyond the wall, each edge that changes sides of the ray's line passes over the ray
// itself. So the passings cancel out on the way around.
proof fn passings_cancel(outline: Outline, point: Point, way: Way, edge: Int) {
  require 0 < edge <= outline.size, every corner in outline { far(way, corner) > far(way, point) }

  claim winding_before(outline, point, edge)
    == is_left(point, outline[0], edge_end(outline, edge - 1))

  passes_ahead(point, outline[0], outline[edge - 1], edge_end(outline, edge - 1), way)
  if edge > 1 { passings_cancel(outline, point, way, edge - 1) }
}

proof fn passes_ahead(point: Point, toward: Point, start: Point, end: Point, way: Way) {
  spec base = far(way, point)

  require far(way, toward) > base, far(way, start) > base, far(way, end) > base

  claim outlines.passing(point, toward, start, end)
    == is_left(point, toward, end) - is_left(point, toward, start)

  // All three arrows point away from the wall, so this ties the edge's side to its ends' sides.
  prove cross(point, start, end) * (far(way, toward) - base)
    == cross(point, toward, end) * (far(way, start) - base)
      - cross(point, toward, start) * (far(way, end) - base)

  keeps_sign(cross(point, toward, end), far(way, start) - base)
}
