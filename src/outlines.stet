// Measures between two outlines: the gap from one to the other, the room that one has inside the
// other, and the gap from one to the other's edge. A zone is all the ground within a clearance of
// its outline, so every rule about a zone compares one of these with clearances. No zone has to be
// built as a shape, and concave outlines and round corners need no special care.
import ./geometry {
  Spots, after, edges_keep, is_near_edge, is_on_both, offset, passes_before, squared_span,
}
import ./segments {
  Point, cross, crosses, distance_formula, dot, scaled_distance, squared_distance,
}
import ./units { max_length }

part proofs/edges, proofs/nesting, proofs/room

// A polygon's corners, in order around it in either direction.
pub type Outline = List<Point> where it.size >= 3

// Gaps are rounded to 0.1 mm, so that noise in the last digits of a rotated plan's corners doesn't
// tip a gap that was drawn exactly at a limit.
pub const gap_step = 100

// The shortest line from one outline to another. Its length is 0 if they share any ground.
pub data Gap { length: Int, start: Point, end: Point }

pub fn Gap.reversed(self) -> Gap { Gap { length: @length, start: @end, end: @start } }

// Whether the outlines' edges cross, or one is inside the other.
pub spec fn meet(a: Outline, b: Outline) -> Bool {
  winding(b, a[0]) != 0 or winding(a, b[0]) != 0 or edges_cross(a, b)
}

pub spec fn edges_cross(a: Outline, b: Outline) -> Bool {
  any i in 0..a.size {
    any j in 0..b.size { crosses(a[i], edge_end(a, i), b[j], edge_end(b, j)) }
  }
}

pub spec fn winding(outline: Outline, point: Point) -> Int {
  winding_before(outline, point, outline.size)
}

pub spec fn winding_before(outline: Outline, point: Point, edge: Int) -> Int {
  if edge <= 0 or edge > outline.size { return 0 }
  winding_before(outline, point, edge - 1)
    + passing(point, outline[0], outline[edge - 1], edge_end(outline, edge - 1))
}

// Whether every corner of one outline is at least the root of `square` from each edge of another.
pub spec fn corners_keep(corners: Outline, edges: Outline, square: Int) -> Bool {
  every e in 0..edges.size {
    every c in 0..corners.size {
      square <= distance_formula(corners[c], edges[e], edge_end(edges, e))
    }
  }
}

// This and `meet` follow the program's method. `matches_geometry` proves that the method is right.
pub spec fn are_apart(a: Outline, b: Outline, distance: Int) -> Bool {
  not meet(a, b)
    and corners_keep(a, b, distance * distance)
    and corners_keep(b, a, distance * distance)
}

// Whether the distance between the outlines, to the nearest 0.1 mm, is at least `least`.
pub spec fn keep_gap(a: Outline, b: Outline, least: Int) -> Bool {
  least <= 0 or are_apart(a, b, (least + 99) / 100 * 100 - 50)
}

// Whether `length` is the distance between the outlines, to the nearest 0.1 mm.
pub spec fn is_distance(length: Int, a: Outline, b: Outline) -> Bool {
  length >= 0
    and length % 100 == 0
    and (length == 0 or are_apart(a, b, length - 50))
    and not are_apart(a, b, length + 50)
}

// Like `are_apart`, for `a` inside `b`. `within_matches_geometry` proves that this is right.
pub spec fn is_within(a: Outline, b: Outline, distance: Int) -> Bool {
  winding(b, a[0]) != 0
    and winding(a, b[0]) == 0
    and not edges_cross(a, b)
    and corners_keep(a, b, distance * distance)
    and corners_keep(b, a, distance * distance)
}

// Whether `a` is inside `b`, and its room, to the nearest 0.1 mm, is at least `least` and isn't 0.
pub spec fn keeps_room(a: Outline, b: Outline, least: Int) -> Bool {
  opaque
  is_within(a, b, (max(least, 1) + 99) / 100 * 100 - 50)
}

// Whether `length` is the room that `a` has in `b`, to the nearest 0.1 mm, or 0 if it isn't inside.
pub spec fn is_room(length: Int, a: Outline, b: Outline) -> Bool {
  opaque
  length >= 0
    and length % 100 == 0
    and (length == 0 or is_within(a, b, length - 50))
    and not is_within(a, b, length + 50)
}

// Whether `a` is at least `distance` from the edge of `b`, on either side of that edge.
pub spec fn is_off_edge(a: Outline, b: Outline, distance: Int) -> Bool {
  are_apart(a, b, distance) or is_within(a, b, distance)
}

// The same, with the distance between them taken to the nearest 0.1 mm.
pub spec fn keeps_off_edge(a: Outline, b: Outline, least: Int) -> Bool {
  opaque
  keep_gap(a, b, least) or keeps_room(a, b, least)
}

// Whether `length` is the distance from `a` to the edge of `b`, to the nearest 0.1 mm.
pub spec fn is_edge_distance(length: Int, a: Outline, b: Outline) -> Bool {
  opaque
  length >= 0
    and length % 100 == 0
    and (length == 0 or is_off_edge(a, b, length - 50))
    and not is_off_edge(a, b, length + 50)
}

pub fn gap(first: Outline, second: Outline) -> Gap {
  claim never panics
  claim terminates
  claim is_distance(result.length, first, second)

  // The shapes are never nearer than that, or further apart, by more than the rounding.
  claim if result.length > 0 { geometry.stay_apart(first, second, result.length - 50) } by {
    matches_geometry(first, second, result.length - 50)  // This gets there from `is_distance`.
  }

  claim not geometry.stay_apart(first, second, result.length + 50) by {
    matches_geometry(first, second, result.length + 50)
  }

  if shared_point(first, second) is some(point) {
    return Gap { length: 0, start: point, end: point }
  }

  gap_between_edges(first, second)
}

// The shortest line from the edge of `inner` to the edge of `outer`, or none if it isn't wholly
// inside. If their edges only touch, the answer may be none or a length of 0.
pub fn room(inner: Outline, outer: Outline) -> Gap? {
  spec length = result?.length else 0
  claim never panics
  claim terminates
  claim is_room(length, inner, outer)

  // There's never less room than that, or more, by more than the rounding.
  claim if length > 0 { geometry.stays_within(inner, outer, length - 50) } by {
    within_matches_geometry(inner, outer, length - 50)  // This gets there from `is_room`.
  }

  claim not geometry.stays_within(inner, outer, length + 50) by {
    within_matches_geometry(inner, outer, length + 50)
  }

  if turns_around(outer, inner[0]) == 0 or turns_around(inner, outer[0]) != 0 { return none }

  // Every corner can be inside while an edge passes over a bay.
  if first_crossing(inner, outer) is not none { return none }

  gap_between_edges(inner, outer)
}

// The shortest line from `shape` to the edge of `other`, whether it's inside `other` or outside.
// Its length is 0 if any of that edge is under `shape`.
pub fn gap_to_edge(shape: Outline, other: Outline) -> Gap {
  claim never panics
  claim terminates
  claim is_edge_distance(result.length, shape, other)

  under = if turns_around(shape, other[0]) != 0 { other[0] } else { first_crossing(shape, other) }
  if under is some(point) { return Gap { length: 0, start: point, end: point } }

  gap_between_edges(shape, other)
}

fn gap_between_edges(first: Outline, second: Outline) -> Gap {
  // Between edges that don't cross, a shortest line always ends at a corner of one of them.
  forward = nearest_corner(first, second)
  backward = nearest_corner(second, first)
  if forward.squared_distance <= backward.squared_distance {
    forward.gap(first, second)
  } else {
    backward.gap(second, first).reversed()
  }
}

// Edge number `edge` runs from the corner with that number to this one.
pub fn edge_end(outline: Outline, edge: Size) -> Point {
  claim if edge < outline.size { result == outline[(edge + 1) % outline.size] }

  if edge + 1 < outline.size { outline[edge + 1] } else { outline[0] }
}

// Finds a point of both outlines, if their edges cross or one is inside the other.
fn shared_point(first: Outline, second: Outline) -> Point? {
  claim (result is not none) == meet(first, second)

  if turns_around(second, first[0]) != 0 { return first[0] }
  if turns_around(first, second[0]) != 0 { return second[0] }
  first_crossing(first, second)
}

fn first_crossing(first: Outline, second: Outline) -> Point? {
  claim (result is not none) == edges_cross(first, second)

  for i, a in first {
    b = edge_end(first, i)
    for j, c in second {
      d = edge_end(second, j)
      if crosses(a, b, c, d) { return segments.crossing_point(a, b, c, d) }
    }
  }

  none
}

// How many times the outline goes counterclockwise around the point, which is 0 if the point is
// outside it. On the outline itself, the answer may be that of either side.
pub fn turns_around(outline: Outline, point: Point) -> Int {
  claim result == winding(outline, point)

  var turns = 0
  for edge, start in outline {
    invariant turns == winding_before(outline, point, edge) and -edge <= turns <= edge

    turns += passing(point, outline[0], start, edge_end(outline, edge))
  }

  turns
}

// 1 if the edge passes counterclockwise over the ray from `point` through `toward`, and -1 if it
// passes clockwise. The ray is aimed at a corner, and not along an axis, so it turns with the plan.
pub fn passing(point: Point, toward: Point, start: Point, end: Point) -> Int {
  starts_left = cross(point, toward, start) > 0
  ends_left = cross(point, toward, end) > 0
  if ends_left and not starts_left and cross(point, start, end) > 0 { return 1 }
  if starts_left and not ends_left and cross(point, start, end) < 0 { return -1 }
  0
}

type SquaredDistance = i128 where 0 <= it <= 8 * i128(max_length) * max_length

// A corner of one outline and an edge of another.
type CornerAndEdge { corner: Size, edge: Size, squared_distance: SquaredDistance }

fn nearest_corner(corners: Outline, edges: Outline) -> CornerAndEdge {
  claim result.corner < corners.size and result.edge < edges.size
  claim result.squared_distance
    == distance_formula(corners[result.corner], edges[result.edge], edge_end(edges, result.edge))
  claim corners_keep(corners, edges, result.squared_distance)

  var best = CornerAndEdge {
    corner: 0,
    edge: 0,
    squared_distance: squared_distance(corners[0], edges[0], edges[1]),
  }

  for edge, start in edges {
    end = edge_end(edges, edge)
    for corner, point in corners {
      squared = squared_distance(point, start, end)
      if squared < best.squared_distance {
        best = CornerAndEdge { corner, edge, squared_distance: squared }
      }
    }
  }

  best
}

fn CornerAndEdge.gap(self, corners: Outline, edges: Outline) -> Gap {
  start = corners[@corner]
  end = segments.nearest_point(start, edges[@edge], edge_end(edges, @edge))
  Gap { length: rounded_root(@squared_distance), start, end }
}

// The square root, to the nearest `gap_step`.
fn rounded_root(square: SquaredDistance) -> Int {
  claim result >= 0 and result % 100 == 0
  claim result == 0 or (result - 50) * (result - 50) <= square
  claim square < (result + 50) * (result + 50)

  var low = 0, high = 3 * max_length  // No two points are this far apart.
  while high - low > 1 {
    // The root is at least `low`, and less than `high`.
    invariant 0 <= low < high <= 3 * max_length and low * low <= square < high * high
    decreases high - low

    middle = (low + high) / 2
    if i128(middle) * middle <= square { low = middle } else { high = middle }
  }

  (low + gap_step / 2) / gap_step * gap_step
}
