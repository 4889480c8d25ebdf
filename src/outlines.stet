// The gap between two pieces. A zone is all the ground within a clearance of its outline, so two
// zones overlap just when this gap is less than their clearances added up. No zone has to be built
// as a shape, and concave outlines and round corners need no special care.
import ./segments { Point, cross, crosses, squared_distance }
import ./units { max_length }

// A polygon's corners, in order around it in either direction.
pub type Outline = List<Point> where it.size >= 3

// Gaps are rounded to 0.1 mm, so that noise in the last digits of a rotated plan's corners doesn't
// tip a gap that was drawn exactly at a limit.
const gap_step = 100

// The shortest line from one outline to another. Its length is 0 if they share any ground.
pub data Gap { length: Int, start: Point, end: Point }

pub fn Gap.reversed(self) -> Gap { Gap { length: @length, start: @end, end: @start } }

pub fn gap(first: Outline, second: Outline) -> Gap {
  if shared_point(first, second) is some(point) {
    return Gap { length: 0, start: point, end: point }
  }

  // Between outlines that are apart, a shortest line always ends at a corner of one of them.
  forward = nearest_corner(first, second)
  backward = nearest_corner(second, first)
  if forward.squared_distance <= backward.squared_distance {
    forward.gap(first, second)
  } else {
    backward.gap(second, first).reversed()
  }
}

// Edge number `edge` runs from the corner with that number to this one.
pub fn edge_end(outline: Outline, edge: Int) -> Point {
  if edge + 1 < outline.size { outline[edge + 1] } else { outline[0] }
}

// Finds a point of both outlines, if their edges cross or one is inside the other.
fn shared_point(first: Outline, second: Outline) -> Point? {
  if encloses(second, first[0]) { return first[0] }
  if encloses(first, second[0]) { return second[0] }

  for i, a in first {
    b = edge_end(first, i)
    for j, c in second {
      d = edge_end(second, j)
      if crosses(a, b, c, d) { return segments.crossing_point(a, b, c, d) }
    }
  }

  none
}

// Whether the outline winds around the point. On the outline itself, the answer may be either.
fn encloses(outline: Outline, point: Point) -> Bool {
  var winding = 0
  for edge, start in outline {
    winding += passing(point, outline[0], start, edge_end(outline, edge))
  }

  winding != 0
}

// 1 if the edge passes counterclockwise over the ray from `point` through `toward`, and -1 if it
// passes clockwise. The ray is aimed at a corner, and not along an axis, so it turns with the plan.
fn passing(point: Point, toward: Point, start: Point, end: Point) -> Int {
  starts_left = cross(point, toward, start) > 0
  ends_left = cross(point, toward, end) > 0
  if ends_left and not starts_left and cross(point, start, end) > 0 { return 1 }
  if starts_left and not ends_left and cross(point, start, end) < 0 { return -1 }
  0
}

// A corner of one outline and an edge of another.
type CornerAndEdge { corner: Size, edge: Size, squared_distance: i128 }

fn nearest_corner(corners: Outline, edges: Outline) -> CornerAndEdge {
  var best = CornerAndEdge {
    corner: 0,
    edge: 0,
    squared_distance: squared_distance(corners[0], edges[0], edges[1]),
  }

  for edge, start in edges {
    end = edge_end(edges, edge)
    for corner, point in corners {
      squared = squared_distance(point, start, end)
      if squared < best.squared_distance {
        best = CornerAndEdge { corner, edge, squared_distance: squared }
      }
    }
  }

  best
}

fn CornerAndEdge.gap(self, corners: Outline, edges: Outline) -> Gap {
  start = corners[@corner]
  end = segments.nearest_point(start, edges[@edge], edge_end(edges, @edge))
  Gap { length: rounded_root(@squared_distance), start, end }
}

// The square root, to the nearest `gap_step`.
fn rounded_root(square: i128) -> Int {
  var low = 0, high = 3 * max_length  // No two points are this far apart.
  while high - low > 1 {
    middle = (low + high) / 2
    if i128(middle) * middle <= square { low = middle } else { high = middle }
  }

  (low + gap_step / 2) / gap_step * gap_step
}

// Whether every corner is within `margin` of one straight line.
pub fn is_flat(outline: Outline, margin: Int) -> Bool {
  start = farthest_corner(outline, outline[0])
  end = farthest_corner(outline, start)
  outline.all(corner => is_near(corner, start, end, margin))
}

fn farthest_corner(outline: Outline, from: Point) -> Point {
  outline.max_by(corner => segments.dot(from, corner, corner)) else panic("an outline has corners")
}

// Finds where two edges cross by more than `margin`, as they do if corners are listed out of order.
// Edges that just touch are let be, since rounding a rotated plan's corners can make those cross.
pub fn self_crossing(outline: Outline, margin: Int) -> Point? {
  for i, a in outline {
    b = edge_end(outline, i)
    for j in i + 1..outline.size {
      c = outline[j]
      d = edge_end(outline, j)
      if not crosses(a, b, c, d) { continue }
      if is_near(a, c, d, margin) or is_near(b, c, d, margin) { continue }
      if is_near(c, a, b, margin) or is_near(d, a, b, margin) { continue }
      return segments.crossing_point(a, b, c, d)
    }
  }

  none
}

fn is_near(point: Point, start: Point, end: Point, margin: Int) -> Bool {
  squared_distance(point, start, end) <= i128(margin) * margin
}
