// What makes a list of corners unfit to be the outline of a piece, an area or an obstacle.
import ./bounds
import ./geometry
import ./outlines { Outline, edge_end, gap_step, turns_around }
import ./segments { Point, cross, crosses, dot, squared_distance }
import ./units { Coordinate, Length }

// Where a length starts to round to more than `limit`. Lengths count to the nearest 0.1 mm here, as
// gaps do, so that rotating a plan doesn't tip one that was drawn exactly at a limit.
fn with_rounding(limit: Int) -> Int { limit + gap_step / 2 }

// Whether the outline fits in a straight strip that's `tolerance` wide.
pub fn is_flat(outline: Outline, tolerance: Int) -> Bool {
  margin = F64(with_rounding(tolerance))
  corners = outline.sorted_by(corner => (corner.x, corner.y))

  // The narrowest strip has an edge of the convex hull on one side.
  for side in [hull_side(corners), hull_side(corners.reversed())] {
    for i in 1..side.size {
      (start, end) = (side[i - 1], side[i])
      limit = margin * length(start, end)
      if corners.all(corner => F64(cross(start, end, corner)) <= limit) { return true }
    }
  }

  false
}

// The convex hull of sorted corners, counterclockwise from the first as far as the last.
fn hull_side(corners: [Point]) -> List<Point> {
  var side = List<Point>()
  for corner in corners {
    while side.size >= 2 and cross(side[side.size - 2], side[side.size - 1], corner) <= 0 {
      _ = side.pop()
    }

    side.push(corner)
  }

  side
}

fn length(start: Point, end: Point) -> F64 { F64(end.x - start.x).hypot(F64(end.y - start.y)) }

// Whether the outline takes each of its steps backward as often as forward. Then it goes around no
// ground, however wide it looks.
pub fn is_retraced(outline: Outline) -> Bool {
  claim result == geometry.only_retraces(outline)

  steps = count_steps(outline)
  steps.all(((start, end), times) => steps.get((end, start)) == times)
}

fn count_steps(outline: Outline) -> Map<(Point, Point), Int> {
  claim every _, times in result { times > 0 }
  claim every from: Point {
    every to: Point {
      (result.get((from, to)) else 0) == geometry.times_stepped(outline, from, to)
    }
  }

  var steps = Map<(Point, Point), Int>()
  for edge, start in outline {
    invariant every from: Point {
      every to: Point {
        (steps.get((from, to)) else 0)
          == range_list(0, edge).count(i => outline[i] == from and geometry.after(outline, i) == to)
      }
    }

    steps.increment((start, edge_end(outline, edge)))
  }

  steps
}

// Whether two of the outline's corners are more than `limit` apart.
pub fn is_wider_than(outline: Outline, limit: Length) -> Bool {
  claim result == not geometry.spans_less_than(outline, limit + 50)

  too_far = i128(with_rounding(limit))

  // Nearly every piece is so small that its box settles it, without trying each pair.
  box = bounds.around(outline)
  (width, depth) = (i128(box.right - box.left), i128(box.top - box.bottom))
  if width * width + depth * depth < too_far * too_far { return false }

  for i, a in outline {
    if outline[..i].any(b => dot(a, b, b) >= too_far * too_far) { return true }
  }

  false
}

// The ways to see that an outline crosses itself.
pub type Tangle =
  | crossing(Point)    // Two edges pass through each other here.
  | stray_loop(Point)  // The outline goes around this point twice, or the wrong way.

// Finds where an outline crosses itself by more than `tolerance`, as it does if its corners are
// listed out of order. Edges that just touch are let be, since rounding a rotated plan's corners
// can make those cross.
pub fn tangle(listed: Outline, tolerance: Int) -> Tangle? {
  margin = with_rounding(tolerance)
  outline = try without_repeats(listed)
  var touches_itself = false
  for i, a in outline {
    b = edge_end(outline, i)

    // An edge's two neighbours can't cross it.
    for j in i + 2..min(outline.size, i + outline.size - 1) {
      c = outline[j]
      d = edge_end(outline, j)
      if is_to_one_side(a, b, c, d) or is_to_one_side(c, d, a, b) { continue }
      if has_end_near(a, b, c, d, margin) or has_end_near(c, d, a, b, margin) {
        touches_itself = true
      } else if crosses(a, b, c, d) {
        return :crossing(segments.crossing_point(a, b, c, d))
      }
    }
  }

  // This search is slower, and few outlines need it.
  if touches_itself { :stray_loop(try stray_loop(outline, margin)) } else { none }
}

// Drops each corner that's the same as the next. Returns none if too few are left for an outline.
fn without_repeats(outline: Outline) -> Outline? {
  var corners = List<Point>()
  for edge, corner in outline {
    if corner != edge_end(outline, edge) { corners.push(corner) }
  }

  Outline.of(corners)
}

fn has_end_near(a: Point, b: Point, c: Point, d: Point, margin: Int) -> Bool {
  is_near(a, c, d, margin) or is_near(b, c, d, margin)
}

// Whether `c` and `d` are on the same side of the line through `a` and `b`.
fn is_to_one_side(a: Point, b: Point, c: Point, d: Point) -> Bool {
  (first, second) = (cross(a, b, c), cross(a, b, d))
  (first > 0 and second > 0) or (first < 0 and second < 0)
}

// Where an outline crosses itself at a corner, its edges only seem to touch. But then it doesn't go
// around all of its ground once and the same way. This looks on both sides of each stretch of each
// edge for ground that's the odd one out, and is more than `margin` wide.
fn stray_loop(outline: Outline, margin: Int) -> Point? {
  // The extra 25 micrometres keep a loop that's exactly `margin` wide well short of the limit.
  probes = stretches(outline, margin)
    .keys()
    .flat_map(((start, end)) => points_beside(start, end, margin / 2 + 25))
  var usual_turns = 0
  for point in probes {
    turns = turns_around(outline, point)
    if turns == 0 or turns == usual_turns or is_near_outline(point, outline, margin / 2) {
      continue
    }

    if usual_turns != 0 or turns.abs() > 1 { return point }
    usual_turns = turns
  }

  none
}

// The outline's edges, cut wherever a corner comes within `margin` of one.
fn stretches(outline: Outline, margin: Int) -> Set<(Point, Point)> {
  var found = Set<(Point, Point)>()
  for edge, start in outline {
    end = edge_end(outline, edge)
    cuts = outline
      .filter(corner => is_near(corner, start, end, margin))
      .map(corner => segments.nearest_point(corner, start, end))
      .sorted_by(cut => segments.dot(start, end, cut))
    for i in 1..cuts.size { found.add((cuts[i - 1], cuts[i])) }
  }

  found
}

// The points that are `distance` to each side of a segment's middle, if they're on the map.
fn points_beside(start: Point, end: Point, distance: Int) -> List<Point> {
  if start == end { return [] }

  middle = segments.between(start, end, 1, 2)
  x = (F64((start.y - end.y) * distance) / length(start, end)).round().to_int()
    else panic("it's within `distance`")
  y = (F64((end.x - start.x) * distance) / length(start, end)).round().to_int()
    else panic("it's within `distance`")
  [1, -1].filter_map(side => Point {
    x: try Coordinate.of(middle.x + side * x),
    y: try Coordinate.of(middle.y + side * y),
  })
}

fn is_near_outline(point: Point, outline: Outline, margin: Int) -> Bool {
  for edge, start in outline {
    if is_near(point, start, edge_end(outline, edge), margin) { return true }
  }

  false
}

fn is_near(point: Point, start: Point, end: Point, margin: Int) -> Bool {
  squared_distance(point, start, end) <= i128(margin) * margin
}
