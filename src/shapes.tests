// Shapes for the tests, and a plain model of their geometry. The model uses floats and other
// methods than the program does, and calls none of its code.
import math { tau }
import random
import vectors { Vec2, vec2 }
import ./outlines { Outline }
import ./segments { Point }

pub fn micrometres(metres: F64) -> Int { (metres * 1e6).round().to_int() else panic("too large") }

pub fn at(x: F64, y: F64) -> Point { Point { x: micrometres(x), y: micrometres(y) } }

pub fn polygon(corners: [(F64, F64)]) -> Outline { corners.map(((x, y)) => at(x, y)) }

pub fn rectangle(x: F64, y: F64, width: F64, depth: F64) -> Outline {
  polygon([(x, y), (x + width, y), (x + width, y + depth), (x, y + depth)])
}

// A U that's 10 m square, with a bay from x = 1 to 9 that opens upward from y = 1.
pub fn horseshoe() -> Outline {
  polygon([(0, 0), (10, 0), (10, 10), (9, 10), (9, 1), (1, 1), (1, 10), (0, 10)])
}

// A spiky outline in a square of `span` metres. Its corners are on a half-metre grid, so that they
// often line up, repeat, or lie exactly on another outline.
pub fn random_outline(edit rng: random.Rng, span: Int) -> Outline {
  x = F64(rng.below(span))
  y = F64(rng.below(span))
  count = rng.between(3, 9)
  radius = F64(rng.between(1, 5))
  var corners = List<Point>()
  for i in 0..count {
    angle = tau * F64(i) / F64(count)
    reach = radius * (0.2 + 0.8 * rng.float())
    corners.push(
      at(x + (2 * reach * angle.cos()).round() / 2, y + (2 * reach * angle.sin()).round() / 2)
    )
  }

  if rng.chance(0.5) { corners.reverse() }
  corners
}

// The same, but never one that the grid has flattened or folded, which a plan's reader refuses.
pub fn proper_outline(edit rng: random.Rng, span: Int) -> Outline {
  loop {
    outline = random_outline(edit rng, span)
    middle =
      vec2(outline.sum(p => as_vector(p).x), outline.sum(p => as_vector(p).y)) / F64(outline.size)
    fan = sides(outline).map(((a, b)) => (a - middle).cross(b - middle))
    if fan.all(area => area > 0.01) or fan.all(area => area < -0.01) { return outline }
  }
}

fn as_vector(point: Point) -> Vec2<F64> { vec2(F64(point.x) / 1e6, F64(point.y) / 1e6) }

// Rotates about the origin, and then moves by `shift` metres.
pub fn turned(outline: Outline, radians: F64, shift: (F64, F64)) -> Outline {
  outline.map(point => {
    v = as_vector(point)
    at(
      v.x * radians.cos() - v.y * radians.sin() + shift.0,
      v.x * radians.sin() + v.y * radians.cos() + shift.1,
    )
  })
}

pub fn in_millimetres(outline: Outline) -> Outline {
  outline.map(p => Point {
    x: (p.x + 500).floor_div(1000) * 1000,
    y: (p.y + 500).floor_div(1000) * 1000,
  })
}

fn sides(outline: Outline) -> List<(Vec2<F64>, Vec2<F64>)> {
  List.filled_by(
    outline.size,
    i => (as_vector(outline[i]), as_vector(outline[(i + 1) % outline.size])),
  )
}

// How many times the outline goes around the point, by adding up the angles that its sides span.
pub fn model_turns(point: Point, outline: Outline) -> F64 {
  p = as_vector(point)
  var angle = 0.0
  for (a, b) in sides(outline) { angle += (a - p).cross(b - p).atan2((a - p).dot(b - p)) }
  (angle / tau).round()
}

// In metres, and 0 for a point inside.
pub fn model_distance(point: Point, outline: Outline) -> F64 {
  if model_turns(point, outline) != 0 { 0 } else { model_edge_distance(point, outline) }
}

pub fn model_edge_distance(point: Point, outline: Outline) -> F64 {
  p = as_vector(point)
  var nearest = F64.infinity()
  for (a, b) in sides(outline) {
    t = if a == b { 0.0 } else { ((p - a).dot(b - a) / (b - a).length_squared()).clamp(0, 1) }
    nearest = min(nearest, (a + (b - a) * t - p).length())
  }

  nearest
}

fn sides_meet(first: Outline, second: Outline) -> Bool {
  for (a, b) in sides(first) {
    for (c, d) in sides(second) {
      determinant = (b - a).cross(d - c)
      if determinant == 0 { continue }
      t = (c - a).cross(d - c) / determinant
      u = (c - a).cross(b - a) / determinant
      if 0 <= t <= 1 and 0 <= u <= 1 { return true }
    }
  }

  false
}

pub fn model_gap(first: Outline, second: Outline) -> F64 {
  if sides_meet(first, second) { return 0 }

  var nearest = F64.infinity()
  for corner in first { nearest = min(nearest, model_distance(corner, second)) }
  for corner in second { nearest = min(nearest, model_distance(corner, first)) }
  nearest
}

// In metres, and 0 unless `inner` is wholly inside `outer`.
pub fn model_room(inner: Outline, outer: Outline) -> F64 {
  if sides_meet(inner, outer) or inner.any(corner => model_turns(corner, outer) == 0) { return 0 }

  var nearest = F64.infinity()
  for corner in inner { nearest = min(nearest, model_edge_distance(corner, outer)) }
  for corner in outer { nearest = min(nearest, model_edge_distance(corner, inner)) }
  nearest
}

// In metres, from anywhere on or in `shape` to the edge of `other`.
pub fn model_gap_to_edge(shape: Outline, other: Outline) -> F64 {
  if sides_meet(shape, other) { return 0 }

  var nearest = F64.infinity()
  for corner in shape { nearest = min(nearest, model_edge_distance(corner, other)) }
  for corner in other { nearest = min(nearest, model_distance(corner, shape)) }
  nearest
}
