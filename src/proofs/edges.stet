// Why it's enough to test two edges with `crosses`, and then to measure just from their ends.
part of outlines

spec fn ends_keep(a: Point, b: Point, c: Point, d: Point, square: Int) -> Bool {
  square <= distance_formula(a, c, d)
    and square <= distance_formula(b, c, d)
    and square <= distance_formula(c, a, b)
    and square <= distance_formula(d, a, b)
}

pub proof fn ends_decide(a: Point, b: Point, c: Point, d: Point, square: Int) {
  require square > 0

  claim edges_keep(a, b, c, d, square)
    == (not crosses(a, b, c, d) and ends_keep(a, b, c, d, square))

  if edges_keep(a, b, c, d, square) {
    kept_edges_miss(a, b, c, d, square)
    kept_edges_keep_ends(a, b, c, d, square)
  } else if not crosses(a, b, c, d) and ends_keep(a, b, c, d, square) {
    prove every at: Spots {
      if is_on_both(at) { square * at.whole * at.whole <= squared_span(a, b, c, d, at) }
    } by {
      no_spot_is_nearer(a, b, c, d, square, at)
    }
  }
}

// Whether 0 is between two different numbers, or is one of them.
spec fn straddle(m: Int, n: Int) -> Bool { m != n and (m <= 0 <= n or n <= 0 <= m) }

// Segments that each reached the other's line would share a spot.
proof fn kept_edges_miss(a: Point, b: Point, c: Point, d: Point, square: Int) {
  require square > 0, edges_keep(a, b, c, d, square)

  claim not (straddle(cross(a, b, c), cross(a, b, d)) and straddle(cross(c, d, a), cross(c, d, b)))

  spec at = where_lines_meet(a, b, c, d)
  lines_do_meet(a, b, c, d)
  if straddle(cross(a, b, c), cross(a, b, d)) and straddle(cross(c, d, a), cross(c, d, b)) {
    spots_keep(a, b, c, d, square, at)
  }
}

// Its `whole` is 0 if the lines are parallel.
spec fn where_lines_meet(a: Point, b: Point, c: Point, d: Point) -> Spots {
  whole = cross(c, d, a) - cross(c, d, b)
  if whole >= 0 {
    Spots { first: cross(c, d, a), second: -cross(a, b, c), whole }
  } else {
    Spots { first: -cross(c, d, a), second: cross(a, b, c), whole: -whole }
  }
}

spec fn coincide(a: Point, b: Point, c: Point, d: Point, at: Spots) -> Bool {
  offset(a.x, b.x, c.x, d.x, at) == 0 and offset(a.y, b.y, c.y, d.y, at) == 0
}

proof fn lines_do_meet(a: Point, b: Point, c: Point, d: Point) {
  claim cross(c, d, a) - cross(c, d, b) == cross(a, b, d) - cross(a, b, c)
  claim coincide(a, b, c, d, where_lines_meet(a, b, c, d))
  claim squared_span(a, b, c, d, where_lines_meet(a, b, c, d)) == 0
}

proof fn spots_keep(a: Point, b: Point, c: Point, d: Point, square: Int, at: Spots) {
  require edges_keep(a, b, c, d, square), is_on_both(at)

  claim square * at.whole * at.whole <= squared_span(a, b, c, d, at)
}

proof fn kept_edges_keep_ends(a: Point, b: Point, c: Point, d: Point, square: Int) {
  require edges_keep(a, b, c, d, square)

  claim ends_keep(a, b, c, d, square)

  prove edges_keep(c, d, a, b, square) by { swap_edges(a, b, c, d, square) }

  first_ends_keep(a, b, c, d, square)
  first_ends_keep(c, d, a, b, square)  // The same goes for the other edge's ends.
}

proof fn swap_edges(a: Point, b: Point, c: Point, d: Point, square: Int) {
  require edges_keep(a, b, c, d, square)

  claim edges_keep(c, d, a, b, square)

  prove every at: Spots {
    if is_on_both(at) { square * at.whole * at.whole <= squared_span(c, d, a, b, at) }
  } by {
    spots_keep(a, b, c, d, square, Spots { first: at.second, second: at.first, whole: at.whole })
  }
}

proof fn first_ends_keep(a: Point, b: Point, c: Point, d: Point, square: Int) {
  require edges_keep(a, b, c, d, square)

  claim square <= distance_formula(a, c, d) and square <= distance_formula(b, c, d)

  spec whole = max(dot(c, d, d), 1)
  spec near_a = Spots { first: 0, second: min(max(dot(c, d, a), 0), whole), whole }
  spec near_b = Spots { first: whole, second: min(max(dot(c, d, b), 0), whole), whole }
  segments.something_is_that_near(a, c, d)  // That spot is `near_a`.
  segments.something_is_that_near(b, c, d)  // And this one is `near_b`.
  spots_keep(a, b, c, d, square, near_a)
  spots_keep(a, b, c, d, square, near_b)
  spans_from_ends(a, b, c, d, near_b.second, whole)
  cancel_square(square, distance_formula(a, c, d) + 1, whole)
  cancel_square(square, distance_formula(b, c, d) + 1, whole)
}

proof fn cancel_square(m: Int, n: Int, whole: Int) {
  claim if m * whole * whole < n * whole * whole { m < n }
  claim if m <= n { m * whole * whole <= n * whole * whole }
}

proof fn spans_from_ends(a: Point, b: Point, c: Point, d: Point, part: Int, whole: Int) {
  claim squared_span(a, b, c, d, Spots { first: 0, second: part, whole })
    == scaled_distance(a, c, d, part, whole)
  claim squared_span(a, b, c, d, Spots { first: whole, second: part, whole })
    == scaled_distance(b, c, d, part, whole)
  claim squared_span(a, b, c, d, Spots { first: part, second: 0, whole })
    == scaled_distance(c, a, b, part, whole)
  claim squared_span(a, b, c, d, Spots { first: part, second: whole, whole })
    == scaled_distance(d, a, b, part, whole)
}

spec fn is_midway(at: Spots) -> Bool { 0 < at.first < at.whole and 0 < at.second < at.whole }

proof fn no_end_is_nearer(a: Point, b: Point, c: Point, d: Point, square: Int, at: Spots) {
  require ends_keep(a, b, c, d, square), is_on_both(at), not is_midway(at)

  claim square * at.whole * at.whole <= squared_span(a, b, c, d, at)

  spans_from_ends(a, b, c, d, at.first, at.whole)
  spans_from_ends(a, b, c, d, at.second, at.whole)
  end_keeps(a, c, d, square, at.second, at.whole)
  end_keeps(b, c, d, square, at.second, at.whole)
  end_keeps(c, a, b, square, at.first, at.whole)
  end_keeps(d, a, b, square, at.first, at.whole)
}

proof fn end_keeps(point: Point, start: Point, end: Point, square: Int, part: Int, whole: Int) {
  require square <= distance_formula(point, start, end), 0 <= part <= whole

  claim square * whole * whole <= scaled_distance(point, start, end, part, whole)

  segments.nothing_is_nearer(point, start, end, part, whole)
}

// Two spots that are both midway can slide toward where the lines meet, or along them if they're
// parallel. That takes them no further apart, and one of them reaches an end on the way.
proof fn no_spot_is_nearer(a: Point, b: Point, c: Point, d: Point, square: Int, at: Spots) {
  require not crosses(a, b, c, d), ends_keep(a, b, c, d, square), is_on_both(at)

  claim square * at.whole * at.whole <= squared_span(a, b, c, d, at)

  if is_midway(at) {
    spec goal = slide_goal(a, b, c, d)
    goal_is_beyond_an_end(a, b, c, d)
    spec mix = first_end(at, goal)
    reaches_an_end(at, goal)
    no_end_is_nearer(a, b, c, d, square, mixed(at, goal, mix))
    mixing_scales_span(a, b, c, d, at, goal, mix)
    unscale(square, at.whole, mix.keep, mixed(at, goal, mix).whole, squared_span(a, b, c, d, at))
  } else {
    no_end_is_nearer(a, b, c, d, square, at)
  }
}

// With a `whole` of 0, this is a direction to slide in.
spec fn slide_goal(a: Point, b: Point, c: Point, d: Point) -> Spots {
  if cross(c, d, a) != cross(c, d, b) { return where_lines_meet(a, b, c, d) }
  if a == b { return Spots { first: 1, second: 0, whole: 0 } }
  if a.x != b.x {
    return Spots { first: d.x - c.x, second: b.x - a.x, whole: 0 }
  }

  Spots { first: d.y - c.y, second: b.y - a.y, whole: 0 }
}

spec fn is_beyond_an_end(goal: Spots) -> Bool {
  goal.whole >= 0
    and not is_midway(goal)
    and (goal.whole != 0 or goal.first != 0 or goal.second != 0)
}

proof fn goal_is_beyond_an_end(a: Point, b: Point, c: Point, d: Point) {
  require not crosses(a, b, c, d)

  claim is_beyond_an_end(slide_goal(a, b, c, d)) and coincide(a, b, c, d, slide_goal(a, b, c, d))
}

// The weights of the spots and of their goal, partway through a slide.
spec data Mix { keep: Int, add: Int }

spec fn mixed(at: Spots, goal: Spots, mix: Mix) -> Spots {
  Spots {
    first: mix.keep * at.first + mix.add * goal.first,
    second: mix.keep * at.second + mix.add * goal.second,
    whole: mix.keep * at.whole + mix.add * goal.whole,
  }
}

// Where one spot reaches an end, if it does.
spec fn arrival(part: Int, whole: Int, goal: Int, goal_whole: Int) -> Mix? {
  if goal < 0 or (goal == 0 and goal_whole > 0) { return Mix { keep: -goal, add: part } }
  if goal > 0 and goal >= goal_whole { return Mix { keep: goal - goal_whole, add: whole - part } }
  none
}

spec fn first_end(at: Spots, goal: Spots) -> Mix {
  match (
    arrival(at.first, at.whole, goal.first, goal.whole),
    arrival(at.second, at.whole, goal.second, goal.whole),
  ) {
    (some(m), some(n)) => if m.keep * n.add >= n.keep * m.add { m } else { n }
    (some(m), none) => m
    (none, n) => n else Mix { keep: 1, add: 0 }
  }
}

proof fn reaches_an_end(at: Spots, goal: Spots) {
  require is_midway(at), is_beyond_an_end(goal)

  spec mix = first_end(at, goal)
  spec end = mixed(at, goal, mix)
  claim is_on_both(end) and not is_midway(end)
  claim mix.keep >= 0 and end.whole > 0 and end.whole >= mix.keep * at.whole
}

proof fn mixing_scales_span(
  a: Point,
  b: Point,
  c: Point,
  d: Point,
  at: Spots,
  goal: Spots,
  mix: Mix,
) {
  require coincide(a, b, c, d, goal)

  claim squared_span(a, b, c, d, mixed(at, goal, mix))
    == mix.keep * mix.keep * squared_span(a, b, c, d, at)
  claim squared_span(a, b, c, d, at) >= 0
}

proof fn unscale(square: Int, whole: Int, keep: Int, new_whole: Int, span: Int) {
  require whole > 0, keep >= 0, new_whole > 0, new_whole >= keep * whole, span >= 0
  require square * new_whole * new_whole <= keep * keep * span

  claim square * whole * whole <= span
}
