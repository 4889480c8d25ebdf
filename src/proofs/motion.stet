// Rotating or moving the whole plan doesn't change the verdict.
part of audit

// A rotation whose cosine and sine are `cos / scale` and `sin / scale`, and then a shift by
// `x / scale` and `y / scale`. Every rigid motion that takes a plan's corners exactly to whole
// micrometres has this form.
pub spec data Motion { cos: Int, sin: Int, x: Int, y: Int, scale: Int }

pub spec fn moves_point(m: Motion, from: Point, to: Point) -> Bool {
  opaque
  m.scale > 0
    and m.cos * m.cos + m.sin * m.sin == m.scale * m.scale
    and m.scale * to.x == m.cos * from.x - m.sin * from.y + m.x
    and m.scale * to.y == m.sin * from.x + m.cos * from.y + m.y
}

pub spec fn moves_outline(m: Motion, from: Outline, to: Outline) -> Bool {
  from.size == to.size and every i in 0..from.size { moves_point(m, from[i], to[i]) }
}

pub spec fn moves_piece(m: Motion, from: Piece, to: Piece) -> Bool {
  from.kind == to.kind and moves_outline(m, from.outline, to.outline)
}

pub spec fn moves_areas(m: Motion, from: [Area], to: [Area]) -> Bool {
  from.size == to.size and every i in 0..from.size {
    from[i].rating == to[i].rating and moves_outline(m, from[i].outline, to[i].outline)
  }
}

pub spec fn moves_plan(m: Motion, from: Plan, to: Plan) -> Bool {
  from.pieces.size == to.pieces.size
    and (every i in 0..from.pieces.size { moves_piece(m, from.pieces[i], to.pieces[i]) })
    and from.obstacles.size == to.obstacles.size
    and (every i in 0..from.obstacles.size {
      moves_outline(m, from.obstacles[i].outline, to.obstacles[i].outline)
    })
    and match (from.surfacing, to.surfacing) {
      (none, none) => true
      (some(before), some(after)) => moves_areas(m, before, after)
      else => false
    }
}

pub proof fn motion_keeps_verdict(m: Motion, plan: Plan, moved: Plan, book: Rulebook) {
  require moves_plan(m, plan, moved)

  claim audit(plan, book).passes() == audit(moved, book).passes()
  claim every j in 0..plan.pieces.size {
    every i in 0..j {
      lists(audit(plan, book).conflicts, i, j) == lists(audit(moved, book).conflicts, i, j)
    }
  }

  claim every j in 0..plan.pieces.size {
    every i in 0..j {
      lists(audit(plan, book).waivers, i, j) == lists(audit(moved, book).waivers, i, j)
    }
  }

  prove every j in 0..plan.pieces.size {
    every i in 0..j {
      get_along(book, plan.pieces[i], plan.pieces[j])
          == get_along(book, moved.pieces[i], moved.pieces[j])
        and lean_on_exception(book, plan.pieces[i], plan.pieces[j])
          == lean_on_exception(book, moved.pieces[i], moved.pieces[j])
    }
  } by {
    keeps_pair(m, book, plan.pieces[i], plan.pieces[j], moved.pieces[i], moved.pieces[j])
  }

  keeps_obstructions(m, book, plan, moved)
  keeps_surfacing(m, book, plan, moved)
}

// From here on, a name that ends in 2 is the moved copy.
proof fn keeps_pair(m: Motion, book: Rulebook, a: Piece, b: Piece, a2: Piece, b2: Piece) {
  require moves_piece(m, a, a2), moves_piece(m, b, b2)

  claim get_along(book, a, b) == get_along(book, a2, b2)
  claim lean_on_exception(book, a, b) == lean_on_exception(book, a2, b2)

  keeps_gaps(m, a.outline, b.outline, a2.outline, b2.outline)
}

proof fn keeps_obstructions(m: Motion, book: Rulebook, plan: Plan, plan2: Plan) {
  require moves_plan(m, plan, plan2)

  claim is_unobstructed(plan, book) == is_unobstructed(plan2, book)
  prove every i in 0..plan.pieces.size {
    every j in 0..plan.obstacles.size {
      keeps_clear(book, plan.obstacles[j], plan.pieces[i])
        == keeps_clear(book, plan2.obstacles[j], plan2.pieces[i])
    }
  } by {
    keeps_gaps(
      m,
      plan.obstacles[j].outline,
      plan.pieces[i].outline,
      plan2.obstacles[j].outline,
      plan2.pieces[i].outline,
    )
  }
}

proof fn keeps_surfacing(m: Motion, book: Rulebook, plan: Plan, plan2: Plan) {
  require moves_plan(m, plan, plan2)

  claim is_surfaced(plan, book) == is_surfaced(plan2, book)

  if plan.surfacing is some(areas) and plan2.surfacing is some(areas2) {
    prove every i in 0..plan.pieces.size {
      lands_safely(book, plan.pieces[i], areas) == lands_safely(book, plan2.pieces[i], areas2)
    } by {
      keeps_protection(m, book, plan.pieces[i], areas, plan2.pieces[i], areas2)
    }
  }
}

proof fn keeps_protection(
  m: Motion,
  book: Rulebook,
  piece: Piece,
  areas: [Area],
  piece2: Piece,
  areas2: [Area],
) {
  require moves_piece(m, piece, piece2), moves_areas(m, areas, areas2)

  claim lands_safely(book, piece, areas) == lands_safely(book, piece2, areas2)
  prove every i in 0..areas.size {
    protects(book, areas[i], piece) == protects(book, areas2[i], piece2)
      and is_harmless(book, areas[i], piece) == is_harmless(book, areas2[i], piece2)
  } by {
    keeps_gaps(m, piece.outline, areas[i].outline, piece2.outline, areas2[i].outline)
  }
}

proof fn keeps_gaps(m: Motion, a: Outline, b: Outline, a2: Outline, b2: Outline) {
  require moves_outline(m, a, a2), moves_outline(m, b, b2)

  claim every least: Int { keep_gap(a, b, least) == keep_gap(a2, b2, least) } by {
    keeps_apart(m, a, b, a2, b2, (least + 99) / 100 * 100 - 50)
  }

  claim every least: Int { keeps_room(a, b, least) == keeps_room(a2, b2, least) } by {
    keeps_apart(m, a, b, a2, b2, (max(least, 1) + 99) / 100 * 100 - 50)
  }
}

proof fn keeps_apart(m: Motion, a: Outline, b: Outline, a2: Outline, b2: Outline, distance: Int) {
  require moves_outline(m, a, a2), moves_outline(m, b, b2)

  claim outlines.are_apart(a, b, distance) == outlines.are_apart(a2, b2, distance)
  claim outlines.is_within(a, b, distance) == outlines.is_within(a2, b2, distance)

  keeps_corners(m, a, b, a2, b2, distance * distance)
  keeps_corners(m, b, a, b2, a2, distance * distance)
  keeps_winding(m, b, a[0], b2, a2[0], b.size)
  keeps_winding(m, a, b[0], a2, b2[0], a.size)
  keeps_crossings(m, a, b, a2, b2)
}

proof fn keeps_crossings(m: Motion, a: Outline, b: Outline, a2: Outline, b2: Outline) {
  require moves_outline(m, a, a2), moves_outline(m, b, b2)

  claim outlines.edges_cross(a, b) == outlines.edges_cross(a2, b2)
  prove every i in 0..a.size {
    every j in 0..b.size {
      crosses(a[i], edge_end(a, i), b[j], edge_end(b, j))
        == crosses(a2[i], edge_end(a2, i), b2[j], edge_end(b2, j))
    }
  } by {
    // The start of the other edge stays on its side of this one.
    keeps_products(m, a[i], edge_end(a, i), b[j], a2[i], edge_end(a2, i), b2[j])

    // The same for the far end of the other edge.
    keeps_products(m, a[i], edge_end(a, i), edge_end(b, j), a2[i], edge_end(a2, i), edge_end(b2, j))

    // And the same from the other edge.
    keeps_products(m, b[j], edge_end(b, j), a[i], b2[j], edge_end(b2, j), a2[i])

    // This one follows from those three, but it's the fourth side that `crosses` tests.
    keeps_products(m, b[j], edge_end(b, j), edge_end(a, i), b2[j], edge_end(b2, j), edge_end(a2, i))
  }
}

proof fn keeps_corners(m: Motion, a: Outline, b: Outline, a2: Outline, b2: Outline, square: Int) {
  require moves_outline(m, a, a2), moves_outline(m, b, b2)

  claim outlines.corners_keep(a, b, square) == outlines.corners_keep(a2, b2, square)
  prove every e in 0..b.size {
    every c in 0..a.size {
      distance_formula(a[c], b[e], edge_end(b, e))
        == distance_formula(a2[c], b2[e], edge_end(b2, e))
    }
  } by {
    keeps_distance(m, a[c], b[e], edge_end(b, e), a2[c], b2[e], edge_end(b2, e))
  }
}

proof fn keeps_distance(m: Motion, p: Point, a: Point, b: Point, p2: Point, a2: Point, b2: Point) {
  require moves_point(m, p, p2), moves_point(m, a, a2), moves_point(m, b, b2)

  claim distance_formula(p, a, b) == distance_formula(p2, a2, b2)

  keeps_products(m, a, b, p, a2, b2, p2)
  keeps_products(m, a, b, b, a2, b2, b2)
  keeps_products(m, a, p, p, a2, p2, p2)
}

proof fn keeps_winding(m: Motion, a: Outline, p: Point, a2: Outline, p2: Point, edge: Int) {
  require moves_outline(m, a, a2), moves_point(m, p, p2), 0 <= edge <= a.size

  claim outlines.winding_before(a, p, edge) == outlines.winding_before(a2, p2, edge)

  if edge > 0 {
    spec last = edge - 1
    keeps_winding(m, a, p, a2, p2, last)
    keeps_products(m, p, a[0], a[last], p2, a2[0], a2[last])
    keeps_products(m, p, a[0], edge_end(a, last), p2, a2[0], edge_end(a2, last))
    keeps_products(m, p, a[last], edge_end(a, last), p2, a2[last], edge_end(a2, last))
  }
}

proof fn keeps_products(m: Motion, o: Point, a: Point, b: Point, o2: Point, a2: Point, b2: Point) {
  require moves_point(m, o, o2), moves_point(m, a, a2), moves_point(m, b, b2)

  claim dot(o, a, b) == dot(o2, a2, b2) and cross(o, a, b) == cross(o2, a2, b2)

  spec u = arrow(o, a)
  spec v = arrow(o, b)
  spec u2 = arrow(o2, a2)
  spec v2 = arrow(o2, b2)
  keeps_dot(m, u, v, u2, v2)

  // A cross product is a dot product with one vector turned by a right angle.
  keeps_dot(m, u, Arrow { x: v.y, y: -v.x }, u2, Arrow { x: v2.y, y: -v2.x })
}

spec data Arrow { x: Int, y: Int }

spec fn arrow(from: Point, to: Point) -> Arrow { Arrow { x: to.x - from.x, y: to.y - from.y } }

spec fn turns(m: Motion, u: Arrow, u2: Arrow) -> Bool {
  m.scale * u2.x == m.cos * u.x - m.sin * u.y and m.scale * u2.y == m.sin * u.x + m.cos * u.y
}

proof fn keeps_dot(m: Motion, u: Arrow, v: Arrow, u2: Arrow, v2: Arrow) {
  require m.scale > 0, m.cos * m.cos + m.sin * m.sin == m.scale * m.scale
  require turns(m, u, u2), turns(m, v, v2)

  spec before = u.x * v.x + u.y * v.y
  spec after = u2.x * v2.x + u2.y * v2.y
  claim before == after
  equal_products(
    m.scale * u2.x,
    m.scale * v2.x,
    m.cos * u.x - m.sin * u.y,
    m.cos * v.x - m.sin * v.y,
  )
  equal_products(
    m.scale * u2.y,
    m.scale * v2.y,
    m.sin * u.x + m.cos * u.y,
    m.sin * v.x + m.cos * v.y,
  )
  multiply_both_sides(m.cos * m.cos + m.sin * m.sin, m.scale * m.scale, before)
}

proof fn equal_products(a: Int, b: Int, c: Int, d: Int) {
  require a == c, b == d

  claim a * b == c * d
}
