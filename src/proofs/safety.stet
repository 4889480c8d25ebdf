// What a pass promises the children who use the playground, in plain geometry.
part of audit

// In a plan that passes, no piece is more than 1.55 mm inside the ground that any row keeps clear
// around another. That's the tolerance and the rounding of the gap. The sharing rows and the
// exceptions don't matter.
pub proof fn pass_keeps_ground_clear(
  plan: Plan,
  book: Rulebook,
  owner: Size,
  other: Size,
  row: ClearanceRule,
) {
  require owner < plan.pieces.size, other < plan.pieces.size, owner != other
  require book.clearances.has(row), fits(plan.pieces[owner].kind, row.pieces)

  spec a = plan.pieces[min(owner, other)]
  spec b = plan.pieces[max(owner, other)]
  claim if audit(plan, book).passes() {
    geometry.stay_apart(a.outline, b.outline, max(row.clearance - 1550, 1550))
  }

  if get_along(book, a, b) {
    prove keep_gap(a.outline, b.outline, max(row.clearance - 1500, 1501))
    spec promised = max(row.clearance - 1550, 1550)
    outlines.matches_geometry(a.outline, b.outline, promised)
  }
}

// In a plan that passes, two pieces that the table doesn't let share ground are as far apart as any
// two of their rows' clearances added up, less the same 1.55 mm.
pub proof fn pass_keeps_zones_apart(
  plan: Plan,
  book: Rulebook,
  first: Size,
  second: Size,
  a_row: ClearanceRule,
  b_row: ClearanceRule,
) {
  require first < second < plan.pieces.size
  require book.clearances.has(a_row), fits(plan.pieces[first].kind, a_row.pieces)
  require book.clearances.has(b_row), fits(plan.pieces[second].kind, b_row.pieces)

  spec a = plan.pieces[first]
  spec b = plan.pieces[second]
  spec may_share = rows_allow(book, a.kind, b.kind) or is_excepted(book, a.kind, b.kind)
  spec promised = max(a_row.clearance + b_row.clearance - 1550, 1550)
  claim if audit(plan, book).passes() and not may_share {
    geometry.stay_apart(a.outline, b.outline, promised)
  }

  if get_along(book, a, b) and not may_share {
    prove keep_gap(a.outline, b.outline, max(a_row.clearance + b_row.clearance - 1500, 1501))
    outlines.matches_geometry(a.outline, b.outline, promised)
  }
}

// In a plan that passes, no obstacle touches a piece, or is more than 1.55 mm inside the ground
// that any row keeps clear around it.
pub proof fn pass_keeps_obstacles_out(
  plan: Plan,
  book: Rulebook,
  piece: Piece,
  obstacle: Obstacle,
  row: ClearanceRule,
) {
  require plan.pieces.has(piece), plan.obstacles.has(obstacle)
  require book.clearances.has(row), fits(piece.kind, row.pieces)

  spec promised = max(row.clearance - 1550, 1550)
  claim if audit(plan, book).passes() {
    geometry.stay_apart(obstacle.outline, piece.outline, promised)
  }

  if keeps_clear(book, obstacle, piece) {
    prove keep_gap(obstacle.outline, piece.outline, max(row.clearance - 1500, 1501))
    outlines.matches_geometry(obstacle.outline, piece.outline, promised)
  }
}

// In a plan with surfacing that passes, all of the ground under a piece, and within any row's
// clearance of it, is on one area that's rated for its height. That's less the same 1.55 mm, and a
// micrometre to keep off the area's very edge.
pub proof fn pass_keeps_zone_on_surfacing(
  plan: Plan,
  book: Rulebook,
  piece: Piece,
  row: ClearanceRule,
) {
  require plan.pieces.has(piece), book.clearances.has(row), fits(piece.kind, row.pieces)

  spec reach = max(row.clearance - 1551, 1549)
  claim if audit(plan, book).passes() and plan.surfacing is some(areas) {
    any area in areas {
      piece.kind.height <= area.rating and geometry.holds_zone(area.outline, piece.outline, reach)
    }
  }

  if plan.surfacing is some(areas) {
    prove every area in areas {
      if protects(book, area, piece) {
        piece.kind.height <= area.rating and geometry.holds_zone(area.outline, piece.outline, reach)
      }
    } by {
      outlines.room_is_kept(piece.outline, area.outline, max(row.clearance - 1500, 1501))
      outlines.room_holds_zone(piece.outline, area.outline, reach)
    }
  }
}

// In a plan that passes, an area that's rated below a piece's height has no edge under the piece,
// or more than 1.55 mm inside the ground that any row keeps clear around it. So it's either clear
// of that ground, or lies beneath all of it.
pub proof fn pass_keeps_poor_edges_out(
  plan: Plan,
  book: Rulebook,
  piece: Piece,
  area: Area,
  row: ClearanceRule,
) {
  require plan.pieces.has(piece), plan.surfacing is some(areas) and areas.has(area)
  require book.clearances.has(row), fits(piece.kind, row.pieces), area.rating < piece.kind.height

  spec promised = max(row.clearance - 1550, 1550)
  claim if audit(plan, book).passes() {
    geometry.stay_apart(piece.outline, area.outline, promised)
      or geometry.stays_within(piece.outline, area.outline, promised)
  }

  if is_harmless(book, area, piece) {
    spec least = max(row.clearance - 1500, 1501)
    prove keeps_off_edge(piece.outline, area.outline, least)
    if keeps_room(piece.outline, area.outline, least) {
      outlines.room_is_kept(piece.outline, area.outline, least)
    } else {
      outlines.matches_geometry(piece.outline, area.outline, promised)
    }
  }
}
