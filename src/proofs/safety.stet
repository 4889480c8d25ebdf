// What a pass promises the children who use the playground, in plain geometry.
part of audit

// In a plan that passes, no piece is more than 1.55 mm inside the ground that any row keeps clear
// around another. That's the tolerance and the rounding of the gap. The sharing rows don't matter.
pub proof fn pass_keeps_ground_clear(
  plan: [Piece],
  book: Rulebook,
  owner: Size,
  other: Size,
  row: ClearanceRule,
) {
  require owner < plan.size, other < plan.size, owner != other
  require book.clearances.has(row), fits(plan[owner].kind, row.pieces)

  spec a = plan[min(owner, other)]
  spec b = plan[max(owner, other)]
  claim if audit(plan, book).passes() {
    geometry.stay_apart(a.outline, b.outline, max(row.clearance - 1550, 1550))
  }

  if get_along(book, a, b) {
    prove keep_gap(a.outline, b.outline, max(row.clearance - 1500, 1501))
    spec promised = max(row.clearance - 1550, 1550)
    outlines.matches_geometry(a.outline, b.outline, promised)
  }
}
