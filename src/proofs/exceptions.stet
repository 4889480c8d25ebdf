// What exceptions can change, shown by auditing one plan with two tables.
part of audit

pub spec fn have_same_rows(book: Rulebook, other: Rulebook) -> Bool {
  book.clearances == other.clearances and book.sharing == other.sharing
}

// A pair that fails without the exceptions, and passes with them, has a waiver.
pub proof fn no_pair_passes_unseen(plan: Plan, plain: Rulebook, book: Rulebook, i: Size, j: Size) {
  require have_same_rows(plain, book), plain.exceptions.is_empty(), i < j < plan.pieces.size

  claim if lists(audit(plan, plain).conflicts, i, j) {
    lists(audit(plan, book).conflicts, i, j) or waives(audit(plan, book).waivers, i, j)
  }

  passing_needs_exception(plain, book, plan.pieces[i], plan.pieces[j])
}

proof fn passing_needs_exception(plain: Rulebook, book: Rulebook, a: Piece, b: Piece) {
  require have_same_rows(plain, book)

  claim if get_along(book, a, b) { get_along(plain, a, b) or lean_on_exception(book, a, b) }
}
