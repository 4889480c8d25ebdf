// What exceptions can change, shown by auditing one plan with two tables.
part of audit

pub spec fn have_same_rows(book: Rulebook, other: Rulebook) -> Bool {
  book.clearances == other.clearances and book.sharing == other.sharing
}

// A pair that fails without the exceptions, and passes with them, has a waiver.
pub proof fn no_pair_passes_unseen(plan: Plan, plain: Rulebook, book: Rulebook, i: Size, j: Size) {
  require have_same_rows(plain, book), plain.exceptions.is_empty(), i < j < plan.pieces.size

  claim if lists(audit(plan, plain).conflicts, i, j) {
    lists(audit(plan, book).conflicts, i, j) or lists(audit(plan, book).waivers, i, j)
  }

  passing_needs_exception(plain, book, plan.pieces[i], plan.pieces[j])
}

proof fn passing_needs_exception(plain: Rulebook, book: Rulebook, a: Piece, b: Piece) {
  require have_same_rows(plain, book)

  claim if get_along(book, a, b) { get_along(plain, a, b) or lean_on_exception(book, a, b) }
}

// Whether `more` is the table with one more exception, at that place in its list.
pub spec fn adds_exception(book: Rulebook, more: Rulebook, at: Int) -> Bool {
  have_same_rows(book, more)
    and 0 <= at <= book.exceptions.size
    and more.exceptions.size == book.exceptions.size + 1
    and (every k in 0..at { more.exceptions[k] == book.exceptions[k] })
    and every k in at + 1..more.exceptions.size { more.exceptions[k] == book.exceptions[k - 1] }
}

// If a new exception doesn't cover a pair, the pair has just the breaches and the waiver that the
// table gave it before.
pub proof fn exception_leaves_others_alone(
  plan: Plan,
  book: Rulebook,
  more: Rulebook,
  at: Size,
  i: Size,
  j: Size,
) {
  require adds_exception(book, more, at), i < j < plan.pieces.size
  require not pair_fits(
    plan.pieces[i].kind,
    plan.pieces[j].kind,
    more.exceptions[at].first,
    more.exceptions[at].second,
  )

  claim lists(audit(plan, more).conflicts, i, j) == lists(audit(plan, book).conflicts, i, j)
  claim lists(audit(plan, more).waivers, i, j) == lists(audit(plan, book).waivers, i, j)
  claim every conflict in audit(plan, more).conflicts {
    if conflict.first == i and conflict.second == j {
      are_breaches(conflict.breaches, book, plan.pieces[i], plan.pieces[j])
    }
  }

  claim every waiver in audit(plan, more).waivers {
    if waiver.first == i and waiver.second == j { is_waiver(waiver, plan.pieces, book) }
  }

  same_exception_applies(book, more, at, plan.pieces[i].kind, plan.pieces[j].kind)
  same_rules_apply(book, more, plan.pieces[i], plan.pieces[j])
}

proof fn same_exception_applies(book: Rulebook, more: Rulebook, at: Int, a: Kind, b: Kind) {
  require adds_exception(book, more, at)
  require not pair_fits(a, b, more.exceptions[at].first, more.exceptions[at].second)

  claim is_excepted(more, a, b) == is_excepted(book, a, b)
  claim every name: Text {
    if is_first_exception(more, name, a, b) { is_first_exception(book, name, a, b) }
  }
}

proof fn same_rules_apply(book: Rulebook, more: Rulebook, a: Piece, b: Piece) {
  require have_same_rows(book, more)
  require is_excepted(more, a.kind, b.kind) == is_excepted(book, a.kind, b.kind)

  claim get_along(more, a, b) == get_along(book, a, b)
  claim lean_on_exception(more, a, b) == lean_on_exception(book, a, b)
  claim every list: List<Breach> {
    are_breaches(list, more, a, b) == are_breaches(list, book, a, b)
  }
}
