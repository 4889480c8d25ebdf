// Terms and lemmas for the proofs of `audit`.
part of audit

spec fn describes(site: Site, piece: Piece, book: Rulebook) -> Bool {
  bounds.holds(site.box, piece.outline) and is_zone(site.zone, book, piece.kind)
}

spec fn is_in_order(conflicts: [Conflict]) -> Bool {
  every j in 0..conflicts.size {
    every i in 0..j { comes_before(conflicts[i], conflicts[j]) }
  }
}

spec fn is_sound(conflict: Conflict, pieces: [Piece], book: Rulebook) -> Bool {
  conflict.first < conflict.second < pieces.size
    and conflict.breaches.size > 0
    and not get_along(book, pieces[conflict.first], pieces[conflict.second])
    and is_distance(
      conflict.gap.length,
      pieces[conflict.first].outline,
      pieces[conflict.second].outline,
    )
    and are_breaches(conflict.breaches, book, pieces[conflict.first], pieces[conflict.second])
}

// Comparing a number with the measured gap answers `keep_gap`.
proof fn length_decides(a: Outline, b: Outline, length: Int) {
  require is_distance(length, a, b)

  claim every least: Int { keep_gap(a, b, least) == (least <= length) }
}

// Of all the rows that fit a piece, only the one that sets its zone matters.
proof fn zones_decide(
  book: Rulebook,
  a: Piece,
  b: Piece,
  a_zone: ClearanceRule?,
  b_zone: ClearanceRule?,
  length: Int,
) {
  require is_distance(length, a.outline, b.outline),
    is_zone(a_zone, book, a.kind),
    is_zone(b_zone, book, b.kind)

  claim stands_in_zone(book, a, b) == (b_zone is some(row) and length < row.clearance - 1500)
  claim stands_in_zone(book, b, a) == (a_zone is some(row) and length < row.clearance - 1500)
  claim zones_overlap(book, a, b)
    == (a_zone is some(a_row)
      and b_zone is some(b_row)
      and length < a_row.clearance + b_row.clearance - 1500)

  length_decides(a.outline, b.outline, length)
  length_decides(b.outline, a.outline, length)
}
