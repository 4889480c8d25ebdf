// Terms and lemmas for the proofs of `audit`.
part of audit

spec fn describes(site: Site, piece: Piece, book: Rulebook) -> Bool {
  bounds.holds(site.box, piece.outline) and match site.zone {
    none => not is_covered(book, piece.kind)
    some(chosen) => book.clearances.has(chosen)
      and fits(piece.kind, chosen.pieces)
      and every row in book.clearances {
        if fits(piece.kind, row.pieces) { row.clearance <= chosen.clearance }
      }
  }
}

spec fn is_sound(conflict: Conflict, pieces: [Piece], book: Rulebook) -> Bool {
  conflict.first < conflict.second < pieces.size
    and conflict.breaches.size > 0
    and not get_along(book, pieces[conflict.first], pieces[conflict.second])
}

// Comparing a number with the measured gap answers `keep_gap`.
proof fn length_decides(a: Outline, b: Outline, length: Int) {
  require length >= 0, length % 100 == 0
  require length == 0 or outlines.are_apart(a, b, length - 50)
  require not outlines.are_apart(a, b, length + 50)

  claim every least: Int { keep_gap(a, b, least) == (least <= length) }
}
