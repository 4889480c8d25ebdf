// The overlaps that only an exception allows. conflicts.stet finds them as it compares each pair.
part of audit

// Two pieces whose zones overlap, and may do so only by the exception with this name.
pub data Waiver { first: Size, second: Size, gap: Gap, exception: Text }

pub Waiver is AboutPair {
  fn pair(self) -> (Int, Int) { (@first, @second) }
}

// Whether the two zones overlap, and only an exception lets them.
pub spec fn lean_on_exception(book: Rulebook, a: Piece, b: Piece) -> Bool {
  opaque
  zones_overlap(book, a, b)
    and is_excepted(book, a.kind, b.kind)
    and not rows_allow(book, a.kind, b.kind)
}

// Whether the list has just those pairs, once each and in the plan's order.
pub spec fn are_waivers(list: [Waiver], pieces: [Piece], book: Rulebook) -> Bool {
  (every waiver in list { is_waiver(waiver, pieces, book) })
    and is_in_order(list)
    and every j in 0..pieces.size {
      every i in 0..j {
        if lean_on_exception(book, pieces[i], pieces[j]) { lists(list, i, j) }
      }
    }
}

pub spec fn is_waiver(waiver: Waiver, pieces: [Piece], book: Rulebook) -> Bool {
  (i, j) = (waiver.first, waiver.second)
  i < j < pieces.size
    and lean_on_exception(book, pieces[i], pieces[j])
    and is_distance(waiver.gap.length, pieces[i].outline, pieces[j].outline)
    and is_first_exception(book, waiver.exception, pieces[i].kind, pieces[j].kind)
}
