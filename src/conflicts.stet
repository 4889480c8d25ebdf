// Judges each pair of pieces.
part of audit

// What can be wrong with a pair of pieces.
pub type Breach =
  | contact         // The pieces themselves meet. This stands for both intrusions.
  | first_intrudes  // The first piece stands in the second's zone.
  | second_intrudes
  | forbidden_overlap(rule: Text)
  | uncovered_overlap

// Two pieces, by their positions in the plan, and all that's wrong between them.
pub data Conflict { first: Size, second: Size, gap: Gap, breaches: List<Breach> }

pub Conflict is AboutPair {
  fn pair(self) -> (Int, Int) { (@first, @second) }
}

// The spec's rules for two pieces, each give or take 1.5 mm: they don't meet, neither is in the
// other's zone, and their zones overlap only if the sharing rows or an exception allow that.
pub spec fn get_along(book: Rulebook, a: Piece, b: Piece) -> Bool {
  opaque
  may_share = rows_allow(book, a.kind, b.kind) or is_excepted(book, a.kind, b.kind)
  nobody_intrudes = every row in book.clearances {
    if fits(a.kind, row.pieces) or fits(b.kind, row.pieces) {
      keep_gap(a.outline, b.outline, row.clearance - 1500)
    }
  }

  zones_are_apart = every a_row in book.clearances {
    every b_row in book.clearances {
      if fits(a.kind, a_row.pieces) and fits(b.kind, b_row.pieces) {
        keep_gap(a.outline, b.outline, a_row.clearance + b_row.clearance - 1500)
      }
    }
  }

  keep_gap(a.outline, b.outline, 1501) and nobody_intrudes and (may_share or zones_are_apart)
}

pub spec fn stands_in_zone(book: Rulebook, intruder: Piece, owner: Piece) -> Bool {
  any row in book.clearances {
    fits(owner.kind, row.pieces)
      and not keep_gap(intruder.outline, owner.outline, row.clearance - 1500)
  }
}

pub spec fn zones_overlap(book: Rulebook, a: Piece, b: Piece) -> Bool {
  any a_row in book.clearances {
    any b_row in book.clearances {
      fits(a.kind, a_row.pieces)
        and fits(b.kind, b_row.pieces)
        and not keep_gap(a.outline, b.outline, a_row.clearance + b_row.clearance - 1500)
    }
  }
}

// Whether the list has each breach between two pieces once, and nothing else.
pub spec fn are_breaches(list: [Breach], book: Rulebook, a: Piece, b: Piece) -> Bool {
  opaque
  touch = not keep_gap(a.outline, b.outline, 1501)
  overlap = zones_overlap(book, a, b) and not is_excepted(book, a.kind, b.kind)
  is_banned = says(book, false, a.kind, b.kind)
  is_allowed = says(book, true, a.kind, b.kind)
  list.count(breach => breach is :contact) == once_if(touch)
    and list.count(breach => breach is :first_intrudes)
      == once_if(not touch and stands_in_zone(book, a, b))
    and list.count(breach => breach is :second_intrudes)
      == once_if(not touch and stands_in_zone(book, b, a))
    and list.count(breach => breach is :uncovered_overlap)
      == once_if(overlap and not is_banned and not is_allowed)
    and list.count(breach => breach is :forbidden_overlap(_)) == once_if(overlap and is_banned)
    and every breach in list {
      if breach is :forbidden_overlap(rule) { forbids(book, rule, a.kind, b.kind) }
    }
}

// Whether the list has just the pairs that don't get along, once each and in the plan's order.
pub spec fn are_conflicts(list: [Conflict], pieces: [Piece], book: Rulebook) -> Bool {
  (every conflict in list { is_conflict(conflict, pieces, book) })
    and is_in_order(list)
    and every j in 0..pieces.size {
      every i in 0..j { get_along(book, pieces[i], pieces[j]) or lists(list, i, j) }
    }
}

pub spec fn is_conflict(conflict: Conflict, pieces: [Piece], book: Rulebook) -> Bool {
  (i, j) = (conflict.first, conflict.second)
  i < j < pieces.size
    and not get_along(book, pieces[i], pieces[j])
    and is_distance(conflict.gap.length, pieces[i].outline, pieces[j].outline)
    and conflict.breaches.size > 0
    and are_breaches(conflict.breaches, book, pieces[i], pieces[j])
}

fn compare_all(
  pieces: [Piece],
  surveys: [Survey],
  book: Rulebook,
) -> (List<Conflict>, List<Waiver>) {
  proved require describe_all(surveys, pieces, book)

  claim are_conflicts(result.0, pieces, book)
  claim are_waivers(result.1, pieces, book)

  var conflicts = List<Conflict>(), waivers = List<Waiver>()
  for first, a in pieces {
    invariant every j in 0..pieces.size {
      every i in 0..min(j, first) {
        get_along(book, pieces[i], pieces[j]) or lists(conflicts, i, j)
      }
    }

    invariant every j in 0..pieces.size {
      every i in 0..min(j, first) {
        if lean_on_exception(book, pieces[i], pieces[j]) { lists(waivers, i, j) }
      }
    }

    for second in first + 1..pieces.size {
      invariant is_in_order(conflicts) and every conflict in conflicts {
        comes_before(conflict.pair(), (first, second)) and is_conflict(conflict, pieces, book)
      }

      invariant is_in_order(waivers) and every waiver in waivers {
        comes_before(waiver.pair(), (first, second)) and is_waiver(waiver, pieces, book)
      }

      // The pairs of `first` that have been compared so far.
      invariant every j in first + 1..second {
        get_along(book, a, pieces[j]) or lists(conflicts, first, j)
      }

      invariant every j in first + 1..second {
        if lean_on_exception(book, a, pieces[j]) { lists(waivers, first, j) }
      }

      if compare(a, surveys[first], pieces[second], surveys[second], book) is some(found) {
        Comparison { gap, breaches, waived_by } = found
        if not breaches.is_empty() { conflicts.push(Conflict { first, second, gap, breaches }) }
        if waived_by is some(exception) { waivers.push(Waiver { first, second, gap, exception }) }
      }
    }
  }

  (conflicts, waivers)
}

// The gap between two pieces, what's wrong with it, and any exception that their overlap leans on.
type Comparison { gap: Gap, breaches: List<Breach>, waived_by: Text? }

// Returns none if the pieces are too far apart to need measuring.
fn compare(a: Piece, a_survey: Survey, b: Piece, b_survey: Survey, book: Rulebook) -> Comparison? {
  proved require describes(a_survey, a, book), describes(b_survey, b, book)

  claim (result is some(found) and found.breaches.size > 0) == not get_along(book, a, b)
  claim if result is some(found) {
    is_distance(found.gap.length, a.outline, b.outline) and are_breaches(found.breaches, book, a, b)
  }

  claim (result is some(found) and found.waived_by is not none) == lean_on_exception(book, a, b)
  claim if result is some(found) and found.waived_by is some(name) {
    is_first_exception(book, name, a.kind, b.kind)
  }

  reach = a_survey.reach + b_survey.reach
  if are_out_of_reach(a_survey.box, b_survey.box, reach) {
    proof boxes_decide(a.outline, b.outline, a_survey.box, b_survey.box, reach)
    return none
  }

  gap = outlines.gap(a.outline, b.outline)
  proof length_decides(a.outline, b.outline, gap.length)
  proof zones_decide(book, a, b, a_survey.zone, b_survey.zone, gap.length)
  (a_clearance, b_clearance) = (a_survey.zone?.clearance, b_survey.zone?.clearance)
  sharing = book.sharing_for(a.kind, b.kind)
  (breaches, waived_by) = judge(gap.length, a_clearance, b_clearance, sharing)
  Comparison { gap, breaches, waived_by }
}

// Judges two pieces that are `gap` apart, given their clearances. A piece with no clearance has no
// zone to judge, but it can still stand in the other's. Returns their breaches, and the name of any
// exception that excuses their overlap. It never excuses an intrusion.
fn judge(gap: Int, first: Int?, second: Int?, sharing: Sharing) -> (List<Breach>, Text?) {
  var breaches = List<Breach>(), waived_by: Text? = none
  if is_touching(gap) {
    breaches.push(:contact)
  } else {
    if second is some(clearance) and falls_short(gap, clearance) { breaches.push(:first_intrudes) }
    if first is some(clearance) and falls_short(gap, clearance) { breaches.push(:second_intrudes) }
  }

  if first is some(a) and second is some(b) and falls_short(gap, a + b) {
    match sharing {
      :allowed => {}
      :excepted(exception) => waived_by = exception
      :forbidden(rule) => breaches.push(:forbidden_overlap(rule))
      :uncovered => breaches.push(:uncovered_overlap)
    }
  }

  (breaches, waived_by)
}
