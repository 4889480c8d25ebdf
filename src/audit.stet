// Judges a plan against the table.
import ./bounds { Bounds }
import ./geometry
import ./outlines {
  Gap, Outline, edge_end, is_distance, is_edge_distance, is_room, keep_gap, keeps_off_edge,
  keeps_room,
}
import ./pairs { AboutPair, comes_before, is_in_order, lists }
import ./rulebook {
  ClearanceRule, Kind, Rulebook, Sharing, fits, forbids, is_excepted, is_first_exception, pair_fits,
  rows_allow, says,
}
import ./segments { Point, cross, crosses, distance_formula, dot }
import ./units { Length }

part obstacles, surfacing, proofs/audit, proofs/exceptions, proofs/motion, proofs/safety

// How far a zone may be overlapped and still count as only touched: 1.5 mm. Rounding a rotated
// plan's corners to the millimetre changes a gap by at most 1.42 mm, so zones that touched still
// pass. And no whole number of millimetres is right at the limit.
pub const tolerance = 1500

pub data Piece { name: Text, kind: Kind, outline: Outline }

pub data Plan {
  pieces: List<Piece>,
  surfacing: List<Area>? = none,  // If this is none, surfacing isn't checked.
  obstacles: List<Obstacle> = [],
}

pub fn Plan.areas(self) -> [Area] {
  if @surfacing is some(areas) { areas } else { [] }
}

// What can be wrong with a pair of pieces.
pub type Breach =
  | contact         // The pieces themselves meet. This stands for both intrusions.
  | first_intrudes  // The first piece stands in the second's zone.
  | second_intrudes
  | forbidden_overlap(rule: Text)
  | uncovered_overlap

// Two pieces, by their positions in the plan, and all that's wrong between them.
pub data Conflict { first: Size, second: Size, gap: Gap, breaches: List<Breach> }

pub Conflict is AboutPair {
  fn pair(self) -> (Int, Int) { (@first, @second) }
}

// Two pieces whose zones overlap, and may do so only by the exception with this name.
pub data Waiver { first: Size, second: Size, gap: Gap, exception: Text }

pub Waiver is AboutPair {
  fn pair(self) -> (Int, Int) { (@first, @second) }
}

pub data Audit {
  zones: List<ClearanceRule?>,  // For each piece, the row that sets its zone, if there is one.
  conflicts: List<Conflict>,
  waivers: List<Waiver>,
  obstructions: List<Obstruction>,
  lapses: List<Lapse?>,  // For each piece, what's wrong with its surfacing, if anything is.
}

pub fn Audit.passes(self) -> Bool {
  @zones.all(zone => zone is not none)
    and @conflicts.is_empty()
    and @obstructions.is_empty()
    and @lapses.all(lapse => lapse is none)
}

// The spec's rules for two pieces, each give or take 1.5 mm: they don't meet, neither is in the
// other's zone, and their zones overlap only if the sharing rows or an exception allow that.
pub spec fn get_along(book: Rulebook, a: Piece, b: Piece) -> Bool {
  opaque
  may_share = rows_allow(book, a.kind, b.kind) or is_excepted(book, a.kind, b.kind)
  nobody_intrudes = every row in book.clearances {
    if fits(a.kind, row.pieces) or fits(b.kind, row.pieces) {
      keep_gap(a.outline, b.outline, row.clearance - 1500)
    }
  }

  zones_are_apart = every a_row in book.clearances {
    every b_row in book.clearances {
      if fits(a.kind, a_row.pieces) and fits(b.kind, b_row.pieces) {
        keep_gap(a.outline, b.outline, a_row.clearance + b_row.clearance - 1500)
      }
    }
  }

  keep_gap(a.outline, b.outline, 1501) and nobody_intrudes and (may_share or zones_are_apart)
}

pub spec fn is_covered(book: Rulebook, kind: Kind) -> Bool {
  any row in book.clearances { fits(kind, row.pieces) }
}

// Whether `zone` is the row with the largest clearance for this kind, or none if it has no row.
pub spec fn is_zone(zone: ClearanceRule?, book: Rulebook, kind: Kind) -> Bool {
  match zone {
    none => not is_covered(book, kind)
    some(chosen) => book.clearances.has(chosen)
      and fits(kind, chosen.pieces)
      and every row in book.clearances {
        if fits(kind, row.pieces) { row.clearance <= chosen.clearance }
      }
  }
}

pub spec fn stands_in_zone(book: Rulebook, intruder: Piece, owner: Piece) -> Bool {
  any row in book.clearances {
    fits(owner.kind, row.pieces)
      and not keep_gap(intruder.outline, owner.outline, row.clearance - 1500)
  }
}

pub spec fn zones_overlap(book: Rulebook, a: Piece, b: Piece) -> Bool {
  any a_row in book.clearances {
    any b_row in book.clearances {
      fits(a.kind, a_row.pieces)
        and fits(b.kind, b_row.pieces)
        and not keep_gap(a.outline, b.outline, a_row.clearance + b_row.clearance - 1500)
    }
  }
}

// Whether the list has each breach between two pieces once, and nothing else.
pub spec fn are_breaches(list: [Breach], book: Rulebook, a: Piece, b: Piece) -> Bool {
  opaque
  touch = not keep_gap(a.outline, b.outline, 1501)
  overlap = zones_overlap(book, a, b) and not is_excepted(book, a.kind, b.kind)
  is_banned = says(book, false, a.kind, b.kind)
  is_allowed = says(book, true, a.kind, b.kind)
  list.count(breach => breach is :contact) == once_if(touch)
    and list.count(breach => breach is :first_intrudes)
      == once_if(not touch and stands_in_zone(book, a, b))
    and list.count(breach => breach is :second_intrudes)
      == once_if(not touch and stands_in_zone(book, b, a))
    and list.count(breach => breach is :uncovered_overlap)
      == once_if(overlap and not is_banned and not is_allowed)
    and list.count(breach => breach is :forbidden_overlap(_)) == once_if(overlap and is_banned)
    and every breach in list {
      if breach is :forbidden_overlap(rule) { forbids(book, rule, a.kind, b.kind) }
    }
}

pub spec fn once_if(condition: Bool) -> Int {
  if condition { 1 } else { 0 }
}

// Whether the list has just the pairs that don't get along, once each and in the plan's order.
pub spec fn are_conflicts(list: [Conflict], pieces: [Piece], book: Rulebook) -> Bool {
  (every conflict in list { is_conflict(conflict, pieces, book) })
    and is_in_order(list)
    and every j in 0..pieces.size {
      every i in 0..j { get_along(book, pieces[i], pieces[j]) or lists(list, i, j) }
    }
}

pub spec fn is_conflict(conflict: Conflict, pieces: [Piece], book: Rulebook) -> Bool {
  (i, j) = (conflict.first, conflict.second)
  i < j < pieces.size
    and not get_along(book, pieces[i], pieces[j])
    and is_distance(conflict.gap.length, pieces[i].outline, pieces[j].outline)
    and conflict.breaches.size > 0
    and are_breaches(conflict.breaches, book, pieces[i], pieces[j])
}

// Whether the two zones overlap, and only an exception lets them.
pub spec fn lean_on_exception(book: Rulebook, a: Piece, b: Piece) -> Bool {
  opaque
  zones_overlap(book, a, b)
    and is_excepted(book, a.kind, b.kind)
    and not rows_allow(book, a.kind, b.kind)
}

// Whether the list has just those pairs, once each and in the plan's order.
pub spec fn are_waivers(list: [Waiver], pieces: [Piece], book: Rulebook) -> Bool {
  (every waiver in list { is_waiver(waiver, pieces, book) })
    and is_in_order(list)
    and every j in 0..pieces.size {
      every i in 0..j {
        if lean_on_exception(book, pieces[i], pieces[j]) { lists(list, i, j) }
      }
    }
}

pub spec fn is_waiver(waiver: Waiver, pieces: [Piece], book: Rulebook) -> Bool {
  (i, j) = (waiver.first, waiver.second)
  i < j < pieces.size
    and lean_on_exception(book, pieces[i], pieces[j])
    and is_distance(waiver.gap.length, pieces[i].outline, pieces[j].outline)
    and is_first_exception(book, waiver.exception, pieces[i].kind, pieces[j].kind)
}

pub fn audit(plan: Plan, book: Rulebook) -> Audit {
  spec pieces = plan.pieces

  claim result.zones.size == pieces.size
    and every i, piece in pieces { is_zone(result.zones[i], book, piece.kind) }

  claim are_conflicts(result.conflicts, pieces, book)
  claim are_waivers(result.waivers, pieces, book)
  claim are_obstructions(result.obstructions, plan, book)
  claim are_lapses(result.lapses, plan, book)

  // A plan passes just when the table covers every piece, every pair is legal, no obstacle is in a
  // piece's way, and any surfacing protects every piece and has no poor edge near it.
  claim result.passes()
    == ((every piece in pieces { is_covered(book, piece.kind) })
      and (every j in 0..pieces.size {
        every i in 0..j { get_along(book, pieces[i], pieces[j]) }
      })
      and is_unobstructed(plan, book)
      and is_surfaced(plan, book))

  sites = plan.pieces.map(piece => survey(piece, book))
  (conflicts, waivers) = compare_all(plan.pieces, sites, book)
  Audit {
    zones: sites.map(site => site.zone),
    conflicts,
    waivers,
    obstructions: find_obstructions(plan, sites, proof_only(book)),
    lapses: find_lapses(plan, sites, proof_only(book)),
  }
}

fn compare_all(pieces: [Piece], sites: [Site], book: Rulebook) -> (List<Conflict>, List<Waiver>) {
  proved require describe_all(sites, pieces, book)

  claim are_conflicts(result.0, pieces, book)
  claim are_waivers(result.1, pieces, book)

  var conflicts = List<Conflict>(), waivers = List<Waiver>()
  for first, a in pieces {
    invariant every j in 0..pieces.size {
      every i in 0..min(j, first) {
        get_along(book, pieces[i], pieces[j]) or lists(conflicts, i, j)
      }
    }

    invariant every j in 0..pieces.size {
      every i in 0..min(j, first) {
        if lean_on_exception(book, pieces[i], pieces[j]) { lists(waivers, i, j) }
      }
    }

    for second in first + 1..pieces.size {
      invariant is_in_order(conflicts) and every conflict in conflicts {
        comes_before(conflict.pair(), (first, second)) and is_conflict(conflict, pieces, book)
      }

      invariant is_in_order(waivers) and every waiver in waivers {
        comes_before(waiver.pair(), (first, second)) and is_waiver(waiver, pieces, book)
      }

      // The pairs of `first` that have been compared so far.
      invariant every j in first + 1..second {
        get_along(book, a, pieces[j]) or lists(conflicts, first, j)
      }

      invariant every j in first + 1..second {
        if lean_on_exception(book, a, pieces[j]) { lists(waivers, first, j) }
      }

      if compare(a, sites[first], pieces[second], sites[second], book) is some(found) {
        Comparison { gap, breaches, waived_by } = found
        if not breaches.is_empty() { conflicts.push(Conflict { first, second, gap, breaches }) }
        if waived_by is some(exception) { waivers.push(Waiver { first, second, gap, exception }) }
      }
    }
  }

  (conflicts, waivers)
}

// What's worked out once for each piece. Its reach is its clearance, or 0 if it has no zone.
type Site { zone: ClearanceRule?, reach: Length, box: Bounds }

fn survey(piece: Piece, book: Rulebook) -> Site {
  claim describes(result, piece, book)

  zone = book.clearance_rule(piece.kind)
  Site { zone, reach: zone?.clearance else 0, box: bounds.around(piece.outline) }
}

// The gap between two pieces, what's wrong with it, and any exception that their overlap leans on.
type Comparison { gap: Gap, breaches: List<Breach>, waived_by: Text? }

// Returns none if the pieces are too far apart to need measuring.
fn compare(a: Piece, a_site: Site, b: Piece, b_site: Site, book: Rulebook) -> Comparison? {
  proved require describes(a_site, a, book), describes(b_site, b, book)

  claim (result is some(found) and found.breaches.size > 0) == not get_along(book, a, b)
  claim if result is some(found) {
    is_distance(found.gap.length, a.outline, b.outline) and are_breaches(found.breaches, book, a, b)
  }

  claim (result is some(found) and found.waived_by is not none) == lean_on_exception(book, a, b)
  claim if result is some(found) and found.waived_by is some(name) {
    is_first_exception(book, name, a.kind, b.kind)
  }

  // Most pairs are too far apart to breach anything, and their boxes show that cheaply.
  reach = a_site.reach + b_site.reach + 2 * tolerance
  if a_site.box.is_apart(b_site.box, reach) {
    proof bounds.boxes_keep_apart(a.outline, b.outline, a_site.box, b_site.box, reach)
    return none
  }

  gap = outlines.gap(a.outline, b.outline)
  proof length_decides(a.outline, b.outline, gap.length)
  proof zones_decide(book, a, b, a_site.zone, b_site.zone, gap.length)
  (a_clearance, b_clearance) = (a_site.zone?.clearance, b_site.zone?.clearance)
  sharing = book.sharing_for(a.kind, b.kind)
  (breaches, waived_by) = judge(gap.length, a_clearance, b_clearance, sharing)
  Comparison { gap, breaches, waived_by }
}

// Judges two pieces that are `gap` apart, given their clearances. A piece with no clearance has no
// zone to judge, but it can still stand in the other's. Returns their breaches, and the name of any
// exception that excuses their overlap. It never excuses an intrusion.
fn judge(gap: Int, first: Int?, second: Int?, sharing: Sharing) -> (List<Breach>, Text?) {
  var breaches = List<Breach>(), waived_by: Text? = none
  if is_touching(gap) {
    breaches.push(:contact)
  } else {
    if second is some(clearance) and falls_short(gap, clearance) { breaches.push(:first_intrudes) }
    if first is some(clearance) and falls_short(gap, clearance) { breaches.push(:second_intrudes) }
  }

  if first is some(a) and second is some(b) and falls_short(gap, a + b) {
    match sharing {
      :allowed => {}
      :excepted(exception) => waived_by = exception
      :forbidden(rule) => breaches.push(:forbidden_overlap(rule))
      :uncovered => breaches.push(:uncovered_overlap)
    }
  }

  (breaches, waived_by)
}

pub fn is_touching(gap: Int) -> Bool { gap <= tolerance }

fn falls_short(gap: Int, needed: Int) -> Bool { gap < needed - tolerance }

// Whether something that's `gap` from a piece touches it, or is in its zone.
fn Site.is_invaded(self, gap: Int) -> Bool { is_touching(gap) or falls_short(gap, @reach) }
