// Judges a plan against the table. Each kind of finding has a part of its own.
import ./bounds { Bounds }
import ./geometry
import ./outlines {
  Gap, Outline, edge_end, is_distance, is_edge_distance, is_room, keep_gap, keeps_off_edge,
  keeps_room,
}
import ./pairs { AboutPair, comes_before, is_in_order, lists }
import ./rulebook {
  ClearanceRule, Kind, Rulebook, Sharing, fits, forbids, is_excepted, is_first_exception, pair_fits,
  rows_allow, says,
}
import ./segments { Point, cross, crosses, distance_formula, dot }
import ./units { Length }

part conflicts, exceptions, obstacles, surfacing
part proofs/audit, proofs/exceptions, proofs/motion, proofs/safety

// How far a zone may be overlapped and still count as only touched: 1.5 mm. Rounding a rotated
// plan's corners to the millimetre changes a gap by at most 1.42 mm, so zones that touched still
// pass. And no whole number of millimetres is right at the limit.
pub const tolerance = 1500

pub data Piece { name: Text, kind: Kind, outline: Outline }

pub data Plan {
  pieces: List<Piece>,
  surfacing: List<Area>? = none,  // If this is none, surfacing isn't checked.
  obstacles: List<Obstacle> = [],
}

pub fn Plan.areas(self) -> [Area] {
  if @surfacing is some(areas) { areas } else { [] }
}

pub data Audit {
  zones: List<ClearanceRule?>,  // For each piece, the row that sets its zone, if there is one.
  conflicts: List<Conflict>,
  waivers: List<Waiver>,
  obstructions: List<Obstruction>,
  lapses: List<Lapse?>,  // For each piece, what's wrong with its surfacing, if anything is.
}

pub fn Audit.passes(self) -> Bool {
  @zones.all(zone => zone is not none)
    and @conflicts.is_empty()
    and @obstructions.is_empty()
    and @lapses.all(lapse => lapse is none)
}

pub spec fn is_covered(book: Rulebook, kind: Kind) -> Bool {
  any row in book.clearances { fits(kind, row.pieces) }
}

// Whether `zone` is the row with the largest clearance for this kind, or none if it has no row.
pub spec fn is_zone(zone: ClearanceRule?, book: Rulebook, kind: Kind) -> Bool {
  match zone {
    none => not is_covered(book, kind)
    some(chosen) => book.clearances.has(chosen)
      and fits(kind, chosen.pieces)
      and every row in book.clearances {
        if fits(kind, row.pieces) { row.clearance <= chosen.clearance }
      }
  }
}

pub fn audit(plan: Plan, book: Rulebook) -> Audit {
  spec pieces = plan.pieces

  claim result.zones.size == pieces.size
    and every i, piece in pieces { is_zone(result.zones[i], book, piece.kind) }

  claim are_conflicts(result.conflicts, pieces, book)
  claim are_waivers(result.waivers, pieces, book)
  claim are_obstructions(result.obstructions, plan, book)
  claim are_lapses(result.lapses, plan, book)

  // A plan passes just when the table covers every piece, every pair is legal, no obstacle is in a
  // piece's way, and any surfacing protects every piece and has no poor edge near it.
  claim result.passes()
    == ((every piece in pieces { is_covered(book, piece.kind) })
      and (every j in 0..pieces.size {
        every i in 0..j { get_along(book, pieces[i], pieces[j]) }
      })
      and is_unobstructed(plan, book)
      and is_surfaced(plan, book))

  surveys = plan.pieces.map(piece => Survey(piece, book))
  (conflicts, waivers) = compare_all(plan.pieces, surveys, book)
  Audit {
    zones: surveys.map(survey => survey.zone),
    conflicts,
    waivers,
    obstructions: find_obstructions(plan, surveys, proof_only(book)),
    lapses: find_lapses(plan, surveys, proof_only(book)),
  }
}

// What's worked out once for each piece.
type Survey { zone: ClearanceRule?, reach: Length, box: Bounds }

fn Survey.new(piece: Piece, book: Rulebook) -> Survey {
  claim describes(result, piece, book)

  zone = book.clearance_rule(piece.kind)
  Survey { zone, reach: reach_of(zone), box: bounds.around(piece.outline) }
}

// How far a piece's zone reaches from its outline. No zone counts as a clearance of 0.
pub fn reach_of(zone: ClearanceRule?) -> Length { zone?.clearance else 0 }

// Most outlines are too far apart to need measuring, and their boxes show that cheaply. Even with a
// reach of 0, outlines touch if their gap rounds to the tolerance or less. So the slack has to be
// at least the tolerance plus 0.05 mm of rounding, and twice the tolerance is safely more.
// It's inline because it runs for every pair.
inline fn are_out_of_reach(a_box: Bounds, b_box: Bounds, reach: Int) -> Bool {
  a_box.is_apart(b_box, reach + 2 * tolerance)
}

pub fn is_touching(gap: Int) -> Bool { gap <= tolerance }

fn falls_short(gap: Int, needed: Int) -> Bool { gap < needed - tolerance }

// Whether something that's `gap` from a piece touches it, or is in its zone.
fn Survey.is_invaded(self, gap: Int) -> Bool { is_touching(gap) or falls_short(gap, @reach) }

pub spec fn once_if(condition: Bool) -> Int {
  if condition { 1 } else { 0 }
}
