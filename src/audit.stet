// Judges a plan against the table.
import ./bounds
import ./outlines { Gap, Outline }
import ./rulebook { ClearanceRule, Kind, Rulebook, Sharing }

// How far a zone may be overlapped and still count as only touched: 1.5 mm. Rounding a rotated
// plan's corners to the millimetre changes a gap by at most 1.42 mm, so zones that touched still
// pass. And no whole number of millimetres is right at the limit.
pub const tolerance = 1500

pub data Piece { name: Text, kind: Kind, outline: Outline }

// What can be wrong with a pair of pieces.
pub type Breach =
  | contact         // The pieces themselves meet. This stands for both intrusions.
  | first_intrudes  // The first piece stands in the second's zone.
  | second_intrudes
  | forbidden_overlap(rule: Text)
  | uncovered_overlap

// Two pieces, by their positions in the plan, and all that's wrong between them.
pub data Conflict { first: Size, second: Size, gap: Gap, breaches: List<Breach> }

pub data Audit {
  zones: List<ClearanceRule?>,  // For each piece, the row that sets its zone, if there is one.
  conflicts: List<Conflict>,
}

pub fn Audit.passes(self) -> Bool {
  @zones.all(zone => zone is not none) and @conflicts.is_empty()
}

pub fn audit(pieces: [Piece], book: Rulebook) -> Audit {
  zones = pieces.map(piece => book.clearance_rule(piece.kind))
  boxes = pieces.map(piece => bounds.around(piece.outline))
  reaches = zones.map(zone => (zone?.clearance else 0) + tolerance)
  var conflicts = List<Conflict>()
  for first, a in pieces {
    for second in first + 1..pieces.size {
      // Most pairs are too far apart to breach anything, and their boxes show that cheaply.
      if boxes[first].is_apart(boxes[second], reaches[first] + reaches[second]) { continue }

      b = pieces[second]
      gap = outlines.gap(a.outline, b.outline)
      sharing = book.sharing_for(a.kind, b.kind)
      breaches = judge(gap.length, zones[first]?.clearance, zones[second]?.clearance, sharing)
      if not breaches.is_empty() { conflicts.push(Conflict { first, second, gap, breaches }) }
    }
  }

  Audit { zones, conflicts }
}

// Judges two pieces that are `gap` apart, given their clearances. A piece with no clearance has no
// zone to judge, but it can still stand in the other's.
fn judge(gap: Int, first: Int?, second: Int?, sharing: Sharing) -> List<Breach> {
  var breaches = List<Breach>()
  if gap <= tolerance {
    breaches.push(:contact)
  } else {
    if second is some(clearance) and falls_short(gap, clearance) { breaches.push(:first_intrudes) }
    if first is some(clearance) and falls_short(gap, clearance) { breaches.push(:second_intrudes) }
  }

  if first is some(a) and second is some(b) and falls_short(gap, a + b) {
    match sharing {
      :allowed => {}
      :forbidden(rule) => breaches.push(:forbidden_overlap(rule))
      :uncovered => breaches.push(:uncovered_overlap)
    }
  }

  breaches
}

fn falls_short(gap: Int, needed: Int) -> Bool { gap < needed - tolerance }
