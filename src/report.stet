// Puts an audit into words.
import json { quote }
import ./audit { Audit, Breach, Piece }
import ./outlines { Gap }
import ./rulebook { ClearanceRule, Kind }
import ./segments { Point }
import ./units { in_metres }

pub data Violation { title: Text, place: Point, detail: Text }

// Lists the pieces that have no clearance, and then each breach, in the plan's order.
pub fn violations(pieces: [Piece], found: Audit) -> List<Violation> {
  var list = List<Violation>()
  for i, piece in pieces {
    if found.zones[i] is none { list.push(missing_clearance(piece)) }
  }

  for conflict in found.conflicts {
    first = Party { piece: pieces[conflict.first], zone: found.zones[conflict.first] }
    second = Party { piece: pieces[conflict.second], zone: found.zones[conflict.second] }
    for breach in conflict.breaches { list.push(describe(breach, conflict.gap, first, second)) }
  }

  list
}

pub fn write(pieces: [Piece], found: Audit, listed: [Violation]) -> Text {
  var text = ""
  if not pieces.is_empty() { text.add("Clearances\n") }
  for i, piece in pieces {
    clearance = if found.zones[i] is some(rule) {
      "{in_metres(rule.clearance)} m by rule {quote(rule.name)}"
    } else {
      "no rule"
    }

    text.add("  {quote(piece.name)} ({describe_kind(piece.kind)}): {clearance}\n")
  }

  if not listed.is_empty() { text.add("\nViolations\n") }
  for i, violation in listed {
    text.add("  {i + 1}. {violation.title} at {violation.place.in_metres()}\n")
    text.add("     {violation.detail}\n")
  }

  if not pieces.is_empty() { text.add("\n") }
  text + verdict(found, listed) + "\n"
}

pub fn verdict(found: Audit, listed: [Violation]) -> Text {
  word = if found.passes() { "PASS" } else { "FAIL" }
  count = listed.size.with_noun("violation", "violations")
  pieces = found.zones.size.with_noun("piece", "pieces")
  "{word}: {count} among {pieces} (tolerance {in_metres(audit.tolerance)} m)"
}

// One side of a conflict.
type Party { piece: read Piece, zone: ClearanceRule? }

fn Party.name(self) -> Text { quote(@piece.name) }

fn Party.rule(self) -> ClearanceRule { @zone else panic("only a zone that exists is breached") }

fn missing_clearance(piece: Piece) -> Violation {
  Violation {
    title: "No clearance: {quote(piece.name)} has no zone",
    place: piece.outline[0],
    detail: "No clearance rule covers ({describe_kind(piece.kind)}).",
  }
}

fn describe(breach: Breach, gap: Gap, first: Party, second: Party) -> Violation {
  match breach {
    :contact => Violation {
      title: "Intrusion: {first.name()} and {second.name()} touch or overlap",
      place: gap.start,
      detail: "Equipment may never stand in another piece's zone.",
    }
    :first_intrudes => intrusion(gap, first, second)
    :second_intrudes => intrusion(gap.reversed(), second, first)
    :forbidden_overlap(rule) =>
      overlap("Forbidden", "Rule {quote(rule)} forbids it.", gap, first, second)
    :uncovered_overlap => {
      kinds = "({describe_kind(first.piece.kind)}) with ({describe_kind(second.piece.kind)})"
      overlap("Uncovered", "No sharing rule covers {kinds}.", gap, first, second)
    }
  }
}

// The place is the intruder's nearest point to the owner.
fn intrusion(gap: Gap, intruder: Party, owner: Party) -> Violation {
  rule = owner.rule()
  Violation {
    title: "Intrusion: {intruder.name()} stands in the zone of {owner.name()}",
    place: gap.start,
    detail: "Rule {quote(rule.name)} keeps that ground clear. {shortfall(gap, rule.clearance)}",
  }
}

// The place is on the shortest line between the pieces, halfway between the two zones' edges, or
// as near to that as the line goes.
fn overlap(label: Str, reason: Str, gap: Gap, first: Party, second: Party) -> Violation {
  a = first.rule().clearance
  b = second.rule().clearance
  Violation {
    title: "{label} overlap: the zones of {first.name()} and {second.name()}",
    place: segments.between(gap.start, gap.end, gap.length + a - b, 2 * gap.length),
    detail: "{reason} {shortfall(gap, a + b)}",
  }
}

fn shortfall(gap: Gap, needed: Int) -> Text {
  "They are {in_metres(gap.length)} m apart and need {in_metres(needed)} m."
}

fn describe_kind(kind: Kind) -> Text { "{kind.motion}, {in_metres(kind.height)} m high" }
