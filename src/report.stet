// Puts an audit into words.
import json { quote }
import ./audit { Area, Audit, Breach, Conflict, Lapse, Obstacle, Obstruction, Piece, Plan, Waiver }
import ./outlines { Gap }
import ./rulebook { ClearanceRule, Kind }
import ./segments { Point }
import ./units { in_metres }

pub data Violation { title: Text, place: Point, detail: Text }

// Whether the violation names the breach's kind, its pieces in their roles, and its rule.
pub spec fn tells(
  violation: Violation,
  breach: Breach,
  a: Piece,
  a_zone: ClearanceRule?,
  b: Piece,
  b_zone: ClearanceRule?,
) -> Bool {
  opaque
  both = "{quote(a.name)} and {quote(b.name)}"
  match breach {
    :contact => violation.title == "Intrusion: {both} touch or overlap"
    :first_intrudes => tells_intrusion(violation, a, b, b_zone)
    :second_intrudes => tells_intrusion(violation, b, a, a_zone)
    :forbidden_overlap(rule) => violation.title == "Forbidden overlap: the zones of {both}"
      and violation.detail.starts_with("Rule {quote(rule)} ")
    :uncovered_overlap => violation.title == "Uncovered overlap: the zones of {both}"
      and violation.detail.starts_with("No sharing rule ")
  }
}

pub spec fn tells_intrusion(
  violation: Violation,
  intruder: Piece,
  owner: Piece,
  zone: ClearanceRule?,
) -> Bool {
  violation.title == "Intrusion: {quote(intruder.name)} stands in the zone of {quote(owner.name)}"
    and zone is some(rule)
    and violation.detail.starts_with("Rule {quote(rule.name)} ")
}

pub spec fn tells_all(
  list: [Violation],
  conflict: Conflict,
  pieces: [Piece],
  zones: [ClearanceRule?],
) -> Bool {
  (i, j) = (conflict.first, conflict.second)
  i < j < pieces.size and j < zones.size and every breach in conflict.breaches {
    any violation in list {
      tells(violation, breach, pieces[i], zones[i], pieces[j], zones[j])
    }
  }
}

// Whether the violation names the obstacle, the piece, and the rule unless the two touch.
pub spec fn tells_obstacle(
  violation: Violation,
  obstacle: Obstacle,
  gap: Gap,
  piece: Piece,
  zone: ClearanceRule?,
) -> Bool {
  opaque
  (intruder, owner) = (quote(obstacle.name), quote(piece.name))
  if gap.length <= 1500 {
    violation.title == "Obstacle: {intruder} and {owner} touch or overlap"
  } else {
    violation.title == "Obstacle: {intruder} stands in the zone of {owner}"
      and zone is some(rule)
      and violation.detail.starts_with("Rule {quote(rule.name)} ")
  }
}

pub spec fn tells_obstruction(
  list: [Violation],
  found: Obstruction,
  plan: Plan,
  zones: [ClearanceRule?],
) -> Bool {
  (i, j) = (found.piece, found.obstacle)
  i < plan.pieces.size and i < zones.size and j < plan.obstacles.size and any violation in list {
    tells_obstacle(violation, plan.obstacles[j], found.gap, plan.pieces[i], zones[i])
  }
}

// Whether the violation names the lapse's kind, its piece, and any area and rule that it's about.
pub spec fn tells_lapse(
  violation: Violation,
  lapse: Lapse,
  piece: Piece,
  zone: ClearanceRule?,
  areas: [Area],
) -> Bool {
  opaque
  name = quote(piece.name)
  match lapse {
    :off => violation.title == "Off surfacing: {name} isn't wholly on one area"
    :thin(i) => i < areas.size
      and violation.title == "Thin surfacing: {name} is too high for {quote(areas[i].name)}"
    :short(i, _) => i < areas.size
      and violation.title == "Short surfacing: the zone of {name} runs off {quote(areas[i].name)}"
      and zone is some(rule)
      and violation.detail.starts_with("Rule {quote(rule.name)} ")
    :poor(i, _) => i < areas.size
      and violation.title == "Poor surfacing: {name} is too near {quote(areas[i].name)}"
  }
}

// Lists the pieces that have no clearance, and then the breaches, the obstructions and the lapses
// in surfacing, each in the plan's order.
pub fn violations(plan: Plan, found: Audit) -> List<Violation> {
  spec pieces = plan.pieces

  proved require found.zones.size == pieces.size, found.lapses.size == pieces.size
  proved require every conflict in found.conflicts {
    conflict.first < conflict.second < pieces.size
  }

  // All that the audit found is listed.
  claim every i, piece in pieces {
    if found.zones[i] is none {
      any violation in result {
        violation.title == "No clearance: {quote(piece.name)} has no zone"
      }
    }
  }

  claim every conflict in found.conflicts { tells_all(result, conflict, pieces, found.zones) }
  claim every obstruction in found.obstructions {
    tells_obstruction(result, obstruction, plan, found.zones)
  }

  claim every i, piece in pieces {
    if found.lapses[i] is some(lapse) {
      any violation in result {
        tells_lapse(violation, lapse, piece, found.zones[i], plan.areas())
      }
    }
  }

  // And nothing else is.
  claim result.size
    == found.zones.count(zone => zone is none)
      + found.conflicts.sum(conflict => conflict.breaches.size)
      + found.obstructions.size
      + found.lapses.count(lapse => lapse is not none)

  var list = List<Violation>()
  for i, piece in plan.pieces {
    if found.zones[i] is none { list.push(missing_clearance(piece)) }
  }

  for conflict in found.conflicts {
    first = Party { piece: plan.pieces[conflict.first], zone: found.zones[conflict.first] }
    second = Party { piece: plan.pieces[conflict.second], zone: found.zones[conflict.second] }
    for breach in conflict.breaches { list.push(describe(breach, conflict.gap, first, second)) }
  }

  for obstruction in found.obstructions {
    owner = Party { piece: plan.pieces[obstruction.piece], zone: found.zones[obstruction.piece] }
    list.push(describe_obstacle(plan.obstacles[obstruction.obstacle], obstruction.gap, owner))
  }

  for i, piece in plan.pieces {
    if found.lapses[i] is some(lapse) {
      list.push(describe_lapse(lapse, Party { piece, zone: found.zones[i] }, plan.areas()))
    }
  }

  list
}

pub fn write(pieces: [Piece], found: Audit, listed: [Violation]) -> Text {
  claim every i, violation in listed { result.contains(entry(i + 1, violation)) }
  claim every waiver in found.waivers { result.contains(waiver_line(waiver, pieces)) }
  claim result.ends_with("{verdict(found, listed)}\n")

  var text = ""
  if not pieces.is_empty() { text.add("Clearances\n") }
  for i, piece in pieces {
    clearance = if found.zones[i] is some(rule) {
      "{in_metres(rule.clearance)} m by rule {quote(rule.name)}"
    } else {
      "no rule"
    }

    text.add("  {quote(piece.name)} ({describe_kind(piece.kind)}): {clearance}\n")
  }

  if not found.waivers.is_empty() { text.add("\nExceptions\n") }
  for i, waiver in found.waivers {
    // Without this, the prover needs its longer search.
    invariant every done in 0..i { text.contains(waiver_line(found.waivers[done], pieces)) }

    text.add(waiver_line(waiver, pieces))
  }

  if not listed.is_empty() { text.add("\nViolations\n") }
  for i, violation in listed {
    // The lines for exceptions are still there.
    invariant every waiver in found.waivers { text.contains(waiver_line(waiver, pieces)) }

    // So are the entries that have been written so far.
    invariant every done in 0..i { text.contains(entry(done + 1, listed[done])) }

    text.add(entry(i + 1, violation))
  }

  if not pieces.is_empty() { text.add("\n") }
  text + verdict(found, listed) + "\n"
}

fn waiver_line(waiver: Waiver, pieces: [Piece]) -> Text {
  claim result.contains(quote(pieces[waiver.first].name))
    and result.contains(quote(pieces[waiver.second].name))
    and result.contains(quote(waiver.exception))

  both = "{quote(pieces[waiver.first].name)} and {quote(pieces[waiver.second].name)}"
  gap = in_metres(waiver.gap.length)
  "  {both} share ground by exception {quote(waiver.exception)}. They are {gap} m apart.\n"
}

fn entry(number: Int, violation: Violation) -> Text {
  claim result.contains(violation.title)
    and result.contains(violation.place.in_metres())
    and result.contains(violation.detail)

  "  {number}. {violation.title} at {violation.place.in_metres()}\n     {violation.detail}\n"
}

pub fn verdict(found: Audit, listed: [Violation]) -> Text {
  claim result.starts_with(if found.passes() { "PASS: " } else { "FAIL: " })
  claim result.contains(": {listed.size.with_noun("violation", "violations")} ")

  word = if found.passes() { "PASS" } else { "FAIL" }
  count = listed.size.with_noun("violation", "violations")
  pieces = found.zones.size.with_noun("piece", "pieces")
  "{word}: {count} among {pieces} (tolerance {in_metres(audit.tolerance)} m)"
}

// A piece that's in a violation.
type Party { piece: read Piece, zone: ClearanceRule? }

fn Party.name(self) -> Text { quote(@piece.name) }

fn Party.rule(self) -> ClearanceRule { @zone else panic("only a zone that exists is breached") }

fn missing_clearance(piece: Piece) -> Violation {
  Violation {
    title: "No clearance: {quote(piece.name)} has no zone",
    place: piece.outline[0],
    detail: "No clearance rule covers ({describe_kind(piece.kind)}).",
  }
}

fn describe(breach: Breach, gap: Gap, first: Party, second: Party) -> Violation {
  claim tells(result, breach, first.piece, first.zone, second.piece, second.zone)

  match breach {
    :contact => Violation {
      title: "Intrusion: {first.name()} and {second.name()} touch or overlap",
      place: gap.start,
      detail: "Equipment may never stand in another piece's zone.",
    }
    :first_intrudes => intrusion("Intrusion", first.name(), gap, second)
    :second_intrudes => intrusion("Intrusion", second.name(), gap.reversed(), first)
    :forbidden_overlap(rule) =>
      overlap("Forbidden", "Rule {quote(rule)} forbids it.", gap, first, second)
    :uncovered_overlap => {
      kinds = "({describe_kind(first.piece.kind)}) with ({describe_kind(second.piece.kind)})"
      overlap("Uncovered", "No sharing rule covers {kinds}.", gap, first, second)
    }
  }
}

fn describe_obstacle(obstacle: Obstacle, gap: Gap, owner: Party) -> Violation {
  claim tells_obstacle(result, obstacle, gap, owner.piece, owner.zone)

  name = quote(obstacle.name)
  if not audit.is_touching(gap.length) { return intrusion("Obstacle", name, gap, owner) }

  Violation {
    title: "Obstacle: {name} and {owner.name()} touch or overlap",
    place: gap.start,
    detail: "Equipment may never touch an obstacle.",
  }
}

fn describe_lapse(lapse: Lapse, party: Party, areas: [Area]) -> Violation {
  claim tells_lapse(result, lapse, party.piece, party.zone, areas)

  match lapse {
    :off => Violation {
      title: "Off surfacing: {party.name()} isn't wholly on one area",
      place: party.piece.outline[0],
      detail: "Equipment must stand on safety surfacing.",
    }
    :thin(area) => Violation {
      title: "Thin surfacing: {party.name()} is too high for {quote(areas[area].name)}",
      place: party.piece.outline[0],
      detail: excess_height(party.piece, areas[area]),
    }
    :short(area, room) => {
      rule = party.rule()
      (needed, there) = (in_metres(rule.clearance), in_metres(room.length))
      Violation {
        title: "Short surfacing: the zone of {party.name()} runs off {quote(areas[area].name)}",
        place: room.end,
        detail: "Rule {quote(rule.name)} needs {needed} m of surfacing, and there is {there} m.",
      }
    }
    :poor(area, gap) => Violation {
      title: "Poor surfacing: {party.name()} is too near {quote(areas[area].name)}",
      place: gap.end,
      detail: excess_height(party.piece, areas[area]),
    }
  }
}

fn excess_height(piece: Piece, area: Area) -> Text {
  (height, rating) = (in_metres(piece.kind.height), in_metres(area.rating))
  "It is {height} m high, and that area is rated for {rating} m."
}

// The place is the intruder's nearest point to the owner.
fn intrusion(label: Str, intruder: Str, gap: Gap, owner: Party) -> Violation {
  rule = owner.rule()
  Violation {
    title: "{label}: {intruder} stands in the zone of {owner.name()}",
    place: gap.start,
    detail: "Rule {quote(rule.name)} keeps that ground clear. {shortfall(gap, rule.clearance)}",
  }
}

// The place is on the shortest line between the pieces, halfway between the two zones' edges, or
// as near to that as the line goes.
fn overlap(label: Str, reason: Str, gap: Gap, first: Party, second: Party) -> Violation {
  a = first.rule().clearance
  b = second.rule().clearance
  Violation {
    title: "{label} overlap: the zones of {first.name()} and {second.name()}",
    place: segments.between(gap.start, gap.end, gap.length + a - b, 2 * gap.length),
    detail: "{reason} {shortfall(gap, a + b)}",
  }
}

fn shortfall(gap: Gap, needed: Int) -> Text {
  "They are {in_metres(gap.length)} m apart and need {in_metres(needed)} m."
}

fn describe_kind(kind: Kind) -> Text { "{kind.motion}, {in_metres(kind.height)} m high" }
