import random
import ./rulebook { Exception, Rulebook, Selector, SharingRule }
import ./shapes { horseshoe, model_distance, model_edge_distance, random_outline, rectangle }

fn book() -> Rulebook {
  swing = Selector { motion: "swing" }
  Rulebook {
    clearances: [
      ClearanceRule { name: "C1", pieces: Selector { motion: "still" }, clearance: 1_000_000 },
      ClearanceRule { name: "C2", pieces: swing, clearance: 3_000_000 },
    ],
    sharing: [SharingRule { name: "S1", first: swing, second: Selector {}, allow: false }],
  }
}

fn unit_square(name: Str, motion: Str, x: F64) -> Piece {
  Piece { name, kind: Kind { motion, height: 500_000 }, outline: rectangle(x, 0, 1, 1) }
}

fn report_on(pieces: [Piece], exceptions: [Exception] = []) -> Text {
  found = audit.audit(Plan { pieces }, Rulebook { ..book(), exceptions })
  write(pieces, found, violations(Plan { pieces }, found))
}

expect report_on([]) == "PASS: 0 violations among 0 pieces (tolerance 0.0015 m)\n"

test "each kind of violation names its pieces, place and rule" {
  pieces = [
    unit_square("A", "swing", 0),
    unit_square("B", "still", 3),
    unit_square("C", "still", 5.5),
    unit_square("D", "slide", 6.5),
  ]
  expect report_on(pieces) == """
    Clearances
      "A" (swing, 0.500 m high): 3.000 m by rule "C2"
      "B" (still, 0.500 m high): 1.000 m by rule "C1"
      "C" (still, 0.500 m high): 1.000 m by rule "C1"
      "D" (slide, 0.500 m high): no rule

    Violations
      1. No clearance: "D" has no zone at (6.500, 0.000)
         No clearance rule covers (slide, 0.500 m high).
      2. Intrusion: "B" stands in the zone of "A" at (3.000, 0.000)
         Rule "C2" keeps that ground clear. They are 2.000 m apart and need 3.000 m.
      3. Forbidden overlap: the zones of "A" and "B" at (3.000, 0.000)
         Rule "S1" forbids it. They are 2.000 m apart and need 4.000 m.
      4. Uncovered overlap: the zones of "B" and "C" at (4.750, 0.000)
         No sharing rule covers (still, 0.500 m high) with (still, 0.500 m high). They are 1.500 m apart and need 2.000 m.
      5. Intrusion: "C" and "D" touch or overlap at (6.500, 0.000)
         Equipment may never stand in another piece's zone.

    FAIL: 5 violations among 4 pieces (tolerance 0.0015 m)

    """
}

test "an exception is shown for an overlap, and leaves an intrusion among the violations" {
  swing = Selector { motion: "swing" }
  pieces = [
    unit_square("A", "swing", 0),
    unit_square("B", "swing", 3),
    unit_square("C", "swing", 8),
  ]
  expect report_on(pieces, [Exception { name: `"bays"`, first: swing, second: swing }]) == """
    Clearances
      "A" (swing, 0.500 m high): 3.000 m by rule "C2"
      "B" (swing, 0.500 m high): 3.000 m by rule "C2"
      "C" (swing, 0.500 m high): 3.000 m by rule "C2"

    Exceptions
      "A" and "B" share ground by exception "\\"bays\\"". They are 2.000 m apart.
      "B" and "C" share ground by exception "\\"bays\\"". They are 4.000 m apart.

    Violations
      1. Intrusion: "A" stands in the zone of "B" at (1.000, 0.000)
         Rule "C2" keeps that ground clear. They are 2.000 m apart and need 3.000 m.
      2. Intrusion: "B" stands in the zone of "A" at (3.000, 0.000)
         Rule "C2" keeps that ground clear. They are 2.000 m apart and need 3.000 m.

    FAIL: 2 violations among 3 pieces (tolerance 0.0015 m)

    """
}

test "a violation's place is in both zones, or on the intruder and in the zone" (seed: Int) {
  var rng = random.new(seed)
  for _ in 0..20 {
    swing = Piece { ..unit_square("A", "swing", 0), outline: random_outline(edit rng, 10) }
    still = Piece { ..unit_square("B", "still", 0), outline: random_outline(edit rng, 10) }
    pieces = if rng.chance(0.5) { [swing, still] } else { [still, swing] }
    for violation in violations(Plan { pieces }, audit.audit(Plan { pieces }, book())) {
      from_swing = model_distance(violation.place, swing.outline)
      from_still = model_distance(violation.place, still.outline)
      expect from_swing < 3 and from_still < 1
      if violation.title.contains(`"A" stands`) { expect from_swing < 0.000_002 }
      if violation.title.contains(`"B" stands`) { expect from_still < 0.000_002 }
      if violation.title.contains("touch") { expect max(from_swing, from_still) < 0.0016 }
    }
  }
}

test "a place is on the obstacle or the area's edge, as near to the piece as that gets" (
  seed: Int,
) {
  var rng = random.new(seed)
  bark = horseshoe().map(p => Point { x: 8 * p.x, y: 8 * p.y })
  for _ in 0..20 {
    swing = Piece { ..unit_square("A", "swing", 0), outline: random_outline(edit rng, 12) }
    oak = random_outline(edit rng, 12)
    plan = Plan {
      pieces: [swing],
      surfacing: [Area { name: "Bark", rating: 500_000, outline: bark }],
      obstacles: [Obstacle { name: "Oak", outline: oak }],
    }

    for violation in violations(plan, audit.audit(plan, book())) {
      from_swing = model_distance(violation.place, swing.outline)
      if violation.title.starts_with("Obstacle") {
        expect model_distance(violation.place, oak) < 0.000_002
        expect (from_swing - shapes.model_gap(oak, swing.outline)).abs() < 0.000_002
      } else if violation.title.starts_with("Short") {
        expect model_edge_distance(violation.place, bark) < 0.000_002
        expect (from_swing - shapes.model_room(swing.outline, bark)).abs() < 0.000_002
      } else {
        expect violation.place == swing.outline[0]
      }
    }
  }
}

test "a poor area's place is on its edge, and under the piece or as near as that gets" (seed: Int) {
  var rng = random.new(seed)
  rubber = Area { name: "Rubber", rating: 500_000, outline: rectangle(-20, -20, 50, 50) }
  for _ in 0..20 {
    swing = Piece { ..unit_square("A", "swing", 0), outline: random_outline(edit rng, 6) }
    scale = rng.between(1, 3)
    path = random_outline(edit rng, 4).map(p => Point { x: scale * p.x, y: scale * p.y })
    plan = Plan {
      pieces: [swing],
      surfacing: [rubber, Area { name: "Path", rating: 0, outline: path }],
    }

    gap = shapes.model_gap_to_edge(swing.outline, path)
    found = violations(plan, audit.audit(plan, book()))
    expect found.size == if gap < 2.99845 { 1 } else { 0 }
    for violation in found {
      expect model_edge_distance(violation.place, path) < 0.000_002
      expect (model_distance(violation.place, swing.outline) - gap).abs() < 0.000_002
    }
  }
}
