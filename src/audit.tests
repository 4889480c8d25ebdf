import random
import ./rulebook { Exception, Selector, SharingRule }
import ./shapes {
  horseshoe, in_millimetres, micrometres, model_gap, polygon, random_outline, rectangle, turned,
}

// "still" pieces may share ground, "swing" pieces never do, the table is silent on "spin" pieces'
// sharing, and it doesn't know "slide" pieces at all.
fn sample_book() -> Rulebook {
  still = Selector { motion: "still" }
  swing = Selector { motion: "swing" }
  Rulebook {
    clearances: [
      ClearanceRule {
        name: "low",
        pieces: Selector { ..still, up_to: 1_000_000 },
        clearance: 1_000_000,
      },
      ClearanceRule {
        name: "tall",
        pieces: Selector { ..still, above: 1_000_000 },
        clearance: 2_000_000,
      },
      ClearanceRule { name: "swing", pieces: swing, clearance: 3_000_000 },
      ClearanceRule { name: "spin", pieces: Selector { motion: "spin" }, clearance: 2_000_000 },
    ],
    sharing: [
      SharingRule { name: "share", first: still, second: still, allow: true },
      SharingRule { name: "ban", first: swing, second: Selector {}, allow: false },
    ],
  }
}

fn piece(motion: Str, height: F64, outline: Outline) -> Piece {
  Piece { name: motion, kind: Kind { motion, height: micrometres(height) }, outline }
}

fn findings(pieces: [Piece]) -> List<(Int, Int, List<Breach>)> {
  audit(Plan { pieces }, sample_book()).conflicts
    .map(found => (found.first, found.second, found.breaches))
}

fn breaches_between(a: Piece, b: Piece) -> List<Breach> {
  findings([a, b]).flat_map(found => found.2)
}

// A low still piece, whose clearance is 1 m, and another piece that's `gap` metres to its right.
fn beside_low(motion: Str, gap: F64) -> List<Breach> {
  breaches_between(
    piece("still", 1, rectangle(-1, 0, 1, 1)),
    piece(motion, 1, rectangle(gap, 0, 1, 1)),
  )
}

test beside_low {
  "swing", 4.0    => []
  "swing", 3.9985 => []
  "swing", 3.9984 => [:forbidden_overlap("ban")]
  "swing", 2.9985 => [:forbidden_overlap("ban")]
  "swing", 2.9984 => [:first_intrudes, :forbidden_overlap("ban")]
  "spin", 3.0     => []
  "spin", 2.5     => [:uncovered_overlap]
  "still", 1.0    => []
  "still", 0.9    => [:first_intrudes, :second_intrudes]
  "still", -0.5   => [:contact]
  "slide", 1.0    => []
  "slide", 0.9    => [:second_intrudes]
}

// The same two under an exception for every pair: their breaches, and their waiver's gap.
fn excepted_beside_low(motion: Str, gap: F64) -> (List<Breach>, List<Int>) {
  anything = Exception { name: "anything", first: Selector {}, second: Selector {} }
  pieces = [piece("still", 1, rectangle(-1, 0, 1, 1)), piece(motion, 1, rectangle(gap, 0, 1, 1))]
  found = audit(Plan { pieces }, Rulebook { ..sample_book(), exceptions: [anything] })
  (
    found.conflicts.flat_map(conflict => conflict.breaches),
    found.waivers.map(waiver => waiver.gap.length),
  )
}

test excepted_beside_low {
  "swing", 3.9985 => ([], [])
  "swing", 3.9984 => ([], [3_998_400])
  "swing", 2.9985 => ([], [2_998_500])
  "swing", 2.9984 => ([:first_intrudes], [2_998_400])
  "swing", 0.9    => ([:first_intrudes, :second_intrudes], [900_000])
  "swing", -0.5   => ([:contact], [0])
  "spin", 2.5     => ([], [2_500_000])
  "still", 1.0    => ([], [])
  "still", 0.9    => ([:first_intrudes, :second_intrudes], [])
  "slide", 0.9    => ([:second_intrudes], [])
}

test "pieces that meet fail even if they need no clearance" {
  expect judge(0, 0, 0, :allowed) == ([:contact], none)
  expect judge(1600, 0, 0, :uncovered) == ([], none)
}

test "pieces with no zones are still found to meet, from every side" {
  (x, y) = each((1.0015, 0.0), (-1.0015, 0.0), (0.0, 1.0015), (0.0, -1.0015))
  middle = piece("slide", 1, rectangle(0, 0, 1, 1))
  expect breaches_between(middle, piece("slide", 1, rectangle(x, y, 1, 1))) == [:contact]
}

test "an empty plan passes, and a piece that the table doesn't cover fails" {
  expect audit(Plan { pieces: [] }, sample_book()).passes()
  expect not audit(Plan { pieces: [piece("slide", 1, horseshoe())] }, sample_book()).passes()
}

test "zones have round corners" {
  swing = piece("swing", 2, rectangle(-1, -1, 1, 1))

  // Square corners would overlap in both.
  expect breaches_between(swing, piece("spin", 1, rectangle(3, 4, 1, 1))) == []
  expect breaches_between(swing, piece("spin", 1, rectangle(3, 3.99, 1, 1)))
    == [:forbidden_overlap("ban")]
}

// Turns the plan by each whole degree, and moves it onto a map grid.
fn expect_at_every_angle(plan: Plan, is_legal: Bool) {
  for degrees in 0..360 {
    angle = F64(degrees).to_radians()
    shift = (512_345.678, -4_987_654.321)
    moved = Plan {
      pieces: plan.pieces.map(one => Piece { ..one, outline: turned(one.outline, angle, shift) }),
      surfacing: plan.surfacing.map(areas => {
        areas.map(one => Area { ..one, outline: turned(one.outline, angle, shift) })
      }),
      obstacles: plan.obstacles.map(one => {
        Obstacle { ..one, outline: turned(one.outline, angle, shift) }
      }),
    }

    expect (degrees, audit(moved, sample_book()).passes()) == (degrees, is_legal)
  }
}

test "a plan that's drawn right at a limit keeps its verdict at every angle" {
  // The zones meet at x = 4, where they touch, overlap by just the tolerance, or by 0.1 mm more.
  (x, is_legal) = each((4.0, true), (3.9985, true), (3.9984, false))
  pieces = [piece("still", 1, horseshoe()), piece("spin", 1, rectangle(x, 5, 1, 1))]
  expect_at_every_angle(Plan { pieces }, is_legal)
}

test "zones that touch still pass when a rotated plan is rounded to the millimetre" {
  for tenths in 0..3600 by 7 {
    angle = (F64(tenths) / 10).to_radians()
    pieces = [
      piece("still", 1, in_millimetres(turned(horseshoe(), angle, (0.0004, 0.0007)))),
      piece("spin", 1, in_millimetres(turned(rectangle(4, 4, 2, 1), angle, (0.0004, 0.0007)))),
    ]
    expect audit(Plan { pieces }, sample_book()).passes()
  }
}

// The gap from an obstacle to a piece 1 m square at the origin, if the two are reported.
fn obstruction_by(motion: Str, outline: Outline) -> Int? {
  plan = Plan {
    pieces: [piece(motion, 1, rectangle(0, 0, 1, 1))],
    obstacles: [Obstacle { name: "Oak", outline }],
  }

  audit(plan, sample_book()).obstructions.first()?.gap.length
}

test obstruction_by {
  "still", rectangle(1.9985, 0, 1, 1)       => none
  "still", rectangle(1.9984, 0, 1, 1)       => 998_400
  "still", rectangle(1.6, 1.8, 1, 1)        => none  // The zone's corner is round.
  "still", rectangle(0.4, 0.4, 0.2, 0.2)    => 0     // under the piece
  "still", rectangle(-9, -9, 20, 20)        => 0     // all around it
  "still", turned(horseshoe(), 0, (-4, -4)) => none
  "slide", rectangle(1.0016, 0, 1, 1)       => none
  "slide", rectangle(1.0015, 0, 1, 1)       => 1500
  "slide", rectangle(0, -1.0015, 1, 1)      => 1500
}

// Each area has a rating, and reaches that many metres past a piece that's 1 m high and square.
fn lapse_on(motion: Str, pads: [(F64, F64)]) -> Text {
  areas = pads.map(((rating, room)) => Area {
    name: "Pad",
    rating: micrometres(rating),
    outline: rectangle(-room, -room, 1 + 2 * room, 1 + 2 * room),
  })

  lapse_among(motion, areas)
}

fn lapse_among(motion: Str, areas: [Area]) -> Text {
  plan = Plan { pieces: [piece(motion, 1, rectangle(0, 0, 1, 1))], surfacing: areas }
  match audit(plan, sample_book()).lapses[0] {
    none => "none"
    some(:off) => "off"
    some(:thin(area)) => "thin {area}"
    some(:short(area, room)) => "short {area} {room.length}"
    some(:poor(area, gap)) => "poor {area} {gap.length}"
  }
}

test lapse_on {
  "still", [(1, 0.9985)]                              => "none"
  "still", [(1, 0.9984)]                              => "short 0 998400"
  "still", [(1, 0.0016)]                              => "short 0 1600"
  "still", [(1, 0.0015)]                              => "off"
  "still", [(0.999999, 5)]                            => "thin 0"
  "still", [(0.5, 5), (0.8, 0.1), (0.8, 5)]           => "thin 1"
  "still", [(0.5, 5), (3, 0.0015)]                    => "thin 0"
  "still", [(0.5, 5), (3, 0.5)]                       => "short 1 500000"  // A thin area doesn't extend a thick one.
  "still", [(3, 0.5), (1, 5)]                         => "none"
  "still", [(1, 0.5), (3, 0.50004)]                   => "short 0 500000"  // Their rooms round to the same.
  "slide", [(1, 0.0016)]                              => "none"
  "slide", [(0.5, 5)]                                 => "thin 0"
  "slide", []                                         => "off"
  "still", [(1, 5), (0.5, 0.9985)]                    => "none"  // The poorer area lies beneath.
  "still", [(1, 5), (0.999999, 0.9984)]               => "poor 1 998400"
  "still", [(1, 5), (1, 0.5)]                         => "none"
  "still", [(0, 0.50004), (0.5, 0.5), (1, 5)]         => "poor 0 500000"
  "still", [(0.5, 0.5), (0, 0.6), (1, 5), (0.5, 0.4)] => "poor 3 400000"
  "still", [(1, 0.9), (0, 0.1)]                       => "short 0 900000"
}

// The same piece on wide rubber, with a path that's rated for nothing.
fn lapse_by_path(motion: Str, outline: Outline) -> Text {
  rubber = Area { name: "Rubber", rating: 1_000_000, outline: rectangle(-9, -9, 20, 20) }
  lapse_among(motion, [rubber, Area { name: "Path", rating: 0, outline }])
}

test lapse_by_path {
  "still", rectangle(1.9985, 0, 1, 1)       => "none"
  "still", rectangle(1.9984, 0, 1, 1)       => "poor 1 998400"
  "still", rectangle(1.6, 1.8, 1, 1)        => "none"      // The zone's corner is round.
  "still", rectangle(0.4, 0.4, 0.2, 0.2)    => "poor 1 0"  // under the piece
  "still", rectangle(-5, 0.4, 10, 0.2)      => "poor 1 0"  // across it
  "still", rectangle(0, 0, 1, 1)            => "poor 1 0"  // along its edges
  "still", turned(horseshoe(), 0, (-4, -4)) => "none"
  "slide", rectangle(1.0016, 0, 1, 1)       => "none"
  "slide", rectangle(1.0015, 0, 1, 1)       => "poor 1 1500"
  "slide", rectangle(0, -1.0015, 1, 1)      => "poor 1 1500"
}

test "a poor edge that's drawn right at a limit keeps its verdict at every angle" {
  (gap, is_legal) = each((1.9985, true), (1.9984, false))

  // The piece is outside the path, or else on it.
  path = each(rectangle(1 + gap, -9, 2, 20), rectangle(-gap, -9, 20, 20))
  plan = Plan {
    pieces: [piece("spin", 1, rectangle(0, 0, 1, 1))],
    surfacing: [
      Area { name: "Bark", rating: 1_000_000, outline: rectangle(-5, -5, 11, 11) },
      Area { name: "Path", rating: 0, outline: path },
    ],
  }

  expect_at_every_angle(plan, is_legal)
}

test "a site that's drawn right at a limit keeps its verdict at every angle" {
  // The piece is `room` from the inner corner of an L, and `gap` from one arm of a hedge.
  (room, gap, is_legal) = each((1.9985, 1.9985, true), (1.9984, 2.0, false), (2.0, 1.9984, false))
  ell = polygon([(-5, -5), (20, -5), (20, 10), (10, 10), (10, 20), (-5, 20)])
  (x, y) = (9 - 0.6 * room, 9 - 0.8 * room)
  hedge = turned(horseshoe(), 0, (x - 1 - gap, y - 5))
  plan = Plan {
    pieces: [piece("spin", 1, rectangle(x, y, 1, 1))],
    surfacing: [Area { name: "Bark", rating: 1_000_000, outline: ell }],
    obstacles: [Obstacle { name: "Hedge", outline: hedge }],
  }

  expect_at_every_angle(plan, is_legal)
}

// The sample table again, written out by hand.
fn model_breaches(a: Piece, b: Piece) -> List<Breach> {
  gap = (model_gap(a.outline, b.outline) * 1e4).round() / 1e4 + 1e-9
  motions = [a.kind.motion, b.kind.motion]
  var found = List<Breach>()
  if gap < 0.00151 { found.push(:contact) }
  if 0.00151 < gap < model_clearance(b) - 0.0015 { found.push(:first_intrudes) }
  if 0.00151 < gap < model_clearance(a) - 0.0015 { found.push(:second_intrudes) }
  if not motions.has("slide") and gap < model_clearance(a) + model_clearance(b) - 0.0015 {
    if motions.has("swing") {
      found.push(:forbidden_overlap("ban"))
    } else if motions.has("spin") {
      found.push(:uncovered_overlap)
    }
  }

  found
}

fn model_clearance(piece: Piece) -> F64 {
  match piece.kind.motion {
    "still" => if piece.kind.height > 1_000_000 { 2 } else { 1 }
    "swing" => 3
    "spin" => 2
    else => 0
  }
}

test "a whole plan's findings match the model's, however it's turned and moved" (seed: Int) {
  var rng = random.new(seed), pieces = List<Piece>()
  for _ in 0..rng.below(9) {
    motion = ["still", "still", "swing", "spin", "slide"][rng.below(5)]
    pieces.push(piece(motion, F64(rng.below(3)), random_outline(edit rng, 16)))
  }

  var expected = List<(Int, Int, List<Breach>)>()
  for i, a in pieces {
    for j in i + 1..pieces.size {
      breaches = model_breaches(a, pieces[j])
      if not breaches.is_empty() { expected.push((i, j, breaches)) }
    }
  }

  expect findings(pieces) == expected

  // An angle of a 3-4-5 triangle takes the half-metre grid to whole micrometres, with no rounding.
  angle = F64(4).atan2(3) * F64(rng.between(-5, 5))
  shift = (F64(rng.below(1_000_000)), F64(-rng.below(1_000_000)))
  expect findings(pieces.map(each_piece => Piece {
    ..each_piece,
    outline: turned(each_piece.outline, angle, shift),
  })) == expected
}
