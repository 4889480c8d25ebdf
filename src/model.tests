// Random plans and tables as a user would write them, and the report that README.md promises for
// each. This works in metres and floats, and calls none of the program's code.
import random
import ./mazes { random_maze, traced }
import ./outlines { Outline }
import ./shapes { model_gap, model_gap_to_edge, model_room, proper_outline, rectangle, turned }
import ./segments { Point }

// With few motions and heights, rows often overlap, and pieces are often right at a row's limit.
const motions: List<Text> = ["still", "swing", "spin"]

data Band { motion: Text?, above: F64?, up_to: F64? }
data ClearanceRow { name: Text, band: Band, clearance: F64 }
data SharingRow { name: Text, first: Band, second: Band, allow: Bool }
data ExceptionRow { name: Text, first: Band, second: Band }

pub data Table {
  clearances: List<ClearanceRow>,
  sharing: List<SharingRow>,
  exceptions: List<ExceptionRow> = [],
}

pub data Equipment { name: Text, motion: Text, height: F64, outline: Outline }
pub data Patch { name: Text, rating: F64, outline: Outline }
pub data Fixture { name: Text, outline: Outline }
pub data Grounds { surfacing: List<Patch>? = none, obstacles: List<Fixture> = [] }

fn random_band(edit rng: random.Rng, motion: Text?) -> Band {
  low = rng.below(3)
  high = low + 1 + rng.below(2)
  Band {
    motion,
    above: if rng.chance(0.3) { F64(low) } else { none },
    up_to: if rng.chance(0.3) { F64(high) } else { none },
  }
}

pub fn random_table(edit rng: random.Rng) -> Table {
  var table = Table { clearances: [], sharing: [] }, known: List<Text?> = [none, none]
  for i in 0..rng.between(2, 9) {
    motion = motions[rng.below(3)]
    known.push(motion)
    band = random_band(edit rng, motion)
    table.clearances.push(ClearanceRow { name: "C{i}", band, clearance: F64(rng.below(9)) / 2 })
  }

  for i in 0..rng.below(7) {
    first = random_band(edit rng, known[rng.below(known.size)])
    second = random_band(edit rng, known[rng.below(known.size)])
    table.sharing.push(SharingRow { name: "S{i}", first, second, allow: rng.chance(0.7) })
  }

  for i in 0..rng.between(1, 5) {
    first = random_band(edit rng, known[rng.below(known.size)])
    second = random_band(edit rng, known[rng.below(known.size)])
    table.exceptions.push(ExceptionRow { name: "E{i}", first, second })
  }

  table
}

pub fn Table.without_exceptions(self) -> Table { Table { ..self, exceptions: [] } }

pub fn random_plan(edit rng: random.Rng) -> List<Equipment> {
  var plan = List<Equipment>()
  for i in 0..rng.between(2, 6) {
    outline = if rng.chance(0.1) {
      traced(random_maze(edit rng), 3)
    } else {
      proper_outline(edit rng, 18)
    }

    plan.push(Equipment {
      name: "P{i}",
      motion: motions[rng.below(3)],
      height: F64(rng.below(7)) / 2,
      outline,
    })
  }

  plan
}

// Areas are often a box around a piece, so that they overlap and tie, and are right at a limit.
pub fn random_grounds(plan: [Equipment], edit rng: random.Rng) -> Grounds {
  patches = List.filled_by(rng.below(9), i => {
    outline = match rng.below(5) {
      0 => turned(traced(random_maze(edit rng), 12), 0, (F64(-rng.below(60)), F64(-rng.below(60))))
      1 => proper_outline(edit rng, 4).map(p => Point { x: 5 * p.x, y: 5 * p.y })
      2 => rectangle(-9, -9, 36, 36)
      else => box_around(plan[rng.below(2)].outline, F64(rng.below(7)) / 2)
    }

    Patch { name: "A{i}", rating: F64(rng.below(4)), outline }
  })

  Grounds {
    surfacing: if rng.chance(0.9) { patches } else { none },
    obstacles: List.filled_by(rng.below(4), i => Fixture {
      name: "O{i}",
      outline: proper_outline(edit rng, 24),
    }),
  }
}

fn box_around(outline: Outline, room: F64) -> Outline {
  xs = outline.map(p => F64(p.x) / 1e6).sorted_by(x => x)
  ys = outline.map(p => F64(p.y) / 1e6).sorted_by(y => y)
  last = outline.size - 1
  rectangle(xs[0] - room, ys[0] - room, xs[last] - xs[0] + 2 * room, ys[last] - ys[0] + 2 * room)
}

fn Band.fields(self) -> List<Text> {
  var fields = List<Text>()
  if @motion is some(motion) { fields.push("\"motion\":\"{motion}\"") }
  if @above is some(height) { fields.push("\"above\":{height}") }
  if @up_to is some(height) { fields.push("\"up_to\":{height}") }
  fields
}

pub fn Table.file(self) -> Text {
  clearances = @clearances.map(row => """
    \{"name":"{row.name}","clearance":{row.clearance},{row.band.fields().join(",")}}
    """)
  sharing = @sharing.map(row => """
    \{"name":"{row.name}","allow":{row.allow},
    "first":\{{row.first.fields().join(",")}},"second":\{{row.second.fields().join(",")}}}
    """)
  exceptions = @exceptions.map(row => """
    \{"name":"{row.name}",
    "first":\{{row.first.fields().join(",")}},"second":\{{row.second.fields().join(",")}}}
    """)
  var lists = "\"clearances\":[{clearances.join(",")}],\"sharing\":[{sharing.join(",")}]"
  if not exceptions.is_empty() { lists.add(",\"exceptions\":[{exceptions.join(",")}]") }
  "\{{lists}}"
}

// The plan's file, after it's rotated about the origin and then moved.
pub fn plan_file(plan: [Equipment], grounds: Grounds, radians: F64, shift: (F64, F64)) -> Text {
  pieces = plan.map(piece => """
    \{"name":"{piece.name}","motion":"{piece.motion}","height":{piece.height},
    "outline":{corners(piece.outline, radians, shift)}}
    """)
  var lists: List<Text> = ["\"pieces\":[{pieces.join(",")}]"]
  if grounds.surfacing is some(patches) {
    areas = patches.map(patch => """
      \{"name":"{patch.name}","rating":{patch.rating},"outline":{corners(patch.outline, radians, shift)}}
      """)
    lists.push("\"surfacing\":[{areas.join(",")}]")
  }

  obstacles = grounds.obstacles.map(fixture => """
    \{"name":"{fixture.name}","outline":{corners(fixture.outline, radians, shift)}}
    """)
  if not obstacles.is_empty() { lists.push("\"obstacles\":[{obstacles.join(",")}]") }
  "\{{lists.join(",")}}"
}

fn corners(outline: Outline, radians: F64, shift: (F64, F64)) -> Text {
  "[{turned(outline, radians, shift).map(p => "[{F64(p.x) / 1e6},{F64(p.y) / 1e6}]").join(",")}]"
}

fn Band.has(self, piece: Equipment) -> Bool {
  (@motion else piece.motion) == piece.motion and (@above else -1) < piece.height <= (@up_to else 9)
}

fn Table.zone(self, piece: Equipment) -> ClearanceRow? {
  @clearances.sorted_by(row => -row.clearance).first_where(row => row.band.has(piece))
}

fn metres(length: F64) -> Text { "{length.to_fixed(4).trim_suffix("0")} m" }

fn Equipment.kind(self) -> Text { "({@motion}, {metres(@height)} high)" }

// Each violation's two lines, without its number or its place. An overlap that would be one but for
// an exception gets a line in `excepted`.
fn pair_violations(
  a: Equipment,
  b: Equipment,
  table: Table,
  edit excepted: List<Text>,
) -> List<(Text, Text)> {
  gap = (model_gap(a.outline, b.outline) * 1e4).round() / 1e4
  apart = "They are {metres(gap)} apart and need"
  var found = List<(Text, Text)>()
  if gap < 0.00155 {
    found.push(
      (
        "Intrusion: \"{a.name}\" and \"{b.name}\" touch or overlap",
        "Equipment may never stand in another piece's zone.",
      )
    )
  }

  for (intruder, owner) in [(a, b), (b, a)] {
    if table.zone(owner) is some(zone) and 0.00155 < gap < zone.clearance - 0.00155 {
      found.push(
        (
          "Intrusion: \"{intruder.name}\" stands in the zone of \"{owner.name}\"",
          "Rule \"{zone.name}\" keeps that ground clear. {apart} {metres(zone.clearance)}.",
        )
      )
    }
  }

  a_zone = table.zone(a) else return found
  b_zone = table.zone(b) else return found
  needed = a_zone.clearance + b_zone.clearance
  if gap > needed - 0.00155 { return found }

  rows = table.sharing.filter(
    row => (row.first.has(a) and row.second.has(b)) or (row.first.has(b) and row.second.has(a))
  )
  exception = table.exceptions.first_where(
    row => (row.first.has(a) and row.second.has(b)) or (row.first.has(b) and row.second.has(a))
  )
  if exception is some(named) {
    if rows.is_empty() or rows.any(row => not row.allow) {
      shared = "\"{a.name}\" and \"{b.name}\" share ground by exception \"{named.name}\""
      excepted.push("  {shared}. They are {metres(gap)} apart.")
    }

    return found
  }

  zones = "overlap: the zones of \"{a.name}\" and \"{b.name}\""
  if rows.first_where(row => not row.allow) is some(ban) {
    found.push(("Forbidden {zones}", "Rule \"{ban.name}\" forbids it. {apart} {metres(needed)}."))
  } else if rows.is_empty() {
    found.push(
      (
        "Uncovered {zones}",
        "No sharing rule covers {a.kind()} with {b.kind()}. {apart} {metres(needed)}.",
      )
    )
  }

  found
}

fn obstacle_violation(fixture: Fixture, piece: Equipment, table: Table) -> (Text, Text)? {
  gap = (model_gap(fixture.outline, piece.outline) * 1e4).round() / 1e4
  if gap < 0.00155 {
    return (
      "Obstacle: \"{fixture.name}\" and \"{piece.name}\" touch or overlap",
      "Equipment may never touch an obstacle.",
    )
  }

  zone = try table.zone(piece)
  if gap > zone.clearance - 0.00155 { return none }

  apart = "They are {metres(gap)} apart and need {metres(zone.clearance)}."
  (
    "Obstacle: \"{fixture.name}\" stands in the zone of \"{piece.name}\"",
    "Rule \"{zone.name}\" keeps that ground clear. {apart}",
  )
}

fn Patch.room(self, piece: Equipment) -> F64 {
  (model_room(piece.outline, @outline) * 1e4).round() / 1e4
}

fn surfacing_violation(piece: Equipment, patches: [Patch], table: Table) -> (Text, Text)? {
  under = patches.filter(patch => patch.room(piece) > 0.00155)
  if under.is_empty() {
    return (
      "Off surfacing: \"{piece.name}\" isn't wholly on one area",
      "Equipment must stand on safety surfacing.",
    )
  }

  if under.all(patch => piece.height > patch.rating) {
    best = under.sorted_by(patch => -patch.rating)[0]
    return (
      "Thin surfacing: \"{piece.name}\" is too high for \"{best.name}\"",
      "It is {metres(piece.height)} high, and that area is rated for {metres(best.rating)}.",
    )
  }

  zone = try table.zone(piece)
  widest =
    under.filter(patch => patch.rating >= piece.height).sorted_by(patch => -patch.room(piece))[0]
  room = widest.room(piece)
  if room > zone.clearance - 0.00155 { return none }

  (
    "Short surfacing: the zone of \"{piece.name}\" runs off \"{widest.name}\"",
    "Rule \"{zone.name}\" needs {metres(zone.clearance)} of surfacing, and there is {metres(room)}.",
  )
}

fn Patch.edge_gap(self, piece: Equipment) -> F64 {
  (model_gap_to_edge(piece.outline, @outline) * 1e4).round() / 1e4
}

fn poor_violation(piece: Equipment, patches: [Patch], table: Table) -> (Text, Text)? {
  poorer = patches.filter(patch => patch.rating < piece.height)
  nearest = try poorer.sorted_by(patch => patch.edge_gap(piece)).first()
  gap = nearest.edge_gap(piece)
  if gap > 0.00155 and gap > (table.zone(piece)?.clearance else 0) - 0.00155 { return none }

  (
    "Poor surfacing: \"{piece.name}\" is too near \"{nearest.name}\"",
    "It is {metres(piece.height)} high, and that area is rated for {metres(nearest.rating)}.",
  )
}

// The exit code, and the report without its places.
pub fn expected_run(plan: [Equipment], grounds: Grounds, table: Table) -> (Int, Text) {
  var lines: List<Text> = ["Clearances"], found = List<(Text, Text)>()
  for piece in plan {
    if table.zone(piece) is some(zone) {
      lines.push(
        "  \"{piece.name}\" {piece.kind()}: {metres(zone.clearance)} by rule \"{zone.name}\""
      )
    } else {
      lines.push("  \"{piece.name}\" {piece.kind()}: no rule")
      found.push(
        ("No clearance: \"{piece.name}\" has no zone", "No clearance rule covers {piece.kind()}.")
      )
    }
  }

  var excepted = List<Text>()
  for i, a in plan {
    for b in plan[i + 1..] { found.append(pair_violations(a, b, table, edit excepted)) }
  }

  for piece in plan {
    found.append(grounds.obstacles.filter_map(fixture => obstacle_violation(fixture, piece, table)))
  }

  if grounds.surfacing is some(patches) {
    found.append(plan.filter_map(piece => {
      surfacing_violation(piece, patches, table) else poor_violation(piece, patches, table)
    }))
  }

  if not excepted.is_empty() { lines.push("\nExceptions") }
  lines.append(excepted)

  if not found.is_empty() { lines.push("\nViolations") }
  for i, (title, detail) in found { lines.push("  {i + 1}. {title}\n     {detail}") }

  (code, word) = if found.is_empty() { (0, "PASS") } else { (1, "FAIL") }
  count = found.size.with_noun("violation", "violations")
  lines.push("\n{word}: {count} among {plan.size} pieces (tolerance 0.0015 m)")
  (code, lines.join("\n"))
}

pub fn without_places(report: Str) -> Text {
  report.lines().map(line => line.cut_text(" at (").0).join("\n")
}
