// Reads the input files. Both are JSON, with lengths in metres. An unknown field is an error, since
// a misspelled one could otherwise loosen a rule without anyone noticing.
import json { Json }
import scan
import unicode
import ./audit { Area, Obstacle, Piece, Plan, tolerance }
import ./flaws
import ./geometry
import ./outlines { Outline }
import ./rulebook { ClearanceRule, Exception, Kind, Rulebook, Selector, SharingRule }
import ./segments { Point }
import ./units { Length, metre }

pub data Invalid { message: Text }

// A piece that's any wider probably has its corners in a smaller unit.
const max_piece_metres = 200

type Position = F64 where -1e8 <= it <= 1e8, "must be from -100000000 to 100000000 metres"
type Distance = F64 where 0 <= it <= 1e8, "must be from 0 to 100000000 metres"
type Name = Text where is_name(it), "can't be blank or contain control characters"
type Corners = List<(Position, Position)> where it.size >= 3, "needs at least 3 corners"

data PlanFile is Json {
  pieces: List<PieceEntry>,
  surfacing: List<AreaEntry>?,
  obstacles: List<ObstacleEntry>?,
}

data PieceEntry is Json { name: Name, motion: Name, height: Distance, outline: Corners }
data AreaEntry is Json { name: Name, rating: Distance, outline: Corners }
data ObstacleEntry is Json { name: Name, outline: Corners }

// Whether a length is that many metres, to the nearest micrometre. The 0.05 is for the rounding of
// floats, at 100,000 km.
spec fn measures(length: Int, metres: F64) -> Bool {
  -units.max_length <= length <= units.max_length and (F64(length) - metres * 1e6).abs() <= 0.55
}

spec fn is_piece(piece: Piece, entry: PieceEntry) -> Bool {
  piece.name == entry.name
    and piece.kind.motion == entry.motion
    and measures(piece.kind.height, entry.height)
    and is_outline(piece.outline, entry.outline)
}

spec fn is_area(area: Area, entry: AreaEntry) -> Bool {
  area.name == entry.name
    and measures(area.rating, entry.rating)
    and is_outline(area.outline, entry.outline)
}

spec fn is_obstacle(obstacle: Obstacle, entry: ObstacleEntry) -> Bool {
  obstacle.name == entry.name and is_outline(obstacle.outline, entry.outline)
}

spec fn is_outline(outline: Outline, corners: Corners) -> Bool {
  outline.size == corners.size
    and every i, (x, y) in corners { measures(outline[i].x, x) and measures(outline[i].y, y) }
}

pub spec fn retraces_nothing(plan: Plan) -> Bool {
  (every piece in plan.pieces { not geometry.only_retraces(piece.outline) })
    and (every obstacle in plan.obstacles { not geometry.only_retraces(obstacle.outline) })
    and if plan.surfacing is some(areas) {
      every area in areas { not geometry.only_retraces(area.outline) }
    }
}

// Whether the outline is at most 200 m across, to the nearest 0.1 mm. That's less than 200 m and
// 50 micrometres. The figure is written out, so that a slip in the code's own limit can't change
// it.
pub spec fn has_likely_size(outline: Outline) -> Bool {
  geometry.spans_less_than(outline, 200_000_050)
}

pub fn read_plan(source: [u8]) -> Plan {
  // The pieces, areas and obstacles are the file's, with nothing dropped, added or changed.
  claim if succeeds { decode<PlanFile>(source) succeeds }
  claim if succeeds and decode<PlanFile>(source) returns file {
    result.pieces.size == file.pieces.size
      and every i, entry in file.pieces { is_piece(result.pieces[i], entry) }
  }

  claim if succeeds and decode<PlanFile>(source) returns file {
    if file.surfacing is some(entries) {
      result.surfacing is some(areas)
        and areas.size == entries.size
        and every i, entry in entries { is_area(areas[i], entry) }
    } else {
      result.surfacing is none
    }
  }

  claim if succeeds and decode<PlanFile>(source) returns file {
    if file.obstacles is some(entries) {
      result.obstacles.size == entries.size
        and every i, entry in entries { is_obstacle(result.obstacles[i], entry) }
    } else {
      result.obstacles.is_empty()
    }
  }

  claim if succeeds { retraces_nothing(result) }
  claim if succeeds {
    every piece in result.pieces { has_likely_size(piece.outline) }
  }

  file = decode<PlanFile>(source)
  areas = file.surfacing else []
  obstacles = file.obstacles else []
  piece_names = file.pieces.map(entry => entry.name)
  other_names = areas.map(entry => entry.name) + obstacles.map(entry => entry.name)

  // The second check would catch two pieces with one name too, but the first has a clearer message.
  check_distinct(piece_names, "pieces")
  check_distinct(piece_names + other_names, "things in the plan")

  pieces = file.pieces.map(read_piece)
  surfacing = areas.map(read_area)
  Plan {
    pieces,
    surfacing: if file.surfacing is none { none } else { surfacing },
    obstacles: obstacles.map(read_obstacle),
  }
}

fn read_piece(entry: PieceEntry) -> Piece {
  claim if succeeds {
    is_piece(result, entry)
      and not geometry.only_retraces(result.outline)
      and has_likely_size(result.outline)
  }

  // If the outline has no flaw, the piece is refused just when it's too wide.
  claim if read_outline(entry.name, entry.outline) returns corners {
    succeeds == has_likely_size(corners)
  }

  outline = read_outline(entry.name, entry.outline)
  if flaws.is_wider_than(outline, max_piece_metres * metre) {
    problem = "is over {max_piece_metres} m across: are its corners in metres?"
    fail Invalid { message: "the outline of {json.quote(entry.name)} {problem}" }
  }

  Piece {
    name: entry.name,
    kind: Kind { motion: entry.motion, height: micrometres(entry.height) },
    outline,
  }
}

fn read_area(entry: AreaEntry) -> Area {
  claim if succeeds {
    is_area(result, entry) and not geometry.only_retraces(result.outline)
  }

  Area {
    name: entry.name,
    rating: micrometres(entry.rating),
    outline: read_outline(entry.name, entry.outline),
  }
}

fn read_obstacle(entry: ObstacleEntry) -> Obstacle {
  claim if succeeds {
    is_obstacle(result, entry) and not geometry.only_retraces(result.outline)
  }

  Obstacle { name: entry.name, outline: read_outline(entry.name, entry.outline) }
}

fn read_outline(name: Str, corners: Corners) -> Outline {
  claim if succeeds { is_outline(result, corners) }
  claim if succeeds { not geometry.only_retraces(result) }

  outline: Outline = corners.map(((x, y)) => Point { x: micrometres(x), y: micrometres(y) })
  subject = "the outline of {json.quote(name)}"
  if flaws.is_retraced(outline) or flaws.is_flat(outline, tolerance) {
    fail Invalid { message: "{subject} has no area" }
  }

  match flaws.tangle(outline, tolerance) {
    none => outline
    some(:crossing(point)) => fail Invalid {
      message: "{subject} crosses itself at {point.in_metres()}",
    }
    some(:stray_loop(point)) => fail Invalid {
      message: "{subject} crosses itself to loop around {point.in_metres()}",
    }
  }
}

data RulesFile is Json {
  clearances: List<ClearanceEntry>,
  sharing: List<SharingEntry>,
  exceptions: List<ExceptionEntry>?,
}

data ClearanceEntry is Json {
  name: Name,
  motion: Name,
  above: Distance?,
  up_to: Distance?,
  clearance: Distance,
}

data SharingEntry is Json { name: Name, first: SelectorEntry, second: SelectorEntry, allow: Bool }
data ExceptionEntry is Json { name: Name, first: SelectorEntry, second: SelectorEntry }
data SelectorEntry is Json { motion: Name?, above: Distance?, up_to: Distance? }

spec fn is_limit(limit: Length?, written: Distance?) -> Bool {
  if written is some(metres) {
    limit is some(length) and measures(length, metres)
  } else {
    limit is none
  }
}

spec fn is_selector(selector: Selector, entry: SelectorEntry) -> Bool {
  selector.motion == entry.motion
    and is_limit(selector.above, entry.above)
    and is_limit(selector.up_to, entry.up_to)
}

spec fn is_clearance_rule(rule: ClearanceRule, row: ClearanceEntry) -> Bool {
  rule.name == row.name
    and rule.pieces.motion == row.motion
    and is_limit(rule.pieces.above, row.above)
    and is_limit(rule.pieces.up_to, row.up_to)
    and measures(rule.clearance, row.clearance)
}

spec fn is_sharing_rule(rule: SharingRule, row: SharingEntry) -> Bool {
  rule.name == row.name
    and is_selector(rule.first, row.first)
    and is_selector(rule.second, row.second)
    and rule.allow == row.allow
}

spec fn is_exception(rule: Exception, row: ExceptionEntry) -> Bool {
  rule.name == row.name
    and is_selector(rule.first, row.first)
    and is_selector(rule.second, row.second)
}

pub fn read_rules(source: [u8]) -> Rulebook {
  // The rules are the file's rows, with nothing dropped, added or changed.
  claim if succeeds { decode<RulesFile>(source) succeeds }
  claim if succeeds and decode<RulesFile>(source) returns file {
    result.clearances.size == file.clearances.size
      and result.sharing.size == file.sharing.size
      and (every i, row in file.clearances { is_clearance_rule(result.clearances[i], row) })
      and every i, row in file.sharing { is_sharing_rule(result.sharing[i], row) }
  }

  claim if succeeds and decode<RulesFile>(source) returns file {
    if file.exceptions is some(rows) {
      result.exceptions.size == rows.size
        and every i, row in rows { is_exception(result.exceptions[i], row) }
    } else {
      result.exceptions.is_empty()
    }
  }

  file = decode<RulesFile>(source)
  exceptions = file.exceptions else []
  names = file.clearances.map(row => row.name)
    + file.sharing.map(row => row.name)
    + exceptions.map(row => row.name)
  check_distinct(names, "rules")
  motions = Set.of(file.clearances.map(row => row.motion))
  var book = Rulebook { clearances: [], sharing: [] }
  for row in file.clearances { book.clearances.push(read_clearance_rule(row, motions)) }
  for row in file.sharing { book.sharing.push(read_sharing_rule(row, motions)) }
  for row in exceptions { book.exceptions.push(read_exception(row, motions)) }
  book
}

fn read_clearance_rule(row: ClearanceEntry, motions: Set<Name>) -> ClearanceRule {
  claim if succeeds { is_clearance_rule(result, row) }

  pieces = SelectorEntry { motion: row.motion, above: row.above, up_to: row.up_to }
  ClearanceRule {
    name: row.name,
    pieces: read_selector(pieces, row.name, motions),
    clearance: micrometres(row.clearance),
  }
}

fn read_sharing_rule(row: SharingEntry, motions: Set<Name>) -> SharingRule {
  claim if succeeds { is_sharing_rule(result, row) }

  SharingRule {
    name: row.name,
    first: read_selector(row.first, row.name, motions),
    second: read_selector(row.second, row.name, motions),
    allow: row.allow,
  }
}

fn read_exception(row: ExceptionEntry, motions: Set<Name>) -> Exception {
  claim if succeeds { is_exception(result, row) }

  Exception {
    name: row.name,
    first: read_selector(row.first, row.name, motions),
    second: read_selector(row.second, row.name, motions),
  }
}

// Refuses a selector that looks like a slip, since a ban that matches nothing lets overlaps pass.
fn read_selector(entry: SelectorEntry, rule: Str, motions: Set<Name>) -> Selector {
  claim if succeeds { is_selector(result, entry) }

  subject = "the rule {json.quote(rule)}"
  if entry.motion is some(motion) and not motions.has(motion) {
    fail Invalid {
      message: "{subject} names the motion {json.quote(motion)}, which has no clearance",
    }
  }

  above = entry.above.map(height => micrometres(height))
  up_to = entry.up_to.map(height => micrometres(height))
  if above is some(low) and up_to is some(high) and low >= high {
    fail Invalid { message: "{subject} covers no height: \"above\" must be less than \"up_to\"" }
  }

  Selector { motion: entry.motion, above, up_to }
}

fn decode<T: Json + Owned>(source: [u8]) -> T {
  json.decode_strict<T>(source, accepts_non_finite: false) catch e {
    names_its_line = "{e.reason}".starts_with("line ")
    if not names_its_line and e.offset is some(offset) and source.utf8() is some(text) {
      fail Invalid { message: "line {scan.position(text, offset).line}: {e}" }
    }

    fail Invalid { message: "{e}" }
  }
}

// The report refers to things by name, so no two may have the same one.
fn check_distinct(names: [Text], plural: Str) {
  var seen = Set<Text>()
  for name in names {
    if not seen.add(name) {
      fail Invalid { message: "two {plural} are named {json.quote(name)}" }
    }
  }
}

fn is_name(text: Str) -> Bool {
  not unicode.trim(text).is_empty() and text.chars.all(c => c >= ' ' and not c.is_unsafe_to_print())
}

fn micrometres(metres: Position) -> Int {
  claim measures(result, metres)

  (metres * F64(metre)).round().to_int() else panic("the range was checked as the file was read")
}
