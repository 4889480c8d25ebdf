// Reads the input files. Both are JSON, with lengths in metres. An unknown field is an error, since
// a misspelled one could otherwise loosen a rule without anyone noticing.
import json { Json }
import scan
import unicode
import ./audit { Piece, tolerance }
import ./outlines { Outline }
import ./rulebook { ClearanceRule, Kind, Rulebook, Selector, SharingRule }
import ./segments { Point }
import ./units { metre }

pub data Invalid { message: Text }

type Position = F64 where -1e8 <= it <= 1e8, "must be from -100000000 to 100000000 metres"
type Distance = F64 where 0 <= it <= 1e8, "must be from 0 to 100000000 metres"
type Name = Text where is_name(it), "can't be blank or contain control characters"
type Corners = List<(Position, Position)> where it.size >= 3, "needs at least 3 corners"

data PlanFile is Json { pieces: List<PieceEntry> }
data PieceEntry is Json { name: Name, motion: Name, height: Distance, outline: Corners }

pub fn read_plan(source: [u8]) -> List<Piece> {
  entries = decode<PlanFile>(source).pieces
  check_distinct(entries.map(entry => entry.name), "pieces")
  entries.map(entry => Piece {
    name: entry.name,
    kind: Kind { motion: entry.motion, height: micrometres(entry.height) },
    outline: read_outline(entry),
  })
}

fn read_outline(entry: PieceEntry) -> Outline {
  outline: Outline = entry.outline.map(((x, y)) => Point { x: micrometres(x), y: micrometres(y) })
  subject = "the outline of {json.quote(entry.name)}"
  if outlines.is_flat(outline, tolerance) { fail Invalid { message: "{subject} has no area" } }
  if outlines.self_crossing(outline, tolerance) is some(point) {
    fail Invalid { message: "{subject} crosses itself at {point.in_metres()}" }
  }

  outline
}

data RulesFile is Json { clearances: List<ClearanceEntry>, sharing: List<SharingEntry> }

data ClearanceEntry is Json {
  name: Name,
  motion: Name,
  above: Distance?,
  up_to: Distance?,
  clearance: Distance,
}

data SharingEntry is Json { name: Name, first: SelectorEntry, second: SelectorEntry, allow: Bool }
data SelectorEntry is Json { motion: Name?, above: Distance?, up_to: Distance? }

pub fn read_rules(source: [u8]) -> Rulebook {
  file = decode<RulesFile>(source)
  check_distinct(file.clearances.map(row => row.name) + file.sharing.map(row => row.name), "rules")
  motions = Set.of(file.clearances.map(row => row.motion))
  clearances = file.clearances.map(row => {
    pieces = SelectorEntry { motion: row.motion, above: row.above, up_to: row.up_to }
    ClearanceRule {
      name: row.name,
      pieces: read_selector(pieces, row.name, motions),
      clearance: micrometres(row.clearance),
    }
  })

  sharing = file.sharing.map(row => SharingRule {
    name: row.name,
    first: read_selector(row.first, row.name, motions),
    second: read_selector(row.second, row.name, motions),
    allow: row.allow,
  })

  Rulebook { clearances, sharing }
}

// Refuses a selector that looks like a slip, since a ban that matches nothing lets overlaps pass.
fn read_selector(entry: SelectorEntry, rule: Str, motions: Set<Name>) -> Selector {
  subject = "the rule {json.quote(rule)}"
  if entry.motion is some(motion) and not motions.has(motion) {
    fail Invalid {
      message: "{subject} names the motion {json.quote(motion)}, which has no clearance",
    }
  }

  above = entry.above.map(height => micrometres(height))
  up_to = entry.up_to.map(height => micrometres(height))
  if above is some(low) and up_to is some(high) and low >= high {
    fail Invalid { message: "{subject} covers no height: \"above\" must be less than \"up_to\"" }
  }

  Selector { motion: entry.motion, above, up_to }
}

fn decode<T: Json + Owned>(source: [u8]) -> T {
  json.decode_strict<T>(source, accepts_non_finite: false) catch e {
    names_its_line = "{e.reason}".starts_with("line ")
    if not names_its_line and e.offset is some(offset) and source.utf8() is some(text) {
      fail Invalid { message: "line {scan.position(text, offset).line}: {e}" }
    }

    fail Invalid { message: "{e}" }
  }
}

// The report refers to things by name, so no two may have the same one.
fn check_distinct(names: [Text], plural: Str) {
  var seen = Set<Text>()
  for name in names {
    if not seen.add(name) {
      fail Invalid { message: "two {plural} are named {json.quote(name)}" }
    }
  }
}

fn is_name(text: Str) -> Bool {
  not unicode.trim(text).is_empty() and text.chars.all(c => c >= ' ' and not c.is_unsafe_to_print())
}

fn micrometres(metres: F64) -> Int {
  (metres * F64(metre)).round().to_int() else panic("the range was checked as the file was read")
}
