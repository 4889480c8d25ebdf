import math { tau }
import random
import ./mazes { listings }
import ./shapes { at, in_millimetres, polygon, proper_outline, rectangle, turned }

const square = "[[0,0],[1,0],[1,1],[0,1]]"

fn entry(name: Str = "Tower", height: Str = "1.5", outline: Str = square) -> Text {
  "\{\"name\":\"{name}\",\"motion\":\"still\",\"height\":{height},\"outline\":{outline}}"
}

fn plan_of(entries: Str) -> Text { "\{\"pieces\":[\n{entries}]}" }

fn plan_problem(entries: Str) -> Text {
  _ = read_plan(plan_of(entries)) catch e { return e.message }
  "none"
}

test "a plan is read to the micrometre" {
  outline = "[[6.1e-17,0],[0.99999999997,0],[1,1.000001],[0,1.000001]]"
  expect read_plan(plan_of(entry(height: "0.76", outline: outline))).pieces == [
    Piece {
      name: "Tower",
      kind: Kind { motion: "still", height: 760_000 },
      outline: rectangle(0, 0, 1, 1.000001),
    },
  ]
}

test plan_problem {
  ""                                      => "none"
  "{entry()},{entry()}"                   => `two pieces are named "Tower"`
  entry(name: " ")                        => `line 2: "pieces[0].name": can't be blank or contain control characters`
  entry(name: `a\nPASS`)                  => `line 2: "pieces[0].name": can't be blank or contain control characters`
  entry(height: "-1")                     => `line 2: "pieces[0].height": must be from 0 to 100000000 metres`
  entry(height: `1,"hieght":2`)           => `"pieces[0]": line 2: hieght isn't allowed here. Did you mean height?`
  entry(height: `"NaN"`)                  => `line 2: "pieces[0].height": must be a finite number`
  entry(outline: "[[0,0],[1,1]]")         => `line 2: "pieces[0].outline": needs at least 3 corners`
  entry(outline: "[[0,0],[1,1],[1e9,0]]") => `line 2: "pieces[0].outline[2][0]": must be from -100000000 to 100000000 metres`
  entry(outline: "[[0,0],[1,1],[1,0,5]]") => `line 2: "pieces[0].outline[2][2]": has the wrong number of items`
}

// A default for one of these would let a plan pass on a guess, or on the wrong file.
test "a piece needs each of its fields, and a file needs each of its lists" {
  fields = [("name", `"A"`), ("motion", `"still"`), ("height", "1"), ("outline", square)]
  missing = each("name", "motion", "height", "outline")
  rest = fields.filter(((name, _)) => name != missing).map(((name, value)) => "\"{name}\":{value}")
  expect plan_problem("\{{rest.join(",")}}") == "line 2: \"pieces[0].{missing}\": is needed"
  expect read_plan("\{}") fails Invalid { message: `line 1: "pieces": is needed` }
  expect read_rules(`{"clearances":[]}`) fails Invalid { message: `line 1: "sharing": is needed` }
}

// What's wrong with a plan that has one piece, and these other fields.
fn site_problem(fields: Str) -> Text {
  _ = read_plan("\{\"pieces\":[{entry()}],{fields}}") catch e { return e.message }
  "none"
}

test site_problem {
  `"obstacles":null`                              => "none"
  `"obstacle":[]`                                 => `line 1: obstacle isn't allowed here. Did you mean obstacles?`
  `"obstacles":[{"name":"Oak"}]`                  => `line 1: "obstacles[0].outline": is needed`
  `"obstacles":[{"outline":[[0,0],[1,0],[0,1]]}]` => `line 1: "obstacles[0].name": is needed`
}

test "an area needs a rating, which has a height's limits" {
  (rating, problem) = each(
    ("", "is needed"),
    (`"rating":-1,`, "must be from 0 to 100000000 metres"),
    (`"rating":100000001,`, "must be from 0 to 100000000 metres"),
  )

  expect site_problem("\"surfacing\":[\{\"name\":\"Bark\",{rating}\"outline\":{square}}]")
    == "line 1: \"surfacing[0].rating\": {problem}"
}

test "only a list of surfacing, even an empty one, has it checked" {
  expect read_plan(`{"pieces":[]}`).surfacing is none
  expect read_plan(`{"pieces":[],"surfacing":null}`).surfacing is none
  expect read_plan(`{"pieces":[],"surfacing":[]}`).surfacing is some([])
}

// Each list of the site, and an entry for it.
fn site_entry(name: Str, outline: Str) -> (Text, Text) {
  (list, rating) = each(("obstacles", ""), ("surfacing", `"rating":1,`))
  (list, "\{\"name\":\"{name}\",{rating}\"outline\":{outline}}")
}

test "the site's names and outlines are refused as a piece's are" {
  (name, outline) = each(
    ("Oak", square),
    (" ", square),
    (`a\nPASS`, square),
    ("Oak", "[[0,0],[1,1]]"),
    ("Oak", "[[0,0],[1,1],[1e9,0]]"),
    ("Oak", "[[0,0],[9,0],[4,0.0015]]"),
    ("Oak", "[[0,0],[6,0],[6,4],[6,0]]"),
    ("Oak", "[[0,0],[2,2],[2,0],[0,2]]"),
    ("Oak", "[[0,0],[1,0],[0,1],[0,0],[1,0],[0,1]]"),
  )

  (list, item) = site_entry(name, outline)
  expect site_problem("\"{list}\":[\n{item}]")
    == plan_problem(entry(name, outline: outline)).replace("pieces", list)
}

test "nothing on the site can have the name of a piece, or of another in its list" {
  name = each("Tower", "Oak")
  (list, item) = site_entry("Oak", square)
  expect site_problem("\"{list}\":[{item},{item.replace("Oak", name)}]")
    == "two things in the plan are named \"{name}\""
}

fn outline_problem(outline: Str) -> Text { plan_problem(entry(outline: outline)) }

test outline_problem {
  "[[0,0],[9,0],[4,0.0015]]"             => `the outline of "Tower" has no area`
  "[[0,0],[9,0],[4,0.0016]]"             => "none"
  "[[0,0],[1,1],[3,3]]"                  => `the outline of "Tower" has no area`
  "[[1,1],[1,1],[1,1]]"                  => `the outline of "Tower" has no area`
  "[[0,0],[2,2],[2,0],[0,2]]"            => `the outline of "Tower" crosses itself at (1.000, 1.000)`
  "[[0,0],[1,0],[1,0],[1,1],[0,0]]"      => "none"
  "[[0,0],[4,0],[4,4],[2,-0.001],[0,4]]" => "none"
  "[[-1e8,-1e8],[1e8,-1e8],[1e8,1e8]]"   => too_wide
  "[[0,0],[200.000049,0],[100,1]]"       => "none"
  "[[0,0],[200.00005,0],[100,1]]"        => too_wide
  "[[0,0],[900,0],[400,0.0015]]"         => `the outline of "Tower" has no area`
  "[[0,0],[900,900],[900,0],[0,900]]"    => `the outline of "Tower" crosses itself at (450.000, 450.000)`
}

const too_wide = `the outline of "Tower" is over 200 m across: are its corners in metres?`

test "areas and obstacles can be any size, and pieces any distance apart" {
  (list, item) = site_entry("Oak", "[[-1e8,-1e8],[1e8,-1e8],[1e8,1e8]]")
  expect site_problem("\"{list}\":[{item}]") == "none"

  far = entry("Mast", outline: "[[1e8,1e8],[99999999,1e8],[1e8,99999999]]")
  expect plan_problem("{entry()},{far}") == "none"
}

test "an outline that crosses itself at a corner is refused" {
  (outline, place) = each(
    ("[[0,0],[1,1],[2,2],[2,0],[0,2]]", "(1.501, 1.499)"),  // a corner of one edge
    ("[[0,0],[1,1],[2,2],[2,0],[1,1],[0,2]]", "(1.501, 1.499)"),  // a corner of both
    ("[[0,0],[1,1.001],[2,2],[2,0],[0,2]]", "(1.501, 1.500)"),  // near a corner
    ("[[0,0],[1,1],[3,1],[4,2],[4,0],[3,1],[1,1],[0,2]]", "(3.501, 1.499)"),  // along a shared edge
    ("[[0,0],[1,0],[0,1],[0,0],[1,0],[0,1]]", "(0.500, 0.001)"),  // twice around
  )

  expect outline_problem(outline)
    == "the outline of \"Tower\" crosses itself to loop around {place}"
}

fn problem_with(outline: Outline) -> Text {
  outline_problem(json.encode(outline.map(p => (F64(p.x) / 1e6, F64(p.y) / 1e6))))
}

test "an outline that crosses itself by just the tolerance is accepted at every angle" {
  outline = polygon([(0, 0), (4, 0), (4, 4), (2, -0.0015), (0, 4)])
  for degrees in 0..360 {
    expect problem_with(turned(outline, F64(degrees).to_radians(), (0, 0))) == "none"
  }
}

test "only its furthest corners decide whether a piece is too wide, at every angle" {
  (width, problem) = each((200.0, "none"), (200.0001, too_wide))

  // Those two aren't neighbours, and the box around it is always more than 200 m across.
  ways = listings(polygon([(0, 0), (90, -60), (width, 0), (100, 10), (80, 70)]))
  for degrees in 0..360 {
    outline = turned(ways[degrees % ways.size], F64(degrees).to_radians(), (5e5, -4e6))
    expect problem_with(outline) == problem
  }
}

test "a sheet that's just as thick as the tolerance is refused at every angle" {
  for degrees in 0..360 {
    sheet = turned(rectangle(0, 0, 2, 0.0015), F64(degrees).to_radians(), (0, 0))
    expect problem_with(sheet) == `the outline of "Tower" has no area`
  }
}

test "a sheet that's 2 mm thick is accepted at every angle, though its ends are thinner" {
  sheet = polygon([(0, 0), (9, 0), (3, 0.002), (0, 0.001)])
  for degrees in 0..360 {
    expect problem_with(turned(sheet, F64(degrees).to_radians(), (0, 0))) == "none"
  }
}

// Trips out and back, each from a corner of the earlier ones. On so small a grid they often cross,
// close loops, repeat a step or stand still.
fn random_retracing(edit rng: random.Rng) -> Outline {
  var corners: List<Point> = [at(0, 0)]
  for _ in 0..rng.between(2, 5) {
    from = rng.below(corners.size)
    out = List.filled_by(rng.between(1, 4), _ => at(F64(rng.below(3)), F64(rng.below(3))))
    corners = corners[..from + 1] + out + out.reversed()[1..] + corners[from..]
  }

  corners
}

test "any outline that only retraces itself is refused, wherever it starts and is placed" (
  seed: Int,
) {
  var rng = random.new(seed)
  for listed in listings(random_retracing(edit rng)) {
    placed = turned(listed, rng.float() * tau, (rng.float() * 1e7, rng.float() * -1e7))
    for outline in [listed, placed, in_millimetres(placed)] {
      expect problem_with(outline) == `the outline of "Tower" has no area`
    }
  }
}

test "an outline that retraces some of its way and still goes around is accepted" (seed: Int) {
  var rng = random.new(seed)
  outline = proper_outline(edit rng, 10)

  // If it goes all the way around and back first, it takes each step both ways, but not as often.
  out = (outline + [outline[0]])[..rng.between(2, outline.size + 1)]
  for listed in listings(out + out.reversed() + outline) { expect problem_with(listed) == "none" }
}

test "the way back is compared with the way out to the micrometre" {
  expect outline_problem("[[0,0],[6,0],[6,4],[6.0000004,0]]")
    == `the outline of "Tower" has no area`
  expect outline_problem("[[0,0],[6,0],[6,4],[6.000001,0]]") == "none"
  expect outline_problem("[[0,0],[6,0],[6,4],[6,0],[3,0]]") == "none"
}

const swing_row = `{"name":"C1","motion":"swing","above":1,"up_to":2.5,"clearance":1.8288}`

fn rules_of(clearances: Str, sharing: Str) -> Text {
  "\{\"clearances\":[{clearances}],\"sharing\":[{sharing}]}"
}

test "a table is read" {
  ban = `{"name":"S1","first":{"motion":"swing","above":2},"second":{},"allow":false}`
  book = read_rules(rules_of(swing_row, ban))
  pieces = Selector { motion: "swing", above: 1_000_000, up_to: 2_500_000 }
  expect book.clearances == [ClearanceRule { name: "C1", pieces, clearance: 1_828_800 }]
  first = Selector { motion: "swing", above: 2_000_000 }
  expect book.sharing == [SharingRule { name: "S1", first, second: Selector {}, allow: false }]
}

// Each way to write a selector's heights, and what it means.
fn height_limits() -> (Text, Selector) {
  each(
    ("", Selector {}),
    (`,"above":0`, Selector { above: 0 }),
    (`,"up_to":0`, Selector { up_to: 0 }),
    (`,"above":0.6,"up_to":0.600001`, Selector { above: 600_000, up_to: 600_001 }),
  )
}

test "every part of a row is read, on both sides of a pairing" {
  (first_limits, first) = height_limits()
  (second_limits, second) = height_limits()
  allow = each(true, false)
  spin_row = "\{\"name\":\"C2\",\"motion\":\"spin\"{first_limits},\"clearance\":0}"
  pairing = """
    \{"name":"S","allow":{allow},
    "first":\{"motion":"swing"{first_limits}},"second":\{"motion":"spin"{second_limits}}}
    """

  book = read_rules(rules_of("{swing_row},{spin_row}", pairing))
  expect book.clearances[1]
    == ClearanceRule { name: "C2", pieces: Selector { ..first, motion: "spin" }, clearance: 0 }
  expect book.sharing == [
    SharingRule {
      name: "S",
      first: Selector { ..first, motion: "swing" },
      second: Selector { ..second, motion: "spin" },
      allow,
    },
  ]
}

fn clearance_problem(row: Str) -> Text {
  _ = read_rules(rules_of("{swing_row},{row}", "")) catch e { return e.message }
  "none"
}

test clearance_problem {
  `{"name":"C1","motion":"a","clearance":1}`                    => `two rules are named "C1"`
  `{"name":"C","motion":"a","above":2,"up_to":1,"clearance":1}` => `the rule "C" covers no height: "above" must be less than "up_to"`
  `{"name":"C","motion":"a","clearance":-1}`                    => `line 1: "clearances[1].clearance": must be from 0 to 100000000 metres`
  `{"name":"C","motion":"a"}`                                   => `line 1: "clearances[1].clearance": is needed`
  `{"name":"C","clearance":1}`                                  => `line 1: "clearances[1].motion": is needed`
  `{"name":"C","motion":"","clearance":1}`                      => `line 1: "clearances[1].motion": can't be blank or contain control characters`
  `{"name":"c1","motion":"Swing","clearance":1e8}`              => "none"
}

fn sharing_problem(row: Str) -> Text {
  _ = read_rules(rules_of(swing_row, row)) catch e { return e.message }
  "none"
}

test "a row that looks like a slip is refused" {
  expect sharing_problem(`{"name":"C1","first":{},"second":{},"allow":true}`)
    == `two rules are named "C1"`
  expect sharing_problem(`{"name":"S","first":{},"second":{"motion":"swign"},"allow":false}`)
    == `the rule "S" names the motion "swign", which has no clearance`
  expect sharing_problem(`{"name":"S","first":{"above":2,"up_to":2},"second":{},"allow":false}`)
    == `the rule "S" covers no height: "above" must be less than "up_to"`
  expect sharing_problem(`{"name":"S","first":{"upto":2},"second":{},"allow":true}`)
    == `"sharing[0].first": line 1: upto isn't allowed here. Did you mean up_to?`
  expect sharing_problem(`{"name":"S","first":{},"second":{}}`)
    == `line 1: "sharing[0].allow": is needed`
}

test "a slip is refused on either side of a pairing" {
  (side, other_side) = each(("first", "second"), ("second", "first"))
  (selector, problem) = each(
    (`{"motion":"Swing"}`, `names the motion "Swing", which has no clearance`),
    (`{"above":2,"up_to":2.0000001}`, `covers no height: "above" must be less than "up_to"`),
  )

  row = "\{\"name\":\"S\",\"allow\":false,\"{other_side}\":\{}"
  expect sharing_problem("{row},\"{side}\":{selector}}") == "the rule \"S\" {problem}"
  expect sharing_problem("{row}}") == "line 1: \"sharing[0].{side}\": is needed"
}

fn exception_problem(rows: Str) -> Text {
  ban = `{"name":"S1","first":{},"second":{},"allow":false}`
  table = "\{\"clearances\":[{swing_row}],\"sharing\":[{ban}],\"exceptions\":[{rows}]}"
  _ = read_rules(table) catch e { return e.message }
  "none"
}

test exception_problem {
  ""                                    => "none"
  `{"name":"E","first":{},"second":{}}` => "none"
  `{"first":{},"second":{}}`            => `line 1: "exceptions[0].name": is needed`
  `{"name":"E","second":{}}`            => `line 1: "exceptions[0].first": is needed`
  `{"name":"E","first":{}}`             => `line 1: "exceptions[0].second": is needed`
  `{"name":"E","first":{},"second":{},"allow":false}` => `"exceptions[0]": line 1: the name at column 201 isn't allowed here`
  `{"name":"a\nPASS","first":{},"second":{}}` => `line 1: "exceptions[0].name": can't be blank or contain control characters`
}

test "an exception can't have the name of a rule in any list" {
  name = each("C1", "S1", "E")
  row = `{"name":"E","first":{},"second":{}}`
  expect exception_problem("{row},{row.replace("E", name)}") == "two rules are named \"{name}\""
}

test "each side of an exception is refused as a sharing row's is" {
  (side, other_side) = each(("first", "second"), ("second", "first"))
  selector =
    each(`{"motion":"Swing"}`, `{"above":2,"up_to":2}`, `{"above":-1}`, `{"upto":2}`, "null")
  fields = "\"name\":\"E\",\"{other_side}\":\{},\"{side}\":{selector}"
  problem = sharing_problem("\{{fields},\"allow\":true}")
  expect problem != "none"
  expect exception_problem("\{{fields}}") == problem.replace("sharing", "exceptions")
}

test "a field that's given twice is refused" {
  expect sharing_problem(`{"name":"S","first":{},"second":{},"allow":false,"allow":true}`)
    == `line 1: "sharing[0].allow": appears twice`
}

test "no name or motion can be blank, or change how the report is shown" {
  bad = each("", `\u00a0`, `a\nPASS`, `a\u001b[2J`, `a\u0085`, `a\u202e`)
  problem = ": can't be blank or contain control characters"
  expect plan_problem(entry(name: bad)).ends_with("name\"{problem}")
  expect plan_problem(entry().replace("still", bad)).ends_with("motion\"{problem}")
  expect clearance_problem(swing_row.replace("C1", bad)).ends_with("name\"{problem}")
  ban = `{"name":"S1","first":{},"second":{},"allow":false}`
  expect sharing_problem(ban.replace("S1", bad)).ends_with("name\"{problem}")
}
