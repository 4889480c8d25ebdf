// Writes a plan and a table, and audits them with the real main. The tests in this folder share it.
import server/scenarios { CommandResult, run_command, write_file }

// Each row is its JSON, and `exceptions` is that whole field's.
pub data Table { clearances: List<Text>, sharing: List<Text>, exceptions: Text? = none }

// A stationary piece needs 1 m, and none may share it.
pub const no_sharing = Table {
  clearances: [`{"name":"low","motion":"stationary","clearance":1}`],
  sharing: [`{"name":"no-sharing","first":{},"second":{},"allow":false}`],
}

// Any two zones may overlap.
pub const all_share = Table {
  clearances: [
    `{"name":"low","motion":"stationary","up_to":1.5,"clearance":1.5}`,
    `{"name":"tall","motion":"stationary","above":1.5,"clearance":2.5}`,
    `{"name":"flush","motion":"ground","clearance":0}`,
  ],
  sharing: [`{"name":"all-share","first":{},"second":{},"allow":true}`],
}

// Stationary pieces may share ground and swings may not. No row covers a spinner with the former.
pub const swings_alone = Table {
  clearances: [
    `{"name":"low","motion":"stationary","up_to":1.5,"clearance":1.5}`,
    `{"name":"swing","motion":"swinging","clearance":3}`,
    `{"name":"spinner","motion":"spinning","clearance":2}`,
  ],
  sharing: [
    `{"name":"statics-share","first":{"motion":"stationary"},"second":{"motion":"stationary"},"allow":true}`,
    `{"name":"swings-alone","first":{"motion":"swinging"},"second":{},"allow":false}`,
  ],
}

// Two rows cover a piece that's over 1.5 m high, both for its clearance and for its sharing.
pub const tall_alone = Table {
  clearances: [
    `{"name":"static","motion":"stationary","clearance":1.5}`,
    `{"name":"tall","motion":"stationary","above":1.5,"clearance":2.5}`,
    `{"name":"swing","motion":"swinging","clearance":3}`,
    `{"name":"spinner","motion":"spinning","clearance":2}`,
  ],
  sharing: [
    `{"name":"statics-share","first":{"motion":"stationary"},"second":{"motion":"stationary"},"allow":true}`,
    `{"name":"tall-alone","first":{"motion":"stationary","above":1.5},"second":{},"allow":false}`,
    `{"name":"swings-alone","first":{"motion":"swinging"},"second":{},"allow":false}`,
  ],
}

pub fn Table.excepting(self, exceptions: Str) -> Table { Table { ..self, exceptions } }

pub fn piece(name: Str, motion: Str, height: F64, outline: Str) -> Text {
  "\{\"name\":\"{name}\",\"motion\":\"{motion}\",\"height\":{height},\"outline\":{outline}}"
}

pub fn low_piece(name: Str, outline: Str) -> Text { piece(name, "stationary", 1, outline) }

pub fn area(name: Str, rating: F64, outline: Str) -> Text {
  "\{\"name\":\"{name}\",\"rating\":{rating},\"outline\":{outline}}"
}

pub fn obstacle(name: Str, outline: Str) -> Text { "\{\"name\":\"{name}\",\"outline\":{outline}}" }

// Call this inside `with_tool`. The files are named "plan" and "table", and the drawing "out".
pub fn run_audit(
  rules: Table,
  pieces: [Text],
  surfacing: List<Text>? = none,
  obstacles: List<Text>? = none,
) -> CommandResult {
  write_file("plan", object([
    ("pieces", array(pieces)),
    ("surfacing", surfacing.map(areas => array(areas))),
    ("obstacles", obstacles.map(things => array(things))),
  ]))
  write_file("table", object([
    ("clearances", array(rules.clearances)),
    ("sharing", array(rules.sharing)),
    ("exceptions", rules.exceptions),
  ]))
  run_command("plan table --svg out")
}

fn array(items: [Text]) -> Text { "[{items.join(",")}]" }

// A field that's none is left out.
fn object(fields: [(Str, Text?)]) -> Text {
  written = fields.filter_map(((name, value)) => value.map(json => "\"{name}\":{json}"))
  "\{{written.join(",")}}"
}
