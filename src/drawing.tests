import random
import ./audit { Breach }
import ./outlines { Gap }
import ./rulebook { Kind, Rulebook }
import ./shapes { at, polygon, rectangle }

fn drawn(pieces: [Piece]) -> Text {
  found = audit.audit(pieces, Rulebook { clearances: [], sharing: [] })
  draw(pieces, found, report.violations(pieces, found))
}

test "each edge grows by the clearance, with round ends" {
  view = View { left: 0, top: 0, scale: 10 / F64(metre), height: 0 }
  strips = zone_path(polygon([(0, 0), (0, 0), (4, 0), (4, -3)]), 2 * metre, view).split('Z').list()
  arc = "A20.00 20.00 0 0 0 "
  expect strips.size == 4  // The repeated corner adds no strip, and the last part is empty.
  expect strips[0]
    == "M50.00 70.00L90.00 70.00{arc}110.00 50.00{arc}90.00 30.00L50.00 30.00{arc}30.00 50.00{arc}50.00 70.00"
}

// What's shaded for these breaches between pieces 3 and 5.
fn shading(breaches: List<Breach>) -> List<Text> {
  gap = Gap { length: 0, start: at(0, 0), end: at(0, 0) }
  conflict = Conflict { first: 3, second: 5, gap, breaches }
  (intrusions(conflict) + illegal_overlap(conflict)).map(part => part.text())
}

const first_piece = "<use href='#piece3' clip-path='url(#within5)'/>"
const second_piece = "<use href='#piece5' clip-path='url(#within3)'/>"
const shared_ground = "<use href='#zone3' clip-path='url(#within5)'/>"

test shading {
  [:first_intrudes]                      => [first_piece]
  [:second_intrudes]                     => [second_piece]
  [:first_intrudes, :second_intrudes]    => [first_piece, second_piece]
  [:contact]                             => [first_piece, second_piece]
  [:uncovered_overlap]                   => [shared_ground]
  [:forbidden_overlap("ban")]            => [shared_ground]
  [:second_intrudes, :uncovered_overlap] => [second_piece, shared_ground]
}

test "a plan looks the same wherever it is on the map" {
  near = Piece {
    name: "A",
    kind: Kind { motion: "still", height: 0 },
    outline: rectangle(0, 0, 2, 1),
  }

  expect drawn([near]) == drawn([Piece { ..near, outline: rectangle(5e7, -9e7, 2, 1) }])
}

test "a name can't add markup" {
  kind = Kind { motion: "still", height: 0 }
  expect drawn([Piece { name: "<b>&", kind, outline: rectangle(0, 0, 1, 1) }])
    .contains(">&lt;b&gt;&amp;</text>")
}

test "violations at one place share a marker" {
  here = Violation { title: "", place: at(0, 0), detail: "" }
  marks = markers([here, Violation { ..here, place: at(1, 0) }, here], fit([], []))
  expect marks.size == 2 and marks[0].text().contains(">1,3<") and marks[1].text().contains(">2<")
}

// The x of the middle of the label that says `text`.
fn middle_of(text: Str, picture: Str) -> F64 {
  line = picture.lines().first_where(line => line.ends_with(">{text}</text>"))
    else panic("it isn't drawn")
  line.replace("'", "\"").split('"').get(1)?.to_float() else panic("x is its first attribute")
}

test "a name at the side of the plan isn't cut off" {
  kind = Kind { motion: "still", height: 0 }
  (west, east) = ("Wheelchair-accessible roundabout", "Toddler swings by the east gate")
  picture = drawn([
    Piece { name: west, kind, outline: rectangle(0, 0, 2, 2) },
    Piece { name: east, kind, outline: rectangle(60, 0, 2, 2) },
  ])

  // Each is at least 200 pixels wide, in a picture of 1,000.
  expect middle_of(west, picture) >= 100 and middle_of(east, picture) <= 900
}

// The label has to be in the picture, and right over its place if it has room to spare.
fn expect_placed(middle: F64, width: F64, place: F64) {
  expect width / 2 <= middle <= 1000 - width / 2
  if width <= place <= 1000 - width { expect middle == place }
}

test "each name and marker is in the picture, wherever its place is" (seed: Int) {
  var rng = random.new(seed)
  view = View { left: 0, top: 0, scale: 1 / F64(metre), height: 0 }
  x = F64(rng.below(901))

  // About how many pixels each takes in a sans-serif font.
  (letter, pixels) = each(("n", 8.5), ("N", 10.8), ("滑", 15.0))
  name = letter.repeat(rng.between(1, 40))
  outline = polygon([(x - 1, 0), (x + 1, 0), (x, 1)])
  label = name_label(Piece { name, kind: Kind { motion: "still", height: 0 }, outline }, view)
  expect_placed(middle_of(name, label.text()), pixels * F64(name.char_count()), x + 50)

  count = rng.between(1, 20)
  numbers = List.filled_by(count, i => "{i + 1}").join(",")
  marks = markers(List.filled(count, Violation { title: "", place: at(x, 0), detail: "" }), view)
  expect_placed(middle_of(numbers, marks[0].text()), 7 * F64(numbers.size), x + 50)
}

expect drawn([]).contains("PASS: 0 violations")
