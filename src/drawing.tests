import math { tau }
import random
import vectors { Vec2, vec2 }
import ./audit { Area, Obstacle, Piece }
import ./drawing/canvas { View }
import ./outlines { Outline }
import ./pictures { Seen, expect_readable, lines_in, markers_in, name_in }
import ./rulebook { Kind, Rulebook }
import ./segments { Point }
import ./shapes { at, model_distance, polygon, rectangle, turned }
import ./units { metre }

// The table in these tests is empty, so a piece's kind makes no difference.
fn piece(name: Str, outline: Outline) -> Piece {
  Piece { name, kind: Kind { motion: "still", height: 0 }, outline }
}

fn drawn(pieces: [Piece]) -> Text { drawn_site(Plan { pieces }) }

fn drawn_site(plan: Plan) -> Text {
  found = audit.audit(plan, Rulebook { clearances: [], sharing: [] })
  draw(plan, found, report.violations(plan, found))
}

test "a plan looks the same wherever it is on the map" {
  near = piece("A", rectangle(0, 0, 2, 1))
  expect drawn([near]) == drawn([piece("A", rectangle(5e7, -9e7, 2, 1))])
}

test "a name can't add markup" {
  expect drawn([piece("<b>&", rectangle(0, 0, 1, 1))]).contains(">&lt;b&gt;&amp;</text>")
}

// The x of the middle of the label that says `text`.
fn middle_of(text: Str, picture: Str) -> F64 {
  line = picture.lines().first_where(line => line.ends_with(">{text}</text>"))
    else panic("it isn't drawn")
  line.replace("'", "\"").split('"').get(1)?.to_float() else panic("x is its first attribute")
}

test "a name at the side of the plan isn't cut off" {
  (west, east) = ("Wheelchair-accessible roundabout", "Toddler swings by the east gate")
  picture = drawn([piece(west, rectangle(0, 0, 2, 2)), piece(east, rectangle(60, 0, 2, 2))])

  // Each is at least 200 pixels wide, in a picture of 1,000.
  expect middle_of(west, picture) >= 100 and middle_of(east, picture) <= 900
}

// The label has to be in the picture, and right over its place if it has room to spare.
fn expect_placed(middle: F64, width: F64, place: F64) {
  expect width / 2 <= middle <= 1000 - width / 2
  if width <= place <= 1000 - width { expect middle == place }
}

test "each name and marker is in the picture, wherever its place is" (seed: Int) {
  var rng = random.new(seed)
  view = View { left: 0, top: 0, scale: 1 / F64(metre), height: 0 }
  x = F64(rng.below(901))

  // About how many pixels each takes in a sans-serif font.
  (letter, pixels) = each(("n", 8.5), ("N", 10.8), ("滑", 15.0))
  name = letter.repeat(rng.between(1, 40))
  outline = polygon([(x - 1, 0), (x + 1, 0), (x, 1)])
  label = naming.label_at_best_spot(name, outline.map(corner => view.pixel(corner)))
  expect_placed(middle_of(name, label.text()), pixels * F64(name.char_count()), x + 50)

  count = rng.between(1, 20)
  numbers = List.filled_by(count, i => "{i + 1}").join(",")
  violations = List.filled(count, Violation { title: "", place: at(x, 0), detail: "" })
  painted: Html = "{marking.place_markers(violations, [], view).paint()}"
  expect_placed(middle_of(numbers, painted.text()), 7 * F64(numbers.size), x + 50)
}

// Draws violations at these pixels, on a plan that's 900 pixels wide and just deep enough for them.
fn marked(pixels: [Vec2<F64>]) -> Text {
  depth = max((pixels.map(pixel => pixel.y).max() else 0) - 50, 1)
  pieces = [piece("Park", rectangle(50, -50, 900, -depth))]
  found = audit.audit(Plan { pieces }, Rulebook { clearances: [], sharing: [] })
  draw(Plan { pieces }, found, pixels.map(pixel => Violation {
    title: "",
    place: at(pixel.x, -pixel.y),
    detail: "",
  }))
}

// A few crowds of places, from a single point to the whole plan, and often at its sides or corners.
fn random_places(count: Int, edit rng: random.Rng) -> List<Vec2<F64>> {
  var places = List<Vec2<F64>>()
  while places.size < count {
    middle = vec2(rng.float(), rng.float()) * 1200 - 100
    spread = [0.0, 1.0, 30.0, 150.0, 900.0][rng.below(5)]
    for _ in 0..rng.between(1, count - places.size) {
      place = middle + (vec2(rng.float(), rng.float()) - 0.5) * spread
      places.push(vec2(place.x.clamp(50, 950), place.y.clamp(50, 950)))
    }
  }

  rng.shuffle(edit places)
  places
}

test "up to 100 numbers can be read and followed, however crowded they are" (seed: Int) {
  var rng = random.new(seed)
  places = random_places(rng.between(1, 100), edit rng)
  expect_readable(marked(places), places)
}

test "100 numbers can be read at one place or nearly so, even in a corner" {
  corner = each(vec2(50.0, 50.0), vec2(500.0, 500.0), vec2(949.0, 950.0))
  step = each(0.0, 0.01)
  places = List.filled_by(100, i => corner + vec2(F64(i) * step, 0))
  expect_readable(marked(places), places)
}

test "a marker that's in nothing's way hangs right under its place" (seed: Int) {
  var rng = random.new(seed)

  // Each marker is 20 pixels square, and hangs from 16 to 36 pixels below its place.
  places = List.filled_by(9, _ => vec2(rng.float(), rng.float()) * 150 + 50)
  for i, marker in markers_in(marked(places)) {
    others = (places[..i] + places[i + 1..]).map(other => other - places[i])
    meets_marker = others.any(to => to.x.abs() < 21.1 and to.y.abs() < 21.1)
    hides_place = others.any(to => to.x.abs() < 11.1 and 14.9 < to.y < 37.1)
    if meets_marker or hides_place { continue }
    expect (vec2(marker.left + 10, marker.top - 16) - places[i]).length() < 0.01
  }
}

test "where there's room, markers stay near their places, and off each other's lines and the names" (
  seed: Int,
) {
  var rng = random.new(seed)

  // A pair's three violations, near the name, whose middle is at (500, 31).
  middle = vec2(450 + 100 * rng.float(), 60 + 20 * rng.float())
  half = (vec2(rng.float(), rng.float()) - 0.5) * 20
  picture = marked([middle - half, middle + half, middle])
  seen = markers_in(picture)
  for x in 482..=518 {
    expect seen.all(marker => marker.depth(vec2(F64(x), 31)) < 0)
  }

  for (start, end) in lines_in(picture) {
    expect (end - start).length() < 120
    for step in 0..50 {
      expect seen.all(marker => marker.depth(start.mix(end, F64(step) / 50)) < 0)
    }
  }
}

test "a marker stays near a place that's right between two others" {
  picture = marked([vec2(455.9, 65.69), vec2(448.94, 62.21), vec2(452.42, 63.95)])
  expect lines_in(picture).all(((start, end)) => (end - start).length() < 120)
}

test "with more than 100 violations, every number is still in the picture" (seed: Int) {
  var rng = random.new(seed)
  count = rng.between(101, 400)
  seen = markers_in(marked(random_places(count, edit rng)))
  expect seen.flat_map(marker => marker.numbers()).sorted() == List.filled_by(count, i => i + 1)
  expect seen.all(marker => 0 <= marker.left and marker.right <= 1000)
}

expect drawn([]).contains("PASS: 0 violations")

test "areas and obstacles are fitted in and named, even with no pieces" {
  picture = drawn_site(Plan {
    pieces: [],
    surfacing: [Area { name: "<Bark>", rating: 0, outline: rectangle(0, 0, 4, 4) }],
    obstacles: [Obstacle { name: "Oak & ash", outline: rectangle(8, -5, 1, 1) }],
  })

  expect picture.contains("M50.00 450.00L450.00 450.00L450.00 50.00L50.00 50.00Z")
  expect picture.contains("M850.00 950.00L950.00 950.00L950.00 850.00L850.00 850.00Z")
  expect middle_of("&lt;Bark&gt;", picture) == 250 and middle_of("Oak &amp; ash", picture) == 900
}

test "the key has the site's colours only if the plan has surfacing or an obstacle" {
  oak = Obstacle { name: "Oak", outline: rectangle(0, 0, 1, 1) }
  (plan, has_site) = each(
    (Plan { pieces: [] }, false),
    (Plan { pieces: [], surfacing: [] }, true),
    (Plan { pieces: [], obstacles: [oak] }, true),
  )

  expect drawn_site(plan).contains(">surfacing</text>") == has_site
  expect drawn_site(plan).contains(">obstacle</text>") == has_site
}

test "areas and obstacles that share their edges have their names apart, and in the picture" {
  outline = rectangle(0, 0, 9, each(9.0, 0.5))
  picture = drawn_site(Plan {
    pieces: [piece("Deck", outline)],
    surfacing: ["Bark", "Sand", "Turf"].map(name => Area { name, rating: 0, outline }),
    obstacles: ["Wall", "Kerb"].map(name => Obstacle { name, outline }),
  })

  // Each name is about 40 pixels wide and 15 high.
  spots =
    ["Deck", "Bark", "Sand", "Turf", "Wall", "Kerb"].map(name => name_in(picture, name).text_at)
  for i, spot in spots {
    expect 20 <= spot.x <= 980 and 15 <= spot.y <= pictures.caption_top(picture)
    expect spots[..i].all(other => (other - spot).x.abs() > 40 or (other - spot).y.abs() > 15)
  }

  expect spots[0] == vec2(500.0, 36.0)  // The others make way for a piece's name.
}

// Draws each outline as a piece, an area or an obstacle, with a violation at each of the places. A
// point (x, y) is drawn at the pixel (x, -y). Returns the picture, and where each name is seen.
fn named(outlines: [Outline], places: [Point], edit rng: random.Rng) -> (Text, List<Seen>) {
  names = List.filled_by(outlines.size, i => "N{i}" + "n".repeat(rng.below(18)))
  var pieces = List<Piece>(), obstacles = List<Obstacle>()
  var areas: List<Area> = [Area { name: "Lawn", rating: 0, outline: rectangle(50, -50, 900, -900) }]
  for i, outline in outlines {
    match rng.below(4) {
      0 => areas.push(Area { name: names[i], rating: 0, outline })
      1 => obstacles.push(Obstacle { name: names[i], outline })
      else => pieces.push(piece(names[i], outline))
    }
  }

  // Nothing is shaded, so the audit needn't be a real one.
  found = Audit {
    zones: List.filled(pieces.size, none),
    conflicts: [],
    waivers: [],
    obstructions: [],
    lapses: List.filled(pieces.size, none),
  }

  violations = places.map(place => Violation { title: "", place, detail: "" })
  picture = draw(Plan { pieces, surfacing: areas, obstacles }, found, violations)
  (picture, names.map(name => name_in(picture, name)))
}

// Points all over the name, at most 5 pixels apart.
fn points_of(name: Seen) -> List<Point> {
  steps = 2 * name.text.size
  List.filled_by(
    4 * (steps + 1),
    i => at(
      name.left + (name.right - name.left) * F64(i / 4) / F64(steps),
      -name.top - 5 * F64(i % 4),
    ),
  )
}

fn expect_beside(name: Seen, outline: Outline) {
  expect 0 <= name.left and name.right <= 1000 and 0 <= name.top
  gap = points_of(name).map(point => model_distance(point, outline)).min() else never
  expect 1 < gap < 25
}

test "a name is beside its outline and never across its mouth, whichever way that opens" (
  seed: Int,
) {
  var rng = random.new(seed)
  (arm, mouth, depth) = (2 + 30 * rng.float(), 20 + 150 * rng.float(), 10 + 100 * rng.float())
  (right, longer) = (mouth + arm, [0.0, 0.0, 2.0, 20.0][rng.below(4)])
  shape = polygon([
    (-arm, -arm),
    (right, -arm),
    (right, depth),
    (mouth, depth),
    (mouth, 0),
    (0, 0),
    (0, depth + longer),
    (-arm, depth + longer),
  ])

  // It's often square to the picture, or nearly so.
  angle = tau / 4 * (F64(rng.below(4)) + [0.0, 0.05, 1.0][rng.below(3)] * (rng.float() - 0.5))
  shift = (300 + 400 * rng.float(), -300 - 400 * rng.float())
  outline = turned(if rng.chance(0.5) { shape } else { shape.reversed() }, angle, shift)
  opening = turned(rectangle(3, 0, mouth - 6, depth + 25), angle, shift)

  // Several names for one outline push each other aside. With over 100, a piece's name doesn't
  // move.
  (_, seen) = named(List.filled([1, 3, 12, 101][rng.below(4)], outline), [], edit rng)
  for name in seen.first_items(12) {
    expect_beside(name, outline)
    expect points_of(name).all(point => model_distance(point, opening) > 0)
  }
}

// Whether a name would have plenty of room with its middle at this pixel, even in a wider font.
fn has_room(name: Seen, middle: Vec2<F64>, others: [Seen]) -> Bool {
  half = vec2(6 * F64(name.text.size) + 6, 15)
  (low, high) = (middle - half, middle + half)
  0 <= low.x and high.x <= 1000 and others.all(other => {
    slack = 3 * F64(other.text.size) + 2
    other.right + slack < low.x
      or high.x < other.left - slack
      or other.bottom < low.y
      or high.y < other.top
  })
}

test "among up to 100 names, one overlaps another or a marker only if it has nowhere to go" (
  seed: Int,
) {
  var rng = random.new(seed)
  spread = [100.0, 300.0, 800.0][rng.below(3)]
  boxes = List.filled_by(
    rng.between(1, 99),
    _ => (vec2(rng.float(), rng.float()) * spread + 100, vec2(rng.float(), rng.float()) * 40 + 1),
  )
  outlines = boxes.map(
    ((middle, half)) => rectangle(middle.x - half.x, half.y - middle.y, 2 * half.x, -2 * half.y)
  )
  places = List.filled_by(rng.below(30), _ => {
    at(100 + spread * rng.float(), -100 - spread * rng.float())
  })

  (picture, seen) = named(outlines, places, edit rng)
  rest = markers_in(picture) + [name_in(picture, "Lawn")]
  for i, name in seen {
    expect_beside(name, outlines[i])
    others = seen[..i] + seen[i + 1..] + rest
    if not others.any(other => name.overlaps(other)) { continue }

    // It has stayed over its top, and there's no room at the middle of any side.
    (middle, half) = boxes[i]
    expect (name.text_at.y - (middle.y - half.y - 14)).abs() < 0.02
    (across, down) = (half.x + 5.5 * F64(name.text.size) + 10, half.y + 19)
    for step in [vec2(across, 0), vec2(-across, 0), vec2(0, down), vec2(0, -down)] {
      expect not has_room(name, middle + step, others)
    }
  }
}

test "with over 100 names, a piece's name stays, and an area's still makes way" {
  (count, moves) = each((99, true), (100, false))

  // The first two pieces and the area are on the same spot.
  pieces = List.filled_by(count, i => {
    piece("P{i}", rectangle(F64(i / 2 * 2), F64(min(i / 2, 1) * -20), 1, 1))
  })

  bark = Area { name: "Bark", rating: 0, outline: pieces[0].outline }
  picture = drawn_site(Plan { pieces, surfacing: [bark] })
  expect name_in(picture, "P0").overlaps(name_in(picture, "P1")) != moves
  expect not name_in(picture, "P0").overlaps(name_in(picture, "Bark"))
}
