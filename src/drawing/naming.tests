import ./canvas { Position, pixel }

fn pixels(corners: [(F64, F64)]) -> List<Vec2<F64>> { corners.map(((x, y)) => vec2(x, y)) }

// The middle of the best spot for "Fort", which is 45 pixels wide.
fn best_middle(corners: List<(F64, F64)>) -> (F64, F64) {
  best = best_spot("Fort", pixels(corners))
  expect best == find_spots("Fort", pixels(corners), [])[0]
  frame = best.frame
  (in_pixels(frame.left + frame.width / 2).round(), in_pixels(frame.top + frame.height / 2))
}

test "a name goes over the top, unless there's a mouth there" {
  // An L's crook isn't a mouth, and nor is a slight dent.
  expect best_middle([(100, 100), (110, 100), (110, 190), (200, 190), (200, 200), (100, 200)])
    == (105, 81)
  expect best_middle([(100, 100), (150, 103), (200, 100), (200, 200), (100, 200)]) == (150, 81)
  expect best_middle([(100, 100), (150, 110), (200, 100), (200, 200), (100, 200)]) == (150, 219)
}

test "a name keeps out of the way of a narrow mouth that opens at a slant" {
  // It opens to the right and upward, from between (660, 365) and (669, 385).
  slanted = pixels([
    (650, 344),
    (660, 365),
    (618, 385),
    (627, 405),
    (669, 385),
    (679, 405),
    (617, 436),
    (587, 374),
  ])
  in_front = frame_around(vec2(682, 367), vec2(10, 16))
  expect find_spots("Climbing frame", slanted, []).all(spot => spot.frame.shared(in_front) == 0)
}

test "a name keeps out of all of a shallow mouth, though only its ends would hold rain" {
  // It opens to the right and upward, from between (585, 520) and (645, 628).
  slanted = pixels([
    (579, 511),
    (585, 520),
    (560, 534),
    (622, 641),
    (645, 628),
    (650, 637),
    (618, 655),
    (546, 531),
  ])
  in_front = frame_around(vec2(630, 595), vec2(60, 50))
  expect find_spots("Climbing frame", slanted, []).all(spot => spot.frame.shared(in_front) == 0)
}

test "a name that fits nowhere else overhangs a mouth as little as it can" {
  // An H that fills the picture, and has room for a name of 100 pixels at each arm.
  aitch = pixels([
    (50, 50),
    (100, 50),
    (100, 450),
    (900, 450),
    (900, 50),
    (950, 50),
    (950, 950),
    (900, 950),
    (900, 550),
    (100, 550),
    (100, 950),
    (50, 950),
  ])

  frame = best_spot("Long climbing frame", aitch).frame
  expect in_pixels(frame.left) < step or in_pixels(frame.right()) > 1000 - step
}

test "a name that's wider than the picture is centred" {
  [only] =
    find_spots("n".repeat(100), pixels([(50, 50), (60, 50), (50, 60)]), []) else panic("it has one")
  expect only.frame.left + only.frame.width / 2 == 500 * pixel
}

test "spots that lie on another shape come last" {
  square = pixels([(400, 400), (440, 400), (440, 440), (400, 440)])
  beneath = frame_around(vec2(420, 470), vec2(400, 50))
  lie_on_it = find_spots("Fort", square, [beneath]).map(spot => spot.frame.shared(beneath) > 0)
  expect lie_on_it.is_sorted() and lie_on_it.has(true)
}

// A frame that fills most of one cell, in a row of cells that are 100 pixels square.
fn cell(number: Int) -> Frame {
  Frame { left: 100 * number * pixel, top: 0, width: 90 * pixel, height: 90 * pixel }
}

// Where names end up, given the cells that each may take, those that have markers on them, and
// those that a line crosses.
fn cells_taken(cells: List<List<Int>>, marked: List<Int>, crossed: List<Int>) -> List<Int> {
  lines = crossed.map(number => Marker {
    place: Position { x: cell(number).left + 45 * pixel, y: 80 * pixel },
    frame: Frame { ..cell(number), top: 200 * pixel },
  })

  markers = marked.map(number => Marker {
    place: Position { x: cell(number).left + 45 * pixel, y: -16 * pixel },
    frame: cell(number),
  })

  move_names(cells.map(list => list.map(number => Spot { frame: cell(number) })), markers + lines)
    .map(spot => spot.frame.left / (100 * pixel))
}

test cells_taken {
  [[0, 1], [2, 3]], [], []            => [0, 2]
  [[0, 1], [0, 2]], [], []            => [0, 2]  // The later name makes way.
  [[0, 1], [0]], [], []               => [1, 0]  // Unless it can't.
  [[0, 1], [0, 1, 2], [1, 3]], [], [] => [0, 2, 1]
  [[0, 1, 2]], [0, 1], []             => [2]
  [[0, 1]], [0, 1], []                => [0]
  [[1, 2], [0, 1]], [0], [1]          => [2, 1]  // The first name frees a spot, after the second has looked.
  [[0, 1, 2]], [], [0, 1]             => [2]
  [[0, 1]], [], [0, 1]                => [0]
  [[0, 1, 2]], [0], [1]               => [2]
}

// For drawing.tests.
pub fn label_at_best_spot(text: Str, corners: [Vec2<F64>]) -> Html {
  name_label(best_spot(text, corners), text)
}
