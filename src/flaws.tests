import math { tau }
import random
import ./mazes { cut_ring, listings, spiral, traced }
import ./shapes { at, in_millimetres, model_turns, polygon, rectangle, turned }

test "an outline that only touches itself is accepted, however it's turned and rounded" {
  outline = each(
    cut_ring(0),
    polygon([(0, 0), (4, 0), (4, 4), (2, 0), (0, 4)]),  // a corner on an edge
    polygon([(0, 0), (1, 1), (2, 0), (2, 2), (1, 1), (0, 2)]),  // two on each other
    polygon([(0, 0), (2, 0), (2, 1), (9, 1), (5, 1), (2, 1), (2, 2), (0, 2)]),  // a spur
    traced(spiral(), 1).flat_map(corner => [corner, corner]),
  )

  for degrees in 0..360 by 7 {
    rounded = in_millimetres(turned(outline, F64(degrees).to_radians(), (0.0004, 0.0007)))
    expect tangle(rounded, 1500) is none and tangle(rounded.reversed(), 1500) is none
  }
}

test "an outline that crosses itself at a corner is refused, however it's turned and rounded" {
  for outline in listings(polygon([(0, 0), (1, 1), (3, 3), (3, -1), (0, 2)])) {
    for degrees in 0..360 by 7 {
      rounded = in_millimetres(turned(outline, F64(degrees).to_radians(), (0.0004, 0.0007)))
      expect tangle(rounded, 1500) is some(:stray_loop(_))
    }
  }
}

// On so small a grid, most outlines touch or cross themselves, and often at a corner.
test "an accepted outline goes around all of its ground once, and the same way" (seed: Int) {
  var rng = random.new(seed)
  for _ in 0..20 {
    outline = List.filled_by(rng.between(4, 9), _ => at(F64(rng.below(4)), F64(rng.below(4))))
    if tangle(outline, 1500) is not none { continue }
    turns = List.filled_by(
      225,
      i => model_turns(at(F64(i % 15) / 5 + 0.1013, F64(i / 15) / 5 + 0.0871), outline),
    )
    expect turns.all(n => n == 0 or n == 1) or turns.all(n => n == 0 or n == -1)
  }
}

test "a loop is found though no edge has its middle beside it" {
  for outline in listings(polygon([(3, 2), (1, 2), (2, 0), (2, 2), (3, 2), (0, 3), (2, 1)])) {
    expect tangle(outline, 1500) is some(:stray_loop(_))
  }
}

test "an outline may cross itself by the margin, and no more" {
  (depth, is_accepted) = each((0.0015, true), (0.0016, false))
  tip = polygon([(0, 0), (4, 0), (4, 4), (2, -depth), (0, 4)])
  strip = polygon([(0, 0), (4, 0), (4, 4), (3, -depth), (1, -depth), (0, 4)])
  for outline in listings(tip) + listings(strip) {
    expect (tangle(outline, 1500) is none) == is_accepted
  }
}

test "an outline that touches itself can lie along the edge of the map" {
  notched = polygon([(0, -1e8), (4, -1e8), (4, 0), (2, -1e8), (0, 0)])
  expect tangle(notched, 1500) is none
}

test is_flat {
  rectangle(0, 0, 9, 0.0015), 1500             => true
  rectangle(0, 0, 9, 0.0016), 1500             => false
  polygon([(4, 0.0015), (0, 0), (9, 0)]), 1500 => true
  polygon([(4, 0.0016), (0, 0), (9, 0)]), 1500 => false
}

// The outline from each of its corners, in each direction, each at an angle and a place of its own.
fn placements(outline: Outline, edit rng: random.Rng) -> List<Outline> {
  listings(outline)
    .map(listed => turned(listed, rng.float() * tau, (rng.float() * 1e7, rng.float() * -1e7)))
}

test "only its depth decides whether a crossing is refused, wherever it's placed" (seed: Int) {
  var rng = random.new(seed)
  tenths = rng.between(12, 19)  // of a millimetre
  depth = F64(tenths) / 1e4
  (left, right) = (1 + rng.float(), 3 + rng.float())
  dips: List<List<(F64, F64)>> = [
    [(left, -depth)],
    [(right, -depth), (left, -depth)],
    [(right, 0), (right, -depth), (left, -depth), (left, 0)],  // It crosses at corners.
  ]

  for dip in dips {
    outline = [at(0, 4), at(0, 0), at(5, 0), at(5, 4)] + dip.map(((x, y)) => at(x, y))
    for placed in placements(outline, edit rng) {
      expect (tangle(placed, 1500) is none) == (tenths <= 15)
    }
  }
}

// A sheet with a straight back, an uneven face, and ends that may be square or pointed.
fn random_sheet(width: F64, edit rng: random.Rng) -> Outline {
  length = rng.between(1, 9)
  widest = rng.below(length + 1)
  var corners: List<Point> = [at(0, 0), at(F64(length), 0)]
  corners.push(at(F64(length + rng.below(2)), width * rng.float()))
  for x in reverse 0..=length {
    corners.push(at(F64(x), if x == widest { width } else { width * F64(rng.below(5)) / 4 }))
  }

  corners.push(at(F64(-rng.below(2)), width * rng.float()))
  corners
}

test "only its width decides whether a sheet is flat, wherever it's placed" (seed: Int) {
  var rng = random.new(seed)
  tenths = rng.between(12, 19)  // of a millimetre
  width = F64(tenths) / 1e4
  for sheet in [rectangle(0, 0, 1 + 9 * rng.float(), width), random_sheet(width, edit rng)] {
    for placed in placements(sheet, edit rng) { expect is_flat(placed, 1500) == (tenths <= 15) }
  }
}
