import random
import ./mazes { comb, cut_ring, listings, random_maze, spiral, traced }
import ./shapes {
  at, horseshoe, model_distance, model_edge_distance, model_gap, model_room, polygon,
  random_outline, rectangle, turned,
}

test rounded_root {
  0           => 0
  49 * 49     => 0
  50 * 50 - 1 => 0
  50 * 50     => 100
  149 * 149   => 100
}

test "a gap runs from the first outline to the second" {
  square = rectangle(0, 0, 2, 2)
  wedge = polygon([(5, 1), (7, 0), (7, 2)])
  expect gap(square, wedge) == Gap { length: 3_000_000, start: at(2, 1), end: at(5, 1) }
  expect gap(wedge, square) == Gap { length: 3_000_000, start: at(5, 1), end: at(2, 1) }
}

test "a gap between corners is measured on the diagonal" {
  expect gap(rectangle(0, 0, 1, 1), rectangle(4, 5, 1, 1)).length == 5_000_000
}

test "the bay of a concave outline is outside it" {
  expect gap(horseshoe(), rectangle(4, 5, 2, 2)).length == 3_000_000
}

test "outlines that share ground have no gap" {
  other = each(
    rectangle(4, 0.25, 1, 0.5),  // inside it
    rectangle(-5, -5, 20, 20),   // around it
    rectangle(-5, 4, 20, 1),     // across it, with no corner of either in the other
    rectangle(10, 10, 1, 1),     // corner to corner
    horseshoe(),
  )
  expect gap(horseshoe(), other).length == 0
  expect gap(other, horseshoe()).length == 0
}

test "a gap can span the whole range of coordinates" {
  low = rectangle(-1e8, -1e8, 1, 1)
  high = rectangle(1e8 - 1, 1e8 - 1, 1, 1)
  expect gap(low, high).length == 282_842_709_646_200
}

// Which way the ray goes depends on the corner that's listed first, so these try them all.
test "a piece in a spiral or a comb has no gap just where the picture has a wall" {
  cells = each(spiral(), comb())
  for outline in listings(traced(cells, 1)) {
    for x in -1..10 {
      for y in -1..9 {
        // Its first corner is in the middle of the cell, and so lines up with many of the walls'.
        small = rectangle(F64(x) + 0.5, F64(y) + 0.5, 0.1, 0.1)
        expect (shared_point(small, outline) is not none) == cells.has((x, y))
        expect (shared_point(outline, small) is not none) == cells.has((x, y))
      }
    }
  }
}

test "a gap is measured from the far end of a spiral's bay" {
  for outline in listings(traced(spiral(), 1)) {
    expect gap(outline, rectangle(5.25, 3.25, 0.5, 0.5)).length == 250_000
  }
}

test "the middle of a ring that's cut open is outside it, however narrow the cut" {
  ring = cut_ring(each(0.1, 0.0001, 0.0))
  for outline in listings(ring) {
    middle = polygon([(0, 0), (1, 0), (0, 1)])
    expect (F64(gap(middle, outline).length) / 1e6 - model_gap(middle, ring)).abs() <= 0.000_051
    expect gap(outline, middle).length > 2_800_000
    expect gap(outline, rectangle(-4.5, 0, 0.1, 0.1)).length == 0  // in the ring's wall
  }
}

fn expect_model_gap(first: Outline, second: Outline, edit rng: random.Rng) {
  found = gap(first, second)
  metres = F64(found.length) / 1e6
  expect (metres - model_gap(first, second)).abs() <= 0.000_051
  expect model_distance(found.start, first) < 0.000_002
  expect model_distance(found.end, second) < 0.000_002

  // Rounding the turned corners to the micrometre can tip a gap into the next step.
  angle = rng.float() * 7
  shift = (rng.float() * 1e7, rng.float() * -1e7)
  moved = gap(turned(first, angle, shift), turned(second, angle, shift))
  expect (moved.length - found.length).abs() <= 100
}

test "a gap matches the model's, at any angle and position" (seed: Int) {
  var rng = random.new(seed)
  for _ in 0..20 {
    first = random_outline(edit rng, 8)
    second = random_outline(edit rng, 8)
    expect_model_gap(first, second, edit rng)
  }
}

test "a gap matches the model's, for a piece anywhere in a maze" (seed: Int) {
  var rng = random.new(seed)
  ways = listings(traced(random_maze(edit rng), 8))
  for _ in 0..5 {
    maze = ways[rng.below(ways.size)]
    piece = random_outline(edit rng, 56)
    expect_model_gap(maze, piece, edit rng)
    expect_model_gap(piece, maze, edit rng)
  }
}

test "a room runs from the inner outline to the outer one's nearest edge or corner" {
  ell = polygon([(0, 0), (20, 0), (20, 10), (10, 10), (10, 20), (0, 20)])
  expect room(polygon([(16, 1), (17, 3), (15, 3)]), ell)
    == Gap { length: 1_000_000, start: at(16, 1), end: at(16, 0) }
  expect room(polygon([(8, 8), (10, 8), (8, 10)]), ell)
    == Gap { length: 1_414_200, start: at(9, 9), end: at(10, 10) }
}

test "an outline that isn't wholly inside has no room" {
  inner = each(
    rectangle(4, 5, 2, 2),      // in the bay
    rectangle(0.5, 5, 9, 1),    // across the bay, with every corner inside
    rectangle(4, 0.5, 1, 1),    // half in
    rectangle(-5, -5, 20, 20),  // around it
  )
  for outer in listings(horseshoe()) { expect room(inner, outer) is none }
}

test "a slit is an edge" {
  ring = cut_ring(0.0)
  for outer in listings(ring) {
    expect room(rectangle(4.3, -0.1, 0.2, 0.2), outer) is none
    expect room(rectangle(4.3, 0.01, 0.2, 0.2), outer)?.length == 10_000
  }
}

test "a room matches the model's, for a piece anywhere in a maze, at any angle" (seed: Int) {
  var rng = random.new(seed)
  ways = listings(traced(random_maze(edit rng), 8))
  for _ in 0..10 {
    angle = if rng.chance(0.5) { 0.0 } else { rng.float() * 7 }
    maze = turned(ways[rng.below(ways.size)], angle, (0, 0))
    piece = turned(random_outline(edit rng, 56), angle, (0, 0))
    found = room(piece, maze)
    metres = F64(found?.length else 0) / 1e6
    expect (metres - model_room(piece, maze)).abs() <= 0.000_051
    if found is some(line) {
      expect model_edge_distance(line.end, maze) < 0.000_002
      expect (model_edge_distance(line.end, piece) - metres).abs() <= 0.000_053
    }
  }
}
