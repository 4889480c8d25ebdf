// Outlines with deep bays, for the tests. No point inside one of these can see all of it, so a ray
// from a bay passes over its edges many times, in both directions.
import math { tau }
import random
import ./outlines { Outline }
import ./segments { Point }
import ./shapes { at }

// The squares of a grid that a piece covers, by their lower left corners.
pub type Cells = Set<(Int, Int)>

pub fn spiral() -> Cells {
  drawn([
    "#########",
    "#.......#",
    "#.#####.#",
    "#.#...#.#",
    "#.#.#.#.#",
    "#.#.###.#",
    "#.#.....#",
    "#.#######",
  ])
}

pub fn comb() -> Cells {
  drawn([
    "#.....#.#",
    "#.#...#.#",
    "#.#.#.#.#",
    "#.#.#.#.#",
    "#########",
  ])
}

fn drawn(rows: [Str]) -> Cells {
  var cells = Set<(Int, Int)>()
  for i, row in rows {
    for x, mark in row.bytes {
      if mark == '#' { cells.add((x, rows.size - 1 - i)) }
    }
  }

  cells
}

// Walls that wander and branch over a grid of 7 by 7, and never close a loop.
pub fn random_maze(edit rng: random.Rng) -> Cells {
  var trail: List<(Int, Int)> = [(2 * rng.below(4), 2 * rng.below(4))]
  var cells = Set.of(trail)
  while trail.last() is some((x, y)) {
    ways = [(x + 2, y), (x - 2, y), (x, y + 2), (x, y - 2)].filter(
      to => 0 <= to.0 < 7 and 0 <= to.1 < 7 and not cells.has(to)
    )
    if rng.choice(ways) is some(to) {
      cells.extend([((x + to.0) / 2, (y + to.1) / 2), to])
      trail.push(to)
    } else {
      _ = trail.pop()
    }
  }

  cells
}

// The outline of the cells, if each is `size` metres square.
pub fn traced(cells: Cells, size: F64) -> Outline {
  var next = Map<(Int, Int), (Int, Int)>()
  for (x, y) in cells {
    if not cells.has((x, y - 1)) { next[(x, y)] = (x + 1, y) }
    if not cells.has((x + 1, y)) { next[(x + 1, y)] = (x + 1, y + 1) }
    if not cells.has((x, y + 1)) { next[(x + 1, y + 1)] = (x, y + 1) }
    if not cells.has((x - 1, y)) { next[(x, y + 1)] = (x, y) }
  }

  var from = next.keys()[0], corners = List<Point>()
  for _ in 0..next.size {
    here = next.get(from) else panic("the boundary is closed")
    to = next.get(here) else panic("the boundary is closed")
    if from.0 != to.0 and from.1 != to.1 {
      corners.push(at(F64(here.0) * size, F64(here.1) * size))
    }

    from = here
  }

  corners
}

// A ring about the origin, from 4 m to 5 m out, with a share of its turn cut away. If that share is
// 0, the two ends touch.
pub fn cut_ring(share: F64) -> Outline {
  angles = List.filled_by(13, i => tau * (1 - share) * F64(i) / 12)
  angles.map(angle => at(5 * angle.cos(), 5 * angle.sin()))
    + angles.reversed().map(angle => at(4 * angle.cos(), 4 * angle.sin()))
}

// The same shape, listed from each corner in each direction.
pub fn listings(outline: Outline) -> List<Outline> {
  var all = List<Outline>()
  for first in 0..outline.size {
    listed = List.filled_by(outline.size, i => outline[(first + i) % outline.size])
    all.extend([listed, listed.reversed()])
  }

  all
}
