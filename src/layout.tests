import ./drawing/canvas { Position, pixel }

// A frame that fills most of one cell, in a row of cells that are 100 pixels square.
fn cell(number: Int) -> Frame {
  Frame { left: 100 * number * pixel, top: 0, width: 90 * pixel, height: 90 * pixel }
}

// Where names end up, given the cells that each may take, those that have markers on them, and
// those that a line crosses.
fn cells_taken(cells: List<List<Int>>, marked: List<Int>, crossed: List<Int>) -> List<Int> {
  lines = crossed.map(number => Marker {
    place: Position { x: cell(number).left + 45 * pixel, y: 80 * pixel },
    frame: Frame { ..cell(number), top: 200 * pixel },
  })

  markers = marked.map(number => Marker {
    place: Position { x: cell(number).left + 45 * pixel, y: -16 * pixel },
    frame: cell(number),
  })

  move_names(cells.map(list => list.map(number => Spot { frame: cell(number) })), markers + lines)
    .map(spot => spot.frame.left / (100 * pixel))
}

test cells_taken {
  [[0, 1], [2, 3]], [], []            => [0, 2]
  [[0, 1], [0, 2]], [], []            => [0, 2]  // The later name makes way.
  [[0, 1], [0]], [], []               => [1, 0]  // Unless it can't.
  [[0, 1], [0, 1, 2], [1, 3]], [], [] => [0, 2, 1]
  [[0, 1, 2]], [0, 1], []             => [2]
  [[0, 1]], [0, 1], []                => [0]
  [[1, 2], [0, 1]], [0], [1]          => [2, 1]  // The first name frees a spot, after the second has looked.
  [[0, 1, 2]], [], [0, 1]             => [2]
  [[0, 1]], [], [0, 1]                => [0]
  [[0, 1, 2]], [0], [1]               => [2]
}
