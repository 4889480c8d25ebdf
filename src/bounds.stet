// Upright boxes around outlines.
import ./outlines { Outline }
import ./units { Coordinate }

pub data Bounds { left: Coordinate, right: Coordinate, bottom: Coordinate, top: Coordinate }

pub fn around(outline: Outline) -> Bounds {
  first = outline[0]
  var box = Bounds { left: first.x, right: first.x, bottom: first.y, top: first.y }
  for corner in outline {
    box = Bounds {
      left: min(box.left, corner.x),
      right: max(box.right, corner.x),
      bottom: min(box.bottom, corner.y),
      top: max(box.top, corner.y),
    }
  }

  box
}

// Whether one box is at least `distance` beyond the other, along either axis.
pub fn Bounds.is_apart(self, other: Bounds, distance: Int) -> Bool {
  other.left - @right >= distance
    or @left - other.right >= distance
    or other.bottom - @top >= distance
    or @bottom - other.top >= distance
}
