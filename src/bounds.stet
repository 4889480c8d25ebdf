// Upright boxes around outlines.
import ./outlines { Outline, are_apart, corners_keep, edge_end, winding, winding_before }
import ./segments { Point, cross, crosses, distance_formula, dot }
import ./units { Coordinate }

part proofs/bounds

pub data Bounds { left: Coordinate, right: Coordinate, bottom: Coordinate, top: Coordinate }

pub spec fn holds(box: Bounds, outline: Outline) -> Bool {
  every corner in outline {
    box.left <= corner.x <= box.right and box.bottom <= corner.y <= box.top
  }
}

pub fn around(outline: Outline) -> Bounds {
  claim holds(result, outline)

  first = outline[0]
  var box = Bounds { left: first.x, right: first.x, bottom: first.y, top: first.y }
  for corner in outline {
    box = Bounds {
      left: min(box.left, corner.x),
      right: max(box.right, corner.x),
      bottom: min(box.bottom, corner.y),
      top: max(box.top, corner.y),
    }
  }

  box
}

// Whether one box is at least `distance` beyond the other, along either axis.
pub fn Bounds.is_apart(self, other: Bounds, distance: Int) -> Bool {
  other.left - @right >= distance
    or @left - other.right >= distance
    or other.bottom - @top >= distance
    or @bottom - other.top >= distance
}
