// An outline as it's seen from one side, and the mouths that open on that side. Lengths are pixels.
import vectors { Vec2, vec2 }
import ./canvas { Frame, frame_around, in_pixels, picture_width }

// A dent that's no deeper than this is hard to see, so it isn't a mouth.
const max_dent = 3.0

// The outline is cut into columns that are a pixel wide, the first of which starts `start` along
// the side. Each height is how far `out` the outline reaches in a column.
pub data Skyline { out: Vec2<F64>, start: F64, heights: List<F64> }

pub fn Skyline.new(corners: [Vec2<F64>], out: Vec2<F64>) -> Skyline {
  start = corners.map(corner => corner.dot(out.perpendicular())).min()
    else panic("an outline has corners")
  seen = corners.map(corner => vec2(corner.dot(out.perpendicular()) - start, corner.dot(out)))
  var heights = List<F64>()
  for i, corner in seen {
    next = seen[(i + 1) % seen.size]
    (left, right) = if corner.x <= next.x { (corner, next) } else { (next, corner) }
    heights.grow_to(column_at(right.x) + 1, -F64.infinity())
    for column in column_at(left.x)..=column_at(right.x) {
      heights[column] = max(heights[column], highest_in(F64(column), left, right))
    }
  }

  Skyline { out, start, heights }
}

pub fn column_at(x: F64) -> Int {
  x.floor().to_int() else panic("it's a length in the picture")
}

// How high the edge from `left` to `right` gets in the column that starts at `x`.
fn highest_in(x: F64, left: Vec2<F64>, right: Vec2<F64>) -> F64 {
  if left.x == right.x { return max(left.y, right.y) }

  at = if left.y < right.y { min(x + 1, right.x) } else { max(x, left.x) }
  left.y + (right.y - left.y) * (at - left.x) / (right.x - left.x)
}

pub fn Skyline.pixel(self, along: F64, height: F64) -> Vec2<F64> {
  @out.perpendicular() * (@start + along) + @out * height
}

// A mouth is a bay that would hold some rain from this side. Each frame covers one from lip to lip,
// and all that's in front of it. It has a `margin` at each side, since it may open at a slant.
pub fn Skyline.mouths(self, margin: F64) -> List<Frame> {
  (depths, lips) = (@rain_depths(), @hull())
  var mouths = List<Frame>()
  for i in 1..lips.size {
    (first, end) = (lips[i - 1] + 1, lips[i])
    if depths[first..end].all(depth => depth <= max_dent) { continue }

    floor = @heights[first..end].min() else panic("it holds rain")
    from = @pixel(F64(first) - margin, floor)
    to = @pixel(F64(end) + margin, floor + 2 * in_pixels(picture_width))
    mouths.push(frame_around((from + to) / 2, (to - from).abs()))
  }

  mouths
}

// Rain fills a column up to the lower of the highest points on its two sides.
fn Skyline.rain_depths(self) -> List<F64> {
  var before = copy @heights, after = copy @heights
  for i in 1..before.size { before[i] = max(before[i - 1], before[i]) }
  for i in reverse 1..after.size { after[i - 1] = max(after[i - 1], after[i]) }
  List.filled_by(@heights.size, i => min(before[i], after[i]) - @heights[i])
}

// The columns that a string would touch, if it were stretched over them all.
fn Skyline.hull(self) -> List<Size> {
  var touched = List<Size>()
  for column in 0..@heights.size {
    while touched.last_items(2) is [a, b]
        and (@top(b) - @top(a)).cross(@top(column) - @top(a)) > 0 {
      _ = touched.pop()
    }

    touched.push(column)
  }

  touched
}

fn Skyline.top(self, column: Size) -> Vec2<F64> { vec2(F64(column), @heights[column]) }

// The highest column that's within `reach` of `along`, and the nearest among equals.
pub fn Skyline.highest_near(self, along: F64, reach: F64) -> Size {
  first = max(column_at(along - reach), 0)
  var best = first
  for column in first..min(column_at(along + reach) + 1, @heights.size) {
    is_nearer = F64(column) <= along
    if @heights[column] > @heights[best] or (@heights[column] == @heights[best] and is_nearer) {
      best = column
    }
  }

  best
}
