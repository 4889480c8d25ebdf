// Finds the spots beside an outline where its name can go. Lengths are pixels, and y points down.
import unicode
import vectors { Vec2, vec2 }
import ./drawing/canvas { Frame, from_pixels, in_pixels, picture_width }
import ./layout { Spot }

const name_height = 18.0
const standoff = 10.0  // between a name and the part of its outline that it faces
const step = 4.0       // between one spot and the next

// A dent that's no deeper than this is hard to see, so it isn't a mouth.
const max_dent = 3.0

// The ways out from an outline, best first: over it, under it, to its right and to its left.
const sides: List<Vec2<F64>> = [vec2(0, -1), vec2(0, 1), vec2(1, 0), vec2(-1, 0)]

// Returns the name's spots, best first. None is across a mouth of the outline, unless they all are.
// After the usual one come those that lie on the fewest of the `shapes`.
pub fn spots(text: Str, corners: [Vec2<F64>], shapes: [Frame]) -> List<Spot> {
  size = vec2(name_width(text), name_height)
  skylines = sides.map(out => skyline(corners, out))
  mouths = skylines.flat_map(side => side.mouths())
  beside = skylines
    .flat_map(side => side.spots(size))
    .filter(((spot, _)) => spot.frame.left >= 0 and spot.frame.right() <= picture_width)
    .map(((spot, offset)) => (spot, shapes.count(shape => spot.frame.shared(shape) > 0), offset))
    .sorted_by(((_, count, offset)) => (count, offset))

  all = [usual_spot(text, corners)] + beside.map(((spot, _, _)) => spot)
  clear = all.filter(spot => overhang(spot, mouths) == 0)
  if clear.is_empty() { all.sorted_by(spot => overhang(spot, mouths)) } else { clear }
}

// The first of those, which is quicker to find alone.
pub fn best_spot(text: Str, corners: [Vec2<F64>]) -> Spot {
  usual = usual_spot(text, corners)
  mouths = sides.flat_map(out => skyline(corners, out).mouths())
  if overhang(usual, mouths) == 0 { usual } else { spots(text, corners, [])[0] }
}

// It's over the highest corners, since the middle of a concave piece may be outside it.
fn usual_spot(text: Str, corners: [Vec2<F64>]) -> Spot {
  top = corners.map(corner => corner.y).min() else panic("an outline has corners")
  highest = corners.filter(corner => corner.y == top)
  size = vec2(name_width(text), name_height)
  x = canvas.middle_near((highest[0].x + highest[highest.size - 1].x) / 2, size.x)
  Spot { frame: frame_around(vec2(x, top - standoff - size.y / 2), size) }
}

// This is a generous guess, since the viewer picks the font.
fn name_width(text: Str) -> F64 {
  F64(11 * unicode.display_width(text) + text.bytes.sum(letter => extra_width(letter)))
}

table extra_width(letter: u8) -> Int {
  'm' or 'w' or 'M' or 'W' or '@' or '%' => 4
  'A'..='Z'                              => 1
  else                                   => 0
}

fn frame_around(middle: Vec2<F64>, size: Vec2<F64>) -> Frame {
  (width, height) = (from_pixels(size.x), from_pixels(size.y))
  Frame {
    left: from_pixels(middle.x) - width / 2,
    top: from_pixels(middle.y) - height / 2,
    width,
    height,
  }
}

fn overhang(spot: Spot, mouths: [Frame]) -> Int { mouths.sum(mouth => spot.frame.shared(mouth)) }

// An outline as it's seen from one side. It's cut into columns that are a pixel wide, the first of
// which starts `start` along that side. Each height is how far out the outline reaches in a column.
type Skyline { out: Vec2<F64>, start: F64, heights: List<F64> }

fn skyline(corners: [Vec2<F64>], out: Vec2<F64>) -> Skyline {
  start = corners.map(corner => corner.dot(out.perpendicular())).min()
    else panic("an outline has corners")
  seen = corners.map(corner => vec2(corner.dot(out.perpendicular()) - start, corner.dot(out)))
  var heights = List<F64>()
  for i, corner in seen {
    next = seen[(i + 1) % seen.size]
    (left, right) = if corner.x <= next.x { (corner, next) } else { (next, corner) }
    heights.grow_to(column_at(right.x) + 1, -F64.infinity())
    for column in column_at(left.x)..=column_at(right.x) {
      heights[column] = max(heights[column], highest_in(F64(column), left, right))
    }
  }

  Skyline { out, start, heights }
}

fn column_at(x: F64) -> Int {
  x.floor().to_int() else panic("it's a length in the picture")
}

// How high the edge from `left` to `right` gets in the column that starts at `x`.
fn highest_in(x: F64, left: Vec2<F64>, right: Vec2<F64>) -> F64 {
  if left.x == right.x { return max(left.y, right.y) }

  at = if left.y < right.y { min(x + 1, right.x) } else { max(x, left.x) }
  left.y + (right.y - left.y) * (at - left.x) / (right.x - left.x)
}

fn Skyline.pixel(self, along: F64, height: F64) -> Vec2<F64> {
  @out.perpendicular() * (@start + along) + @out * height
}

// A mouth is a bay that would hold some rain from this side. Each frame covers one from lip to lip,
// and all that's in front of it. It has a margin at each side, since it may open at a slant.
fn Skyline.mouths(self) -> List<Frame> {
  (depths, lips) = (@rain_depths(), @hull())
  var mouths = List<Frame>()
  for i in 1..lips.size {
    (first, end) = (lips[i - 1] + 1, lips[i])
    if depths[first..end].all(depth => depth <= max_dent) { continue }

    floor = @heights[first..end].min() else panic("it holds rain")
    from = @pixel(F64(first) - standoff, floor)
    to = @pixel(F64(end) + standoff, floor + 2 * in_pixels(picture_width))
    mouths.push(frame_around((from + to) / 2, (to - from).abs()))
  }

  mouths
}

// Rain fills a column up to the lower of the highest points on its two sides.
fn Skyline.rain_depths(self) -> List<F64> {
  var before = copy @heights, after = copy @heights
  for i in 1..before.size { before[i] = max(before[i - 1], before[i]) }
  for i in reverse 1..after.size { after[i - 1] = max(after[i - 1], after[i]) }
  List.filled_by(@heights.size, i => min(before[i], after[i]) - @heights[i])
}

// The columns that a string would touch, if it were stretched over them all.
fn Skyline.hull(self) -> List<Size> {
  var touched = List<Size>()
  for column in 0..@heights.size {
    while touched.last_items(2) is [a, b]
        and (@top(b) - @top(a)).cross(@top(column) - @top(a)) > 0 {
      _ = touched.pop()
    }

    touched.push(column)
  }

  touched
}

fn Skyline.top(self, column: Size) -> Vec2<F64> { vec2(F64(column), @heights[column]) }

// Slides a name along this side. Each spot comes with how far it is from the side's middle.
fn Skyline.spots(self, size: Vec2<F64>) -> List<(Spot, F64)> {
  half = vec2(size.dot(@out.perpendicular().abs()), size.dot(@out.abs())) / 2
  middle = F64(@heights.size) / 2
  peak = @heights.max() else panic("an outline has corners")
  steps = column_at((middle + half.x) / step)
  List.filled_by(2 * steps + 1, i => {
    along = middle + step * F64(i - steps)

    // It rests on the highest column that's under it, or within a step of its ends.
    column = @highest_near(along, half.x + step)
    height = @heights[column]
    at = @pixel(along, height + standoff + half.y)

    // If its text is shorter than the guess, it has to stay at the end that's by the outline.
    lean = (@pixel(F64(column), height).x - at.x) / size.x
    anchor: layout.Anchor = if lean < -0.25 { :start } else if lean > 0.25 { :end } else { :middle }
    (Spot { frame: frame_around(at, size), anchor }, (along - middle).abs() + peak - height)
  })
}

// The highest column that's within `reach` of `along`, and the nearest among equals.
fn Skyline.highest_near(self, along: F64, reach: F64) -> Size {
  first = max(column_at(along - reach), 0)
  var best = first
  for column in first..min(column_at(along + reach) + 1, @heights.size) {
    is_nearer = F64(column) <= along
    if @heights[column] > @heights[best] or (@heights[column] == @heights[best] and is_nearer) {
      best = column
    }
  }

  best
}
