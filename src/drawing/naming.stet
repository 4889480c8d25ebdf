// Places and paints the names of the pieces, areas and obstacles. `list_names` finds each name's
// spots beside its outline, and `paint_names` picks among those once the markers are placed.
import markup
import unicode
import vectors { Vec2, vec2 }
import ../audit { Plan }
import ./canvas {
  Frame, View, are_apart, collide, frame_around, in_pixels, max_moved, middle_near, number,
  picture_width,
}
import ./marking { Marker }
import ./skyline { Skyline, column_at }

part proofs/naming

// In pixels.
const name_height = 18.0
const standoff = 10.0  // between a name and the part of its outline that it faces
const step = 4.0       // between one spot and the next

// The ways out from an outline, best first: over it, under it, to its right and to its left.
const sides: List<Vec2<F64>> = [vec2(0, -1), vec2(0, 1), vec2(1, 0), vec2(-1, 0)]

// Somewhere that a name may go. The frame is a generous guess, so the anchor says which part of it
// the text fills.
pub data Spot { frame: Frame, anchor: Anchor = :middle }
pub type Anchor = start | middle | end

// A name, and the spots where it may go, best first.
pub type Name { text: Text, spots: List<Spot> }

pub fn Name.first_frame(self) -> Frame { @spots[0].frame }

// The pieces' names come first, so the others make way for them. If there are too many names to
// move, each has one spot, except that those of areas and obstacles still move if they are few.
pub fn list_names(plan: Plan, view: View) -> List<Name> {
  solids = plan.pieces.map(piece => (piece.name, piece.outline))
    + plan.obstacles.map(obstacle => (obstacle.name, obstacle.outline))
  all = solids + plan.areas().map(area => (area.name, area.outline))
  are_few = all.size <= max_moved
  others_are_few = all.size - plan.pieces.size <= max_moved
  shapes = if are_few { solids.map(((_, outline)) => view.frame(outline)) } else { [] }
  List.filled_by(all.size, i => {
    (text, outline) = all[i]
    corners = outline.map(corner => view.pixel(corner))
    may_move = if i < plan.pieces.size { are_few } else { others_are_few }
    Name {
      text,
      spots: if may_move { find_spots(text, corners, shapes) } else { [best_spot(text, corners)] },
    }
  })
}

pub fn paint_names(names: [Name], markers: [Marker]) -> List<Html> {
  placed = move_names(names.map(name => name.spots), markers)
  List.filled_by(names.size, i => name_label(placed[i], names[i].text))
}

// Returns the name's spots, best first. None is across a mouth of the outline, unless they all are.
// After the usual one come those that lie on the fewest of the `shapes`.
fn find_spots(text: Str, corners: [Vec2<F64>], shapes: [Frame]) -> List<Spot> {
  size = vec2(name_width(text), name_height)
  skylines = sides.map(out => Skyline(corners, out))
  mouths = skylines.flat_map(side => side.mouths(standoff))
  beside = skylines
    .flat_map(side => spots_along(side, size))
    .filter(((spot, _)) => spot.frame.left >= 0 and spot.frame.right() <= picture_width)
    .map(((spot, offset)) => (spot, shapes.count(shape => spot.frame.shared(shape) > 0), offset))
    .sorted_by(((_, count, offset)) => (count, offset))

  all = [usual_spot(text, corners)] + beside.map(((spot, _, _)) => spot)
  clear = all.filter(spot => overhang(spot, mouths) == 0)
  if clear.is_empty() { all.sorted_by(spot => overhang(spot, mouths)) } else { clear }
}

// The first of those, which is quicker to find alone.
fn best_spot(text: Str, corners: [Vec2<F64>]) -> Spot {
  usual = usual_spot(text, corners)
  mouths = sides.flat_map(out => Skyline(corners, out).mouths(standoff))
  if overhang(usual, mouths) == 0 { usual } else { find_spots(text, corners, [])[0] }
}

// It's over the highest corners, since the middle of a concave piece may be outside it.
fn usual_spot(text: Str, corners: [Vec2<F64>]) -> Spot {
  top = corners.map(corner => corner.y).min() else panic("an outline has corners")
  highest = corners.filter(corner => corner.y == top)
  size = vec2(name_width(text), name_height)
  x = middle_near((highest[0].x + highest[highest.size - 1].x) / 2, size.x)
  Spot { frame: frame_around(vec2(x, top - standoff - size.y / 2), size) }
}

// This is a generous guess, since the viewer picks the font.
fn name_width(text: Str) -> F64 {
  F64(11 * unicode.display_width(text) + text.bytes.sum(letter => extra_width(letter)))
}

table extra_width(letter: u8) -> Int {
  'm' or 'w' or 'M' or 'W' or '@' or '%' => 4
  'A'..='Z'                              => 1
  else                                   => 0
}

fn overhang(spot: Spot, mouths: [Frame]) -> Int { mouths.sum(mouth => spot.frame.shared(mouth)) }

// Slides a name along one side. Each spot comes with how far it is from the side's middle.
fn spots_along(side: Skyline, size: Vec2<F64>) -> List<(Spot, F64)> {
  half = vec2(size.dot(side.out.perpendicular().abs()), size.dot(side.out.abs())) / 2
  middle = F64(side.heights.size) / 2
  peak = side.heights.max() else panic("an outline has corners")
  steps = column_at((middle + half.x) / step)
  List.filled_by(2 * steps + 1, i => {
    along = middle + step * F64(i - steps)

    // It rests on the highest column that's under it, or within a step of its ends.
    column = side.highest_near(along, half.x + step)
    height = side.heights[column]
    at = side.pixel(along, height + standoff + half.y)

    // If its text is shorter than the guess, it has to stay at the end that's by the outline.
    lean = (side.pixel(F64(column), height).x - at.x) / size.x
    anchor: Anchor = if lean < -0.25 { :start } else if lean > 0.25 { :end } else { :middle }
    (Spot { frame: frame_around(at, size), anchor }, (along - middle).abs() + peak - height)
  })
}

// Chooses one of each name's spots. A name starts at its first, and moves if it overlaps another
// name or a marker and has a spot that's free. If it can, it keeps off the markers' lines too.
fn move_names(spots: [List<Spot>], markers: [Marker]) -> List<Spot> {
  require every list in spots { list.size > 0 }

  claim result.size == spots.size and every i, chosen in result { spots[i].has(chosen) }

  // A name that overlaps anything has stayed where it started, and has no free spot.
  claim every i, chosen in result {
    is_clear(chosen.frame, i, result, markers)
      or (chosen == spots[i][0]
        and every spot in spots[i] { not is_clear(spot.frame, i, result, markers) })
  }

  // A name that moves may free a spot for one that had none. But nothing ever moves onto a name, so
  // each moves at most twice: to a free spot, and to one that no line crosses.
  var placed = spots.map(list => list[0])
  loop {
    // A name only ever moves to a spot that overlaps nothing.
    invariant are_placed(placed, spots, markers)

    var has_moved = false

    // Later names make way first.
    for i in reverse 0..spots.size {
      invariant has_moved or every j in i..spots.size { is_at_rest(j, spots[j], placed, markers) }

      placed[i] = better_spot(i, spots[i], placed, markers) else continue
      has_moved = true
    }

    if not has_moved { return placed }
  }
}

fn better_spot(name: Size, spots: [Spot], placed: [Spot], markers: [Marker]) -> Spot? {
  require name < placed.size

  claim if result is some(spot) {
    spots.has(spot) and is_clear(spot.frame, name, placed, markers)
  } else {
    is_at_rest(name, spots, placed, markers)
  }

  // A large plan's names have one spot each, so this keeps it from taking quadratic time.
  if spots == [placed[name]] { return none }

  is_covered = not has_room(placed[name].frame, name, placed, markers)
  if not is_covered and not is_crossed(placed[name].frame, markers) { return none }

  first_free = try spots.find_where(spot => has_room(spot.frame, name, placed, markers))
  uncrossed = spots[first_free..].first_where(
    spot => has_room(spot.frame, name, placed, markers) and not is_crossed(spot.frame, markers)
  )
  if is_covered { uncrossed else spots[first_free] } else { uncrossed }
}

// Whether the frame keeps off the markers, and off all of the names but this one.
fn has_room(frame: Frame, name: Size, placed: [Spot], markers: [Marker]) -> Bool {
  claim result == is_clear(frame, name, placed, markers)

  for i, other in placed {
    if i != name and not are_apart(frame, other.frame) { return false }
  }

  markers.all(marker => are_apart(frame, marker.frame))
}

fn is_crossed(frame: Frame, markers: [Marker]) -> Bool {
  markers.any(marker => marker.line_meets(frame))
}

fn name_label(spot: Spot, text: Str) -> Html {
  frame = spot.frame
  y = number(in_pixels(frame.top) + 14)
  match spot.anchor {
    :middle => "<text x='{number(in_pixels(frame.left + frame.width / 2))}' y='{y}'>{text}</text>\n"
    :start =>
      "<text x='{number(in_pixels(frame.left))}' y='{y}' text-anchor='start'>{text}</text>\n"
    :end => "<text x='{number(in_pixels(frame.right()))}' y='{y}' text-anchor='end'>{text}</text>\n"
  }
}
