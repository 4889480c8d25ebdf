// Finds room in the drawing for the names, and for the markers that hold the violations' numbers.
import math { tau }
import vectors { Vec2, vec2 }
import ./drawing/canvas {
  Frame, Position, are_apart, collide, from_pixels, in_pixels, picture_width, pixel,
}

part proofs/layout

pub const marker_height = 20 * pixel

// A marker hangs this far under its place, where it won't hide a small overlap.
pub const drop = 16 * pixel

pub data Marker { place: Position, frame: Frame }

// Somewhere that a name may go. The frame is a generous guess, so the anchor says which part of it
// the text fills.
pub data Spot { frame: Frame, anchor: Anchor = :middle }
pub type Anchor = start | middle | end

// Leaves each marker where it hangs, unless it would hide a place or an earlier marker. Those that
// would are moved, and if possible not onto one of the `names`.
pub fn move_markers(hung: [Marker], names: [Frame]) -> List<Marker> {
  claim result.size == hung.size and every i, marker in result { is_intact(marker, hung[i]) }
  claim every i, marker in result {
    every j in 0..i { not collide(marker.frame, result[j].frame) }
  }

  claim every marker in result { hides_no_place(marker.frame, hung) }
  claim every i, marker in result {
    if is_in_nothings_way(hung, i) { marker == hung[i] }
  }

  // All that stay are settled first, so that one that moves can't push them out.
  var settled = List<Marker?>()
  for i, marker in hung {
    invariant settled.size == i and is_sound(settled, hung)

    settled.push(if is_free(marker.frame, hung, settled) { marker } else { none })
  }

  for i, marker in hung {
    invariant settled.size == hung.size and is_sound(settled, hung)
    invariant every j in 0..i { settled[j] is not none }

    if settled[i] is none { settled[i] = moved(marker, hung, settled, names) }
  }

  settled.map(marker => marker else never)
}

// Whether the frame hides no place, and no marker that's settled.
fn is_free(frame: Frame, hung: [Marker], settled: [Marker?]) -> Bool {
  claim result == (avoids(frame, settled) and hides_no_place(frame, hung))

  settled.all(entry => if entry is some(other) { are_apart(frame, other.frame) } else { true })
    and hung.all(other => are_apart(frame, around(other.place, 0)))
}

fn around(at: Position, reach: Int) -> Frame {
  Frame { left: at.x - reach, top: at.y - reach, width: 2 * reach, height: 2 * reach }
}

fn span(a: Position, b: Position) -> Frame {
  Frame {
    left: min(a.x, b.x),
    top: min(a.y, b.y),
    width: (a.x - b.x).abs(),
    height: (a.y - b.y).abs(),
  }
}

// Searches outward from the marker's place for the free frame with the least clutter.
fn moved(marker: Marker, hung: [Marker], settled: [Marker?], names: [Frame]) -> Marker {
  claim is_intact(result, marker)
    and avoids(result.frame, settled)
    and hides_no_place(result.frame, hung)

  // In a crowd it starts further out, since a tight ring of markers would wall in the other lines.
  place = marker.place.in_pixels()
  crowd = hung.count(other => (other.place.in_pixels() - place).length() < 50)
  nearest = in_pixels(drop + marker_height / 2) + 3 * F64(crowd)

  var best = below_all(marker, hung, settled), least = Int.max_value()
  for step in 0..1000 {
    // Turning by the golden angle spreads the tries evenly.
    tried = toward(marker, 0.381966 * tau * F64(step), nearest + 0.3 * F64(step))
    if tried.frame.top < pixel or not is_free(tried.frame, hung, settled) { continue }

    // Every step out costs 1, so a long line has to be worth it.
    cost = step + clutter(tried, hung, settled, names)
    if cost < least { (best, least) = (tried, cost) }
    if least <= step { break }
  }

  best
}

// There's always room here, since the picture can grow downward.
fn below_all(marker: Marker, hung: [Marker], settled: [Marker?]) -> Marker {
  claim is_intact(result, marker)
    and avoids(result.frame, settled)
    and hides_no_place(result.frame, hung)

  var lowest = 0
  for i, other in hung {
    invariant lowest >= 0 and every j in 0..i { hung[j].place.y <= lowest }

    lowest = max(lowest, other.place.y)
  }

  for i, entry in settled {
    invariant every j in 0..i {
      if settled[j] is some(other) { other.frame.top + other.frame.height <= lowest }
    }

    if entry is some(other) { lowest = max(lowest, other.frame.bottom()) }
  }

  Marker { ..marker, frame: Frame { ..marker.frame, top: lowest + drop } }
}

// Puts the marker about `distance` pixels from its place, but not over a side of the picture.
fn toward(marker: Marker, angle: F64, distance: F64) -> Marker {
  Frame { width, height, .. } = marker.frame
  x = marker.place.x + from_pixels(angle.cos() * (distance + in_pixels(width - height) / 2))
  y = marker.place.y + from_pixels(angle.sin() * distance)
  left = (x - width / 2).clamp(0, picture_width - width)
  Marker { ..marker, frame: Frame { left, top: y - height / 2, width, height } }
}

// How much harder the marker and its line would make the drawing to follow.
fn clutter(marker: Marker, hung: [Marker], settled: [Marker?], names: [Frame]) -> Int {
  line = marker.line()
  var total = if names.all(name => are_apart(name, marker.frame)) { 0 } else { 500 }
  for entry in settled {
    other = entry else continue
    other_line = other.line()
    if line.meets(other.frame) { total += 1000 }
    if other_line.meets(marker.frame) { total += 1000 }
    if line.divides(other_line) and other_line.divides(line) { total += 50 }
  }

  // A line that runs through another's place could be taken to end there.
  total + 200 * hung.count(other => line.meets(around(other.place, 3 * pixel)))
}

// Chooses one of each name's spots. A name starts at its first, and moves if it overlaps another
// name or a marker and has a spot that's free. If it can, it keeps off the markers' lines too.
pub fn move_names(spots: [List<Spot>], markers: [Marker]) -> List<Spot> {
  require every list in spots { list.size > 0 }

  claim result.size == spots.size and every i, chosen in result { spots[i].has(chosen) }

  // A name that overlaps anything has stayed where it started, and has no free spot.
  claim every i, chosen in result {
    is_clear(chosen.frame, i, result, markers)
      or (chosen == spots[i][0]
        and every spot in spots[i] { not is_clear(spot.frame, i, result, markers) })
  }

  // A name that moves may free a spot for one that had none. But nothing ever moves onto a name, so
  // each moves at most twice: to a free spot, and to one that no line crosses.
  var placed = spots.map(list => list[0])
  loop {
    invariant are_placed(placed, spots, markers)

    var has_moved = false

    // Later names make way first.
    for i in reverse 0..spots.size {
      invariant has_moved or every j in i..spots.size { is_at_rest(j, spots[j], placed, markers) }

      placed[i] = better_spot(i, spots[i], placed, markers) else continue
      has_moved = true
    }

    if not has_moved { return placed }
  }
}

fn better_spot(name: Size, spots: [Spot], placed: [Spot], markers: [Marker]) -> Spot? {
  require name < placed.size

  claim if result is some(spot) {
    spots.has(spot) and is_clear(spot.frame, name, placed, markers)
  } else {
    is_at_rest(name, spots, placed, markers)
  }

  // A large plan's names have one spot each, so this keeps it from taking quadratic time.
  if spots == [placed[name]] { return none }

  is_covered = not has_room(placed[name].frame, name, placed, markers)
  if not is_covered and not is_crossed(placed[name].frame, markers) { return none }

  first_free = try spots.find_where(spot => has_room(spot.frame, name, placed, markers))
  uncrossed = spots[first_free..].first_where(
    spot => has_room(spot.frame, name, placed, markers) and not is_crossed(spot.frame, markers)
  )
  if is_covered { uncrossed else spots[first_free] } else { uncrossed }
}

// Whether the frame keeps off the markers, and off all of the names but this one.
fn has_room(frame: Frame, name: Size, placed: [Spot], markers: [Marker]) -> Bool {
  claim result == is_clear(frame, name, placed, markers)

  for i, other in placed {
    if i != name and not are_apart(frame, other.frame) { return false }
  }

  markers.all(marker => are_apart(frame, marker.frame))
}

fn is_crossed(frame: Frame, markers: [Marker]) -> Bool {
  markers.any(marker => marker.line().meets(frame))
}

type Line { start: Position, end: Position }

// From the place to the nearest position between the centres of the marker's round ends.
fn Marker.line(self) -> Line {
  radius = @frame.height / 2
  x = @place.x.clamp(@frame.left + radius, @frame.right() - radius)
  Line { start: @place, end: Position { x, y: @frame.top + radius } }
}

// The pixel where the line from the place meets the marker's rim.
pub fn Marker.joint(self) -> Vec2<F64> {
  end = @line().end.in_pixels()
  end + (@place.in_pixels() - end).normalize_or_zero() * in_pixels(@frame.height / 2)
}

// A line through a frame cuts one of its diagonals.
fn Line.meets(self, frame: Frame) -> Bool {
  box = span(@start, @end)
  if box.right() < frame.left or frame.right() < box.left { return false }
  if box.bottom() < frame.top or frame.bottom() < box.top { return false }

  [(frame.top, frame.bottom()), (frame.bottom(), frame.top)].any(((from, to)) => @divides(Line {
    start: Position { x: frame.left, y: from },
    end: Position { x: frame.right(), y: to },
  }))
}

// Whether the other's ends are on opposite sides of this line.
fn Line.divides(self, other: Line) -> Bool { @side(other.start) * @side(other.end) < 0 }

fn Line.side(self, at: Position) -> Int {
  ((@end.x - @start.x) * (at.y - @start.y) - (@end.y - @start.y) * (at.x - @start.x)).sign()
}
