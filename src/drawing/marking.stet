// Places and paints the markers, which hold the violations' numbers. Each hangs under its place,
// and moves if it would hide something there.
import markup
import math { tau }
import vectors { Vec2, vec2 }
import ../report { Violation }
import ../segments { Point }
import ./canvas {
  Frame, Position, View, are_apart, collide, from_pixels, in_pixels, max_moved, middle_near, number,
  pair, picture_width, pixel,
}
import ./palette

part proofs/marking

const marker_height = 20 * pixel

// A marker hangs this far under its place, where it won't hide a small overlap.
const drop = 16 * pixel

pub data Marker { place: Position, frame: Frame }

// The markers, and for each of them the report's numbers that it holds.
pub data Marking { markers: List<Marker>, texts: List<Text> }

// A marker that has to move keeps off the `names` if it can.
pub fn place_markers(violations: [Violation], names: [Frame], view: View) -> Marking {
  var numbers = Map<Point, List<Text>>(), hung = List<Marker>(), texts = List<Text>()
  for i, violation in violations { numbers.get_or_insert(violation.place, []).push("{i + 1}") }
  for place, here in numbers {
    for text in marker_texts(here) {
      hung.push(hang(view.pixel(place), marker_width(text)))
      texts.push(text)
    }
  }

  Marking { markers: if hung.size <= max_moved { move_markers(hung, names) } else { hung }, texts }
}

// The numbers at one place share a marker, unless it would be wider than the picture.
fn marker_texts(numbers: [Text]) -> List<Text> {
  all = numbers.join(",")
  if marker_width(all) <= in_pixels(picture_width) {
    [all]
  } else {
    numbers.chunks(5).map(few => few.join(","))
  }
}

fn marker_width(text: Str) -> F64 { 12 + 8 * F64(text.size) }

fn hang(at: Vec2<F64>, width: F64) -> Marker {
  place = Position { x: from_pixels(at.x), y: from_pixels(at.y) }
  frame = Frame {
    left: from_pixels(middle_near(at.x, width) - width / 2),
    top: place.y + drop,
    width: from_pixels(width),
    height: marker_height,
  }

  Marker { place, frame }
}

// Leaves each marker where it hangs, unless it would hide a place or an earlier marker. Those that
// would are moved, and if possible not onto one of the `names`.
fn move_markers(hung: [Marker], names: [Frame]) -> List<Marker> {
  claim result.size == hung.size and every i, marker in result { is_intact(marker, hung[i]) }
  claim every i, marker in result {
    every j in 0..i { not collide(marker.frame, result[j].frame) }
  }

  claim every marker in result { hides_no_place(marker.frame, hung) }
  claim every i, marker in result {
    if is_in_nothings_way(hung, i) { marker == hung[i] }
  }

  // All that stay are settled first, so that one that moves can't push them out.
  var settled = List<Marker?>()
  for i, marker in hung {
    invariant settled.size == i and is_sound(settled, hung)

    settled.push(if is_free(marker.frame, hung, settled) { marker } else { none })
  }

  for i, marker in hung {
    invariant settled.size == hung.size and is_sound(settled, hung)
    invariant every j in 0..i { settled[j] is not none }

    if settled[i] is none { settled[i] = moved(marker, hung, settled, names) }
  }

  settled.map(marker => marker else never)
}

// Whether the frame hides no place, and no marker that's settled.
fn is_free(frame: Frame, hung: [Marker], settled: [Marker?]) -> Bool {
  claim result == (avoids(frame, settled) and hides_no_place(frame, hung))

  settled.all(entry => if entry is some(other) { are_apart(frame, other.frame) } else { true })
    and hung.all(other => are_apart(frame, around(other.place, 0)))
}

fn around(at: Position, reach: Int) -> Frame {
  Frame { left: at.x - reach, top: at.y - reach, width: 2 * reach, height: 2 * reach }
}

fn span(a: Position, b: Position) -> Frame {
  Frame {
    left: min(a.x, b.x),
    top: min(a.y, b.y),
    width: (a.x - b.x).abs(),
    height: (a.y - b.y).abs(),
  }
}

// Searches outward from the marker's place for the free frame with the least clutter.
fn moved(marker: Marker, hung: [Marker], settled: [Marker?], names: [Frame]) -> Marker {
  claim is_intact(result, marker)
    and avoids(result.frame, settled)
    and hides_no_place(result.frame, hung)

  // In a crowd it starts further out, since a tight ring of markers would wall in the other lines.
  place = marker.place.in_pixels()
  crowd = hung.count(other => (other.place.in_pixels() - place).length() < 50)
  nearest = in_pixels(drop + marker_height / 2) + 3 * F64(crowd)

  var best = below_all(marker, hung, settled), least = Int.max_value()
  for step in 0..1000 {
    // Turning by the golden angle spreads the tries evenly.
    tried = toward(marker, 0.381966 * tau * F64(step), nearest + 0.3 * F64(step))
    if tried.frame.top < pixel or not is_free(tried.frame, hung, settled) { continue }

    // Every step out costs 1, so a long line has to be worth it.
    cost = step + clutter(tried, hung, settled, names)
    if cost < least { (best, least) = (tried, cost) }
    if least <= step { break }
  }

  best
}

// There's always room here, since the picture can grow downward.
fn below_all(marker: Marker, hung: [Marker], settled: [Marker?]) -> Marker {
  claim is_intact(result, marker)
    and avoids(result.frame, settled)
    and hides_no_place(result.frame, hung)

  var lowest = 0
  for i, other in hung {
    invariant lowest >= 0 and every j in 0..i { hung[j].place.y <= lowest }

    lowest = max(lowest, other.place.y)
  }

  for i, entry in settled {
    invariant every j in 0..i {
      if settled[j] is some(other) { other.frame.top + other.frame.height <= lowest }
    }

    if entry is some(other) { lowest = max(lowest, other.frame.bottom()) }
  }

  Marker { ..marker, frame: Frame { ..marker.frame, top: lowest + drop } }
}

// Puts the marker about `distance` pixels from its place, but not over a side of the picture.
fn toward(marker: Marker, angle: F64, distance: F64) -> Marker {
  Frame { width, height, .. } = marker.frame
  x = marker.place.x + from_pixels(angle.cos() * (distance + in_pixels(width - height) / 2))
  y = marker.place.y + from_pixels(angle.sin() * distance)
  left = (x - width / 2).clamp(0, picture_width - width)
  Marker { ..marker, frame: Frame { left, top: y - height / 2, width, height } }
}

// How much harder the marker and its line would make the drawing to follow.
fn clutter(marker: Marker, hung: [Marker], settled: [Marker?], names: [Frame]) -> Int {
  line = marker.line()
  var total = if names.all(name => are_apart(name, marker.frame)) { 0 } else { 500 }
  for entry in settled {
    other = entry else continue
    other_line = other.line()
    if line.meets(other.frame) { total += 1000 }
    if other_line.meets(marker.frame) { total += 1000 }
    if line.divides(other_line) and other_line.divides(line) { total += 50 }
  }

  // A line that runs through another's place could be taken to end there.
  total + 200 * hung.count(other => line.meets(around(other.place, 3 * pixel)))
}

type Line { start: Position, end: Position }

// From the place to the nearest position between the centres of the marker's round ends.
fn Marker.line(self) -> Line {
  radius = @frame.height / 2
  x = @place.x.clamp(@frame.left + radius, @frame.right() - radius)
  Line { start: @place, end: Position { x, y: @frame.top + radius } }
}

pub fn Marker.line_meets(self, frame: Frame) -> Bool { @line().meets(frame) }

// The pixel where the line from the place meets the marker's rim.
fn Marker.joint(self) -> Vec2<F64> {
  end = @line().end.in_pixels()
  end + (@place.in_pixels() - end).normalize_or_zero() * in_pixels(@frame.height / 2)
}

// A line through a frame cuts one of its diagonals.
fn Line.meets(self, frame: Frame) -> Bool {
  box = span(@start, @end)
  if box.right() < frame.left or frame.right() < box.left { return false }
  if box.bottom() < frame.top or frame.bottom() < box.top { return false }

  [(frame.top, frame.bottom()), (frame.bottom(), frame.top)].any(((from, to)) => @divides(Line {
    start: Position { x: frame.left, y: from },
    end: Position { x: frame.right(), y: to },
  }))
}

// Whether the other's ends are on opposite sides of this line.
fn Line.divides(self, other: Line) -> Bool { @side(other.start) * @side(other.end) < 0 }

fn Line.side(self, at: Position) -> Int {
  ((@end.x - @start.x) * (at.y - @start.y) - (@end.y - @start.y) * (at.x - @start.x)).sign()
}

// A white casing sets each dark line off from any colour, even a name's. The casings all come
// before the lines, so that none hides one, and the markers last, so that nothing hides a number.
pub fn Marking.paint(self) -> List<Html> {
  paths = @markers.map(marker => "M{pair(marker.place.in_pixels())}L{pair(marker.joint())}")
  casings = paths.map(path => stroked(path, palette.paper, 5))
  var parts: List<Html> = ["<g stroke-linecap=\"round\">\n{casings}</g>\n"]
  for path in paths { parts.push(stroked(path, palette.marker, 2)) }
  for i, marker in @markers { parts.push(marker_label(marker.frame, @texts[i])) }
  parts
}

fn stroked(path: Str, colour: Str, width: Int) -> Html {
  """
    <path d="{path}" stroke="{colour}" stroke-width="{width}"/>

    """
}

fn marker_label(frame: Frame, text: Str) -> Html {
  (left, top, width) = (in_pixels(frame.left), in_pixels(frame.top), in_pixels(frame.width))
  height = marker_height / pixel
  """
    <rect x="{number(left)}" y="{number(top)}" width="{number(width)}" height="{height}" rx="{height / 2}" fill="{palette.paper}" stroke="{palette.marker}"/>
    <text x="{number(left + width / 2)}" y="{number(top + 15)}" font-size="13" fill="{palette.marker}">{text}</text>

    """
}
