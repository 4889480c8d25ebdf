// Reads the markers and names back from a drawing's SVG, for the tests. It calls none of the
// drawing's code.
import vectors { Vec2, vec2 }

// A marker's or a name's box, and its text with the middle of that text's baseline.
pub data Seen { left: F64, right: F64, top: F64, bottom: F64, text: Text, text_at: Vec2<F64> }

pub fn Seen.overlaps(self, other: Seen) -> Bool {
  @left < other.right and other.left < @right and @top < other.bottom and other.top < @bottom
}

// How far the pixel is inside the marker, whose ends are round. It's negative outside.
pub fn Seen.depth(self, pixel: Vec2<F64>) -> F64 {
  beyond = max(max(@left + 10 - pixel.x, pixel.x - @right + 10), 0)
  10 - beyond.hypot(pixel.y - (@top + @bottom) / 2)
}

pub fn Seen.numbers(self) -> List<Int> {
  @text.split(',').map(number => number.to_int() else panic("it's a number"))
}

pub fn markers_in(picture: Str) -> List<Seen> {
  elements = picture.lines()
  var seen = List<Seen>()
  for i, box in elements {
    if not box.contains(" rx=") { continue }
    (left, top, label) = (length(box, "x"), length(box, "y"), elements[i + 1])
    seen.push(Seen {
      left,
      right: left + length(box, "width"),
      top,
      bottom: top + length(box, "height"),
      text: between(label, ">", "<"),
      text_at: vec2(length(label, "x"), length(label, "y")),
    })
  }

  seen
}

// Each number can be read, and followed to its place. Violation 1 is at the pixel `places[0]`.
pub fn expect_readable(picture: Str, places: [Vec2<F64>]) {
  (markers, lines) = (markers_in(picture), lines_in(picture))
  expect markers.flat_map(marker => marker.numbers()).sorted()
    == List.filled_by(places.size, i => i + 1)
  expect lines.size == markers.size

  size = point(between(picture, "viewBox=\"0 0 ", "\""))
  bottom = caption_top(picture)
  expect bottom + 60 <= size.y
  for i, marker in markers {
    expect 0 <= marker.left and marker.right <= size.x
    expect 0 <= marker.top and marker.bottom <= bottom
    expect not markers[..i].any(other => marker.overlaps(other))

    // Its text is inside it, in a wide font.
    half = vec2(4.2 * F64(marker.text.size) - 2 * F64(marker.text.count(",")), 0)
    expect marker.depth(marker.text_at - half) > 0
      and marker.depth(marker.text_at + half - vec2(0.0, 10.0)) > 0

    // Its line runs from its place, which no marker hides, to its rim.
    (start, end) = lines[i]
    for number in marker.numbers() { expect (start - places[number - 1]).length() < 0.01 }
    expect markers.all(other => other.depth(start) < 0)
    expect marker.depth(end).abs() < 0.02
  }

  // Whatever comes later in an SVG is painted on top.
  if not markers.is_empty() {
    // Each line lies on a white one. No white one lies on a line, and no name on either.
    beneath = picture.cut_text("stroke=\"#991b1b\"").0
    expect paths_in(beneath, "#ffffff") == lines and paths_in(picture, "#ffffff") == lines
    expect not between(picture, "stroke=\"#ffffff\"", " rx=").contains("<text")
    expect not between(picture, " rx=", "translate(").contains("<path")
  }
}

pub fn caption_top(picture: Str) -> F64 { point(between(picture, "translate(", ")")).y - 15 }

// The box that the name's letters fill, if each is as wide as an average one in a wide font.
pub fn name_in(picture: Str, name: Str) -> Seen {
  label = picture.lines().first_where(element => element.ends_with(">{name}</text>"))
    else panic("it isn't drawn")
  quoted = label.replace("'", "\"")
  (x, y, width) = (length(quoted, "x"), length(quoted, "y"), 8.5 * F64(name.size))
  left = if quoted.contains(`text-anchor="start"`) {
    x
  } else if quoted.contains(`text-anchor="end"`) {
    x - width
  } else {
    x - width / 2
  }

  Seen {
    left,
    right: left + width,
    top: y - 12,
    bottom: y + 3,
    text: name,
    text_at: vec2(left + width / 2, y),
  }
}

// Where each marker's line starts and ends.
pub fn lines_in(picture: Str) -> List<(Vec2<F64>, Vec2<F64>)> { paths_in(picture, "#991b1b") }

fn paths_in(picture: Str, colour: Str) -> List<(Vec2<F64>, Vec2<F64>)> {
  picture.lines()
    .filter(element => element.starts_with("<path") and element.contains(colour))
    .map(element => (point(between(element, "M", "L")), point(between(element, "L", "\""))))
}

fn point(pair: Str) -> Vec2<F64> {
  [x, y] = pair.words().filter_map(word => word.to_float()) else panic("it's two numbers")
  vec2(x, y)
}

fn length(element: Str, attribute: Str) -> F64 {
  between(element, " {attribute}=\"", "\"").to_float() else panic("it's a number")
}

fn between(text: Str, before: Str, after: Str) -> Text {
  rest = text.cut_text(before).1 else panic("it isn't drawn")
  rest.cut_text(after).0
}
