// Reads the markers back from a drawing's SVG, for the tests. It calls none of the drawing's code.
import vectors { Vec2, vec2 }

// A marker's box, and its text with the middle of that text's baseline.
pub data Seen { left: F64, right: F64, top: F64, bottom: F64, text: Text, text_at: Vec2<F64> }

pub fn Seen.overlaps(self, other: Seen) -> Bool {
  @left < other.right and other.left < @right and @top < other.bottom and other.top < @bottom
}

pub fn markers_in(picture: Str) -> List<Seen> {
  elements = picture.lines()
  var seen = List<Seen>()
  for i, box in elements {
    if not box.contains(" rx=") { continue }
    (left, top, label) = (length(box, "x"), length(box, "y"), elements[i + 1])
    seen.push(Seen {
      left,
      right: left + length(box, "width"),
      top,
      bottom: top + length(box, "height"),
      text: between(label, ">", "<"),
      text_at: vec2(length(label, "x"), length(label, "y")),
    })
  }

  seen
}

fn length(element: Str, attribute: Str) -> F64 {
  between(element, " {attribute}=\"", "\"").to_float() else panic("it's a number")
}

fn between(text: Str, before: Str, after: Str) -> Text {
  rest = text.cut_text(before).1 else panic("it isn't drawn")
  rest.cut_text(after).0
}
