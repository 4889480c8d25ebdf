// Draws an audited plan as SVG, with y pointing up. Nothing here affects the verdict.
import markup
import unicode
import vectors { Vec2, vec2 }
import ./audit { Audit, Conflict, Piece, Plan }
import ./bounds
import ./layout { Frame, Marker, Spot, from_pixels, in_pixels }
import ./outlines { Outline }
import ./report { Violation }
import ./segments { Point }
import ./units { metre }

// In pixels.
const picture_width = in_pixels(layout.picture_width)
const margin = 50.0
const plan_size = picture_width - 2 * margin
const caption_height = 70.0
const letter_width = 11.0  // This is a generous guess, since the viewer picks the font.

// Any more markers than this are left where they hang, since arranging them takes quadratic time.
const max_arranged = 100

// Maps micrometres to pixels. Viewers have too few digits to be given a map grid's coordinates.
type View { left: Int, top: Int, scale: F64, height: F64 }

fn View.pixel(self, point: Point) -> Vec2<F64> {
  vec2(F64(point.x - @left), F64(@top - point.y)) * @scale + margin
}

// Fits every zone into the picture.
fn fit(pieces: [Piece], clearances: [Int]) -> View {
  if pieces.is_empty() {
    return View { left: 0, top: 0, scale: 100 / F64(metre), height: 0 }
  }

  var left = Int.max_value(), right = Int.min_value()
  var bottom = Int.max_value(), top = Int.min_value()
  for i, piece in pieces {
    box = bounds.around(piece.outline)
    left = min(left, box.left - clearances[i])
    right = max(right, box.right + clearances[i])
    bottom = min(bottom, box.bottom - clearances[i])
    top = max(top, box.top + clearances[i])
  }

  scale = plan_size / F64(max(right - left, top - bottom))
  View { left, top, scale, height: F64(top - bottom) * scale }
}

pub fn draw(plan: Plan, found: Audit, violations: [Violation]) -> Text {
  pieces = plan.pieces
  clearances = found.zones.map(zone => zone?.clearance else 0)  // With no rule, no zone is drawn.
  view = fit(pieces, clearances)
  var shapes = List<Html>(), zones = List<Html>(), uses = List<Html>(), names = List<Html>()
  for i, piece in pieces {
    shapes.push("""
      <path id="piece{i}" d="{outline_path(piece.outline, view)}"/>
      <path id="zone{i}" d="{zone_path(piece.outline, clearances[i], view)}"/>
      <clipPath id="within{i}"><use href="#zone{i}"/><use href="#piece{i}"/></clipPath>

      """)

    // The fill covers all of the stroke but the zone's outer edge.
    zones.push("""
      <g opacity="0.4"><use href="#zone{i}" stroke="#14532d" stroke-width="3"/><use href="#zone{i}"/></g>

      """)
    uses.push("<use href='#piece{i}'/>")
    names.push(name_label(piece, view))
  }

  marks = markers(violations, pieces.map(piece => name_frame(piece, view)), view)
  var caption_y = view.height + 2 * margin
  for (marker, _) in marks {
    caption_y = max(caption_y, in_pixels(marker.frame.bottom()) + 20)
  }

  // The markers' lines come before all of the text, so that none is painted over a number.
  lines = marks.map(((marker, _)) => marker_line(marker))
  labels = marks.map(((marker, text)) => marker_label(marker.frame, text))
  width = number(picture_width)
  height = number(caption_y + caption_height)
  picture: Html = """
    <svg xmlns="http://www.w3.org/2000/svg" viewBox="0 0 {width} {height}" font-family="sans-serif" font-size="15">
    <rect width="100%" height="100%" fill="#ffffff"/>
    <defs>
    {shapes}</defs>
    <g fill="#86d19c">
    {zones}</g>
    <g fill="#ef4444" opacity="0.6">{found.conflicts.flat_map(illegal_overlap)}</g>
    <g fill="#cbd5e1">{uses}</g>
    <g fill="#991b1b">{found.conflicts.flat_map(intrusions)}</g>
    <g fill="none" stroke="#1e293b" stroke-width="1.5">{uses}</g>
    <g text-anchor="middle">
    {lines}{names}{labels}</g>
    {caption(report.verdict(found, violations), view, caption_y)}
    </svg>

    """
  picture.xml()
}

fn outline_path(outline: Outline, view: View) -> Text {
  "M" + outline.map(corner => pair(view.pixel(corner))).join("L") + "Z"
}

// A round-ended strip along each edge. They all wind the same way, so they fill as their union,
// which with the piece on top is its zone.
fn zone_path(outline: Outline, clearance: Int, view: View) -> Text {
  radius = F64(clearance) * view.scale
  arc = "A{number(radius)} {number(radius)} 0 0 0 "
  var path = ""
  for edge, corner in outline {
    start = view.pixel(corner)
    end = view.pixel(outlines.edge_end(outline, edge))
    if start == end { continue }

    // Each end is two quarter circles, since rounding moves a half circle's centre much further.
    ahead = (end - start) * (radius / (end - start).length())
    side = vec2(-ahead.y, ahead.x)
    path.add("M{pair(start + side)}L{pair(end + side)}")
    path.add("{arc}{pair(end + ahead)}{arc}{pair(end - side)}L{pair(start - side)}")
    path.add("{arc}{pair(start - ahead)}{arc}{pair(start + side)}Z")
  }

  path
}

fn illegal_overlap(conflict: Conflict) -> List<Html> {
  if not conflict.breaches.any(breach => breach is :forbidden_overlap(_) | :uncovered_overlap) {
    return []
  }

  ["<use href='#zone{conflict.first}' clip-path='url(#within{conflict.second})'/>"]
}

// The parts of each piece that are in the other's zone.
fn intrusions(conflict: Conflict) -> List<Html> {
  var parts = List<Html>()
  if conflict.breaches.any(breach => breach is :contact | :first_intrudes) {
    parts.push("<use href='#piece{conflict.first}' clip-path='url(#within{conflict.second})'/>")
  }

  if conflict.breaches.any(breach => breach is :contact | :second_intrudes) {
    parts.push("<use href='#piece{conflict.second}' clip-path='url(#within{conflict.first})'/>")
  }

  parts
}

// The name goes over the highest corner, since the middle of a concave piece may be outside it.
// Returns the middle of its baseline.
fn name_anchor(piece: Piece, view: View) -> Vec2<F64> {
  top = bounds.around(piece.outline).top
  highest = piece.outline.filter(corner => corner.y == top).map(corner => view.pixel(corner))
  at = (highest[0] + highest[highest.size - 1]) / 2
  vec2(label_middle(at.x, name_width(piece)), at.y - 14)
}

fn name_width(piece: Piece) -> F64 { letter_width * F64(unicode.display_width(piece.name)) }

fn name_frame(piece: Piece, view: View) -> Frame {
  (at, width) = (name_anchor(piece, view), from_pixels(name_width(piece)))
  Frame {
    left: from_pixels(at.x) - width / 2,
    top: from_pixels(at.y - 14),
    width,
    height: 18 * layout.pixel,
  }
}

fn name_label(piece: Piece, view: View) -> Html {
  at = name_anchor(piece, view)
  "<text x='{number(at.x)}' y='{number(at.y)}'>{piece.name}</text>\n"
}

// Returns each marker, with the report's numbers that it holds.
fn markers(violations: [Violation], names: [Frame], view: View) -> List<(Marker, Text)> {
  var numbers = Map<Point, List<Text>>(), hung = List<Marker>(), texts = List<Text>()
  for i, violation in violations { numbers.get_or_insert(violation.place, []).push("{i + 1}") }
  for place, here in numbers {
    for text in marker_texts(here) {
      hung.push(hang(view.pixel(place), marker_width(text)))
      texts.push(text)
    }
  }

  placed = if hung.size <= max_arranged { layout.arrange(hung, names) } else { hung }
  List.filled_by(texts.size, i => (placed[i], texts[i]))
}

// The numbers at one place share a marker, unless it would be wider than the picture.
fn marker_texts(numbers: [Text]) -> List<Text> {
  all = numbers.join(",")
  if marker_width(all) <= picture_width {
    [all]
  } else {
    numbers.chunks(5).map(few => few.join(","))
  }
}

fn marker_width(text: Str) -> F64 { 12 + 8 * F64(text.size) }

fn hang(at: Vec2<F64>, width: F64) -> Marker {
  place = Spot { x: from_pixels(at.x), y: from_pixels(at.y) }
  frame = Frame {
    left: from_pixels(label_middle(at.x, width) - width / 2),
    top: place.y + layout.drop,
    width: from_pixels(width),
    height: layout.marker_height,
  }

  Marker { place, frame }
}

fn marker_line(marker: Marker) -> Html {
  """
    <path d="M{pair(marker.place.in_pixels())}L{pair(marker.joint())}" stroke="#991b1b" stroke-width="2"/>

    """
}

fn marker_label(frame: Frame, text: Str) -> Html {
  (left, top, width) = (in_pixels(frame.left), in_pixels(frame.top), in_pixels(frame.width))
  """
    <rect x="{number(left)}" y="{number(top)}" width="{number(width)}" height="20" rx="10" fill="#ffffff" stroke="#991b1b"/>
    <text x="{number(left + width / 2)}" y="{number(top + 15)}" font-size="13" fill="#991b1b">{text}</text>

    """
}

// Centres a label on `x`, or as near to that as keeps it in the picture.
fn label_middle(x: F64, width: F64) -> F64 {
  half = min(width, picture_width) / 2
  x.clamp(half, picture_width - half)
}

// The verdict, a key to the colours, and a scale bar whose length is a power of ten.
fn caption(verdict: Str, view: View, y: F64) -> Html {
  var bar = 1
  while F64(bar * 10) * view.scale <= 300 { bar *= 10 }
  """
    <g transform="translate({number(margin)} {number(y)})">
    <text font-weight="bold">{verdict}</text>
    <rect y="20" width="16" height="16" fill="#cfedd7" stroke="#a1baab"/><text x="22" y="33">zone</text>
    <rect x="90" y="20" width="16" height="16" fill="#d68278"/><text x="112" y="33">illegal overlap</text>
    <rect x="245" y="20" width="16" height="16" fill="#991b1b"/><text x="267" y="33">intrusion</text>
    <path d="M400 23v10h{number(F64(bar) * view.scale)}v-10" fill="none" stroke="#1e293b"/>
    <text x="{number(408 + F64(bar) * view.scale)}" y="33">{units.in_metres(bar).without_trailing_zeros()} m</text>
    </g>
    """
}

fn pair(at: Vec2<F64>) -> Text { "{number(at.x)} {number(at.y)}" }

fn number(pixels: F64) -> Text { pixels.to_fixed(2) }
