// Defines each shape once, for the layers to refer to. The ids end in a position in the plan:
// - `piece3`, `area3` and `obstacle3` are outlines, and `zone3` is the ground around a piece.
// - The clip `within3` is a piece with its zone, and `off3` is all that's outside an area.
import markup
import vectors { vec2 }
import ../audit { Plan }
import ../outlines { Outline }
import ../segments { cross }
import ./canvas { View, in_pixels, number, pair, picture_width }

pub fn define_shapes(plan: Plan, clearances: [Int], view: View) -> List<Html> {
  var shapes = List<Html>()
  for i, piece in plan.pieces {
    shapes.push("""
      <path id="piece{i}" d="{outline_path(piece.outline, view)}"/>
      <path id="zone{i}" d="{zone_path(piece.outline, clearances[i], view)}"/>
      <clipPath id="within{i}"><use href="#zone{i}"/><use href="#piece{i}"/></clipPath>

      """)
  }

  for i, area in plan.areas() {
    path = outline_path(area.outline, view)
    shapes.push("""
      <path id="area{i}" d="{path}"/>
      <clipPath id="off{i}"><path d="{border_path(view)}{path}" clip-rule="evenodd"/></clipPath>

      """)
  }

  for i, obstacle in plan.obstacles {
    shapes.push("<path id='obstacle{i}' d='{outline_path(obstacle.outline, view)}'/>\n")
  }

  shapes
}

// It always winds counterclockwise, as a zone's strips do. librsvg joins a clip's parts into one
// path, where those that wound opposite ways would cancel out.
fn outline_path(outline: Outline, view: View) -> Text {
  var corners = outline.map(corner => pair(view.pixel(corner)))
  if is_clockwise(outline) { corners.reverse() }
  "M" + corners.join("L") + "Z"
}

fn is_clockwise(outline: Outline) -> Bool {
  var twice_area: i128 = 0
  for edge, corner in outline {
    twice_area += cross(outline[0], corner, outlines.edge_end(outline, edge))
  }

  twice_area < 0
}

// Around all of the plan. With an area's path inside it, this encloses what's off that area.
fn border_path(view: View) -> Text {
  (right, bottom) = (number(in_pixels(picture_width)), number(view.bottom()))
  "M0 0L{right} 0L{right} {bottom}L0 {bottom}Z"
}

// A round-ended strip along each edge. They all wind the same way, so they fill as their union,
// which with the piece on top is its zone.
fn zone_path(outline: Outline, clearance: Int, view: View) -> Text {
  radius = F64(clearance) * view.scale
  arc = "A{number(radius)} {number(radius)} 0 0 0 "
  var path = ""
  for edge, corner in outline {
    start = view.pixel(corner)
    end = view.pixel(outlines.edge_end(outline, edge))
    if start == end { continue }

    // Each end is two quarter circles, since rounding moves a half circle's centre much further.
    ahead = (end - start) * (radius / (end - start).length())
    side = vec2(-ahead.y, ahead.x)
    first = pair(start + side)
    path.add("M{first}L{pair(end + side)}")
    path.add("{arc}{pair(end + ahead)}{arc}{pair(end - side)}L{pair(start - side)}")
    path.add("{arc}{pair(start - ahead)}{arc}{first}Z")
  }

  path
}
