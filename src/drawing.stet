// Draws an audited plan as SVG, with y pointing up. Nothing here affects the verdict.
import markup
import vectors { Vec2, vec2 }
import ./audit { Audit, Conflict, Lapse, Obstruction, Plan }
import ./drawing/canvas {
  Frame, Position, View, fit, from_pixels, in_pixels, margin, max_moved, middle_near, number, pair,
  picture_width,
}
import ./drawing/marking
import ./drawing/naming
import ./drawing/palette
import ./outlines { Outline }
import ./report { Violation }
import ./segments { Point, cross }
import ./units

// In pixels.
const caption_gap = 20.0  // under the lowest marker
const caption_height = 70.0
const key_row_height = 26.0

pub fn draw(plan: Plan, found: Audit, violations: [Violation]) -> Text {
  clearances = found.zones.map(zone => zone?.clearance else 0)  // With no rule, no zone is drawn.
  view = fit(plan, clearances)
  var shapes = List<Html>(), zones = List<Html>(), uses = List<Html>()
  for i, piece in plan.pieces {
    shapes.push("""
      <path id="piece{i}" d="{outline_path(piece.outline, view)}"/>
      <path id="zone{i}" d="{zone_path(piece.outline, clearances[i], view)}"/>
      <clipPath id="within{i}"><use href="#zone{i}"/><use href="#piece{i}"/></clipPath>

      """)

    // The fill covers all of the stroke but the zone's outer edge.
    zones.push("""
      <g opacity="{palette.zone.opacity}"><use href="#zone{i}" stroke="{palette.zone_edge}" stroke-width="3"/><use href="#zone{i}"/></g>

      """)
    uses.push("<use href='#piece{i}'/>")
  }

  var areas = List<Html>(), obstacles = List<Html>()
  for i, area in plan.areas() {
    path = outline_path(area.outline, view)
    shapes.push("""
      <path id="area{i}" d="{path}"/>
      <clipPath id="off{i}"><path d="{border_path(view)}{path}" clip-rule="evenodd"/></clipPath>

      """)
    areas.push("<use href='#area{i}'/>")
  }

  for i, obstacle in plan.obstacles {
    shapes.push("<path id='obstacle{i}' d='{outline_path(obstacle.outline, view)}'/>\n")
    obstacles.push("<use href='#obstacle{i}'/>")
  }

  names = naming.list_names(plan, view)
  marked = marking.place_markers(violations, names.map(name => name.first_frame()), view)
  name_labels = naming.paint_names(names, marked.markers)
  var caption_y = view.bottom()
  for marker in marked.markers {
    caption_y = max(caption_y, in_pixels(marker.frame.bottom()) + caption_gap)
  }

  has_site = plan.surfacing is not none or not plan.obstacles.is_empty()
  width = number(in_pixels(picture_width))
  height = number(caption_y + caption_height + if has_site { key_row_height } else { 0 })
  picture: Html = """
    <svg xmlns="http://www.w3.org/2000/svg" viewBox="0 0 {width} {height}" font-family="sans-serif" font-size="15">
    <rect width="100%" height="100%" fill="{palette.paper}"/>
    <defs>
    {shapes}</defs>
    {area_layers(areas)}<g fill="{palette.zone.colour}">
    {zones}</g>
    <g fill="{palette.illegal_overlap.colour}" opacity="{palette.illegal_overlap.opacity}">{found.conflicts.flat_map(illegal_overlap)}</g>
    <g fill="{palette.piece}">{uses}</g>
    {site_layers(found.lapses, obstacles)}<g fill="{palette.intrusion}">{found.conflicts.flat_map(intrusions)}{found.obstructions.map(obstructing_part)}</g>
    <g fill="none" stroke="{palette.edge}" stroke-width="1.5">{uses}{obstacles}</g>
    <g text-anchor="middle">
    {name_labels}{marked.paint()}</g>
    {caption(report.verdict(found, violations), view, caption_y, has_site)}
    </svg>

    """
  picture.xml()
}

// It always winds counterclockwise, as a zone's strips do. librsvg joins a clip's parts into one
// path, where those that wound opposite ways would cancel out.
fn outline_path(outline: Outline, view: View) -> Text {
  var corners = outline.map(corner => pair(view.pixel(corner)))
  if is_clockwise(outline) { corners.reverse() }
  "M" + corners.join("L") + "Z"
}

fn is_clockwise(outline: Outline) -> Bool {
  var twice_area: i128 = 0
  for edge, corner in outline {
    twice_area += cross(outline[0], corner, outlines.edge_end(outline, edge))
  }

  twice_area < 0
}

// Around all of the plan. With an area's path inside it, this encloses what's off that area.
fn border_path(view: View) -> Text {
  (right, bottom) = (number(in_pixels(picture_width)), number(view.bottom()))
  "M0 0L{right} 0L{right} {bottom}L0 {bottom}Z"
}

// A round-ended strip along each edge. They all wind the same way, so they fill as their union,
// which with the piece on top is its zone.
fn zone_path(outline: Outline, clearance: Int, view: View) -> Text {
  radius = F64(clearance) * view.scale
  arc = "A{number(radius)} {number(radius)} 0 0 0 "
  var path = ""
  for edge, corner in outline {
    start = view.pixel(corner)
    end = view.pixel(outlines.edge_end(outline, edge))
    if start == end { continue }

    // Each end is two quarter circles, since rounding moves a half circle's centre much further.
    ahead = (end - start) * (radius / (end - start).length())
    side = vec2(-ahead.y, ahead.x)
    path.add("M{pair(start + side)}L{pair(end + side)}")
    path.add("{arc}{pair(end + ahead)}{arc}{pair(end - side)}L{pair(start - side)}")
    path.add("{arc}{pair(start - ahead)}{arc}{pair(start + side)}Z")
  }

  path
}

fn illegal_overlap(conflict: Conflict) -> List<Html> {
  if not conflict.breaches.any(breach => breach is :forbidden_overlap(_) | :uncovered_overlap) {
    return []
  }

  ["<use href='#zone{conflict.first}' clip-path='url(#within{conflict.second})'/>"]
}

// The parts of each piece that are in the other's zone.
fn intrusions(conflict: Conflict) -> List<Html> {
  var parts = List<Html>()
  if conflict.breaches.any(breach => breach is :contact | :first_intrudes) {
    parts.push("<use href='#piece{conflict.first}' clip-path='url(#within{conflict.second})'/>")
  }

  if conflict.breaches.any(breach => breach is :contact | :second_intrudes) {
    parts.push("<use href='#piece{conflict.second}' clip-path='url(#within{conflict.first})'/>")
  }

  parts
}

// The edges are painted after all of the fills, so that no area hides another.
fn area_layers(areas: [Html]) -> Html {
  if areas.is_empty() { return "" }

  """
    <g fill="{palette.area}">{areas}</g>
    <g fill="none" stroke="{palette.area_edge}" stroke-width="1.5">{areas}</g>

    """
}

// These go over the pieces, so that one with no zone is shaded too.
fn site_layers(lapses: [Lapse?], obstacles: [Html]) -> Html {
  var shaded = List<Html>()
  for piece, entry in lapses {
    if entry is some(lapse) { shaded.push(unprotected_ground(piece, lapse)) }
  }

  if shaded.is_empty() and obstacles.is_empty() { return "" }

  """
    <g fill="{palette.unprotected.colour}" opacity="{palette.unprotected.opacity}">{shaded}</g>
    <g fill="{palette.obstacle}">{obstacles}</g>

    """
}

fn unprotected_ground(piece: Int, lapse: Lapse) -> Html {
  match lapse {
    :off | :thin(_) => "<use href='#zone{piece}'/><use href='#piece{piece}'/>"
    :short(area, _) => "<use href='#zone{piece}' clip-path='url(#off{area})'/>"
    :poor(area, _) => "<use href='#area{area}' clip-path='url(#within{piece})'/>"
  }
}

fn obstructing_part(found: Obstruction) -> Html {
  "<use href='#obstacle{found.obstacle}' clip-path='url(#within{found.piece})'/>"
}

// The verdict, a key to the colours, and a scale bar whose length is a power of ten.
fn caption(verdict: Str, view: View, y: F64, has_site: Bool) -> Html {
  var bar = 1
  while F64(bar * 10) * view.scale <= 300 { bar *= 10 }
  second_row: Html = if has_site { site_key() } else { "" }
  """
    <g transform="translate({number(margin)} {number(y)})">
    <text font-weight="bold">{verdict}</text>
    <rect y="20" width="16" height="16" fill="{palette.key_zone}" stroke="{palette.key_zone_edge}"/><text x="22" y="33">zone</text>
    <rect x="90" y="20" width="16" height="16" fill="{palette.key_illegal_overlap}"/><text x="112" y="33">illegal overlap</text>
    <rect x="245" y="20" width="16" height="16" fill="{palette.intrusion}"/><text x="267" y="33">intrusion</text>
    <path d="M400 23v10h{number(F64(bar) * view.scale)}v-10" fill="none" stroke="{palette.edge}"/>
    <text x="{number(408 + F64(bar) * view.scale)}" y="33">{units.in_metres(bar).without_trailing_zeros()} m</text>
    {second_row}</g>
    """
}

fn site_key() -> Html {
  """
    <rect y="46" width="16" height="16" fill="{palette.area}" stroke="{palette.area_edge}"/><text x="22" y="59">surfacing</text>
    <rect x="120" y="46" width="16" height="16" fill="{palette.obstacle}" stroke="{palette.edge}"/><text x="142" y="59">obstacle</text>
    <rect x="245" y="46" width="16" height="16" fill="{palette.key_unprotected}"/><text x="267" y="59">off, thin, short or poor surfacing</text>

    """
}
