// Paints the plan and shades what the audit found, with the shapes that definitions.stet defines.
import markup
import ../audit { Audit, Conflict, Lapse, Obstruction, Plan }
import ./palette { Tint }

// Returns the layers from the bottom up.
pub fn paint_layers(plan: Plan, found: Audit) -> List<Html> {
  areas = List.filled_by(plan.areas().size, use_area)
  pieces = List.filled_by(plan.pieces.size, use_piece)
  obstacles = List.filled_by(plan.obstacles.size, use_obstacle)
  unprotected = unprotected_parts(found.lapses)
  intruding = found.conflicts.flat_map(intrusions) + found.obstructions.map(obstructing_part)

  // The edges are painted after all of the fills, so that no area hides another.
  var layers = List<Html>()
  if not areas.is_empty() {
    layers.push(filled(palette.area, areas))
    layers.push(edged(palette.area_edge, areas))
  }

  layers.push(zones(plan.pieces.size))
  layers.push(tinted(palette.illegal_overlap, found.conflicts.flat_map(illegal_overlap)))
  layers.push(filled(palette.piece, pieces))

  // These go over the pieces, so that one with no zone is shaded too.
  if not unprotected.is_empty() or not obstacles.is_empty() {
    layers.push(tinted(palette.unprotected, unprotected))
    layers.push(filled(palette.obstacle, obstacles))
  }

  layers.push(filled(palette.intrusion, intruding))
  layers.push(edged(palette.edge, pieces + obstacles))
  layers
}

fn use_area(i: Int) -> Html { "<use href='#area{i}'/>" }

fn use_piece(i: Int) -> Html { "<use href='#piece{i}'/>" }

fn use_obstacle(i: Int) -> Html { "<use href='#obstacle{i}'/>" }

fn filled(colour: Str, parts: [Html]) -> Html { "<g fill=\"{colour}\">{parts}</g>\n" }

fn tinted(tint: Tint, parts: [Html]) -> Html {
  "<g fill=\"{tint.colour}\" opacity=\"{tint.opacity}\">{parts}</g>\n"
}

fn edged(colour: Str, parts: [Html]) -> Html {
  "<g fill=\"none\" stroke=\"{colour}\" stroke-width=\"1.5\">{parts}</g>\n"
}

// Each zone is tinted by itself, so ground that two share is darker.
fn zones(count: Size) -> Html {
  opacity = "{palette.zone.opacity}"
  var parts = List<Html>()
  for i in 0..count {
    // The fill covers all of the stroke but the zone's outer edge.
    parts.push("""
      <g opacity="{opacity}"><use href="#zone{i}" stroke="{palette.zone_edge}" stroke-width="3"/><use href="#zone{i}"/></g>

      """)
  }

  "<g fill=\"{palette.zone.colour}\">\n{parts}</g>\n"
}

fn illegal_overlap(conflict: Conflict) -> List<Html> {
  if not conflict.breaches.any(breach => breach is :forbidden_overlap(_) | :uncovered_overlap) {
    return []
  }

  ["<use href='#zone{conflict.first}' clip-path='url(#within{conflict.second})'/>"]
}

// The parts of each piece that are in the other's zone.
fn intrusions(conflict: Conflict) -> List<Html> {
  var parts = List<Html>()
  if conflict.breaches.any(breach => breach is :contact | :first_intrudes) {
    parts.push("<use href='#piece{conflict.first}' clip-path='url(#within{conflict.second})'/>")
  }

  if conflict.breaches.any(breach => breach is :contact | :second_intrudes) {
    parts.push("<use href='#piece{conflict.second}' clip-path='url(#within{conflict.first})'/>")
  }

  parts
}

fn obstructing_part(found: Obstruction) -> Html {
  "<use href='#obstacle{found.obstacle}' clip-path='url(#within{found.piece})'/>"
}

fn unprotected_parts(lapses: [Lapse?]) -> List<Html> {
  var parts = List<Html>()
  for piece, entry in lapses {
    if entry is some(lapse) { parts.push(unprotected_ground(piece, lapse)) }
  }

  parts
}

fn unprotected_ground(piece: Int, lapse: Lapse) -> Html {
  match lapse {
    :off | :thin(_) => "<use href='#zone{piece}'/><use href='#piece{piece}'/>"
    :short(area, _) => "<use href='#zone{piece}' clip-path='url(#off{area})'/>"
    :poor(area, _) => "<use href='#area{area}' clip-path='url(#within{piece})'/>"
  }
}
