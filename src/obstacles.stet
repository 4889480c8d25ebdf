// Judges the site's fixed obstacles. They have no zones, and are only judged against pieces.
part of audit

pub data Obstacle { name: Text, outline: Outline }

// An obstacle that touches a piece or stands in its zone, by their positions in the plan. The gap
// runs from the obstacle to the piece.
pub data Obstruction { piece: Size, obstacle: Size, gap: Gap }

fn find_obstructions(plan: Plan, sites: [Site]) -> List<Obstruction> {
  boxes = plan.obstacles.map(obstacle => bounds.around(obstacle.outline))
  var found = List<Obstruction>()
  for piece, site in sites {
    for obstacle, box in boxes {
      if obstructs(plan.obstacles[obstacle], box, plan.pieces[piece], site) is some(gap) {
        found.push(Obstruction { piece, obstacle, gap })
      }
    }
  }

  found
}

// Returns the gap from the obstacle to the piece, if that's too small.
fn obstructs(obstacle: Obstacle, box: Bounds, piece: Piece, site: Site) -> Gap? {
  clearance = site.zone?.clearance else 0  // A piece with no zone can still be touched.
  reach = clearance + 2 * tolerance
  if box.is_apart(site.box, reach) { return none }

  gap = outlines.gap(obstacle.outline, piece.outline)
  if is_touching(gap.length) or falls_short(gap.length, clearance) { gap } else { none }
}
