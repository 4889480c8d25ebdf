// Judges the site's fixed obstacles. They have no zones, and are only judged against pieces.
part of audit

pub data Obstacle { name: Text, outline: Outline }

// An obstacle that touches a piece or stands in its zone, by their positions in the plan. The gap
// runs from the obstacle to the piece.
pub data Obstruction { piece: Size, obstacle: Size, gap: Gap }

pub Obstruction is AboutPair {
  fn pair(self) -> (Int, Int) { (@piece, @obstacle) }
}

// The rule for an obstacle, give or take 1.5 mm: it doesn't meet the piece, and isn't in its zone.
pub spec fn keeps_clear(book: Rulebook, obstacle: Obstacle, piece: Piece) -> Bool {
  opaque
  keep_gap(obstacle.outline, piece.outline, 1501) and every row in book.clearances {
    if fits(piece.kind, row.pieces) {
      keep_gap(obstacle.outline, piece.outline, row.clearance - 1500)
    }
  }
}

pub spec fn is_unobstructed(plan: Plan, book: Rulebook) -> Bool {
  every i in 0..plan.pieces.size {
    every j in 0..plan.obstacles.size { keeps_clear(book, plan.obstacles[j], plan.pieces[i]) }
  }
}

// Whether the list has just the pairs that break that rule, once each and in order, with their
// gaps.
pub spec fn are_obstructions(list: [Obstruction], plan: Plan, book: Rulebook) -> Bool {
  (every found in list { is_obstruction(found, plan, book) })
    and is_in_order(list)
    and every i in 0..plan.pieces.size {
      every j in 0..plan.obstacles.size {
        keeps_clear(book, plan.obstacles[j], plan.pieces[i]) or lists(list, i, j)
      }
    }
}

pub spec fn is_obstruction(found: Obstruction, plan: Plan, book: Rulebook) -> Bool {
  plan.pieces.get(found.piece) is some(piece)
    and plan.obstacles.get(found.obstacle) is some(obstacle)
    and not keeps_clear(book, obstacle, piece)
    and is_distance(found.gap.length, obstacle.outline, piece.outline)
}

fn find_obstructions(
  plan: Plan,
  surveys: [Survey],
  book: ProofOnly<Rulebook>,
) -> List<Obstruction> {
  proved require describe_all(surveys, plan.pieces, book)

  claim are_obstructions(result, plan, book)
  claim result.is_empty() == is_unobstructed(plan, book)

  boxes = plan.obstacles.map(obstacle => bounds.around(obstacle.outline))
  var found = List<Obstruction>()
  for piece, survey in surveys {
    invariant every i in 0..piece {
      every j in 0..plan.obstacles.size {
        keeps_clear(book, plan.obstacles[j], plan.pieces[i]) or lists(found, i, j)
      }
    }

    for obstacle, box in boxes {
      invariant is_in_order(found) and every earlier in found {
        comes_before(earlier.pair(), (piece, obstacle)) and is_obstruction(earlier, plan, book)
      }

      invariant every j in 0..obstacle {
        keeps_clear(book, plan.obstacles[j], plan.pieces[piece]) or lists(found, piece, j)
      }

      if obstructs(plan.obstacles[obstacle], box, plan.pieces[piece], survey, book) is some(gap) {
        found.push(Obstruction { piece, obstacle, gap })
      }
    }
  }

  found
}

// Returns the gap from the obstacle to the piece, if that's too small.
fn obstructs(
  obstacle: Obstacle,
  box: Bounds,
  piece: Piece,
  survey: Survey,
  book: ProofOnly<Rulebook>,
) -> Gap? {
  proved require bounds.holds(box, obstacle.outline), describes(survey, piece, book)

  claim (result is none) == keeps_clear(book, obstacle, piece)
  claim if result is some(gap) { is_distance(gap.length, obstacle.outline, piece.outline) }

  if are_out_of_reach(box, survey.box, survey.reach) {
    proof boxes_decide(obstacle.outline, piece.outline, box, survey.box, survey.reach)
    return none
  }

  gap = outlines.gap(obstacle.outline, piece.outline)
  proof length_decides(obstacle.outline, piece.outline, gap.length)
  if survey.is_invaded(gap.length) { gap } else { none }
}
