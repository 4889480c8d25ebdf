// Judges the safety surfacing under each piece. Each area is judged alone.
part of audit

// An area protects pieces that are up to `rating` high.
pub data Area { name: Text, rating: Length, outline: Outline }

// What can be wrong with a piece's surfacing. An area is given by its position in the plan.
pub type Lapse =
  | off                           // The piece stands on no area.
  | thin(area: Size)              // It's too high even for this one, the best rated under it.
  | short(area: Size, room: Gap)  // Its zone runs off this one, the roomiest that's rated for it.
  | poor(area: Size, gap: Gap)    // It's too near this one's edge, the nearest of the poorer ones.

pub spec fn stands_on(piece: Piece, area: Area) -> Bool {
  opaque
  keeps_room(piece.outline, area.outline, 1501)
}

pub spec fn supports(area: Area, piece: Piece) -> Bool {
  stands_on(piece, area) and piece.kind.height <= area.rating
}

// The rule for surfacing: the piece stands on the area, isn't too high for it, and has the room
// that every row asks for, give or take 1.5 mm.
pub spec fn protects(book: Rulebook, area: Area, piece: Piece) -> Bool {
  opaque
  supports(area, piece) and every row in book.clearances {
    if fits(piece.kind, row.pieces) {
      keeps_room(piece.outline, area.outline, row.clearance - 1500)
    }
  }
}

pub spec fn is_protected(book: Rulebook, piece: Piece, areas: [Area]) -> Bool {
  any area in areas { protects(book, area, piece) }
}

// The rule for an area that's rated below a piece's height, give or take 1.5 mm: its edge doesn't
// meet the piece, and isn't in its zone. A plan doesn't say which area is on top, so one that holds
// the whole zone is taken to lie beneath.
pub spec fn is_harmless(book: Rulebook, area: Area, piece: Piece) -> Bool {
  opaque
  if area.rating < piece.kind.height {
    keeps_off_edge(piece.outline, area.outline, 1501) and every row in book.clearances {
      if fits(piece.kind, row.pieces) {
        keeps_off_edge(piece.outline, area.outline, row.clearance - 1500)
      }
    }
  }
}

pub spec fn lands_safely(book: Rulebook, piece: Piece, areas: [Area]) -> Bool {
  is_protected(book, piece, areas) and every area in areas { is_harmless(book, area, piece) }
}

pub spec fn is_surfaced(plan: Plan, book: Rulebook) -> Bool {
  if plan.surfacing is some(areas) {
    every piece in plan.pieces { lands_safely(book, piece, areas) }
  }
}

// Whether just the pieces that break those rules have a lapse, and it's the right one.
pub spec fn are_lapses(list: [Lapse?], plan: Plan, book: Rulebook) -> Bool {
  list.size == plan.pieces.size and every i, piece in plan.pieces {
    if plan.surfacing is some(areas) {
      (list[i] is none) == lands_safely(book, piece, areas)
        and if list[i] is some(lapse) {
          is_lapse(lapse, piece, areas)
            and (lapse is :poor(_, _)) == is_protected(book, piece, areas)
        }
    } else {
      list[i] is none
    }
  }
}

// The area that's named has to beat those before it, and at least equal those after it.
pub spec fn is_lapse(lapse: Lapse, piece: Piece, areas: [Area]) -> Bool {
  opaque
  match lapse {
    :off => every area in areas { not stands_on(piece, area) }
    :thin(named) => named < areas.size
      and stands_on(piece, areas[named])
      and areas[named].rating < piece.kind.height
      and every i, area in areas {
        if stands_on(piece, area) { area.rating < areas[named].rating + once_if(i >= named) }
      }
    :short(named, room) => named < areas.size
      and supports(areas[named], piece)
      and is_room(room.length, piece.outline, areas[named].outline)
      and every i, area in areas {
        if supports(area, piece) {
          not keeps_room(piece.outline, area.outline, room.length + once_if(i >= named))
        }
      }
    :poor(named, gap) => named < areas.size
      and is_poor_edge(areas[named], gap, piece)
      and keep_off_poor(piece, areas, named, gap.length + 1)
      and keep_off_poor(piece, areas, areas.size, gap.length)
  }
}

pub spec fn is_poor_edge(area: Area, gap: Gap, piece: Piece) -> Bool {
  area.rating < piece.kind.height and is_edge_distance(gap.length, piece.outline, area.outline)
}

// Whether the piece keeps that far from the edge of each poorer area among the first `count`.
pub spec fn keep_off_poor(piece: Piece, areas: [Area], count: Int, distance: Int) -> Bool {
  count <= areas.size and every i in 0..count { keeps_off_if_poor(piece, areas[i], distance) }
}

pub spec fn keeps_off_if_poor(piece: Piece, area: Area, distance: Int) -> Bool {
  if area.rating < piece.kind.height {
    every least in 0..=distance { keeps_off_edge(piece.outline, area.outline, least) }
  }
}

// An area that a piece stands on, and the shortest line from the piece to that area's edge.
type Footing { area: Size, room: Gap }

fn find_lapses(plan: Plan, surveys: [Survey], book: ProofOnly<Rulebook>) -> List<Lapse?> {
  proved require describe_all(surveys, plan.pieces, book)

  claim are_lapses(result, plan, book)
  claim result.all(lapse => lapse is none) == is_surfaced(plan, book)

  areas = plan.surfacing else return List.filled(surveys.size, none)
  boxes = areas.map(area => bounds.around(area.outline))
  List.filled_by(surveys.size, i => {
    find_lack_of_protection(plan.pieces[i], surveys[i], areas, boxes, book)
      else find_poor_edge(plan.pieces[i], surveys[i], areas, boxes, book)
  })
}

// Says what's wrong, unless some area protects the piece.
fn find_lack_of_protection(
  piece: Piece,
  survey: Survey,
  areas: [Area],
  boxes: [Bounds],
  book: ProofOnly<Rulebook>,
) -> Lapse? {
  proved require describes(survey, piece, book), box_all(boxes, areas)

  claim (result is none) == is_protected(book, piece, areas)
  claim if result is some(lapse) { is_lapse(lapse, piece, areas) and lapse is not :poor(_, _) }

  footings = find_footings(piece, survey.box, areas, boxes)

  prove every footing in footings {
    protects(book, areas[footing.area], piece)
      == (piece.kind.height <= areas[footing.area].rating
        and footing.room.length >= (survey.zone?.clearance else 0) - 1500)
  } by {
    footing_decides(book, piece, survey.zone, areas[footing.area], footing.room.length)
  }

  // Among equals, `max_by` takes the first.
  best_rated = footings.max_by(footing => areas[footing.area].rating) else return :off
  rated = footings.filter(footing => piece.kind.height <= areas[footing.area].rating)
  roomiest = rated.max_by(footing => footing.room.length) else return :thin(best_rated.area)

  prove is_lapse(:short(roomiest.area, roomiest.room), piece, areas) by {
    roomiest_is_named(piece, areas, footings, roomiest)
  }

  clearance = try survey.zone?.clearance
  if falls_short(roomiest.room.length, clearance) {
    :short(roomiest.area, roomiest.room)
  } else {
    none
  }
}

fn find_footings(piece: Piece, box: Bounds, areas: [Area], boxes: [Bounds]) -> List<Footing> {
  proved require bounds.holds(box, piece.outline), box_all(boxes, areas)

  claim are_footings(result, piece, areas, areas.size)

  var footings = List<Footing>()
  for i, area in areas {
    // The areas that have been tried so far.
    invariant are_footings(footings, piece, areas, i)

    if room_on(piece, box, area, boxes[i]) is some(room) {
      footings.push(Footing { area: i, room })
    }
  }

  footings
}

// Returns the piece's room in the area, if it stands on it.
fn room_on(piece: Piece, piece_box: Bounds, area: Area, area_box: Bounds) -> Gap? {
  proved require bounds.holds(piece_box, piece.outline), bounds.holds(area_box, area.outline)

  claim (result is not none) == stands_on(piece, area)
  claim if result is some(room) { is_room(room.length, piece.outline, area.outline) }

  if piece_box.is_apart(area_box, 1) {
    proof bounds.boxes_keep_apart(piece.outline, area.outline, piece_box, area_box, 1)
    return none
  }

  room = try outlines.room(piece.outline, area.outline)
  proof room_decides(piece.outline, area.outline, room.length)
  if is_touching(room.length) { none } else { room }
}

fn find_poor_edge(
  piece: Piece,
  survey: Survey,
  areas: [Area],
  boxes: [Bounds],
  book: ProofOnly<Rulebook>,
) -> Lapse? {
  proved require describes(survey, piece, book), box_all(boxes, areas)

  claim (result is none) == every area in areas { is_harmless(book, area, piece) }
  claim if result is some(lapse) { is_lapse(lapse, piece, areas) and lapse is :poor(_, _) }

  var nearest: (Size, Gap)? = none
  for i, area in areas {
    invariant match nearest {
      none => keep_off_poor(piece, areas, i, least_gap(survey))
      some((named, gap)) => named < i
        and gap.length < least_gap(survey)
        and is_poor_edge(areas[named], gap, piece)
        and keep_off_poor(piece, areas, named, gap.length + 1)
        and keep_off_poor(piece, areas, i, gap.length)
    }

    gap = poor_edge_gap(piece, survey, area, boxes[i], book) else continue
    if nearest is some((_, least)) and least.length <= gap.length { continue }
    nearest = (i, gap)
  }

  (area, gap) = try nearest
  :poor(area, gap)
}

// Returns the gap from the piece to the area's edge, if the area is too poor to be that near.
fn poor_edge_gap(
  piece: Piece,
  survey: Survey,
  area: Area,
  box: Bounds,
  book: ProofOnly<Rulebook>,
) -> Gap? {
  proved require describes(survey, piece, book), bounds.holds(box, area.outline)

  claim (result is none) == is_harmless(book, area, piece)
  claim if result is some(gap) {
    gap.length < least_gap(survey) and is_poor_edge(area, gap, piece)
  }

  claim keeps_off_if_poor(piece, area, result?.length else least_gap(survey))

  if piece.kind.height <= area.rating { return none }

  if are_out_of_reach(survey.box, box, survey.reach) {
    proof boxes_decide(piece.outline, area.outline, survey.box, box, survey.reach)
    return none
  }

  gap = outlines.gap_to_edge(piece.outline, area.outline)
  proof edge_length_decides(piece.outline, area.outline, gap.length)
  if survey.is_invaded(gap.length) { gap } else { none }
}
