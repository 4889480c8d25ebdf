// Terms and lemmas for the proofs of `audit`.
part of audit

spec fn describes(survey: Survey, piece: Piece, book: Rulebook) -> Bool {
  bounds.holds(survey.box, piece.outline)
    and is_zone(survey.zone, book, piece.kind)
    and survey.reach == (survey.zone?.clearance else 0)
}

spec fn describe_all(surveys: [Survey], pieces: [Piece], book: Rulebook) -> Bool {
  surveys.size == pieces.size and every i, piece in pieces { describes(surveys[i], piece, book) }
}

// The least gap to a piece that neither touches it nor is in its zone.
spec fn least_gap(survey: Survey) -> Int { max(survey.reach - 1500, 1501) }

spec fn box_all(boxes: [Bounds], areas: [Area]) -> Bool {
  boxes.size == areas.size and every i, area in areas { bounds.holds(boxes[i], area.outline) }
}

// Outlines whose boxes are out of reach don't touch, and keep every gap that `reach` could ask for.
proof fn boxes_decide(a: Outline, b: Outline, a_box: Bounds, b_box: Bounds, reach: Int) {
  require bounds.holds(a_box, a), bounds.holds(b_box, b)
  require reach >= 0, are_out_of_reach(a_box, b_box, reach)

  claim every least: Int {
    if least <= max(reach, 1501) { keep_gap(a, b, least) }
  }

  bounds.boxes_keep_apart(a, b, a_box, b_box, reach + 3000)
}

// Comparing a number with the measured gap answers `keep_gap`.
proof fn length_decides(a: Outline, b: Outline, length: Int) {
  require is_distance(length, a, b)

  claim every least: Int { keep_gap(a, b, least) == (least <= length) }
}

// And comparing one with the measured room answers `keeps_room`.
proof fn room_decides(a: Outline, b: Outline, length: Int) {
  require is_room(length, a, b)

  claim every least: Int { keeps_room(a, b, least) == (max(least, 1) <= length) }
}

// And comparing one with the measured gap to an edge answers `keeps_off_edge`.
proof fn edge_length_decides(a: Outline, b: Outline, length: Int) {
  require is_edge_distance(length, a, b)

  claim every least: Int { keeps_off_edge(a, b, least) == (least <= length) }
}

// Of all the rows that fit a piece, only the one that sets its zone matters.
proof fn zones_decide(
  book: Rulebook,
  a: Piece,
  b: Piece,
  a_zone: ClearanceRule?,
  b_zone: ClearanceRule?,
  length: Int,
) {
  require is_distance(length, a.outline, b.outline),
    is_zone(a_zone, book, a.kind),
    is_zone(b_zone, book, b.kind)

  claim stands_in_zone(book, a, b) == (b_zone is some(row) and length < row.clearance - 1500)
  claim stands_in_zone(book, b, a) == (a_zone is some(row) and length < row.clearance - 1500)
  claim zones_overlap(book, a, b)
    == (a_zone is some(a_row)
      and b_zone is some(b_row)
      and length < a_row.clearance + b_row.clearance - 1500)

  length_decides(a.outline, b.outline, length)
  length_decides(b.outline, a.outline, length)
}

// Whether the list has just those of the first `count` areas that the piece stands on, in order.
spec fn are_footings(list: [Footing], piece: Piece, areas: [Area], count: Int) -> Bool {
  count <= areas.size
    and (every footing in list {
      footing.area < count
        and stands_on(piece, areas[footing.area])
        and is_room(footing.room.length, piece.outline, areas[footing.area].outline)
    })
    and (every j in 0..list.size {
      every i in 0..j { list[i].area < list[j].area }
    })
    and every i in 0..count {
      if stands_on(piece, areas[i]) {
        any footing in list { footing.area == i }
      }
    }
}

// On an area that a piece stands on, only the rating, the measured room and the zone's row matter.
proof fn footing_decides(
  book: Rulebook,
  piece: Piece,
  zone: ClearanceRule?,
  area: Area,
  room: Int,
) {
  require is_zone(zone, book, piece.kind), stands_on(piece, area)
  require is_room(room, piece.outline, area.outline)

  claim protects(book, area, piece)
    == (piece.kind.height <= area.rating and room >= (zone?.clearance else 0) - 1500)

  room_decides(piece.outline, area.outline, room)
}

proof fn roomiest_is_named(piece: Piece, areas: [Area], footings: [Footing], best: Footing) {
  require are_footings(footings, piece, areas, areas.size), footings.has(best)
  require piece.kind.height <= areas[best.area].rating
  require every footing in footings {
    if piece.kind.height <= areas[footing.area].rating {
      footing.room.length < best.room.length + once_if(footing.area >= best.area)
    }
  }

  claim is_lapse(:short(best.area, best.room), piece, areas)

  prove every footing in footings {
    if piece.kind.height <= areas[footing.area].rating {
      not keeps_room(
        piece.outline,
        areas[footing.area].outline,
        best.room.length + once_if(footing.area >= best.area),
      )
    }
  } by {
    room_decides(piece.outline, areas[footing.area].outline, footing.room.length)  // It's measured.
  }
}
