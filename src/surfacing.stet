// Judges the safety surfacing under each piece. Each area is judged alone.
part of audit

// An area protects pieces that are up to `rating` high.
pub data Area { name: Text, rating: Length, outline: Outline }

// What can be wrong with a piece's surfacing. An area is given by its position in the plan.
pub type Lapse =
  | off                           // The piece stands on no area.
  | thin(area: Size)              // It's too high even for this one, the best rated under it.
  | short(area: Size, room: Gap)  // Its zone runs off this one, the roomiest that's rated for it.

// An area that a piece stands on, and the shortest line from the piece to that area's edge.
type Footing { area: Size, room: Gap }

fn find_lapses(plan: Plan, sites: [Site]) -> List<Lapse?> {
  areas = plan.surfacing else return List.filled(sites.size, none)
  boxes = areas.map(area => bounds.around(area.outline))
  List.filled_by(sites.size, i => find_lapse(plan.pieces[i], sites[i], areas, boxes))
}

fn find_lapse(piece: Piece, site: Site, areas: [Area], boxes: [Bounds]) -> Lapse? {
  // Among equals, `max_by` takes the first.
  footings = find_footings(piece, site.box, areas, boxes)
  best_rated = footings.max_by(footing => areas[footing.area].rating) else return :off
  rated = footings.filter(footing => piece.kind.height <= areas[footing.area].rating)
  roomiest = rated.max_by(footing => footing.room.length) else return :thin(best_rated.area)
  clearance = try site.zone?.clearance
  if falls_short(roomiest.room.length, clearance) {
    :short(roomiest.area, roomiest.room)
  } else {
    none
  }
}

fn find_footings(piece: Piece, box: Bounds, areas: [Area], boxes: [Bounds]) -> List<Footing> {
  var footings = List<Footing>()
  for i, area in areas {
    if room_on(piece, box, area, boxes[i]) is some(room) {
      footings.push(Footing { area: i, room })
    }
  }

  footings
}

// Returns the piece's room in the area, if it stands on it.
fn room_on(piece: Piece, piece_box: Bounds, area: Area, area_box: Bounds) -> Gap? {
  if piece_box.is_apart(area_box, 1) { return none }

  room = try outlines.room(piece.outline, area.outline)
  if is_touching(room.length) { none } else { room }
}
