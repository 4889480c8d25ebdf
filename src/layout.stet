// Finds room in the drawing for the names.
import ./drawing/canvas { Frame, are_apart, collide }
import ./drawing/marking { Marker }

part proofs/layout

// Somewhere that a name may go. The frame is a generous guess, so the anchor says which part of it
// the text fills.
pub data Spot { frame: Frame, anchor: Anchor = :middle }
pub type Anchor = start | middle | end

// Chooses one of each name's spots. A name starts at its first, and moves if it overlaps another
// name or a marker and has a spot that's free. If it can, it keeps off the markers' lines too.
pub fn move_names(spots: [List<Spot>], markers: [Marker]) -> List<Spot> {
  require every list in spots { list.size > 0 }

  claim result.size == spots.size and every i, chosen in result { spots[i].has(chosen) }

  // A name that overlaps anything has stayed where it started, and has no free spot.
  claim every i, chosen in result {
    is_clear(chosen.frame, i, result, markers)
      or (chosen == spots[i][0]
        and every spot in spots[i] { not is_clear(spot.frame, i, result, markers) })
  }

  // A name that moves may free a spot for one that had none. But nothing ever moves onto a name, so
  // each moves at most twice: to a free spot, and to one that no line crosses.
  var placed = spots.map(list => list[0])
  loop {
    invariant are_placed(placed, spots, markers)

    var has_moved = false

    // Later names make way first.
    for i in reverse 0..spots.size {
      invariant has_moved or every j in i..spots.size { is_at_rest(j, spots[j], placed, markers) }

      placed[i] = better_spot(i, spots[i], placed, markers) else continue
      has_moved = true
    }

    if not has_moved { return placed }
  }
}

fn better_spot(name: Size, spots: [Spot], placed: [Spot], markers: [Marker]) -> Spot? {
  require name < placed.size

  claim if result is some(spot) {
    spots.has(spot) and is_clear(spot.frame, name, placed, markers)
  } else {
    is_at_rest(name, spots, placed, markers)
  }

  // A large plan's names have one spot each, so this keeps it from taking quadratic time.
  if spots == [placed[name]] { return none }

  is_covered = not has_room(placed[name].frame, name, placed, markers)
  if not is_covered and not is_crossed(placed[name].frame, markers) { return none }

  first_free = try spots.find_where(spot => has_room(spot.frame, name, placed, markers))
  uncrossed = spots[first_free..].first_where(
    spot => has_room(spot.frame, name, placed, markers) and not is_crossed(spot.frame, markers)
  )
  if is_covered { uncrossed else spots[first_free] } else { uncrossed }
}

// Whether the frame keeps off the markers, and off all of the names but this one.
fn has_room(frame: Frame, name: Size, placed: [Spot], markers: [Marker]) -> Bool {
  claim result == is_clear(frame, name, placed, markers)

  for i, other in placed {
    if i != name and not are_apart(frame, other.frame) { return false }
  }

  markers.all(marker => are_apart(frame, marker.frame))
}

fn is_crossed(frame: Frame, markers: [Marker]) -> Bool {
  markers.any(marker => marker.line_meets(frame))
}
