// The terms of the claims about names. They call none of the code that places them.
part of naming

// Whether the frame overlaps no marker, and no name but the one with this number.
pub spec fn is_clear(frame: Frame, name: Int, names: [Spot], markers: [Marker]) -> Bool {
  (every i, other in names { i == name or not collide(frame, other.frame) })
    and every marker in markers { not collide(frame, marker.frame) }
}

// Whether each name is at its first spot, or at another that overlaps nothing.
spec fn are_placed(placed: [Spot], spots: [List<Spot>], markers: [Marker]) -> Bool {
  placed.size == spots.size and every i, chosen in placed {
    spots[i].size > 0
      and spots[i].has(chosen)
      and (chosen == spots[i][0] or is_clear(chosen.frame, i, placed, markers))
  }
}

// Whether the name overlaps nothing, or has no spot where it wouldn't.
spec fn is_at_rest(name: Int, spots: [Spot], placed: [Spot], markers: [Marker]) -> Bool {
  0 <= name < placed.size
    and (is_clear(placed[name].frame, name, placed, markers)
      or every spot in spots { not is_clear(spot.frame, name, placed, markers) })
}
