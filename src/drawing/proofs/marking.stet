// The terms of the claims about markers. They call none of the code that places them.
part of marking

pub spec fn hides_no_place(frame: Frame, hung: [Marker]) -> Bool {
  every other in hung {
    not (-100 < other.place.x - frame.left < frame.width + 100
      and -100 < other.place.y - frame.top < frame.height + 100)
  }
}

// The picture has no bottom here, since it grows to fit.
pub spec fn is_in_picture(frame: Frame) -> Bool {
  frame.top >= 0 and 0 <= frame.left <= picture_width - frame.width
}

// Whether the marker has kept its place and size, and hasn't left the picture.
pub spec fn is_intact(now: Marker, was: Marker) -> Bool {
  now.place == was.place
    and now.frame.width == was.frame.width
    and now.frame.height == was.frame.height
    and (is_in_picture(now.frame) or not is_in_picture(was.frame))
}

pub spec fn is_in_nothings_way(hung: [Marker], i: Int) -> Bool {
  0 <= i < hung.size
    and hides_no_place(hung[i].frame, hung)
    and every j, other in hung { j == i or not collide(hung[i].frame, other.frame) }
}

spec fn avoids(frame: Frame, settled: [Marker?]) -> Bool {
  every entry in settled {
    if entry is some(other) { not collide(frame, other.frame) }
  }
}

// What `move_markers` claims, of the markers that are settled so far.
spec fn is_sound(settled: [Marker?], hung: [Marker]) -> Bool {
  settled.size <= hung.size and every i, entry in settled {
    (entry == hung[i] or not is_in_nothings_way(hung, i))
      and if entry is some(marker) {
        is_intact(marker, hung[i]) and hides_no_place(marker.frame, hung) and every j in 0..i {
          if settled[j] is some(other) { not collide(marker.frame, other.frame) }
        }
      }
  }
}
