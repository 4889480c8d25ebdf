import ../audit { Plan }
import ../shapes { at }

test "violations at one place share a marker" {
  here = Violation { title: "", place: at(0, 0), detail: "" }
  violations = [here, Violation { ..here, place: at(1, 0) }, here]
  expect place_markers(violations, [], canvas.fit(Plan { pieces: [] }, [])).texts == ["1,3", "2"]
}

test "a marker with no room near its place goes below everything else" {
  // It's as wide as the picture, and the other places leave it no gap to fit in.
  hung = List.filled_by(60, i => {
    place = Position { x: 500 * pixel, y: (10 + 20 * i) * pixel }
    width = if i == 0 { picture_width } else { marker_height }
    Marker {
      place,
      frame: Frame { left: place.x - width / 2, top: place.y + drop, width, height: marker_height },
    }
  })

  wide = move_markers(hung, [])[0].frame
  expect wide == Frame { ..hung[0].frame, top: hung[59].frame.bottom() + drop }
}
