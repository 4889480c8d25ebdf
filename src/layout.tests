test "a marker with no room near its place goes below everything else" {
  // It's as wide as the picture, and the other places leave it no gap to fit in.
  hung = List.filled_by(60, i => {
    place = Spot { x: 500 * pixel, y: (10 + 20 * i) * pixel }
    width = if i == 0 { picture_width } else { marker_height }
    Marker {
      place,
      frame: Frame { left: place.x - width / 2, top: place.y + drop, width, height: marker_height },
    }
  })

  wide = arrange(hung, [])[0].frame
  expect wide == Frame { ..hung[0].frame, top: hung[59].frame.bottom() + drop }
}
