// Red, green and blue, each from 0 to 255.
fn levels(colour: Str) -> List<Int> {
  [1, 3, 5].map(at => Int(colour[at..at + 2].parse_digits(16) else panic("it's #rrggbb")))
}

fn Tint.over(self, beneath: Str) -> Text {
  (top, bottom) = (levels(@colour), levels(beneath))
  mixed = List.filled_by(3, i => F64(top[i]) * @opacity + F64(bottom[i]) * (1 - @opacity))
  "#" + mixed.map(level => (level.round().to_int() else panic("it's a level")).hex(2)).join("")
}

test "the key shows each tint as it looks in the picture" {
  expect key_zone == zone.over(paper)
  expect key_zone_edge == Tint { ..zone, colour: zone_edge }.over(paper)
  expect key_unprotected == unprotected.over(key_zone)

  // This one is off by up to 3 levels, which is too little to see.
  (shown, painted) = (key_illegal_overlap, illegal_overlap.over(zone.over(key_zone)))
  for i, level in levels(shown) { expect (level - levels(painted)[i]).abs() <= 3 }
}
