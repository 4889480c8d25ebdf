// Lengths are whole micrometres, so that the geometry is exact.

pub const metre = 1_000_000

// 100,000 km is room for any map grid, and keeps a product of two lengths within an i128.
pub const max_length = 100_000_000 * metre

pub type Coordinate = Int where -max_length <= it <= max_length
pub type Length = Int where 0 <= it <= max_length

// Writes a length in metres, with three decimal places, or more if it needs them.
pub fn in_metres(micrometres: Int) -> Text {
  var text = Metres.units(micrometres).text()
  for _ in 0..3 {
    if text.ends_with("0") { _ = text.pop() }
  }

  text
}

type Metres = Decimal(6)

test in_metres {
  0          => "0.000"
  2_000_000  => "2.000"
  1_828_800  => "1.8288"
  -1         => "-0.000001"
  10_000_010 => "10.00001"
}
