import ../shapes { polygon }
import ../units { metre }

test "each edge grows by the clearance, with round ends" {
  view = View { left: 0, top: 0, scale: 10 / F64(metre), height: 0 }
  strips = zone_path(polygon([(0, 0), (0, 0), (4, 0), (4, -3)]), 2 * metre, view).split('Z').list()
  arc = "A20.00 20.00 0 0 0 "
  expect strips.size == 4  // The repeated corner adds no strip, and the last part is empty.
  expect strips[0]
    == "M50.00 70.00L90.00 70.00{arc}110.00 50.00{arc}90.00 30.00L50.00 30.00{arc}30.00 50.00{arc}50.00 70.00"
}
