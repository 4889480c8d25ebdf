Clearances
  "Fort" (stationary, 2.200 m high): 2.500 m by rule "tall-static"
  "Swings" (swinging, 2.400 m high): 3.000 m by rule "swing"
  "Roundabout" (spinning, 0.600 m high): 2.000 m by rule "spinner"
  "Beam" (stationary, 0.400 m high): 1.500 m by rule "low-static"
  "Steps" (stationary, 0.800 m high): 1.500 m by rule "low-static"
  "Playhouse" (stationary, 1.200 m high): 1.500 m by rule "low-static"

Violations
  1. Forbidden overlap: the zones of "Fort" and "Swings" at (8.750, 1.000)
     Rule "swings-stand-alone" forbids it. They are 4.000 m apart and need 5.500 m.
  2. Uncovered overlap: the zones of "Fort" and "Roundabout" at (4.000, 7.000)
     No sharing rule covers (stationary, 2.200 m high) with (spinning, 0.600 m high). They are 3.500 m apart and need 4.500 m.
  3. Intrusion: "Beam" stands in the zone of "Steps" at (16.000, 9.400)
     Rule "low-static" keeps that ground clear. They are 1.2083 m apart and need 1.500 m.
  4. Intrusion: "Steps" stands in the zone of "Beam" at (16.500, 10.500)
     Rule "low-static" keeps that ground clear. They are 1.2083 m apart and need 1.500 m.

FAIL: 4 violations among 6 pieces (tolerance 0.0015 m)
