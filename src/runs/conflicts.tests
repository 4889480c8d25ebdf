// Whole runs on pieces that are too near each other.
import server/scenarios { CommandResult }
import ../main { with_tool }
import ./runner { low_piece, no_sharing, piece, run_audit, tall_alone }

test "a pair that overlaps in two places has one violation, where it's closest" with scenarios {
  with_tool(() => {
    expect run_audit(no_sharing, [
      low_piece("Fort", "[[0,0],[12,0],[12,7],[11.5,7.8],[11,7],[11,1],[1,1],[1,7],[0.5,8],[0,7]]"),
      low_piece("Bar", "[[0,9.5],[12,9.5],[12,10],[0,10]]"),
    ])
      == CommandResult {
        exit_code: 1,
        stdout: """
          Clearances
            "Fort" (stationary, 1.000 m high): 1.000 m by rule "low"
            "Bar" (stationary, 1.000 m high): 1.000 m by rule "low"

          Violations
            1. Forbidden overlap: the zones of "Fort" and "Bar" at (0.500, 8.750)
               Rule "no-sharing" forbids it. They are 1.500 m apart and need 2.000 m.

          FAIL: 1 violation among 2 pieces (tolerance 0.0015 m)

          """,
      }
  })
}

test "a piece that's a millimetre over a row's limit gets the larger zone, and the ban"
    with scenarios {
  with_tool(() => {
    pieces = [
      piece("Deck", "stationary", 1.5, "[[-1,0],[0,-1],[1,0],[0,1]]"),
      piece("Steps", "stationary", 0.8, "[[3,0],[4,-1],[5,0],[4,1]]"),
      piece("Tower", "stationary", 1.501, "[[8,0],[9,-1],[10,0],[9,1]]"),
    ]
    expect run_audit(tall_alone, pieces) == CommandResult {
      exit_code: 1,
      stdout: """
        Clearances
          "Deck" (stationary, 1.500 m high): 1.500 m by rule "static"
          "Steps" (stationary, 0.800 m high): 1.500 m by rule "static"
          "Tower" (stationary, 1.501 m high): 2.500 m by rule "tall"

        Violations
          1. Forbidden overlap: the zones of "Steps" and "Tower" at (6.000, 0.000)
             Rule "tall-alone" forbids it. They are 3.000 m apart and need 4.000 m.

        FAIL: 1 violation among 3 pieces (tolerance 0.0015 m)

        """,
    }
  })
}

test "on a turned map grid, zones that touch pass, and those 1.6 mm closer fail" with scenarios {
  with_tool(() => {
    pieces = [
      piece(
        "Swings",
        "swinging",
        2.4,
        "[[499999.6,3999997.2],[500001.2,3999998.4],[500000.0,4000000.0],[499998.4,3999998.8]]",
      ),
      piece(
        "Bowl",
        "spinning",
        0.5,
        "[[500000.0,4000005.0],[500000.8,4000005.6],[500000.2,4000006.4],[499999.4,4000005.8]]",
      ),
      piece(
        "Wheel",
        "spinning",
        0.5,
        "[[499999.4,3999990.8016],[500000.2,3999991.4016],[499999.6,3999992.2016],[499998.8,3999991.6016]]",
      ),
    ]
    expect run_audit(tall_alone, pieces) == CommandResult {
      exit_code: 1,
      stdout: """
        Clearances
          "Swings" (swinging, 2.400 m high): 3.000 m by rule "swing"
          "Bowl" (spinning, 0.500 m high): 2.000 m by rule "spinner"
          "Wheel" (spinning, 0.500 m high): 2.000 m by rule "spinner"

        Violations
          1. Forbidden overlap: the zones of "Swings" and "Wheel" at (499999.600, 3999994.201)
             Rule "swings-alone" forbids it. They are 4.9984 m apart and need 5.000 m.

        FAIL: 1 violation among 3 pieces (tolerance 0.0015 m)

        """,
    }
  })
}

test "pieces that touch get one intrusion, and a piece with no zone can intrude" with scenarios {
  with_tool(() => {
    pieces = [
      piece("Deck", "stationary", 1, "[[-1,0],[0,-1],[1,0],[0,1]]"),
      piece("Ramp", "stationary", 1, "[[1.001,0],[2.001,-1],[3.001,0],[2.001,1]]"),
      piece("Rider", "rocking", 0.5, "[[-1,3],[0,2],[1,3],[0,4]]"),
    ]
    expect run_audit(tall_alone, pieces) == CommandResult {
      exit_code: 1,
      stdout: """
        Clearances
          "Deck" (stationary, 1.000 m high): 1.500 m by rule "static"
          "Ramp" (stationary, 1.000 m high): 1.500 m by rule "static"
          "Rider" (rocking, 0.500 m high): no rule

        Violations
          1. No clearance: "Rider" has no zone at (-1.000, 3.000)
             No clearance rule covers (rocking, 0.500 m high).
          2. Intrusion: "Deck" and "Ramp" touch or overlap at (1.000, 0.000)
             Equipment may never stand in another piece's zone.
          3. Intrusion: "Rider" stands in the zone of "Deck" at (0.000, 2.000)
             Rule "static" keeps that ground clear. They are 1.000 m apart and need 1.500 m.

        FAIL: 3 violations among 3 pieces (tolerance 0.0015 m)

        """,
    }
  })
}
