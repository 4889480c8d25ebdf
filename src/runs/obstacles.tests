// Whole runs on plans with obstacles. Those with surfacing too are in site.tests.
import server/scenarios { CommandResult }
import ../main { with_tool }
import ./runner { all_share, obstacle, piece, run_audit }

test "obstacles are listed by piece, and may touch no piece, even one with no zone" with scenarios {
  with_tool(() => {
    ran = run_audit(
      all_share,
      pieces: [
        piece("Tower", "stationary", 2.2, "[[0,0],[2,0],[2,2],[0,2]]"),
        piece("Beam", "stationary", 0.4, "[[5,0],[8,0],[8,2],[5,2]]"),
        piece("Rider", "rocking", 0.5, "[[20,0],[22,0],[22,2],[20,2]]"),
        piece("Tiles", "ground", 0, "[[30,0],[32,0],[32,2],[30,2]]"),
      ],
      obstacles: [
        obstacle("Lamp", "[[22,1],[23,0.5],[23,1.5]]"),
        obstacle("Oak", "[[3,1],[3.5,0.5],[4,1],[3.5,1.5]]"),
        obstacle("Bin", "[[1,4],[1.5,5],[0.5,5]]"),
        obstacle("Sign", "[[32,1],[33,0.5],[33,1.5]]"),
        obstacle("Post", "[[29.99,1],[29,0.5],[29,1.5]]"),
      ],
    )

    expect ran == CommandResult {
      exit_code: 1,
      stdout: """
        Clearances
          "Tower" (stationary, 2.200 m high): 2.500 m by rule "tall"
          "Beam" (stationary, 0.400 m high): 1.500 m by rule "low"
          "Rider" (rocking, 0.500 m high): no rule
          "Tiles" (ground, 0.000 m high): 0.000 m by rule "flush"

        Violations
          1. No clearance: "Rider" has no zone at (20.000, 0.000)
             No clearance rule covers (rocking, 0.500 m high).
          2. Obstacle: "Oak" stands in the zone of "Tower" at (3.000, 1.000)
             Rule "tall" keeps that ground clear. They are 1.000 m apart and need 2.500 m.
          3. Obstacle: "Bin" stands in the zone of "Tower" at (1.000, 4.000)
             Rule "tall" keeps that ground clear. They are 2.000 m apart and need 2.500 m.
          4. Obstacle: "Oak" stands in the zone of "Beam" at (4.000, 1.000)
             Rule "low" keeps that ground clear. They are 1.000 m apart and need 1.500 m.
          5. Obstacle: "Lamp" and "Rider" touch or overlap at (22.000, 1.000)
             Equipment may never touch an obstacle.
          6. Obstacle: "Sign" and "Tiles" touch or overlap at (32.000, 1.000)
             Equipment may never touch an obstacle.

        FAIL: 6 violations among 4 pieces (tolerance 0.0015 m)

        """,
    }
  })
}

test "an obstacle in a piece is reported the same, whichever way the piece is listed"
    with scenarios {
  with_tool(() => {
    deck = each("[[0,0],[0,10],[10,10],[10,0]]", "[[10,0],[10,10],[0,10],[0,0]]")
    ran = run_audit(all_share, pieces: [piece("Deck", "stationary", 1, deck)], obstacles: [
      obstacle("Oak", "[[0.2,4],[1.2,4],[1.2,5],[0.2,5]]"),
    ])

    expect ran == CommandResult {
      exit_code: 1,
      stdout: """
        Clearances
          "Deck" (stationary, 1.000 m high): 1.500 m by rule "low"

        Violations
          1. Obstacle: "Oak" and "Deck" touch or overlap at (0.200, 4.000)
             Equipment may never touch an obstacle.

        FAIL: 1 violation among 1 piece (tolerance 0.0015 m)

        """,
    }
  })
}
