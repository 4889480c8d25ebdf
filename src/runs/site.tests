// Whole runs on what surfacing and obstacles have in common: the tolerance, and the report's order.
import server/scenarios { CommandResult }
import ../main { with_tool }
import ./runner { all_share, area, obstacle, piece, run_audit }

test "a site passes if its zones just reach the surfacing's edge and the obstacles" with scenarios {
  with_tool(() => {
    ran = run_audit(
      all_share,
      pieces: [
        piece("Tower", "stationary", 2.5, "[[2.5,2.5],[5.5,2.5],[5.5,5.5],[2.5,5.5]]"),
        piece("Beam", "stationary", 0.4, "[[11,2],[14,2],[14,2.5],[11,2.5]]"),
      ],
      surfacing: [area("Rubber", 2.5, "[[0,0],[16,0],[16,8],[0,8]]")],
      obstacles: [
        obstacle("Fence", "[[-1,-0.1],[17,-0.1],[17,0],[-1,0]]"),
        obstacle("Bench", "[[7.5,0],[9,0],[9,0.5],[7.5,0.5]]"),
        obstacle("Oak", "[[7.5,7.5],[8.5,7.5],[8.5,8.5],[7.5,8.5]]"),
      ],
    )

    expect ran == CommandResult {
      stdout: """
        Clearances
          "Tower" (stationary, 2.500 m high): 2.500 m by rule "tall"
          "Beam" (stationary, 0.400 m high): 1.500 m by rule "low"

        PASS: 0 violations among 2 pieces (tolerance 0.0015 m)

        """,
    }
  })
}

test "obstacles and surfacing have the tolerance of an intrusion" with scenarios {
  with_tool(() => {
    ran = run_audit(
      all_share,
      pieces: [
        piece("A", "stationary", 1, "[[4,2.4985],[5,1.4985],[6,2.4985],[5,3.4985]]"),
        piece("B", "stationary", 1, "[[14,2.4984],[15,1.4984],[16,2.4984],[15,3.4984]]"),
      ],
      surfacing: [area("Rubber", 1, "[[0,0],[20,0],[20,10],[0,10]]")],
      obstacles: [
        obstacle("Wall", "[[7.4985,1],[8,1],[8,4],[7.4985,4]]"),
        obstacle("Hedge", "[[17.4984,1],[18,1],[18,4],[17.4984,4]]"),
      ],
    )

    expect ran == CommandResult {
      exit_code: 1,
      stdout: """
        Clearances
          "A" (stationary, 1.000 m high): 1.500 m by rule "low"
          "B" (stationary, 1.000 m high): 1.500 m by rule "low"

        Violations
          1. Obstacle: "Hedge" stands in the zone of "B" at (17.498, 2.498)
             Rule "low" keeps that ground clear. They are 1.4984 m apart and need 1.500 m.
          2. Short surfacing: the zone of "B" runs off "Rubber" at (15.000, 0.000)
             Rule "low" needs 1.500 m of surfacing, and there is 1.4984 m.

        FAIL: 2 violations among 2 pieces (tolerance 0.0015 m)

        """,
    }
  })
}

test "with an empty list every piece is off the surfacing, and that's listed last" with scenarios {
  with_tool(() => {
    ran = run_audit(
      all_share,
      pieces: [
        piece("Tower", "stationary", 2.2, "[[0,0],[2,0],[2,2],[0,2]]"),
        piece("Steps", "stationary", 0.8, "[[4,1],[5,0],[5,2]]"),
      ],
      surfacing: [],
      obstacles: [obstacle("Oak", "[[-1,1],[-2,0],[-2,2]]")],
    )

    expect ran == CommandResult {
      exit_code: 1,
      stdout: """
        Clearances
          "Tower" (stationary, 2.200 m high): 2.500 m by rule "tall"
          "Steps" (stationary, 0.800 m high): 1.500 m by rule "low"

        Violations
          1. Intrusion: "Steps" stands in the zone of "Tower" at (4.000, 1.000)
             Rule "tall" keeps that ground clear. They are 2.000 m apart and need 2.500 m.
          2. Obstacle: "Oak" stands in the zone of "Tower" at (-1.000, 1.000)
             Rule "tall" keeps that ground clear. They are 1.000 m apart and need 2.500 m.
          3. Off surfacing: "Tower" isn't wholly on one area at (0.000, 0.000)
             Equipment must stand on safety surfacing.
          4. Off surfacing: "Steps" isn't wholly on one area at (4.000, 1.000)
             Equipment must stand on safety surfacing.

        FAIL: 4 violations among 2 pieces (tolerance 0.0015 m)

        """,
    }
  })
}
