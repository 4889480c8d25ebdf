// Whole runs on pieces that are off the surfacing, or on surfacing that's thin, short or poor.
import server/scenarios { CommandResult }
import ../main { with_tool }
import ./runner { all_share, area, obstacle, piece, run_audit }

test "a zone that runs off an area is reported at that area's nearest edge or corner"
    with scenarios {
  with_tool(() => {
    ran = run_audit(
      all_share,
      pieces: [
        piece("Tower", "stationary", 2.2, "[[6,6],[9.4,6],[9.4,9.2],[6,9.2]]"),
        piece("Steps", "stationary", 0.8, "[[16,1],[17,3],[15,3]]"),
      ],
      surfacing: [area("Rubber", 3, "[[0,0],[20,0],[20,10],[10,10],[10,20],[0,20]]")],
      obstacles: [],
    )

    expect ran == CommandResult {
      exit_code: 1,
      stdout: """
        Clearances
          "Tower" (stationary, 2.200 m high): 2.500 m by rule "tall"
          "Steps" (stationary, 0.800 m high): 1.500 m by rule "low"

        Violations
          1. Short surfacing: the zone of "Tower" runs off "Rubber" at (10.000, 10.000)
             Rule "tall" needs 2.500 m of surfacing, and there is 1.000 m.
          2. Short surfacing: the zone of "Steps" runs off "Rubber" at (16.000, 0.000)
             Rule "low" needs 1.500 m of surfacing, and there is 1.000 m.

        FAIL: 2 violations among 2 pieces (tolerance 0.0015 m)

        """,
    }
  })
}

test "the best of the areas under a piece is named, and the first among equals" with scenarios {
  with_tool(() => {
    ran = run_audit(
      all_share,
      pieces: [
        piece("Tower", "stationary", 2.2, "[[4,5],[5,4],[6,5],[5,6]]"),
        piece("Net", "stationary", 2.2, "[[17,5],[18,4],[19,5],[18,6]]"),
        piece("Mast", "stationary", 2.2, "[[31,5],[32,4],[33,5],[32,6]]"),
        piece("Steps", "stationary", 1, "[[23,10.5],[24,9.5],[25,10.5],[24,11.5]]"),
      ],
      surfacing: [
        area("Grass", 0.6, "[[-5,-5],[45,-5],[45,20],[-5,20]]"),
        area("Bark", 1.5, "[[-1,-1],[40,-1],[40,16],[-1,16]]"),
        area("Pad", 3, "[[1,1],[9,1],[9,9],[1,9]]"),
        area("Mat", 3, "[[16.5,1],[26,1],[26,12],[16.5,12]]"),
        area("Big mat", 2.2, "[[16,1],[26,1],[26,12],[16,12]]"),
        area("Sand", 1.5, "[[28,1],[36,1],[36,9],[28,9]]"),
      ],
    )

    expect ran == CommandResult {
      exit_code: 1,
      stdout: """
        Clearances
          "Tower" (stationary, 2.200 m high): 2.500 m by rule "tall"
          "Net" (stationary, 2.200 m high): 2.500 m by rule "tall"
          "Mast" (stationary, 2.200 m high): 2.500 m by rule "tall"
          "Steps" (stationary, 1.000 m high): 1.500 m by rule "low"

        Violations
          1. Short surfacing: the zone of "Net" runs off "Big mat" at (16.000, 5.000)
             Rule "tall" needs 2.500 m of surfacing, and there is 1.000 m.
          2. Thin surfacing: "Mast" is too high for "Bark" at (31.000, 5.000)
             It is 2.200 m high, and that area is rated for 1.500 m.

        FAIL: 2 violations among 4 pieces (tolerance 0.0015 m)

        """,
    }
  })
}

test "a piece that's over a bay, a joint or a whole area, or at an edge, is off the surfacing"
    with scenarios {
  with_tool(() => {
    ran = run_audit(
      all_share,
      pieces: [
        piece("Bridge", "stationary", 1, "[[2,7],[10,7],[10,8],[2,8]]"),
        piece("Beam", "stationary", 0.4, "[[10,2],[14,2],[14,2.5],[10,2.5]]"),
        piece("Deck", "stationary", 1, "[[30,0],[36,0],[36,6],[30,6]]"),
        piece("Tiles", "ground", 0, "[[20,0.001],[21,1],[19,1]]"),
        piece("Rider", "rocking", 0.5, "[[22,8],[23,8],[23,9],[22,9]]"),
      ],
      surfacing: [
        area("Rubber", 3, "[[0,0],[12,0],[12,10],[7,10],[7,5],[5,5],[5,10],[0,10]]"),
        area("Bark", 3, "[[12,0],[24,0],[24,10],[12,10]]"),
        area("Mat", 3, "[[32,2],[34,2],[34,4],[32,4]]"),
      ],
    )

    expect ran == CommandResult {
      exit_code: 1,
      stdout: """
        Clearances
          "Bridge" (stationary, 1.000 m high): 1.500 m by rule "low"
          "Beam" (stationary, 0.400 m high): 1.500 m by rule "low"
          "Deck" (stationary, 1.000 m high): 1.500 m by rule "low"
          "Tiles" (ground, 0.000 m high): 0.000 m by rule "flush"
          "Rider" (rocking, 0.500 m high): no rule

        Violations
          1. No clearance: "Rider" has no zone at (22.000, 8.000)
             No clearance rule covers (rocking, 0.500 m high).
          2. Off surfacing: "Bridge" isn't wholly on one area at (2.000, 7.000)
             Equipment must stand on safety surfacing.
          3. Off surfacing: "Beam" isn't wholly on one area at (10.000, 2.000)
             Equipment must stand on safety surfacing.
          4. Off surfacing: "Deck" isn't wholly on one area at (30.000, 0.000)
             Equipment must stand on safety surfacing.
          5. Off surfacing: "Tiles" isn't wholly on one area at (20.000, 0.001)
             Equipment must stand on safety surfacing.

        FAIL: 5 violations among 5 pieces (tolerance 0.0015 m)

        """,
    }
  })
}

test "a hard path that crosses the rubber beside a tower fails it" with scenarios {
  with_tool(() => {
    ran = run_audit(
      all_share,
      pieces: [piece("Tower", "stationary", 2.5, "[[0,1],[1,0],[2,1],[1,2]]")],
      surfacing: [
        area("Rubber", 3, "[[-5,-5],[7,-5],[7,7],[-5,7]]"),
        area("Path", 0, "[[2.5,-6],[3.7,-6],[3.7,8],[2.5,8]]"),
      ],
    )

    expect ran == CommandResult {
      exit_code: 1,
      stdout: """
        Clearances
          "Tower" (stationary, 2.500 m high): 2.500 m by rule "tall"

        Violations
          1. Poor surfacing: "Tower" is too near "Path" at (2.500, 1.000)
             It is 2.500 m high, and that area is rated for 0.000 m.

        FAIL: 1 violation among 1 piece (tolerance 0.0015 m)

        """,
    }
  })
}

test "the nearest poor edge is named, unless the piece has another surfacing violation"
    with scenarios {
  with_tool(() => {
    ran = run_audit(
      all_share,
      pieces: [
        piece("A", "stationary", 2.2, "[[-1,0],[0,-1],[1,0],[0,1]]"),
        piece("B", "stationary", 2.2, "[[9,0],[10,-1],[11,0],[10,1]]"),
        piece("Mast", "stationary", 2.2, "[[19,0],[20,-1],[21,0],[20,1]]"),
        piece("Tiles", "ground", 0.3, "[[39,0],[40,-1],[41,0],[40,1]]"),
        piece("Net", "stationary", 2.2, "[[49,0],[50,-1],[51,0],[50,1]]"),
        piece("Tower", "stationary", 2.2, "[[62,0],[63,-1],[64,0],[63,1]]"),
      ],
      surfacing: [
        area("Kerb", 0, "[[3.4985,-1],[4,-1],[4,1],[3.4985,1]]"),
        area("Drain", 0, "[[13.4984,-1],[14,-1],[14,1],[13.4984,1]]"),
        area("Rubber", 3, "[[-5,-5],[65,-5],[65,10],[-5,10]]"),
        area("Sand", 1.5, "[[23,-1],[24,-1],[24,1],[23,1]]"),
        area("Mat", 2.2, "[[19,-2.5],[21,-2.5],[21,-1.5],[19,-1.5]]"),
        area("Bark", 1, "[[17,-1],[18,-1],[18,1],[17,1]]"),
        area("Slab", 0, "[[19,2],[21,2],[21,3],[19,3]]"),
        area("Paving", 0, "[[41,0],[42,-1],[42,1]]"),
        area("Lawn", 0.6, "[[45,-8],[53,-8],[53,12],[45,12]]"),
        area("Step", 0, "[[61,-1],[61.5,-1],[61.5,1],[61,1]]"),
      ],
    )

    expect ran == CommandResult {
      exit_code: 1,
      stdout: """
        Clearances
          "A" (stationary, 2.200 m high): 2.500 m by rule "tall"
          "B" (stationary, 2.200 m high): 2.500 m by rule "tall"
          "Mast" (stationary, 2.200 m high): 2.500 m by rule "tall"
          "Tiles" (ground, 0.300 m high): 0.000 m by rule "flush"
          "Net" (stationary, 2.200 m high): 2.500 m by rule "tall"
          "Tower" (stationary, 2.200 m high): 2.500 m by rule "tall"

        Violations
          1. Poor surfacing: "B" is too near "Drain" at (13.498, 0.000)
             It is 2.200 m high, and that area is rated for 0.000 m.
          2. Poor surfacing: "Mast" is too near "Bark" at (18.000, 0.000)
             It is 2.200 m high, and that area is rated for 1.000 m.
          3. Poor surfacing: "Tiles" is too near "Paving" at (41.000, 0.000)
             It is 0.300 m high, and that area is rated for 0.000 m.
          4. Poor surfacing: "Net" is too near "Lawn" at (53.000, 0.000)
             It is 2.200 m high, and that area is rated for 0.600 m.
          5. Short surfacing: the zone of "Tower" runs off "Rubber" at (65.000, 0.000)
             Rule "tall" needs 2.500 m of surfacing, and there is 1.000 m.

        FAIL: 5 violations among 6 pieces (tolerance 0.0015 m)

        """,
    }
  })
}

test "a thick pad within a thin one passes, with a path that its zone just reaches" with scenarios {
  with_tool(() => {
    ran = run_audit(
      all_share,
      pieces: [
        piece("Tower", "stationary", 2.2, "[[-1,0],[0,-1],[1,0],[0,1]]"),
        piece("Beam", "stationary", 0.4, "[[9,0],[10,-1],[11,0],[10,1]]"),
      ],
      surfacing: [
        area("Pad", 3, "[[-3.5,-3.5],[3.5,-3.5],[3.5,3.5],[-3.5,3.5]]"),
        area("Grass", 0.6, "[[-150,-20],[150,-20],[150,20],[-150,20]]"),
        area("Path", 0, "[[3.5,-20],[5,-20],[5,20],[3.5,20]]"),
        area("Sand", 0.4, "[[11.5,-2],[14,-2],[14,2],[11.5,2]]"),
      ],
      obstacles: [obstacle("Hedge", "[[-150,20],[150,20],[150,21],[-150,21]]")],
    )

    expect ran == CommandResult {
      stdout: """
        Clearances
          "Tower" (stationary, 2.200 m high): 2.500 m by rule "tall"
          "Beam" (stationary, 0.400 m high): 1.500 m by rule "low"

        PASS: 0 violations among 2 pieces (tolerance 0.0015 m)

        """,
    }
  })
}
