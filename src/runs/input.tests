// Whole runs on plans whose outlines and names may be refused.
import server/scenarios { CommandResult, read_file }
import ../main { with_tool }
import ./runner { all_share, area, low_piece, no_sharing, obstacle, piece, run_audit, tall_alone }

test "an outline that only retraces itself gets no verdict" with scenarios {
  with_tool(() => {
    plans: List<List<(Str, Str)>> = [
      [
        ("Deck", "[[0,0],[10,0],[10,10],[0,10],[0,0],[0,10],[10,10],[10,0]]"),
        ("Spinner", "[[4,4],[6,4],[6,6],[4,6]]"),
      ],
      [
        (
          "Deck",
          "[[102,-36],[94,-42],[100,-50],[100,-50],[94,-42],[102,-36],[108,-44],[100,-50],[108,-44],[102,-36]]",
        ),
        ("Spinner", "[[100.8,-44.4],[102.4,-43.2],[101.2,-41.6],[99.6,-42.8]]"),
      ],
      [("Rail", "[[0,0],[6,0],[6,4],[6,0]]")],
      [("Rail", "[[0,0],[4,4],[4,0],[0,4],[4,0],[4,4]]")],  // It crosses itself too.
    ]

    for plan in plans {
      pieces = plan.map(((name, outline)) => low_piece(name, outline))
      expect run_audit(no_sharing, pieces) == CommandResult {
        exit_code: 2,
        stderr: "fallzone: plan: the outline of \"{plan[0].0}\" has no area\n",
      }

      expect read_file("out") is none
    }
  })
}

test "a plan whose corners are in millimetres gets no verdict" with scenarios {
  with_tool(() => {
    expect run_audit(no_sharing, [
      low_piece("Swings", "[[0,0],[4000,0],[4000,2000],[0,2000]]"),
      low_piece("Deck", "[[4300,0],[6300,0],[6300,2000],[4300,2000]]"),
    ])
      == CommandResult {
        exit_code: 2,
        stderr: "fallzone: plan: the outline of \"Swings\" is over 200 m across: are its corners in metres?\n",
      }

    expect read_file("out") is none
  })
}

test "a piece can be just 200 m from corner to corner" with scenarios {
  with_tool(() => {
    expect run_audit(no_sharing, [
      low_piece("Maze", "[[0,0],[160,0],[160,120],[0,120]]"),
      low_piece("Trail", "[[0,200],[160,200],[160,320.001],[0,320.001]]"),
    ])
      == CommandResult {
        exit_code: 2,
        stderr: "fallzone: plan: the outline of \"Trail\" is over 200 m across: are its corners in metres?\n",
      }
  })
}

test "a rail that sticks out of a deck has a zone" with scenarios {
  with_tool(() => {
    expect run_audit(no_sharing, [
      low_piece("Deck", "[[0,0],[4,0],[4,2],[8,2],[4,2],[4,4],[0,4]]"),
      low_piece("Steps", "[[9.5,1],[11,1],[11,3],[9.5,3]]"),
    ])
      == CommandResult {
        exit_code: 1,
        stdout: """
          Clearances
            "Deck" (stationary, 1.000 m high): 1.000 m by rule "low"
            "Steps" (stationary, 1.000 m high): 1.000 m by rule "low"

          Violations
            1. Forbidden overlap: the zones of "Deck" and "Steps" at (8.750, 2.000)
               Rule "no-sharing" forbids it. They are 1.500 m apart and need 2.000 m.

          FAIL: 1 violation among 2 pieces (tolerance 0.0015 m)

          """,
      }
  })
}

test "a piece can stand in a ring that's joined to its hole by a slit" with scenarios {
  with_tool(() => {
    expect run_audit(no_sharing, [
      low_piece(
        "Ring",
        "[[0,0],[10,0],[10,10],[0,10],[0,5],[1,5],[1,9],[9,9],[9,1],[1,1],[1,5],[0,5]]",
      ),
      low_piece("Spinner", "[[4,4],[6,4],[6,6],[4,6]]"),
    ])
      == CommandResult {
        stdout: """
          Clearances
            "Ring" (stationary, 1.000 m high): 1.000 m by rule "low"
            "Spinner" (stationary, 1.000 m high): 1.000 m by rule "low"

          PASS: 0 violations among 2 pieces (tolerance 0.0015 m)

          """,
      }
  })
}

test "an area and an obstacle can't have the same name" with scenarios {
  with_tool(() => {
    ran = run_audit(
      all_share,
      pieces: [piece("Tower", "stationary", 2.2, "[[4,4],[6,4],[6,6],[4,6]]")],
      surfacing: [area("Oak", 3, "[[0,0],[10,0],[10,10],[0,10]]")],
      obstacles: [obstacle("Oak", "[[12,0],[13,0],[13,1],[12,1]]")],
    )

    expect ran == CommandResult {
      exit_code: 2,
      stderr: "fallzone: plan: two things in the plan are named \"Oak\"\n",
    }
  })
}

test "an outline that crosses itself gets no verdict" with scenarios {
  with_tool(() => {
    pieces = [piece("Deck", "stationary", 1, "[[0,0],[2,2],[2,0],[0,2]]")]
    expect run_audit(tall_alone, pieces) == CommandResult {
      exit_code: 2,
      stderr: "fallzone: plan: the outline of \"Deck\" crosses itself at (1.000, 1.000)\n",
    }
  })
}

test "two pieces can't have the same name" with scenarios {
  with_tool(() => {
    pieces = [
      piece("Deck", "stationary", 1, "[[-1,0],[0,-1],[1,0],[0,1]]"),
      piece("Deck", "stationary", 1, "[[8,0],[9,-1],[10,0],[9,1]]"),
    ]
    expect run_audit(tall_alone, pieces)
      == CommandResult { exit_code: 2, stderr: "fallzone: plan: two pieces are named \"Deck\"\n" }
  })
}
