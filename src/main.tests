// These tests run the real main on a simulated machine.
import random
import server/scenarios { CommandResult, read_file, run_command, start_command, write_file }
import ./model
import ./pictures
import ./runs/runner { area, low_piece, no_sharing, obstacle, piece, run_audit }

const park: Str = embed "../examples/park.json"
const park_report: Str = embed "../examples/park.txt"
const park_drawing: Str = embed "../examples/park.svg"
const rules: Str = embed "../examples/rules.json"

pub fn with_tool(scene: fn()) {
  scenarios.run(main, autostart: false, files: [("park", park), ("rules", rules)], scene)
}

test "a plan that fails is reported, and exits with 1" with scenarios {
  with_tool(() => {
    expect run_command("park rules") == CommandResult { exit_code: 1, stdout: park_report }
  })
}

test "a plan that passes exits with 0" with scenarios {
  with_tool(() => {
    piece = `{"name":"A","motion":"spinning","height":1,"outline":[[0,0],[1,0],[0,1]]}`
    write_file("one", "\{\"pieces\":[{piece}]}")
    expect run_command("one rules") == CommandResult {
      stdout: """
        Clearances
          "A" (spinning, 1.000 m high): 2.000 m by rule "spinner"

        PASS: 0 violations among 1 piece (tolerance 0.0015 m)

        """,
    }
  })
}

test "the report on any plan and table is the model's, however the plan is turned" (seed: Int)
    with scenarios {
  var rng = random.new(seed)
  table = model.random_table(edit rng)
  plan = model.random_plan(edit rng)
  site = model.random_grounds(plan, edit rng)

  // An angle of a 3-4-5 triangle takes the half-metre grid to whole micrometres, with no rounding.
  angle = F64(4).atan2(3) * F64(rng.between(-5, 5))
  with_tool(() => {
    plain = table.without_exceptions()
    for (grounds, rows) in [
      (model.Grounds {}, plain),
      (site, plain),
      (model.Grounds {}, table),
      (site, table),
    ] {
      write_file("table", rows.file())
      expected = model.expected_run(plan, grounds, rows)
      for (radians, shift) in [(0.0, (0.0, 0.0)), (angle, (512_345.678, -4_987_654.321))] {
        write_file("plan", model.plan_file(plan, grounds, radians, shift))
        ran = run_command("plan table")
        expect ran.stderr == ""
        expect (Int(ran.exit_code), model.without_places(ran.stdout)) == expected
      }
    }
  })
}

test "bad input gets no verdict, and exits with 2" with scenarios {
  with_tool(() => {
    expect run_command("x rules")
      == CommandResult { exit_code: 2, stderr: "fallzone: x: no such file or folder\n" }
    write_file("empty", "\{}")
    expect run_command("park empty") == CommandResult {
      exit_code: 2,
      stderr: "fallzone: empty: line 1: \"clearances\": is needed\n",
    }

    expect run_command("rules park").exit_code == 2
    expect run_command("park").exit_code == 2
    expect run_command("--help").stdout.contains("usage")
  })
}

test "--svg draws the plan, and leaves the report as it was" with scenarios {
  with_tool(() => {
    expect run_command("park rules --svg out")
      == CommandResult { exit_code: 1, stdout: park_report }
    expect read_file("out") == park_drawing
  })
}

test "a plan that passes is drawn too" with scenarios {
  with_tool(() => {
    write_file("empty", `{"pieces":[]}`)
    expect run_command("empty rules --svg out").exit_code == 0
    expect read_file("out") is some(picture) and picture.contains(">PASS: ")
  })
}

test "the drawing never replaces an input" with scenarios {
  with_tool(() => {
    name = each("park", "./rules")
    expect run_command("park rules --svg {name}") == CommandResult {
      exit_code: 2,
      stderr: "fallzone: {name}: the drawing would overwrite an input\n",
    }

    expect read_file("park") == park and read_file("rules") == rules
  })
}

test "a drawing that can't be saved exits with 3" with scenarios {
  with_tool(() => {
    expect run_command("park rules --svg nowhere/out").exit_code == 3
    expect run_command("park rules --svg park/out").exit_code == 3
  })
}

test "a reader that goes away ends the tool with 141" with scenarios {
  with_tool(() => {
    process = start_command("park rules")
    process.close_output()
    expect process.wait_for_exit(1m) == 141
  })
}

test "violations that are close together in a wide park can all be read" with scenarios {
  with_tool(() => {
    expect run_audit(no_sharing, [
      low_piece("Beam", "[[0,0],[4,0],[4,2],[0,2]]"),
      low_piece("Steps", "[[4.3,1],[6,0],[6,2]]"),
      low_piece("Hut", "[[50,0],[52,0],[52,2],[50,2]]"),
    ])
      == CommandResult {
        exit_code: 1,
        stdout: """
          Clearances
            "Beam" (stationary, 1.000 m high): 1.000 m by rule "low"
            "Steps" (stationary, 1.000 m high): 1.000 m by rule "low"
            "Hut" (stationary, 1.000 m high): 1.000 m by rule "low"

          Violations
            1. Intrusion: "Beam" stands in the zone of "Steps" at (4.000, 1.000)
               Rule "low" keeps that ground clear. They are 0.300 m apart and need 1.000 m.
            2. Intrusion: "Steps" stands in the zone of "Beam" at (4.300, 1.000)
               Rule "low" keeps that ground clear. They are 0.300 m apart and need 1.000 m.
            3. Forbidden overlap: the zones of "Beam" and "Steps" at (4.150, 1.000)
               Rule "no-sharing" forbids it. They are 0.300 m apart and need 2.000 m.

          FAIL: 3 violations among 3 pieces (tolerance 0.0015 m)

          """,
      }

    seen = pictures.markers_in(read_file("out") else panic("it's drawn"))
    expect seen.map(marker => marker.text) == ["1", "2", "3"]
    for i, marker in seen { expect not seen[..i].any(other => marker.overlaps(other)) }
  })
}

// Audits a whole site, by a table that lets any two zones overlap.
fn audit_site(
  pieces: [Text],
  surfacing: List<Text>? = none,
  obstacles: [Text] = [],
) -> CommandResult {
  areas = if surfacing is some(list) { "[{list.join(",")}]" } else { "null" }
  write_file(
    "plan",
    """
      \{"pieces":[{pieces.join(",")}],"surfacing":{areas},"obstacles":[{obstacles.join(",")}]}
      """,
  )
  write_file(
    "table",
    """
      \{"clearances":[
      \{"name":"low","motion":"stationary","up_to":1.5,"clearance":1.5},
      \{"name":"tall","motion":"stationary","above":1.5,"clearance":2.5},
      \{"name":"flush","motion":"ground","clearance":0}],
      "sharing":[\{"name":"all-share","first":\{},"second":\{},"allow":true}]}
      """,
  )
  run_command("plan table --svg out")
}

test "obstacles are listed by piece, and may touch no piece, even one with no zone" with scenarios {
  with_tool(() => {
    ran = audit_site(
      pieces: [
        piece("Tower", "stationary", 2.2, "[[0,0],[2,0],[2,2],[0,2]]"),
        piece("Beam", "stationary", 0.4, "[[5,0],[8,0],[8,2],[5,2]]"),
        piece("Rider", "rocking", 0.5, "[[20,0],[22,0],[22,2],[20,2]]"),
        piece("Tiles", "ground", 0, "[[30,0],[32,0],[32,2],[30,2]]"),
      ],
      obstacles: [
        obstacle("Lamp", "[[22,1],[23,0.5],[23,1.5]]"),
        obstacle("Oak", "[[3,1],[3.5,0.5],[4,1],[3.5,1.5]]"),
        obstacle("Bin", "[[1,4],[1.5,5],[0.5,5]]"),
        obstacle("Sign", "[[32,1],[33,0.5],[33,1.5]]"),
        obstacle("Post", "[[29.99,1],[29,0.5],[29,1.5]]"),
      ],
    )

    expect ran == CommandResult {
      exit_code: 1,
      stdout: """
        Clearances
          "Tower" (stationary, 2.200 m high): 2.500 m by rule "tall"
          "Beam" (stationary, 0.400 m high): 1.500 m by rule "low"
          "Rider" (rocking, 0.500 m high): no rule
          "Tiles" (ground, 0.000 m high): 0.000 m by rule "flush"

        Violations
          1. No clearance: "Rider" has no zone at (20.000, 0.000)
             No clearance rule covers (rocking, 0.500 m high).
          2. Obstacle: "Oak" stands in the zone of "Tower" at (3.000, 1.000)
             Rule "tall" keeps that ground clear. They are 1.000 m apart and need 2.500 m.
          3. Obstacle: "Bin" stands in the zone of "Tower" at (1.000, 4.000)
             Rule "tall" keeps that ground clear. They are 2.000 m apart and need 2.500 m.
          4. Obstacle: "Oak" stands in the zone of "Beam" at (4.000, 1.000)
             Rule "low" keeps that ground clear. They are 1.000 m apart and need 1.500 m.
          5. Obstacle: "Lamp" and "Rider" touch or overlap at (22.000, 1.000)
             Equipment may never touch an obstacle.
          6. Obstacle: "Sign" and "Tiles" touch or overlap at (32.000, 1.000)
             Equipment may never touch an obstacle.

        FAIL: 6 violations among 4 pieces (tolerance 0.0015 m)

        """,
    }
  })
}

test "an obstacle in a piece is reported the same, whichever way the piece is listed"
    with scenarios {
  with_tool(() => {
    deck = each("[[0,0],[0,10],[10,10],[10,0]]", "[[10,0],[10,10],[0,10],[0,0]]")
    ran = audit_site(pieces: [piece("Deck", "stationary", 1, deck)], obstacles: [
      obstacle("Oak", "[[0.2,4],[1.2,4],[1.2,5],[0.2,5]]"),
    ])

    expect ran == CommandResult {
      exit_code: 1,
      stdout: """
        Clearances
          "Deck" (stationary, 1.000 m high): 1.500 m by rule "low"

        Violations
          1. Obstacle: "Oak" and "Deck" touch or overlap at (0.200, 4.000)
             Equipment may never touch an obstacle.

        FAIL: 1 violation among 1 piece (tolerance 0.0015 m)

        """,
    }
  })
}

test "a site passes if its zones just reach the surfacing's edge and the obstacles" with scenarios {
  with_tool(() => {
    ran = audit_site(
      pieces: [
        piece("Tower", "stationary", 2.5, "[[2.5,2.5],[5.5,2.5],[5.5,5.5],[2.5,5.5]]"),
        piece("Beam", "stationary", 0.4, "[[11,2],[14,2],[14,2.5],[11,2.5]]"),
      ],
      surfacing: [area("Rubber", 2.5, "[[0,0],[16,0],[16,8],[0,8]]")],
      obstacles: [
        obstacle("Fence", "[[-1,-0.1],[17,-0.1],[17,0],[-1,0]]"),
        obstacle("Bench", "[[7.5,0],[9,0],[9,0.5],[7.5,0.5]]"),
        obstacle("Oak", "[[7.5,7.5],[8.5,7.5],[8.5,8.5],[7.5,8.5]]"),
      ],
    )

    expect ran == CommandResult {
      stdout: """
        Clearances
          "Tower" (stationary, 2.500 m high): 2.500 m by rule "tall"
          "Beam" (stationary, 0.400 m high): 1.500 m by rule "low"

        PASS: 0 violations among 2 pieces (tolerance 0.0015 m)

        """,
    }
  })
}

test "a zone that runs off an area is reported at that area's nearest edge or corner"
    with scenarios {
  with_tool(() => {
    ran = audit_site(
      pieces: [
        piece("Tower", "stationary", 2.2, "[[6,6],[9.4,6],[9.4,9.2],[6,9.2]]"),
        piece("Steps", "stationary", 0.8, "[[16,1],[17,3],[15,3]]"),
      ],
      surfacing: [area("Rubber", 3, "[[0,0],[20,0],[20,10],[10,10],[10,20],[0,20]]")],
    )

    expect ran == CommandResult {
      exit_code: 1,
      stdout: """
        Clearances
          "Tower" (stationary, 2.200 m high): 2.500 m by rule "tall"
          "Steps" (stationary, 0.800 m high): 1.500 m by rule "low"

        Violations
          1. Short surfacing: the zone of "Tower" runs off "Rubber" at (10.000, 10.000)
             Rule "tall" needs 2.500 m of surfacing, and there is 1.000 m.
          2. Short surfacing: the zone of "Steps" runs off "Rubber" at (16.000, 0.000)
             Rule "low" needs 1.500 m of surfacing, and there is 1.000 m.

        FAIL: 2 violations among 2 pieces (tolerance 0.0015 m)

        """,
    }
  })
}

test "obstacles and surfacing have the tolerance of an intrusion" with scenarios {
  with_tool(() => {
    ran = audit_site(
      pieces: [
        piece("A", "stationary", 1, "[[4,2.4985],[5,1.4985],[6,2.4985],[5,3.4985]]"),
        piece("B", "stationary", 1, "[[14,2.4984],[15,1.4984],[16,2.4984],[15,3.4984]]"),
      ],
      surfacing: [area("Rubber", 1, "[[0,0],[20,0],[20,10],[0,10]]")],
      obstacles: [
        obstacle("Wall", "[[7.4985,1],[8,1],[8,4],[7.4985,4]]"),
        obstacle("Hedge", "[[17.4984,1],[18,1],[18,4],[17.4984,4]]"),
      ],
    )

    expect ran == CommandResult {
      exit_code: 1,
      stdout: """
        Clearances
          "A" (stationary, 1.000 m high): 1.500 m by rule "low"
          "B" (stationary, 1.000 m high): 1.500 m by rule "low"

        Violations
          1. Obstacle: "Hedge" stands in the zone of "B" at (17.498, 2.498)
             Rule "low" keeps that ground clear. They are 1.4984 m apart and need 1.500 m.
          2. Short surfacing: the zone of "B" runs off "Rubber" at (15.000, 0.000)
             Rule "low" needs 1.500 m of surfacing, and there is 1.4984 m.

        FAIL: 2 violations among 2 pieces (tolerance 0.0015 m)

        """,
    }
  })
}

test "the best of the areas under a piece is named, and the first among equals" with scenarios {
  with_tool(() => {
    ran = audit_site(
      pieces: [
        piece("Tower", "stationary", 2.2, "[[4,5],[5,4],[6,5],[5,6]]"),
        piece("Net", "stationary", 2.2, "[[17,5],[18,4],[19,5],[18,6]]"),
        piece("Mast", "stationary", 2.2, "[[31,5],[32,4],[33,5],[32,6]]"),
        piece("Steps", "stationary", 1, "[[23,10.5],[24,9.5],[25,10.5],[24,11.5]]"),
      ],
      surfacing: [
        area("Grass", 0.6, "[[-5,-5],[45,-5],[45,20],[-5,20]]"),
        area("Bark", 1.5, "[[-1,-1],[40,-1],[40,16],[-1,16]]"),
        area("Pad", 3, "[[1,1],[9,1],[9,9],[1,9]]"),
        area("Mat", 3, "[[16.5,1],[26,1],[26,12],[16.5,12]]"),
        area("Big mat", 2.2, "[[16,1],[26,1],[26,12],[16,12]]"),
        area("Sand", 1.5, "[[28,1],[36,1],[36,9],[28,9]]"),
      ],
    )

    expect ran == CommandResult {
      exit_code: 1,
      stdout: """
        Clearances
          "Tower" (stationary, 2.200 m high): 2.500 m by rule "tall"
          "Net" (stationary, 2.200 m high): 2.500 m by rule "tall"
          "Mast" (stationary, 2.200 m high): 2.500 m by rule "tall"
          "Steps" (stationary, 1.000 m high): 1.500 m by rule "low"

        Violations
          1. Short surfacing: the zone of "Net" runs off "Big mat" at (16.000, 5.000)
             Rule "tall" needs 2.500 m of surfacing, and there is 1.000 m.
          2. Thin surfacing: "Mast" is too high for "Bark" at (31.000, 5.000)
             It is 2.200 m high, and that area is rated for 1.500 m.

        FAIL: 2 violations among 4 pieces (tolerance 0.0015 m)

        """,
    }
  })
}

test "a piece that's over a bay, a joint or a whole area, or at an edge, is off the surfacing"
    with scenarios {
  with_tool(() => {
    ran = audit_site(
      pieces: [
        piece("Bridge", "stationary", 1, "[[2,7],[10,7],[10,8],[2,8]]"),
        piece("Beam", "stationary", 0.4, "[[10,2],[14,2],[14,2.5],[10,2.5]]"),
        piece("Deck", "stationary", 1, "[[30,0],[36,0],[36,6],[30,6]]"),
        piece("Tiles", "ground", 0, "[[20,0.001],[21,1],[19,1]]"),
        piece("Rider", "rocking", 0.5, "[[22,8],[23,8],[23,9],[22,9]]"),
      ],
      surfacing: [
        area("Rubber", 3, "[[0,0],[12,0],[12,10],[7,10],[7,5],[5,5],[5,10],[0,10]]"),
        area("Bark", 3, "[[12,0],[24,0],[24,10],[12,10]]"),
        area("Mat", 3, "[[32,2],[34,2],[34,4],[32,4]]"),
      ],
    )

    expect ran == CommandResult {
      exit_code: 1,
      stdout: """
        Clearances
          "Bridge" (stationary, 1.000 m high): 1.500 m by rule "low"
          "Beam" (stationary, 0.400 m high): 1.500 m by rule "low"
          "Deck" (stationary, 1.000 m high): 1.500 m by rule "low"
          "Tiles" (ground, 0.000 m high): 0.000 m by rule "flush"
          "Rider" (rocking, 0.500 m high): no rule

        Violations
          1. No clearance: "Rider" has no zone at (22.000, 8.000)
             No clearance rule covers (rocking, 0.500 m high).
          2. Off surfacing: "Bridge" isn't wholly on one area at (2.000, 7.000)
             Equipment must stand on safety surfacing.
          3. Off surfacing: "Beam" isn't wholly on one area at (10.000, 2.000)
             Equipment must stand on safety surfacing.
          4. Off surfacing: "Deck" isn't wholly on one area at (30.000, 0.000)
             Equipment must stand on safety surfacing.
          5. Off surfacing: "Tiles" isn't wholly on one area at (20.000, 0.001)
             Equipment must stand on safety surfacing.

        FAIL: 5 violations among 5 pieces (tolerance 0.0015 m)

        """,
    }
  })
}

test "with an empty list every piece is off the surfacing, and that's listed last" with scenarios {
  with_tool(() => {
    ran = audit_site(
      pieces: [
        piece("Tower", "stationary", 2.2, "[[0,0],[2,0],[2,2],[0,2]]"),
        piece("Steps", "stationary", 0.8, "[[4,1],[5,0],[5,2]]"),
      ],
      surfacing: [],
      obstacles: [obstacle("Oak", "[[-1,1],[-2,0],[-2,2]]")],
    )

    expect ran == CommandResult {
      exit_code: 1,
      stdout: """
        Clearances
          "Tower" (stationary, 2.200 m high): 2.500 m by rule "tall"
          "Steps" (stationary, 0.800 m high): 1.500 m by rule "low"

        Violations
          1. Intrusion: "Steps" stands in the zone of "Tower" at (4.000, 1.000)
             Rule "tall" keeps that ground clear. They are 2.000 m apart and need 2.500 m.
          2. Obstacle: "Oak" stands in the zone of "Tower" at (-1.000, 1.000)
             Rule "tall" keeps that ground clear. They are 1.000 m apart and need 2.500 m.
          3. Off surfacing: "Tower" isn't wholly on one area at (0.000, 0.000)
             Equipment must stand on safety surfacing.
          4. Off surfacing: "Steps" isn't wholly on one area at (4.000, 1.000)
             Equipment must stand on safety surfacing.

        FAIL: 4 violations among 2 pieces (tolerance 0.0015 m)

        """,
    }
  })
}

test "a hard path that crosses the rubber beside a tower fails it" with scenarios {
  with_tool(() => {
    ran = audit_site(
      pieces: [piece("Tower", "stationary", 2.5, "[[0,1],[1,0],[2,1],[1,2]]")],
      surfacing: [
        area("Rubber", 3, "[[-5,-5],[7,-5],[7,7],[-5,7]]"),
        area("Path", 0, "[[2.5,-6],[3.7,-6],[3.7,8],[2.5,8]]"),
      ],
    )

    expect ran == CommandResult {
      exit_code: 1,
      stdout: """
        Clearances
          "Tower" (stationary, 2.500 m high): 2.500 m by rule "tall"

        Violations
          1. Poor surfacing: "Tower" is too near "Path" at (2.500, 1.000)
             It is 2.500 m high, and that area is rated for 0.000 m.

        FAIL: 1 violation among 1 piece (tolerance 0.0015 m)

        """,
    }
  })
}

test "the nearest poor edge is named, unless the piece has another surfacing violation"
    with scenarios {
  with_tool(() => {
    ran = audit_site(
      pieces: [
        piece("A", "stationary", 2.2, "[[-1,0],[0,-1],[1,0],[0,1]]"),
        piece("B", "stationary", 2.2, "[[9,0],[10,-1],[11,0],[10,1]]"),
        piece("Mast", "stationary", 2.2, "[[19,0],[20,-1],[21,0],[20,1]]"),
        piece("Tiles", "ground", 0.3, "[[39,0],[40,-1],[41,0],[40,1]]"),
        piece("Net", "stationary", 2.2, "[[49,0],[50,-1],[51,0],[50,1]]"),
        piece("Tower", "stationary", 2.2, "[[62,0],[63,-1],[64,0],[63,1]]"),
      ],
      surfacing: [
        area("Kerb", 0, "[[3.4985,-1],[4,-1],[4,1],[3.4985,1]]"),
        area("Drain", 0, "[[13.4984,-1],[14,-1],[14,1],[13.4984,1]]"),
        area("Rubber", 3, "[[-5,-5],[65,-5],[65,10],[-5,10]]"),
        area("Sand", 1.5, "[[23,-1],[24,-1],[24,1],[23,1]]"),
        area("Mat", 2.2, "[[19,-2.5],[21,-2.5],[21,-1.5],[19,-1.5]]"),
        area("Bark", 1, "[[17,-1],[18,-1],[18,1],[17,1]]"),
        area("Slab", 0, "[[19,2],[21,2],[21,3],[19,3]]"),
        area("Paving", 0, "[[41,0],[42,-1],[42,1]]"),
        area("Lawn", 0.6, "[[45,-8],[53,-8],[53,12],[45,12]]"),
        area("Step", 0, "[[61,-1],[61.5,-1],[61.5,1],[61,1]]"),
      ],
    )

    expect ran == CommandResult {
      exit_code: 1,
      stdout: """
        Clearances
          "A" (stationary, 2.200 m high): 2.500 m by rule "tall"
          "B" (stationary, 2.200 m high): 2.500 m by rule "tall"
          "Mast" (stationary, 2.200 m high): 2.500 m by rule "tall"
          "Tiles" (ground, 0.300 m high): 0.000 m by rule "flush"
          "Net" (stationary, 2.200 m high): 2.500 m by rule "tall"
          "Tower" (stationary, 2.200 m high): 2.500 m by rule "tall"

        Violations
          1. Poor surfacing: "B" is too near "Drain" at (13.498, 0.000)
             It is 2.200 m high, and that area is rated for 0.000 m.
          2. Poor surfacing: "Mast" is too near "Bark" at (18.000, 0.000)
             It is 2.200 m high, and that area is rated for 1.000 m.
          3. Poor surfacing: "Tiles" is too near "Paving" at (41.000, 0.000)
             It is 0.300 m high, and that area is rated for 0.000 m.
          4. Poor surfacing: "Net" is too near "Lawn" at (53.000, 0.000)
             It is 2.200 m high, and that area is rated for 0.600 m.
          5. Short surfacing: the zone of "Tower" runs off "Rubber" at (65.000, 0.000)
             Rule "tall" needs 2.500 m of surfacing, and there is 1.000 m.

        FAIL: 5 violations among 6 pieces (tolerance 0.0015 m)

        """,
    }
  })
}

test "a thick pad within a thin one passes, with a path that its zone just reaches" with scenarios {
  with_tool(() => {
    ran = audit_site(
      pieces: [
        piece("Tower", "stationary", 2.2, "[[-1,0],[0,-1],[1,0],[0,1]]"),
        piece("Beam", "stationary", 0.4, "[[9,0],[10,-1],[11,0],[10,1]]"),
      ],
      surfacing: [
        area("Pad", 3, "[[-3.5,-3.5],[3.5,-3.5],[3.5,3.5],[-3.5,3.5]]"),
        area("Grass", 0.6, "[[-150,-20],[150,-20],[150,20],[-150,20]]"),
        area("Path", 0, "[[3.5,-20],[5,-20],[5,20],[3.5,20]]"),
        area("Sand", 0.4, "[[11.5,-2],[14,-2],[14,2],[11.5,2]]"),
      ],
      obstacles: [obstacle("Hedge", "[[-150,20],[150,20],[150,21],[-150,21]]")],
    )

    expect ran == CommandResult {
      stdout: """
        Clearances
          "Tower" (stationary, 2.200 m high): 2.500 m by rule "tall"
          "Beam" (stationary, 0.400 m high): 1.500 m by rule "low"

        PASS: 0 violations among 2 pieces (tolerance 0.0015 m)

        """,
    }
  })
}

test "an area and an obstacle can't have the same name" with scenarios {
  with_tool(() => {
    ran = audit_site(
      pieces: [piece("Tower", "stationary", 2.2, "[[4,4],[6,4],[6,6],[4,6]]")],
      surfacing: [area("Oak", 3, "[[0,0],[10,0],[10,10],[0,10]]")],
      obstacles: [obstacle("Oak", "[[12,0],[13,0],[13,1],[12,1]]")],
    )

    expect ran == CommandResult {
      exit_code: 2,
      stderr: "fallzone: plan: two things in the plan are named \"Oak\"\n",
    }
  })
}

const bays = `{"name":"bays","first":{"motion":"swinging"},"second":{"motion":"swinging"}}`

fn two_bays() -> List<Text> {
  [
    piece("Bay A", "swinging", 2.4, "[[0,0],[4,0],[4,2],[0,2]]"),
    piece("Bay B", "swinging", 2.4, "[[8,0],[12,0],[12,2],[8,2]]"),
  ]
}

// Audits a plan by a table whose sharing rows keep swings alone. `site` has the plan's other
// fields.
fn audit_excepting(exceptions: Str, pieces: [Text], site: [Text] = []) -> CommandResult {
  fields = ["\"pieces\":[{pieces.join(",")}]"] + site
  write_file("plan", "\{{fields.join(",")}}")
  write_file(
    "table",
    """
      \{"clearances":[
      \{"name":"low","motion":"stationary","up_to":1.5,"clearance":1.5},
      \{"name":"swing","motion":"swinging","clearance":3},
      \{"name":"spinner","motion":"spinning","clearance":2}],
      "sharing":[
      \{"name":"statics-share","allow":true,
      "first":\{"motion":"stationary"},"second":\{"motion":"stationary"}},
      \{"name":"swings-alone","first":\{"motion":"swinging"},"second":\{},"allow":false}],
      "exceptions":{exceptions}}
      """,
  )
  run_command("plan table --svg out")
}

test "an exception lets two swing bays share ground" with scenarios {
  with_tool(() => {
    expect audit_excepting("[{bays}]", two_bays()) == CommandResult {
      stdout: """
        Clearances
          "Bay A" (swinging, 2.400 m high): 3.000 m by rule "swing"
          "Bay B" (swinging, 2.400 m high): 3.000 m by rule "swing"

        Exceptions
          "Bay A" and "Bay B" share ground by exception "bays". They are 4.000 m apart.

        PASS: 0 violations among 2 pieces (tolerance 0.0015 m)

        """,
    }
  })
}

test "a ban still holds for a pair that no exception covers" with scenarios {
  with_tool(() => {
    steps = piece("Steps", "stationary", 0.8, "[[16,1],[17,0],[18,1],[17,2]]")
    oak = obstacle("Oak", "[[-6,1],[-5,0],[-4,1],[-5,2]]")
    rubber = area("Rubber", 2.5, "[[-3,-3],[20,-3],[20,5],[-3,5]]")
    site = ["\"obstacles\":[{oak}]", "\"surfacing\":[{rubber}]"]
    expect audit_excepting("[{bays}]", two_bays() + [steps], site) == CommandResult {
      exit_code: 1,
      stdout: """
        Clearances
          "Bay A" (swinging, 2.400 m high): 3.000 m by rule "swing"
          "Bay B" (swinging, 2.400 m high): 3.000 m by rule "swing"
          "Steps" (stationary, 0.800 m high): 1.500 m by rule "low"

        Exceptions
          "Bay A" and "Bay B" share ground by exception "bays". They are 4.000 m apart.

        Violations
          1. Forbidden overlap: the zones of "Bay B" and "Steps" at (14.750, 1.000)
             Rule "swings-alone" forbids it. They are 4.000 m apart and need 4.500 m.

        FAIL: 1 violation among 3 pieces (tolerance 0.0015 m)

        """,
    }
  })
}

test "an exception covers a pairing that no row does, up to its height" with scenarios {
  with_tool(() => {
    pieces = [
      piece("Steps", "stationary", 0.8, "[[-1,0],[0,-1],[1,0],[0,1]]"),
      piece("Bowl", "spinning", 0.5, "[[4,0],[5,-1],[6,0],[5,1]]"),
      piece("Roundabout", "spinning", 0.501, "[[-6,0],[-5,-1],[-4,0],[-5,1]]"),
    ]
    small_spinners = """
      \{"name":"small-spinners",
      "first":\{"motion":"spinning","up_to":0.5},"second":\{"motion":"stationary"}}
      """
    expect audit_excepting("[{small_spinners}]", pieces) == CommandResult {
      exit_code: 1,
      stdout: """
        Clearances
          "Steps" (stationary, 0.800 m high): 1.500 m by rule "low"
          "Bowl" (spinning, 0.500 m high): 2.000 m by rule "spinner"
          "Roundabout" (spinning, 0.501 m high): 2.000 m by rule "spinner"

        Exceptions
          "Steps" and "Bowl" share ground by exception "small-spinners". They are 3.000 m apart.

        Violations
          1. Uncovered overlap: the zones of "Steps" and "Roundabout" at (-2.250, 0.000)
             No sharing rule covers (stationary, 0.800 m high) with (spinning, 0.501 m high). They are 3.000 m apart and need 3.500 m.

        FAIL: 1 violation among 3 pieces (tolerance 0.0015 m)

        """,
    }
  })
}

test "excepted pairs are in the plan's order, each with its first exception" with scenarios {
  with_tool(() => {
    pieces = [
      piece("West", "swinging", 1.8, "[[0,0],[4,0],[4,2],[0,2]]"),
      piece("North", "swinging", 2.4, "[[0,20],[4,20],[4,22],[0,22]]"),
      piece("Nest", "swinging", 1.8, "[[9,20],[13,20],[13,22],[9,22]]"),
      piece("East", "swinging", 1.8, "[[9.9984,0],[13.9984,0],[13.9984,2],[9.9984,2]]"),
    ]
    toddler_bays = """
      \{"name":"toddler-bays",
      "first":\{"motion":"swinging","up_to":2},"second":\{"motion":"swinging","up_to":2}}
      """
    expect audit_excepting("[{toddler_bays},{bays}]", pieces) == CommandResult {
      stdout: """
        Clearances
          "West" (swinging, 1.800 m high): 3.000 m by rule "swing"
          "North" (swinging, 2.400 m high): 3.000 m by rule "swing"
          "Nest" (swinging, 1.800 m high): 3.000 m by rule "swing"
          "East" (swinging, 1.800 m high): 3.000 m by rule "swing"

        Exceptions
          "West" and "East" share ground by exception "toddler-bays". They are 5.9984 m apart.
          "North" and "Nest" share ground by exception "bays". They are 5.000 m apart.

        PASS: 0 violations among 4 pieces (tolerance 0.0015 m)

        """,
    }
  })
}

test "an exception that the plan doesn't lean on isn't shown" with scenarios {
  with_tool(() => {
    pieces = [
      piece("Bay A", "swinging", 2.4, "[[0,0],[4,0],[4,2],[0,2]]"),
      piece("Bay B", "swinging", 2.4, "[[9.9985,0],[13.9985,0],[13.9985,2],[9.9985,2]]"),
      piece("Steps", "stationary", 0.8, "[[-1,20],[0,19],[1,20],[0,21]]"),
      piece("Beam", "stationary", 0.4, "[[3,20],[4,19],[5,20],[4,21]]"),
    ]
    statics = `{"name":"statics","first":{"motion":"stationary"},"second":{"motion":"stationary"}}`
    expect audit_excepting("[{bays},{statics}]", pieces) == CommandResult {
      stdout: """
        Clearances
          "Bay A" (swinging, 2.400 m high): 3.000 m by rule "swing"
          "Bay B" (swinging, 2.400 m high): 3.000 m by rule "swing"
          "Steps" (stationary, 0.800 m high): 1.500 m by rule "low"
          "Beam" (stationary, 0.400 m high): 1.500 m by rule "low"

        PASS: 0 violations among 4 pieces (tolerance 0.0015 m)

        """,
    }
  })
}

test "null or an empty list makes no exception" with scenarios {
  with_tool(() => {
    pieces = [
      piece("Bay A", "swinging", 2.4, "[[0,0],[4,0],[4,2],[0,2]]"),
      piece("Bay B", "swinging", 2.4, "[[8,1],[9,0],[10,1],[9,2]]"),
    ]
    expect audit_excepting(each("null", "[]"), pieces) == CommandResult {
      exit_code: 1,
      stdout: """
        Clearances
          "Bay A" (swinging, 2.400 m high): 3.000 m by rule "swing"
          "Bay B" (swinging, 2.400 m high): 3.000 m by rule "swing"

        Violations
          1. Forbidden overlap: the zones of "Bay A" and "Bay B" at (6.000, 1.000)
             Rule "swings-alone" forbids it. They are 4.000 m apart and need 6.000 m.

        FAIL: 1 violation among 2 pieces (tolerance 0.0015 m)

        """,
    }
  })
}

test "an exception with a misspelled motion or another rule's name is refused" with scenarios {
  with_tool(() => {
    misspelled = `{"name":"bays","first":{"motion":"swinging"},"second":{"motion":"swingng"}}`
    expect audit_excepting("[{misspelled}]", two_bays()) == CommandResult {
      exit_code: 2,
      stderr: "fallzone: table: the rule \"bays\" names the motion \"swingng\", which has no clearance\n",
    }

    expect audit_excepting("[{bays.replace("bays", "swings-alone")}]", two_bays())
      == CommandResult {
        exit_code: 2,
        stderr: "fallzone: table: two rules are named \"swings-alone\"\n",
      }
  })
}

test "swings that are 0.3 m from a deck have three violations, in two markers" with scenarios {
  with_tool(() => {
    pieces = [
      piece("Swings", "swinging", 2.4, "[[0,0.3],[4,0.3],[4,2.3],[0,2.3]]"),
      piece("Deck", "stationary", 1, "[[2,0],[0,-0.5],[0,-2],[4,-2],[4,-0.5]]"),
    ]
    expect audit_excepting("[]", pieces) == CommandResult {
      exit_code: 1,
      stdout: """
        Clearances
          "Swings" (swinging, 2.400 m high): 3.000 m by rule "swing"
          "Deck" (stationary, 1.000 m high): 1.500 m by rule "low"

        Violations
          1. Intrusion: "Swings" stands in the zone of "Deck" at (2.000, 0.300)
             Rule "low" keeps that ground clear. They are 0.300 m apart and need 1.500 m.
          2. Intrusion: "Deck" stands in the zone of "Swings" at (2.000, 0.000)
             Rule "swing" keeps that ground clear. They are 0.300 m apart and need 3.000 m.
          3. Forbidden overlap: the zones of "Swings" and "Deck" at (2.000, 0.000)
             Rule "swings-alone" forbids it. They are 0.300 m apart and need 4.500 m.

        FAIL: 3 violations among 2 pieces (tolerance 0.0015 m)

        """,
    }

    seen = pictures.markers_in(read_file("out") else panic("it's drawn"))
    expect seen.map(marker => marker.text) == ["1", "2,3"]
  })
}

test "names that start on top of each other can all be read, and none is across a mouth"
    with scenarios {
  with_tool(() => {
    pieces = [
      piece("Toddler swings", "swinging", 2, "[[0,0],[3,0],[3,2],[0,2]]"),
      piece("Junior swings", "swinging", 2, "[[7,1],[8,0],[10,0],[10,2],[8,2]]"),
      piece("Fort", "stationary", 1, "[[86,0],[100,0],[100,8],[98,8],[98,2],[88,2],[88,8],[86,8]]"),
      piece("Spinner", "spinning", 0.5, "[[92,6],[94,6],[94,8],[92,8]]"),
    ]
    expect audit_excepting("[]", pieces) == CommandResult {
      exit_code: 1,
      stdout: """
        Clearances
          "Toddler swings" (swinging, 2.000 m high): 3.000 m by rule "swing"
          "Junior swings" (swinging, 2.000 m high): 3.000 m by rule "swing"
          "Fort" (stationary, 1.000 m high): 1.500 m by rule "low"
          "Spinner" (spinning, 0.500 m high): 2.000 m by rule "spinner"

        Violations
          1. Forbidden overlap: the zones of "Toddler swings" and "Junior swings" at (5.000, 1.000)
             Rule "swings-alone" forbids it. They are 4.000 m apart and need 6.000 m.

        FAIL: 1 violation among 4 pieces (tolerance 0.0015 m)

        """,
    }

    picture = read_file("out") else panic("it's drawn")
    names = ["Toddler swings", "Junior swings", "Spinner", "Fort"]
    seen = pictures.markers_in(picture) + names.map(name => pictures.name_in(picture, name))
    for i, label in seen { expect not seen[..i].any(other => label.overlaps(other)) }

    // The fort's mouth is from x = 834 to 920, and its base is at y = 136.
    fort = pictures.name_in(picture, "Fort")
    expect fort.right < 834 or fort.left > 920 or fort.top > 136
  })
}
