// These tests run the real main on a simulated machine.
import random
import server/scenarios { CommandResult, read_file, run_command, start_command, write_file }
import ./model
import ./pictures

const park: Str = embed "../examples/park.json"
const park_report: Str = embed "../examples/park.txt"
const park_drawing: Str = embed "../examples/park.svg"
const rules: Str = embed "../examples/rules.json"

fn with_tool(scene: fn()) {
  scenarios.run(main, autostart: false, files: [("park", park), ("rules", rules)], scene)
}

test "a plan that fails is reported, and exits with 1" with scenarios {
  with_tool(() => {
    expect run_command("park rules") == CommandResult { exit_code: 1, stdout: park_report }
  })
}

test "a plan that passes exits with 0" with scenarios {
  with_tool(() => {
    piece = `{"name":"A","motion":"spinning","height":1,"outline":[[0,0],[1,0],[0,1]]}`
    write_file("one", "\{\"pieces\":[{piece}]}")
    expect run_command("one rules") == CommandResult {
      stdout: """
        Clearances
          "A" (spinning, 1.000 m high): 2.000 m by rule "spinner"

        PASS: 0 violations among 1 piece (tolerance 0.0015 m)

        """,
    }
  })
}

test "the report on any plan and table is the model's, however the plan is turned" (seed: Int)
    with scenarios {
  var rng = random.new(seed)
  table = model.random_table(edit rng)
  plan = model.random_plan(edit rng)

  // An angle of a 3-4-5 triangle takes the half-metre grid to whole micrometres, with no rounding.
  angle = F64(4).atan2(3) * F64(rng.between(-5, 5))
  with_tool(() => {
    write_file("table", table.file())
    for (radians, shift) in [(0.0, (0.0, 0.0)), (angle, (512_345.678, -4_987_654.321))] {
      write_file("plan", model.plan_file(plan, radians, shift))
      ran = run_command("plan table")
      expect ran.stderr == ""
      expect (Int(ran.exit_code), model.without_places(ran.stdout))
        == model.expected_run(plan, table)
    }
  })
}

test "bad input gets no verdict, and exits with 2" with scenarios {
  with_tool(() => {
    expect run_command("x rules")
      == CommandResult { exit_code: 2, stderr: "fallzone: x: no such file or folder\n" }
    write_file("empty", "\{}")
    expect run_command("park empty") == CommandResult {
      exit_code: 2,
      stderr: "fallzone: empty: line 1: \"clearances\": is needed\n",
    }

    expect run_command("rules park").exit_code == 2
    expect run_command("park").exit_code == 2
    expect run_command("--help").stdout.contains("usage")
  })
}

test "--svg draws the plan, and leaves the report as it was" with scenarios {
  with_tool(() => {
    expect run_command("park rules --svg out")
      == CommandResult { exit_code: 1, stdout: park_report }
    expect read_file("out") == park_drawing
  })
}

test "a plan that passes is drawn too" with scenarios {
  with_tool(() => {
    write_file("empty", `{"pieces":[]}`)
    expect run_command("empty rules --svg out").exit_code == 0
    expect read_file("out") is some(picture) and picture.contains(">PASS: ")
  })
}

test "the drawing never replaces an input" with scenarios {
  with_tool(() => {
    name = each("park", "./rules")
    expect run_command("park rules --svg {name}") == CommandResult {
      exit_code: 2,
      stderr: "fallzone: {name}: the drawing would overwrite an input\n",
    }

    expect read_file("park") == park and read_file("rules") == rules
  })
}

test "a drawing that can't be saved exits with 3" with scenarios {
  with_tool(() => {
    expect run_command("park rules --svg nowhere/out").exit_code == 3
    expect run_command("park rules --svg park/out").exit_code == 3
  })
}

test "a reader that goes away ends the tool with 141" with scenarios {
  with_tool(() => {
    process = start_command("park rules")
    process.close_output()
    expect process.wait_for_exit(1m) == 141
  })
}

// Audits stationary pieces, given their names and outlines. Each needs 1 m, and none may share it.
fn audit_outlines(pieces: [(Str, Str)]) -> CommandResult {
  entries = pieces.map(
    ((
      name,
      outline,
    )) => "\{\"name\":\"{name}\",\"motion\":\"stationary\",\"height\":1,\"outline\":{outline}}"
  )
  write_file("plan", "\{\"pieces\":[{entries.join(",")}]}")
  write_file(
    "table",
    """
      \{"clearances":[\{"name":"low","motion":"stationary","clearance":1}],
      "sharing":[\{"name":"no-sharing","first":\{},"second":\{},"allow":false}]}
      """,
  )
  run_command("plan table --svg out")
}

test "an outline that only retraces itself gets no verdict" with scenarios {
  with_tool(() => {
    plans: List<List<(Str, Str)>> = [
      [
        ("Deck", "[[0,0],[10,0],[10,10],[0,10],[0,0],[0,10],[10,10],[10,0]]"),
        ("Spinner", "[[4,4],[6,4],[6,6],[4,6]]"),
      ],
      [
        (
          "Deck",
          "[[102,-36],[94,-42],[100,-50],[100,-50],[94,-42],[102,-36],[108,-44],[100,-50],[108,-44],[102,-36]]",
        ),
        ("Spinner", "[[100.8,-44.4],[102.4,-43.2],[101.2,-41.6],[99.6,-42.8]]"),
      ],
      [("Rail", "[[0,0],[6,0],[6,4],[6,0]]")],
      [("Rail", "[[0,0],[4,4],[4,0],[0,4],[4,0],[4,4]]")],  // It crosses itself too.
    ]

    for plan in plans {
      expect audit_outlines(plan) == CommandResult {
        exit_code: 2,
        stderr: "fallzone: plan: the outline of \"{plan[0].0}\" has no area\n",
      }

      expect read_file("out") is none
    }
  })
}

test "a rail that sticks out of a deck has a zone" with scenarios {
  with_tool(() => {
    expect audit_outlines([
      ("Deck", "[[0,0],[4,0],[4,2],[8,2],[4,2],[4,4],[0,4]]"),
      ("Steps", "[[9.5,1],[11,1],[11,3],[9.5,3]]"),
    ])
      == CommandResult {
        exit_code: 1,
        stdout: """
          Clearances
            "Deck" (stationary, 1.000 m high): 1.000 m by rule "low"
            "Steps" (stationary, 1.000 m high): 1.000 m by rule "low"

          Violations
            1. Forbidden overlap: the zones of "Deck" and "Steps" at (8.750, 2.000)
               Rule "no-sharing" forbids it. They are 1.500 m apart and need 2.000 m.

          FAIL: 1 violation among 2 pieces (tolerance 0.0015 m)

          """,
      }
  })
}

test "a piece can stand in a ring that's joined to its hole by a slit" with scenarios {
  with_tool(() => {
    expect audit_outlines([
      ("Ring", "[[0,0],[10,0],[10,10],[0,10],[0,5],[1,5],[1,9],[9,9],[9,1],[1,1],[1,5],[0,5]]"),
      ("Spinner", "[[4,4],[6,4],[6,6],[4,6]]"),
    ])
      == CommandResult {
        stdout: """
          Clearances
            "Ring" (stationary, 1.000 m high): 1.000 m by rule "low"
            "Spinner" (stationary, 1.000 m high): 1.000 m by rule "low"

          PASS: 0 violations among 2 pieces (tolerance 0.0015 m)

          """,
      }
  })
}

test "violations that are close together in a wide park can all be read" with scenarios {
  with_tool(() => {
    expect audit_outlines([
      ("Beam", "[[0,0],[4,0],[4,2],[0,2]]"),
      ("Steps", "[[4.3,1],[6,0],[6,2]]"),
      ("Hut", "[[50,0],[52,0],[52,2],[50,2]]"),
    ])
      == CommandResult {
        exit_code: 1,
        stdout: """
          Clearances
            "Beam" (stationary, 1.000 m high): 1.000 m by rule "low"
            "Steps" (stationary, 1.000 m high): 1.000 m by rule "low"
            "Hut" (stationary, 1.000 m high): 1.000 m by rule "low"

          Violations
            1. Intrusion: "Beam" stands in the zone of "Steps" at (4.000, 1.000)
               Rule "low" keeps that ground clear. They are 0.300 m apart and need 1.000 m.
            2. Intrusion: "Steps" stands in the zone of "Beam" at (4.300, 1.000)
               Rule "low" keeps that ground clear. They are 0.300 m apart and need 1.000 m.
            3. Forbidden overlap: the zones of "Beam" and "Steps" at (4.150, 1.000)
               Rule "no-sharing" forbids it. They are 0.300 m apart and need 2.000 m.

          FAIL: 3 violations among 3 pieces (tolerance 0.0015 m)

          """,
      }

    seen = pictures.markers_in(read_file("out") else panic("it's drawn"))
    expect seen.map(marker => marker.text) == ["1", "2", "3"]
    for i, marker in seen { expect not seen[..i].any(other => marker.overlaps(other)) }
  })
}

test "a pair that overlaps in two places has one violation, where it's closest" with scenarios {
  with_tool(() => {
    expect audit_outlines([
      ("Fort", "[[0,0],[12,0],[12,7],[11.5,7.8],[11,7],[11,1],[1,1],[1,7],[0.5,8],[0,7]]"),
      ("Bar", "[[0,9.5],[12,9.5],[12,10],[0,10]]"),
    ])
      == CommandResult {
        exit_code: 1,
        stdout: """
          Clearances
            "Fort" (stationary, 1.000 m high): 1.000 m by rule "low"
            "Bar" (stationary, 1.000 m high): 1.000 m by rule "low"

          Violations
            1. Forbidden overlap: the zones of "Fort" and "Bar" at (0.500, 8.750)
               Rule "no-sharing" forbids it. They are 1.500 m apart and need 2.000 m.

          FAIL: 1 violation among 2 pieces (tolerance 0.0015 m)

          """,
      }
  })
}

fn piece(name: Str, motion: Str, height: F64, outline: Str) -> Text {
  "\{\"name\":\"{name}\",\"motion\":\"{motion}\",\"height\":{height},\"outline\":{outline}}"
}

fn obstacle(name: Str, outline: Str) -> Text { "\{\"name\":\"{name}\",\"outline\":{outline}}" }

// Audits a whole site, by a table that lets any two zones overlap.
fn audit_site(pieces: [Text], obstacles: [Text] = []) -> CommandResult {
  write_file("plan", "\{\"pieces\":[{pieces.join(",")}],\"obstacles\":[{obstacles.join(",")}]}")
  write_file(
    "table",
    """
      \{"clearances":[
      \{"name":"low","motion":"stationary","up_to":1.5,"clearance":1.5},
      \{"name":"tall","motion":"stationary","above":1.5,"clearance":2.5},
      \{"name":"flush","motion":"ground","clearance":0}],
      "sharing":[\{"name":"all-share","first":\{},"second":\{},"allow":true}]}
      """,
  )
  run_command("plan table --svg out")
}

test "obstacles are listed by piece, and may touch no piece, even one with no zone" with scenarios {
  with_tool(() => {
    ran = audit_site(
      pieces: [
        piece("Tower", "stationary", 2.2, "[[0,0],[2,0],[2,2],[0,2]]"),
        piece("Beam", "stationary", 0.4, "[[5,0],[8,0],[8,2],[5,2]]"),
        piece("Rider", "rocking", 0.5, "[[20,0],[22,0],[22,2],[20,2]]"),
        piece("Tiles", "ground", 0, "[[30,0],[32,0],[32,2],[30,2]]"),
      ],
      obstacles: [
        obstacle("Lamp", "[[22,1],[23,0.5],[23,1.5]]"),
        obstacle("Oak", "[[3,1],[3.5,0.5],[4,1],[3.5,1.5]]"),
        obstacle("Bin", "[[1,4],[1.5,5],[0.5,5]]"),
        obstacle("Sign", "[[32,1],[33,0.5],[33,1.5]]"),
        obstacle("Post", "[[29.99,1],[29,0.5],[29,1.5]]"),
      ],
    )

    expect ran == CommandResult {
      exit_code: 1,
      stdout: """
        Clearances
          "Tower" (stationary, 2.200 m high): 2.500 m by rule "tall"
          "Beam" (stationary, 0.400 m high): 1.500 m by rule "low"
          "Rider" (rocking, 0.500 m high): no rule
          "Tiles" (ground, 0.000 m high): 0.000 m by rule "flush"

        Violations
          1. No clearance: "Rider" has no zone at (20.000, 0.000)
             No clearance rule covers (rocking, 0.500 m high).
          2. Obstacle: "Oak" stands in the zone of "Tower" at (3.000, 1.000)
             Rule "tall" keeps that ground clear. They are 1.000 m apart and need 2.500 m.
          3. Obstacle: "Bin" stands in the zone of "Tower" at (1.000, 4.000)
             Rule "tall" keeps that ground clear. They are 2.000 m apart and need 2.500 m.
          4. Obstacle: "Oak" stands in the zone of "Beam" at (4.000, 1.000)
             Rule "low" keeps that ground clear. They are 1.000 m apart and need 1.500 m.
          5. Obstacle: "Lamp" and "Rider" touch or overlap at (22.000, 1.000)
             Equipment may never touch an obstacle.
          6. Obstacle: "Sign" and "Tiles" touch or overlap at (32.000, 1.000)
             Equipment may never touch an obstacle.

        FAIL: 6 violations among 4 pieces (tolerance 0.0015 m)

        """,
    }
  })
}
