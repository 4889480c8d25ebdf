// These tests run the real main on a simulated machine.
import random
import server/scenarios { CommandResult, read_file, run_command, start_command, write_file }
import ./model
import ./pictures
import ./runs/runner { area, low_piece, no_sharing, obstacle, piece, run_audit }

const park: Str = embed "../examples/park.json"
const park_report: Str = embed "../examples/park.txt"
const park_drawing: Str = embed "../examples/park.svg"
const rules: Str = embed "../examples/rules.json"

pub fn with_tool(scene: fn()) {
  scenarios.run(main, autostart: false, files: [("park", park), ("rules", rules)], scene)
}

test "a plan that fails is reported, and exits with 1" with scenarios {
  with_tool(() => {
    expect run_command("park rules") == CommandResult { exit_code: 1, stdout: park_report }
  })
}

test "a plan that passes exits with 0" with scenarios {
  with_tool(() => {
    piece = `{"name":"A","motion":"spinning","height":1,"outline":[[0,0],[1,0],[0,1]]}`
    write_file("one", "\{\"pieces\":[{piece}]}")
    expect run_command("one rules") == CommandResult {
      stdout: """
        Clearances
          "A" (spinning, 1.000 m high): 2.000 m by rule "spinner"

        PASS: 0 violations among 1 piece (tolerance 0.0015 m)

        """,
    }
  })
}

test "the report on any plan and table is the model's, however the plan is turned" (seed: Int)
    with scenarios {
  var rng = random.new(seed)
  table = model.random_table(edit rng)
  plan = model.random_plan(edit rng)
  site = model.random_grounds(plan, edit rng)

  // An angle of a 3-4-5 triangle takes the half-metre grid to whole micrometres, with no rounding.
  angle = F64(4).atan2(3) * F64(rng.between(-5, 5))
  with_tool(() => {
    plain = table.without_exceptions()
    for (grounds, rows) in [
      (model.Grounds {}, plain),
      (site, plain),
      (model.Grounds {}, table),
      (site, table),
    ] {
      write_file("table", rows.file())
      expected = model.expected_run(plan, grounds, rows)
      for (radians, shift) in [(0.0, (0.0, 0.0)), (angle, (512_345.678, -4_987_654.321))] {
        write_file("plan", model.plan_file(plan, grounds, radians, shift))
        ran = run_command("plan table")
        expect ran.stderr == ""
        expect (Int(ran.exit_code), model.without_places(ran.stdout)) == expected
      }
    }
  })
}

test "bad input gets no verdict, and exits with 2" with scenarios {
  with_tool(() => {
    expect run_command("x rules")
      == CommandResult { exit_code: 2, stderr: "fallzone: x: no such file or folder\n" }
    write_file("empty", "\{}")
    expect run_command("park empty") == CommandResult {
      exit_code: 2,
      stderr: "fallzone: empty: line 1: \"clearances\": is needed\n",
    }

    expect run_command("rules park").exit_code == 2
    expect run_command("park").exit_code == 2
    expect run_command("--help").stdout.contains("usage")
  })
}

test "--svg draws the plan, and leaves the report as it was" with scenarios {
  with_tool(() => {
    expect run_command("park rules --svg out")
      == CommandResult { exit_code: 1, stdout: park_report }
    expect read_file("out") == park_drawing
  })
}

test "a plan that passes is drawn too" with scenarios {
  with_tool(() => {
    write_file("empty", `{"pieces":[]}`)
    expect run_command("empty rules --svg out").exit_code == 0
    expect read_file("out") is some(picture) and picture.contains(">PASS: ")
  })
}

test "the drawing never replaces an input" with scenarios {
  with_tool(() => {
    name = each("park", "./rules")
    expect run_command("park rules --svg {name}") == CommandResult {
      exit_code: 2,
      stderr: "fallzone: {name}: the drawing would overwrite an input\n",
    }

    expect read_file("park") == park and read_file("rules") == rules
  })
}

test "a drawing that can't be saved exits with 3" with scenarios {
  with_tool(() => {
    expect run_command("park rules --svg nowhere/out").exit_code == 3
    expect run_command("park rules --svg park/out").exit_code == 3
  })
}

test "a reader that goes away ends the tool with 141" with scenarios {
  with_tool(() => {
    process = start_command("park rules")
    process.close_output()
    expect process.wait_for_exit(1m) == 141
  })
}

test "violations that are close together in a wide park can all be read" with scenarios {
  with_tool(() => {
    expect run_audit(no_sharing, [
      low_piece("Beam", "[[0,0],[4,0],[4,2],[0,2]]"),
      low_piece("Steps", "[[4.3,1],[6,0],[6,2]]"),
      low_piece("Hut", "[[50,0],[52,0],[52,2],[50,2]]"),
    ])
      == CommandResult {
        exit_code: 1,
        stdout: """
          Clearances
            "Beam" (stationary, 1.000 m high): 1.000 m by rule "low"
            "Steps" (stationary, 1.000 m high): 1.000 m by rule "low"
            "Hut" (stationary, 1.000 m high): 1.000 m by rule "low"

          Violations
            1. Intrusion: "Beam" stands in the zone of "Steps" at (4.000, 1.000)
               Rule "low" keeps that ground clear. They are 0.300 m apart and need 1.000 m.
            2. Intrusion: "Steps" stands in the zone of "Beam" at (4.300, 1.000)
               Rule "low" keeps that ground clear. They are 0.300 m apart and need 1.000 m.
            3. Forbidden overlap: the zones of "Beam" and "Steps" at (4.150, 1.000)
               Rule "no-sharing" forbids it. They are 0.300 m apart and need 2.000 m.

          FAIL: 3 violations among 3 pieces (tolerance 0.0015 m)

          """,
      }

    seen = pictures.markers_in(read_file("out") else panic("it's drawn"))
    expect seen.map(marker => marker.text) == ["1", "2", "3"]
    for i, marker in seen { expect not seen[..i].any(other => marker.overlaps(other)) }
  })
}

const bays = `{"name":"bays","first":{"motion":"swinging"},"second":{"motion":"swinging"}}`

fn two_bays() -> List<Text> {
  [
    piece("Bay A", "swinging", 2.4, "[[0,0],[4,0],[4,2],[0,2]]"),
    piece("Bay B", "swinging", 2.4, "[[8,0],[12,0],[12,2],[8,2]]"),
  ]
}

// Audits a plan by a table whose sharing rows keep swings alone. `site` has the plan's other
// fields.
fn audit_excepting(exceptions: Str, pieces: [Text], site: [Text] = []) -> CommandResult {
  fields = ["\"pieces\":[{pieces.join(",")}]"] + site
  write_file("plan", "\{{fields.join(",")}}")
  write_file(
    "table",
    """
      \{"clearances":[
      \{"name":"low","motion":"stationary","up_to":1.5,"clearance":1.5},
      \{"name":"swing","motion":"swinging","clearance":3},
      \{"name":"spinner","motion":"spinning","clearance":2}],
      "sharing":[
      \{"name":"statics-share","allow":true,
      "first":\{"motion":"stationary"},"second":\{"motion":"stationary"}},
      \{"name":"swings-alone","first":\{"motion":"swinging"},"second":\{},"allow":false}],
      "exceptions":{exceptions}}
      """,
  )
  run_command("plan table --svg out")
}

test "an exception lets two swing bays share ground" with scenarios {
  with_tool(() => {
    expect audit_excepting("[{bays}]", two_bays()) == CommandResult {
      stdout: """
        Clearances
          "Bay A" (swinging, 2.400 m high): 3.000 m by rule "swing"
          "Bay B" (swinging, 2.400 m high): 3.000 m by rule "swing"

        Exceptions
          "Bay A" and "Bay B" share ground by exception "bays". They are 4.000 m apart.

        PASS: 0 violations among 2 pieces (tolerance 0.0015 m)

        """,
    }
  })
}

test "a ban still holds for a pair that no exception covers" with scenarios {
  with_tool(() => {
    steps = piece("Steps", "stationary", 0.8, "[[16,1],[17,0],[18,1],[17,2]]")
    oak = obstacle("Oak", "[[-6,1],[-5,0],[-4,1],[-5,2]]")
    rubber = area("Rubber", 2.5, "[[-3,-3],[20,-3],[20,5],[-3,5]]")
    site = ["\"obstacles\":[{oak}]", "\"surfacing\":[{rubber}]"]
    expect audit_excepting("[{bays}]", two_bays() + [steps], site) == CommandResult {
      exit_code: 1,
      stdout: """
        Clearances
          "Bay A" (swinging, 2.400 m high): 3.000 m by rule "swing"
          "Bay B" (swinging, 2.400 m high): 3.000 m by rule "swing"
          "Steps" (stationary, 0.800 m high): 1.500 m by rule "low"

        Exceptions
          "Bay A" and "Bay B" share ground by exception "bays". They are 4.000 m apart.

        Violations
          1. Forbidden overlap: the zones of "Bay B" and "Steps" at (14.750, 1.000)
             Rule "swings-alone" forbids it. They are 4.000 m apart and need 4.500 m.

        FAIL: 1 violation among 3 pieces (tolerance 0.0015 m)

        """,
    }
  })
}

test "an exception covers a pairing that no row does, up to its height" with scenarios {
  with_tool(() => {
    pieces = [
      piece("Steps", "stationary", 0.8, "[[-1,0],[0,-1],[1,0],[0,1]]"),
      piece("Bowl", "spinning", 0.5, "[[4,0],[5,-1],[6,0],[5,1]]"),
      piece("Roundabout", "spinning", 0.501, "[[-6,0],[-5,-1],[-4,0],[-5,1]]"),
    ]
    small_spinners = """
      \{"name":"small-spinners",
      "first":\{"motion":"spinning","up_to":0.5},"second":\{"motion":"stationary"}}
      """
    expect audit_excepting("[{small_spinners}]", pieces) == CommandResult {
      exit_code: 1,
      stdout: """
        Clearances
          "Steps" (stationary, 0.800 m high): 1.500 m by rule "low"
          "Bowl" (spinning, 0.500 m high): 2.000 m by rule "spinner"
          "Roundabout" (spinning, 0.501 m high): 2.000 m by rule "spinner"

        Exceptions
          "Steps" and "Bowl" share ground by exception "small-spinners". They are 3.000 m apart.

        Violations
          1. Uncovered overlap: the zones of "Steps" and "Roundabout" at (-2.250, 0.000)
             No sharing rule covers (stationary, 0.800 m high) with (spinning, 0.501 m high). They are 3.000 m apart and need 3.500 m.

        FAIL: 1 violation among 3 pieces (tolerance 0.0015 m)

        """,
    }
  })
}

test "excepted pairs are in the plan's order, each with its first exception" with scenarios {
  with_tool(() => {
    pieces = [
      piece("West", "swinging", 1.8, "[[0,0],[4,0],[4,2],[0,2]]"),
      piece("North", "swinging", 2.4, "[[0,20],[4,20],[4,22],[0,22]]"),
      piece("Nest", "swinging", 1.8, "[[9,20],[13,20],[13,22],[9,22]]"),
      piece("East", "swinging", 1.8, "[[9.9984,0],[13.9984,0],[13.9984,2],[9.9984,2]]"),
    ]
    toddler_bays = """
      \{"name":"toddler-bays",
      "first":\{"motion":"swinging","up_to":2},"second":\{"motion":"swinging","up_to":2}}
      """
    expect audit_excepting("[{toddler_bays},{bays}]", pieces) == CommandResult {
      stdout: """
        Clearances
          "West" (swinging, 1.800 m high): 3.000 m by rule "swing"
          "North" (swinging, 2.400 m high): 3.000 m by rule "swing"
          "Nest" (swinging, 1.800 m high): 3.000 m by rule "swing"
          "East" (swinging, 1.800 m high): 3.000 m by rule "swing"

        Exceptions
          "West" and "East" share ground by exception "toddler-bays". They are 5.9984 m apart.
          "North" and "Nest" share ground by exception "bays". They are 5.000 m apart.

        PASS: 0 violations among 4 pieces (tolerance 0.0015 m)

        """,
    }
  })
}

test "an exception that the plan doesn't lean on isn't shown" with scenarios {
  with_tool(() => {
    pieces = [
      piece("Bay A", "swinging", 2.4, "[[0,0],[4,0],[4,2],[0,2]]"),
      piece("Bay B", "swinging", 2.4, "[[9.9985,0],[13.9985,0],[13.9985,2],[9.9985,2]]"),
      piece("Steps", "stationary", 0.8, "[[-1,20],[0,19],[1,20],[0,21]]"),
      piece("Beam", "stationary", 0.4, "[[3,20],[4,19],[5,20],[4,21]]"),
    ]
    statics = `{"name":"statics","first":{"motion":"stationary"},"second":{"motion":"stationary"}}`
    expect audit_excepting("[{bays},{statics}]", pieces) == CommandResult {
      stdout: """
        Clearances
          "Bay A" (swinging, 2.400 m high): 3.000 m by rule "swing"
          "Bay B" (swinging, 2.400 m high): 3.000 m by rule "swing"
          "Steps" (stationary, 0.800 m high): 1.500 m by rule "low"
          "Beam" (stationary, 0.400 m high): 1.500 m by rule "low"

        PASS: 0 violations among 4 pieces (tolerance 0.0015 m)

        """,
    }
  })
}

test "null or an empty list makes no exception" with scenarios {
  with_tool(() => {
    pieces = [
      piece("Bay A", "swinging", 2.4, "[[0,0],[4,0],[4,2],[0,2]]"),
      piece("Bay B", "swinging", 2.4, "[[8,1],[9,0],[10,1],[9,2]]"),
    ]
    expect audit_excepting(each("null", "[]"), pieces) == CommandResult {
      exit_code: 1,
      stdout: """
        Clearances
          "Bay A" (swinging, 2.400 m high): 3.000 m by rule "swing"
          "Bay B" (swinging, 2.400 m high): 3.000 m by rule "swing"

        Violations
          1. Forbidden overlap: the zones of "Bay A" and "Bay B" at (6.000, 1.000)
             Rule "swings-alone" forbids it. They are 4.000 m apart and need 6.000 m.

        FAIL: 1 violation among 2 pieces (tolerance 0.0015 m)

        """,
    }
  })
}

test "an exception with a misspelled motion or another rule's name is refused" with scenarios {
  with_tool(() => {
    misspelled = `{"name":"bays","first":{"motion":"swinging"},"second":{"motion":"swingng"}}`
    expect audit_excepting("[{misspelled}]", two_bays()) == CommandResult {
      exit_code: 2,
      stderr: "fallzone: table: the rule \"bays\" names the motion \"swingng\", which has no clearance\n",
    }

    expect audit_excepting("[{bays.replace("bays", "swings-alone")}]", two_bays())
      == CommandResult {
        exit_code: 2,
        stderr: "fallzone: table: two rules are named \"swings-alone\"\n",
      }
  })
}

test "swings that are 0.3 m from a deck have three violations, in two markers" with scenarios {
  with_tool(() => {
    pieces = [
      piece("Swings", "swinging", 2.4, "[[0,0.3],[4,0.3],[4,2.3],[0,2.3]]"),
      piece("Deck", "stationary", 1, "[[2,0],[0,-0.5],[0,-2],[4,-2],[4,-0.5]]"),
    ]
    expect audit_excepting("[]", pieces) == CommandResult {
      exit_code: 1,
      stdout: """
        Clearances
          "Swings" (swinging, 2.400 m high): 3.000 m by rule "swing"
          "Deck" (stationary, 1.000 m high): 1.500 m by rule "low"

        Violations
          1. Intrusion: "Swings" stands in the zone of "Deck" at (2.000, 0.300)
             Rule "low" keeps that ground clear. They are 0.300 m apart and need 1.500 m.
          2. Intrusion: "Deck" stands in the zone of "Swings" at (2.000, 0.000)
             Rule "swing" keeps that ground clear. They are 0.300 m apart and need 3.000 m.
          3. Forbidden overlap: the zones of "Swings" and "Deck" at (2.000, 0.000)
             Rule "swings-alone" forbids it. They are 0.300 m apart and need 4.500 m.

        FAIL: 3 violations among 2 pieces (tolerance 0.0015 m)

        """,
    }

    seen = pictures.markers_in(read_file("out") else panic("it's drawn"))
    expect seen.map(marker => marker.text) == ["1", "2,3"]
  })
}

test "names that start on top of each other can all be read, and none is across a mouth"
    with scenarios {
  with_tool(() => {
    pieces = [
      piece("Toddler swings", "swinging", 2, "[[0,0],[3,0],[3,2],[0,2]]"),
      piece("Junior swings", "swinging", 2, "[[7,1],[8,0],[10,0],[10,2],[8,2]]"),
      piece("Fort", "stationary", 1, "[[86,0],[100,0],[100,8],[98,8],[98,2],[88,2],[88,8],[86,8]]"),
      piece("Spinner", "spinning", 0.5, "[[92,6],[94,6],[94,8],[92,8]]"),
    ]
    expect audit_excepting("[]", pieces) == CommandResult {
      exit_code: 1,
      stdout: """
        Clearances
          "Toddler swings" (swinging, 2.000 m high): 3.000 m by rule "swing"
          "Junior swings" (swinging, 2.000 m high): 3.000 m by rule "swing"
          "Fort" (stationary, 1.000 m high): 1.500 m by rule "low"
          "Spinner" (spinning, 0.500 m high): 2.000 m by rule "spinner"

        Violations
          1. Forbidden overlap: the zones of "Toddler swings" and "Junior swings" at (5.000, 1.000)
             Rule "swings-alone" forbids it. They are 4.000 m apart and need 6.000 m.

        FAIL: 1 violation among 4 pieces (tolerance 0.0015 m)

        """,
    }

    picture = read_file("out") else panic("it's drawn")
    names = ["Toddler swings", "Junior swings", "Spinner", "Fort"]
    seen = pictures.markers_in(picture) + names.map(name => pictures.name_in(picture, name))
    for i, label in seen { expect not seen[..i].any(other => label.overlaps(other)) }

    // The fort's mouth is from x = 834 to 920, and its base is at y = 136.
    fort = pictures.name_in(picture, "Fort")
    expect fort.right < 834 or fort.left > 920 or fort.top > 136
  })
}
