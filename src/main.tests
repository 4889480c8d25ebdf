// These tests run the real main on a simulated machine. They cover its files, its exit codes and
// its report on random plans. Runs on particular plans are in runs/, by subject.
import random
import server/scenarios { CommandResult, read_file, run_command, start_command, write_file }
import ./model

const park: Str = embed "../examples/park.json"
const park_report: Str = embed "../examples/park.txt"
const park_drawing: Str = embed "../examples/park.svg"
const rules: Str = embed "../examples/rules.json"

pub fn with_tool(scene: fn()) {
  scenarios.run(main, autostart: false, files: [("park", park), ("rules", rules)], scene)
}

test "a plan that fails is reported, and exits with 1" with scenarios {
  with_tool(() => {
    expect run_command("park rules") == CommandResult { exit_code: 1, stdout: park_report }
  })
}

test "a plan that passes exits with 0" with scenarios {
  with_tool(() => {
    piece = `{"name":"A","motion":"spinning","height":1,"outline":[[0,0],[1,0],[0,1]]}`
    write_file("one", "\{\"pieces\":[{piece}]}")
    expect run_command("one rules") == CommandResult {
      stdout: """
        Clearances
          "A" (spinning, 1.000 m high): 2.000 m by rule "spinner"

        PASS: 0 violations among 1 piece (tolerance 0.0015 m)

        """,
    }
  })
}

test "the report on any plan and table is the model's, however the plan is turned" (seed: Int)
    with scenarios {
  var rng = random.new(seed)
  table = model.random_table(edit rng)
  plan = model.random_plan(edit rng)
  site = model.random_grounds(plan, edit rng)

  // An angle of a 3-4-5 triangle takes the half-metre grid to whole micrometres, with no rounding.
  angle = F64(4).atan2(3) * F64(rng.between(-5, 5))
  with_tool(() => {
    plain = table.without_exceptions()
    for (grounds, rows) in [
      (model.Grounds {}, plain),
      (site, plain),
      (model.Grounds {}, table),
      (site, table),
    ] {
      write_file("table", rows.file())
      expected = model.expected_run(plan, grounds, rows)
      for (radians, shift) in [(0.0, (0.0, 0.0)), (angle, (512_345.678, -4_987_654.321))] {
        write_file("plan", model.plan_file(plan, grounds, radians, shift))
        ran = run_command("plan table")
        expect ran.stderr == ""
        expect (Int(ran.exit_code), model.without_places(ran.stdout)) == expected
      }
    }
  })
}

test "bad input gets no verdict, and exits with 2" with scenarios {
  with_tool(() => {
    expect run_command("x rules")
      == CommandResult { exit_code: 2, stderr: "fallzone: x: no such file or folder\n" }
    write_file("empty", "\{}")
    expect run_command("park empty") == CommandResult {
      exit_code: 2,
      stderr: "fallzone: empty: line 1: \"clearances\": is needed\n",
    }

    expect run_command("rules park").exit_code == 2
    expect run_command("park").exit_code == 2
    expect run_command("--help").stdout.contains("usage")
  })
}

test "--svg draws the plan, and leaves the report as it was" with scenarios {
  with_tool(() => {
    expect run_command("park rules --svg out")
      == CommandResult { exit_code: 1, stdout: park_report }
    expect read_file("out") == park_drawing
  })
}

test "a plan that passes is drawn too" with scenarios {
  with_tool(() => {
    write_file("empty", `{"pieces":[]}`)
    expect run_command("empty rules --svg out").exit_code == 0
    expect read_file("out") is some(picture) and picture.contains(">PASS: ")
  })
}

test "the drawing never replaces an input" with scenarios {
  with_tool(() => {
    name = each("park", "rules", "./rules")
    expect run_command("park rules --svg {name}") == CommandResult {
      exit_code: 2,
      stderr: "fallzone: {name}: the drawing would overwrite an input\n",
    }

    expect read_file("park") == park and read_file("rules") == rules
  })
}

test "a drawing that can't be saved exits with 3, and no report is printed" with scenarios {
  with_tool(() => {
    expect run_command("park rules --svg nowhere/out")
      == CommandResult { exit_code: 3, stderr: "fallzone: nowhere/out: no such file or folder\n" }
    expect run_command("park rules --svg park/out").exit_code == 3
  })
}

test "a reader that goes away ends the tool with 141" with scenarios {
  with_tool(() => {
    process = start_command("park rules")
    process.close_output()
    expect process.wait_for_exit(1m) == 141
  })
}
