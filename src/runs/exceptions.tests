// Whole runs on tables that have exceptions.
import server/scenarios { CommandResult }
import ../main { with_tool }
import ./runner { area, obstacle, piece, run_audit, swings_alone, tall_alone }

const bays = `{"name":"bays","first":{"motion":"swinging"},"second":{"motion":"swinging"}}`

fn two_bays() -> List<Text> {
  [
    piece("Bay A", "swinging", 2.4, "[[0,0],[4,0],[4,2],[0,2]]"),
    piece("Bay B", "swinging", 2.4, "[[8,0],[12,0],[12,2],[8,2]]"),
  ]
}

test "an exception lets two swing bays share ground" with scenarios {
  with_tool(() => {
    expect run_audit(swings_alone.excepting("[{bays}]"), two_bays()) == CommandResult {
      stdout: """
        Clearances
          "Bay A" (swinging, 2.400 m high): 3.000 m by rule "swing"
          "Bay B" (swinging, 2.400 m high): 3.000 m by rule "swing"

        Exceptions
          "Bay A" and "Bay B" share ground by exception "bays". They are 4.000 m apart.

        PASS: 0 violations among 2 pieces (tolerance 0.0015 m)

        """,
    }
  })
}

test "a ban still holds for a pair that no exception covers" with scenarios {
  with_tool(() => {
    steps = piece("Steps", "stationary", 0.8, "[[16,1],[17,0],[18,1],[17,2]]")
    oak = obstacle("Oak", "[[-6,1],[-5,0],[-4,1],[-5,2]]")
    rubber = area("Rubber", 2.5, "[[-3,-3],[20,-3],[20,5],[-3,5]]")
    rules = swings_alone.excepting("[{bays}]")
    expect run_audit(rules, two_bays() + [steps], surfacing: [rubber], obstacles: [oak])
      == CommandResult {
        exit_code: 1,
        stdout: """
          Clearances
            "Bay A" (swinging, 2.400 m high): 3.000 m by rule "swing"
            "Bay B" (swinging, 2.400 m high): 3.000 m by rule "swing"
            "Steps" (stationary, 0.800 m high): 1.500 m by rule "low"

          Exceptions
            "Bay A" and "Bay B" share ground by exception "bays". They are 4.000 m apart.

          Violations
            1. Forbidden overlap: the zones of "Bay B" and "Steps" at (14.750, 1.000)
               Rule "swings-alone" forbids it. They are 4.000 m apart and need 4.500 m.

          FAIL: 1 violation among 3 pieces (tolerance 0.0015 m)

          """,
      }
  })
}

test "an exception covers a pairing that no row does, up to its height" with scenarios {
  with_tool(() => {
    pieces = [
      piece("Steps", "stationary", 0.8, "[[-1,0],[0,-1],[1,0],[0,1]]"),
      piece("Bowl", "spinning", 0.5, "[[4,0],[5,-1],[6,0],[5,1]]"),
      piece("Roundabout", "spinning", 0.501, "[[-6,0],[-5,-1],[-4,0],[-5,1]]"),
    ]
    small_spinners = """
      \{"name":"small-spinners",
      "first":\{"motion":"spinning","up_to":0.5},"second":\{"motion":"stationary"}}
      """
    expect run_audit(swings_alone.excepting("[{small_spinners}]"), pieces) == CommandResult {
      exit_code: 1,
      stdout: """
        Clearances
          "Steps" (stationary, 0.800 m high): 1.500 m by rule "low"
          "Bowl" (spinning, 0.500 m high): 2.000 m by rule "spinner"
          "Roundabout" (spinning, 0.501 m high): 2.000 m by rule "spinner"

        Exceptions
          "Steps" and "Bowl" share ground by exception "small-spinners". They are 3.000 m apart.

        Violations
          1. Uncovered overlap: the zones of "Steps" and "Roundabout" at (-2.250, 0.000)
             No sharing rule covers (stationary, 0.800 m high) with (spinning, 0.501 m high). They are 3.000 m apart and need 3.500 m.

        FAIL: 1 violation among 3 pieces (tolerance 0.0015 m)

        """,
    }
  })
}

test "excepted pairs are in the plan's order, each with its first exception" with scenarios {
  with_tool(() => {
    pieces = [
      piece("West", "swinging", 1.8, "[[0,0],[4,0],[4,2],[0,2]]"),
      piece("North", "swinging", 2.4, "[[0,20],[4,20],[4,22],[0,22]]"),
      piece("Nest", "swinging", 1.8, "[[9,20],[13,20],[13,22],[9,22]]"),
      piece("East", "swinging", 1.8, "[[9.9984,0],[13.9984,0],[13.9984,2],[9.9984,2]]"),
    ]
    toddler_bays = """
      \{"name":"toddler-bays",
      "first":\{"motion":"swinging","up_to":2},"second":\{"motion":"swinging","up_to":2}}
      """
    expect run_audit(swings_alone.excepting("[{toddler_bays},{bays}]"), pieces) == CommandResult {
      stdout: """
        Clearances
          "West" (swinging, 1.800 m high): 3.000 m by rule "swing"
          "North" (swinging, 2.400 m high): 3.000 m by rule "swing"
          "Nest" (swinging, 1.800 m high): 3.000 m by rule "swing"
          "East" (swinging, 1.800 m high): 3.000 m by rule "swing"

        Exceptions
          "West" and "East" share ground by exception "toddler-bays". They are 5.9984 m apart.
          "North" and "Nest" share ground by exception "bays". They are 5.000 m apart.

        PASS: 0 violations among 4 pieces (tolerance 0.0015 m)

        """,
    }
  })
}

test "an exception that the plan doesn't lean on isn't shown" with scenarios {
  with_tool(() => {
    pieces = [
      piece("Bay A", "swinging", 2.4, "[[0,0],[4,0],[4,2],[0,2]]"),
      piece("Bay B", "swinging", 2.4, "[[9.9985,0],[13.9985,0],[13.9985,2],[9.9985,2]]"),
      piece("Steps", "stationary", 0.8, "[[-1,20],[0,19],[1,20],[0,21]]"),
      piece("Beam", "stationary", 0.4, "[[3,20],[4,19],[5,20],[4,21]]"),
    ]
    statics = `{"name":"statics","first":{"motion":"stationary"},"second":{"motion":"stationary"}}`
    expect run_audit(swings_alone.excepting("[{bays},{statics}]"), pieces) == CommandResult {
      stdout: """
        Clearances
          "Bay A" (swinging, 2.400 m high): 3.000 m by rule "swing"
          "Bay B" (swinging, 2.400 m high): 3.000 m by rule "swing"
          "Steps" (stationary, 0.800 m high): 1.500 m by rule "low"
          "Beam" (stationary, 0.400 m high): 1.500 m by rule "low"

        PASS: 0 violations among 4 pieces (tolerance 0.0015 m)

        """,
    }
  })
}

test "null or an empty list makes no exception" with scenarios {
  with_tool(() => {
    pieces = [
      piece("Bay A", "swinging", 2.4, "[[0,0],[4,0],[4,2],[0,2]]"),
      piece("Bay B", "swinging", 2.4, "[[8,1],[9,0],[10,1],[9,2]]"),
    ]
    expect run_audit(swings_alone.excepting(each("null", "[]")), pieces) == CommandResult {
      exit_code: 1,
      stdout: """
        Clearances
          "Bay A" (swinging, 2.400 m high): 3.000 m by rule "swing"
          "Bay B" (swinging, 2.400 m high): 3.000 m by rule "swing"

        Violations
          1. Forbidden overlap: the zones of "Bay A" and "Bay B" at (6.000, 1.000)
             Rule "swings-alone" forbids it. They are 4.000 m apart and need 6.000 m.

        FAIL: 1 violation among 2 pieces (tolerance 0.0015 m)

        """,
    }
  })
}

test "an exception with a misspelled motion or another rule's name is refused" with scenarios {
  with_tool(() => {
    misspelled = `{"name":"bays","first":{"motion":"swinging"},"second":{"motion":"swingng"}}`
    expect run_audit(swings_alone.excepting("[{misspelled}]"), two_bays()) == CommandResult {
      exit_code: 2,
      stderr: "fallzone: table: the rule \"bays\" names the motion \"swingng\", which has no clearance\n",
    }

    expect run_audit(swings_alone.excepting("[{bays.replace("bays", "swings-alone")}]"), two_bays())
      == CommandResult {
        exit_code: 2,
        stderr: "fallzone: table: two rules are named \"swings-alone\"\n",
      }
  })
}

test "a pair that an exception covers is shown, and still fails for its intrusions" with scenarios {
  with_tool(() => {
    pieces = [
      piece("Bay A", "swinging", 2.4, "[[-1,0],[0,-1],[1,0],[0,1]]"),
      piece("Bay B", "swinging", 2.4, "[[3.5,0],[4.5,-1],[5.5,0],[4.5,1]]"),
    ]
    expect run_audit(tall_alone.excepting("[{bays}]"), pieces) == CommandResult {
      exit_code: 1,
      stdout: """
        Clearances
          "Bay A" (swinging, 2.400 m high): 3.000 m by rule "swing"
          "Bay B" (swinging, 2.400 m high): 3.000 m by rule "swing"

        Exceptions
          "Bay A" and "Bay B" share ground by exception "bays". They are 2.500 m apart.

        Violations
          1. Intrusion: "Bay A" stands in the zone of "Bay B" at (1.000, 0.000)
             Rule "swing" keeps that ground clear. They are 2.500 m apart and need 3.000 m.
          2. Intrusion: "Bay B" stands in the zone of "Bay A" at (3.500, 0.000)
             Rule "swing" keeps that ground clear. They are 2.500 m apart and need 3.000 m.

        FAIL: 2 violations among 2 pieces (tolerance 0.0015 m)

        """,
    }
  })
}
