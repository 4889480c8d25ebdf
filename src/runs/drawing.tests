// Whole runs whose markers and names are read back from the drawing.
import server/scenarios { CommandResult, read_file }
import ../main { with_tool }
import ../pictures
import ./runner { low_piece, no_sharing, piece, run_audit, swings_alone }

test "violations that are close together in a wide park can all be read" with scenarios {
  with_tool(() => {
    expect run_audit(no_sharing, [
      low_piece("Beam", "[[0,0],[4,0],[4,2],[0,2]]"),
      low_piece("Steps", "[[4.3,1],[6,0],[6,2]]"),
      low_piece("Hut", "[[50,0],[52,0],[52,2],[50,2]]"),
    ])
      == CommandResult {
        exit_code: 1,
        stdout: """
          Clearances
            "Beam" (stationary, 1.000 m high): 1.000 m by rule "low"
            "Steps" (stationary, 1.000 m high): 1.000 m by rule "low"
            "Hut" (stationary, 1.000 m high): 1.000 m by rule "low"

          Violations
            1. Intrusion: "Beam" stands in the zone of "Steps" at (4.000, 1.000)
               Rule "low" keeps that ground clear. They are 0.300 m apart and need 1.000 m.
            2. Intrusion: "Steps" stands in the zone of "Beam" at (4.300, 1.000)
               Rule "low" keeps that ground clear. They are 0.300 m apart and need 1.000 m.
            3. Forbidden overlap: the zones of "Beam" and "Steps" at (4.150, 1.000)
               Rule "no-sharing" forbids it. They are 0.300 m apart and need 2.000 m.

          FAIL: 3 violations among 3 pieces (tolerance 0.0015 m)

          """,
      }

    seen = pictures.markers_in(read_file("out") else panic("it's drawn"))
    expect seen.map(marker => marker.text) == ["1", "2", "3"]
    for i, marker in seen { expect not seen[..i].any(other => marker.overlaps(other)) }
  })
}

test "swings that are 0.3 m from a deck have three violations, in two markers" with scenarios {
  with_tool(() => {
    pieces = [
      piece("Swings", "swinging", 2.4, "[[0,0.3],[4,0.3],[4,2.3],[0,2.3]]"),
      piece("Deck", "stationary", 1, "[[2,0],[0,-0.5],[0,-2],[4,-2],[4,-0.5]]"),
    ]
    expect run_audit(swings_alone, pieces) == CommandResult {
      exit_code: 1,
      stdout: """
        Clearances
          "Swings" (swinging, 2.400 m high): 3.000 m by rule "swing"
          "Deck" (stationary, 1.000 m high): 1.500 m by rule "low"

        Violations
          1. Intrusion: "Swings" stands in the zone of "Deck" at (2.000, 0.300)
             Rule "low" keeps that ground clear. They are 0.300 m apart and need 1.500 m.
          2. Intrusion: "Deck" stands in the zone of "Swings" at (2.000, 0.000)
             Rule "swing" keeps that ground clear. They are 0.300 m apart and need 3.000 m.
          3. Forbidden overlap: the zones of "Swings" and "Deck" at (2.000, 0.000)
             Rule "swings-alone" forbids it. They are 0.300 m apart and need 4.500 m.

        FAIL: 3 violations among 2 pieces (tolerance 0.0015 m)

        """,
    }

    seen = pictures.markers_in(read_file("out") else panic("it's drawn"))
    expect seen.map(marker => marker.text) == ["1", "2,3"]
  })
}

test "names that start on top of each other can all be read, and none is across a mouth"
    with scenarios {
  with_tool(() => {
    pieces = [
      piece("Toddler swings", "swinging", 2, "[[0,0],[3,0],[3,2],[0,2]]"),
      piece("Junior swings", "swinging", 2, "[[7,1],[8,0],[10,0],[10,2],[8,2]]"),
      piece("Fort", "stationary", 1, "[[86,0],[100,0],[100,8],[98,8],[98,2],[88,2],[88,8],[86,8]]"),
      piece("Spinner", "spinning", 0.5, "[[92,6],[94,6],[94,8],[92,8]]"),
    ]
    expect run_audit(swings_alone, pieces) == CommandResult {
      exit_code: 1,
      stdout: """
        Clearances
          "Toddler swings" (swinging, 2.000 m high): 3.000 m by rule "swing"
          "Junior swings" (swinging, 2.000 m high): 3.000 m by rule "swing"
          "Fort" (stationary, 1.000 m high): 1.500 m by rule "low"
          "Spinner" (spinning, 0.500 m high): 2.000 m by rule "spinner"

        Violations
          1. Forbidden overlap: the zones of "Toddler swings" and "Junior swings" at (5.000, 1.000)
             Rule "swings-alone" forbids it. They are 4.000 m apart and need 6.000 m.

        FAIL: 1 violation among 4 pieces (tolerance 0.0015 m)

        """,
    }

    picture = read_file("out") else panic("it's drawn")
    names = ["Toddler swings", "Junior swings", "Spinner", "Fort"]
    seen = pictures.markers_in(picture) + names.map(name => pictures.name_in(picture, name))
    for i, label in seen { expect not seen[..i].any(other => label.overlaps(other)) }

    // The fort's mouth is from x = 834 to 920, and its base is at y = 136.
    fort = pictures.name_in(picture, "Fort")
    expect fort.right < 834 or fort.left > 920 or fort.top > 136
  })
}
