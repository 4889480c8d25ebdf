// Whole runs on pieces that are too near each other.
import server/scenarios { CommandResult }
import ../main { with_tool }
import ./runner { low_piece, no_sharing, run_audit }

test "a pair that overlaps in two places has one violation, where it's closest" with scenarios {
  with_tool(() => {
    expect run_audit(no_sharing, [
      low_piece("Fort", "[[0,0],[12,0],[12,7],[11.5,7.8],[11,7],[11,1],[1,1],[1,7],[0.5,8],[0,7]]"),
      low_piece("Bar", "[[0,9.5],[12,9.5],[12,10],[0,10]]"),
    ])
      == CommandResult {
        exit_code: 1,
        stdout: """
          Clearances
            "Fort" (stationary, 1.000 m high): 1.000 m by rule "low"
            "Bar" (stationary, 1.000 m high): 1.000 m by rule "low"

          Violations
            1. Forbidden overlap: the zones of "Fort" and "Bar" at (0.500, 8.750)
               Rule "no-sharing" forbids it. They are 1.500 m apart and need 2.000 m.

          FAIL: 1 violation among 2 pieces (tolerance 0.0015 m)

          """,
      }
  })
}
