fn kind(motion: Str, height: Length) -> Kind { Kind { motion, height } }

test "a height band includes its top and not its bottom" {
  band = Selector { above: 10, up_to: 20 }
  expect [10, 11, 20, 21].map(height => band.matches(kind("still", height)))
    == [false, true, true, false]
  expect Selector { up_to: 20 }.matches(kind("still", 0))
}

test "the largest clearance that covers a piece applies, in any order" {
  var clearances: List<ClearanceRule> = [
    ClearanceRule { name: "all", pieces: Selector { motion: "still" }, clearance: 5 },
    ClearanceRule { name: "tall", pieces: Selector { motion: "still", above: 10 }, clearance: 9 },
  ]
  if each(false, true) { clearances.reverse() }
  book = Rulebook { clearances, sharing: [] }
  expect book.clearance_rule(kind("still", 10))?.name == "all"
  expect book.clearance_rule(kind("still", 11))?.name == "tall"
  expect book.clearance_rule(kind("swing", 11)) is none
}

test "sharing needs a row that allows it for both pieces, and none that forbids it" {
  low = Selector { up_to: 10 }
  var sharing: List<SharingRule> = [
    SharingRule { name: "low", first: low, second: low, allow: true },
    SharingRule {
      name: "ban",
      first: Selector { motion: "swing" },
      second: Selector {},
      allow: false,
    },
  ]
  if each(false, true) { sharing.reverse() }
  book = Rulebook { clearances: [], sharing }
  expect book.sharing_for(kind("still", 10), kind("spin", 3)) == :allowed
  expect book.sharing_for(kind("still", 10), kind("spin", 11)) == :uncovered
  expect book.sharing_for(kind("still", 11), kind("spin", 10)) == :uncovered
  expect book.sharing_for(kind("swing", 3), kind("still", 3)) == :forbidden("ban")
  expect book.sharing_for(kind("still", 3), kind("swing", 3)) == :forbidden("ban")
}

test "one piece's motion isn't paired with the other's height" {
  first = Selector { motion: "still", up_to: 10 }
  rule = SharingRule { name: "mixed", first, second: Selector { motion: "spin" }, allow: true }
  expect rule.covers(kind("spin", 50), kind("still", 5))
  expect not rule.covers(kind("spin", 5), kind("still", 50))
}

test "the first exception that covers a pair allows it, if the sharing rows don't" {
  (swing, low) = (Selector { motion: "swing" }, Selector { up_to: 10 })
  book = Rulebook {
    clearances: [],
    sharing: [
      SharingRule { name: "low", first: low, second: low, allow: true },
      SharingRule { name: "ban", first: swing, second: Selector {}, allow: false },
    ],
    exceptions: [
      Exception { name: "spinners", first: Selector { motion: "spin" }, second: low },
      Exception { name: "mixed", first: Selector { motion: "spin" }, second: swing },
    ],
  }

  expect book.sharing_for(kind("spin", 11), kind("swing", 10)) == :excepted("spinners")
  expect book.sharing_for(kind("spin", 10), kind("swing", 11)) == :excepted("mixed")
  expect book.sharing_for(kind("still", 10), kind("spin", 11)) == :excepted("spinners")
  expect book.sharing_for(kind("still", 10), kind("spin", 10)) == :allowed
  expect book.sharing_for(kind("still", 11), kind("spin", 10)) == :uncovered
  expect book.sharing_for(kind("still", 10), kind("swing", 10)) == :forbidden("ban")
}
