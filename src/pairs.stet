// The terms for "each pair is listed once, in order", for conflicts, waivers and obstructions.

// A finding about two things, which it gives by their positions in the plan.
// Only claims ask for its pair.
pub trait AboutPair { pair(self) -> (Int, Int) }

pub spec fn comes_before(a: (Int, Int), b: (Int, Int)) -> Bool {
  a.0 < b.0 or (a.0 == b.0 and a.1 < b.1)
}

// Each pair comes strictly after the one before, so none is there twice.
pub spec fn is_in_order<T: AboutPair>(list: [T]) -> Bool {
  every j in 0..list.size {
    every i in 0..j { comes_before(list[i].pair(), list[j].pair()) }
  }
}

pub spec fn lists<T: AboutPair>(list: [T], first: Int, second: Int) -> Bool {
  any found in list { found.pair() == (first, second) }
}
