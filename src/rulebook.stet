// The user's table: how much clear ground each piece needs, and which pieces may share it. Where
// rows disagree the safer one wins, unless there's an exception. Order never changes a verdict.
import ./units { Length }

// All that the table looks at in a piece.
pub data Kind { motion: Text, height: Length }

// The kinds that a row is about. A part that's none matches every kind.
pub data Selector { motion: Text? = none, above: Length? = none, up_to: Length? = none }

pub data ClearanceRule { name: Text, pieces: Selector, clearance: Length }
pub data SharingRule { name: Text, first: Selector, second: Selector, allow: Bool }
pub data Exception { name: Text, first: Selector, second: Selector }

pub data Rulebook {
  clearances: List<ClearanceRule>,
  sharing: List<SharingRule>,
  exceptions: List<Exception> = [],
}

pub type Sharing =
  | allowed
  | excepted(exception: Text)  // It's allowed, but the sharing rows alone wouldn't allow it.
  | forbidden(rule: Text)
  | uncovered

pub spec fn fits(kind: Kind, selector: Selector) -> Bool {
  (selector.motion is none or selector.motion == kind.motion)
    and (if selector.above is some(low) { low < kind.height } else { true })
    and (if selector.up_to is some(high) { kind.height <= high } else { true })
}

// Whether the two kinds fit a sharing row's or an exception's selectors, in either order.
pub spec fn pair_fits(a: Kind, b: Kind, first: Selector, second: Selector) -> Bool {
  (fits(a, first) and fits(b, second)) or (fits(b, first) and fits(a, second))
}

// Whether some row says `allow` of the two kinds.
pub spec fn says(book: Rulebook, allow: Bool, a: Kind, b: Kind) -> Bool {
  any rule in book.sharing {
    rule.allow == allow and pair_fits(a, b, rule.first, rule.second)
  }
}

// Whether a row with this name forbids the two kinds to share ground.
pub spec fn forbids(book: Rulebook, name: Str, a: Kind, b: Kind) -> Bool {
  any rule in book.sharing {
    rule.name == name and not rule.allow and pair_fits(a, b, rule.first, rule.second)
  }
}

// Whether the sharing rows alone let the two kinds share ground.
pub spec fn rows_allow(book: Rulebook, a: Kind, b: Kind) -> Bool {
  says(book, true, a, b) and not says(book, false, a, b)
}

pub spec fn is_excepted(book: Rulebook, a: Kind, b: Kind) -> Bool {
  any rule in book.exceptions { pair_fits(a, b, rule.first, rule.second) }
}

// Whether the first exception that covers the two kinds has this name.
pub spec fn is_first_exception(book: Rulebook, name: Str, a: Kind, b: Kind) -> Bool {
  any i, rule in book.exceptions {
    rule.name == name and pair_fits(a, b, rule.first, rule.second) and every k in 0..i {
      not pair_fits(a, b, book.exceptions[k].first, book.exceptions[k].second)
    }
  }
}

pub fn Selector.matches(self, kind: Kind) -> Bool {
  claim result == fits(kind, self)

  if @motion is some(motion) and kind.motion != motion { return false }
  if @above is some(low) and kind.height <= low { return false }
  if @up_to is some(high) and kind.height > high { return false }
  true
}

pub fn SharingRule.covers(self, a: Kind, b: Kind) -> Bool { match_pair(@first, @second, a, b) }

fn Exception.covers(self, a: Kind, b: Kind) -> Bool { match_pair(@first, @second, a, b) }

fn match_pair(first: Selector, second: Selector, a: Kind, b: Kind) -> Bool {
  (first.matches(a) and second.matches(b)) or (first.matches(b) and second.matches(a))
}

// The row that sets this kind's clearance, or none if no row covers it.
pub fn Rulebook.clearance_rule(self, kind: Kind) -> ClearanceRule? {
  claim (result is none) == every rule in @clearances { not fits(kind, rule.pieces) }
  claim if result is some(chosen) {
    @clearances.has(chosen) and fits(kind, chosen.pieces) and every rule in @clearances {
      if fits(kind, rule.pieces) { rule.clearance <= chosen.clearance }
    }
  }

  @clearances.filter(rule => rule.pieces.matches(kind)).max_by(rule => rule.clearance)
}

// Whether the zones of these two kinds may overlap.
pub fn Rulebook.sharing_for(self, a: Kind, b: Kind) -> Sharing {
  claim (result is :allowed) == rows_allow(self, a, b)
  claim (result is :excepted(_)) == (is_excepted(self, a, b) and not rows_allow(self, a, b))
  claim (result is :forbidden(_)) == (says(self, false, a, b) and not is_excepted(self, a, b))
  claim if result is :excepted(name) { is_first_exception(self, name, a, b) }
  claim if result is :forbidden(name) { forbids(self, name, a, b) }

  ban = @sharing.first_where(rule => not rule.allow and rule.covers(a, b))
  if ban is none and @sharing.any(rule => rule.covers(a, b)) { return :allowed }
  if @exceptions.first_where(rule => rule.covers(a, b)) is some(exception) {
    return :excepted(exception.name)
  }

  if ban is some(rule) { :forbidden(rule.name) } else { :uncovered }
}
