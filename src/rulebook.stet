// The user's table: how much clear ground each piece needs, and which pieces may share it. Where
// rows disagree the safer one wins, so their order never changes a verdict.
import ./units { Length }

// All that the table looks at in a piece.
pub data Kind { motion: Text, height: Length }

// The kinds that a row is about. A part that's none matches every kind.
pub data Selector { motion: Text? = none, above: Length? = none, up_to: Length? = none }

pub data ClearanceRule { name: Text, pieces: Selector, clearance: Length }
pub data SharingRule { name: Text, first: Selector, second: Selector, allow: Bool }
pub data Rulebook { clearances: List<ClearanceRule>, sharing: List<SharingRule> }

pub type Sharing = allowed | forbidden(rule: Text) | uncovered

pub fn Selector.matches(self, kind: Kind) -> Bool {
  if @motion is some(motion) and kind.motion != motion { return false }
  if @above is some(low) and kind.height <= low { return false }
  if @up_to is some(high) and kind.height > high { return false }
  true
}

pub fn SharingRule.covers(self, a: Kind, b: Kind) -> Bool {
  (@first.matches(a) and @second.matches(b)) or (@first.matches(b) and @second.matches(a))
}

// The row that sets this kind's clearance, or none if no row covers it.
pub fn Rulebook.clearance_rule(self, kind: Kind) -> ClearanceRule? {
  @clearances.filter(rule => rule.pieces.matches(kind)).max_by(rule => rule.clearance)
}

// Whether the zones of these two kinds may overlap.
pub fn Rulebook.sharing_for(self, a: Kind, b: Kind) -> Sharing {
  if @sharing.first_where(rule => not rule.allow and rule.covers(a, b)) is some(ban) {
    return :forbidden(ban.name)
  }

  if @sharing.any(rule => rule.covers(a, b)) { :allowed } else { :uncovered }
}
