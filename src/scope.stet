// Which sales a rate applies to, and which of two rates takes precedence.
import time

pub type Day = time.DayNumber

// The fields that are matched by equality. In a rate, none is a wildcard. In a sale, it means that
// the sale has no such value, so only a wildcard matches it.
pub data Names {
  track: Text? = none,
  album: Text? = none,
  territory: Text? = none,
  format: Text? = none,
}

// All that matching knows about a sale.
pub data Facts { names: Names, day: Day }

// The sales that a rate applies to. The period includes both its ends, and either may be open.
pub data Scope { names: Names = Names {}, first_day: Day? = none, last_day: Day? = none }

// Which fields a scope specifies.
pub data Pattern { track: Bool, album: Bool, territory: Bool, format: Bool, period: Bool }

pub fn Scope.covers(self, facts: Facts) -> Bool {
  (@names.track is none or @names.track == facts.names.track)
    and (@names.album is none or @names.album == facts.names.album)
    and (@names.territory is none or @names.territory == facts.names.territory)
    and (@names.format is none or @names.format == facts.names.format)
    and @covers_day(facts.day)
}

pub fn Scope.covers_day(self, day: Day) -> Bool {
  (@first_day else day) <= day <= (@last_day else day)
}

pub fn Scope.pattern(self) -> Pattern {
  Pattern {
    track: @names.track is not none,
    album: @names.album is not none,
    territory: @names.territory is not none,
    format: @names.format is not none,
    period: @first_day is not none or @last_day is not none,
  }
}

// The higher rank takes precedence. Each field outweighs all those after it together.
pub fn Pattern.rank(self) -> Int {
  16 * Int(@track) + 8 * Int(@album) + 4 * Int(@territory) + 2 * Int(@format) + Int(@period)
}

// The first field that only one of two rates specifies decides between them.
pub proof fn first_difference_decides(a: Pattern, b: Pattern) {
  claim (a.rank() > b.rank())
    == ((a.track, a.album, a.territory, a.format, a.period)
      > (b.track, b.album, b.territory, b.format, b.period))
}

// Rates tie only if they specify the same fields.
pub proof fn only_equal_patterns_tie(a: Pattern, b: Pattern) {
  claim (a.rank() == b.rank()) == (a == b)
}

// A rate always loses to one that specifies all of its fields and more.
pub proof fn more_specific_wins(general: Pattern, specific: Pattern) {
  require general != specific
  require specific.track or not general.track
  require specific.album or not general.album
  require specific.territory or not general.territory
  require specific.format or not general.format
  require specific.period or not general.period

  claim specific.rank() > general.rank()
}
