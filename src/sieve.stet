// Finds whether any of an edit's rates may cover a segment, without trying each rate on each one.
//
// A rate that misses a segment is put aside under something that it needs and the segment lacks,
// and isn't tried again until a segment has that.
import ./rates { Rate }
import ./scope { Day, Scope }
import ./summary { Summary }
import ./vocabulary { Vocabulary }

type Need =
  | track(Text)
  | album(Text)
  | territory(Text)
  | format(Text)
  | day_from(Int)
  | day_through(Int)

type NeedKind = track | album | territory | format | day_from | day_through

fn need_of(scope: Scope, kind: NeedKind) -> Need? {
  match kind {
    :track => :track(try scope.names.track)
    :album => :album(try scope.names.album)
    :territory => :territory(try scope.names.territory)
    :format => :format(try scope.names.format)
    :day_from => :day_from(try scope.first_day)
    :day_through => :day_through(try scope.last_day)
  }
}

fn Need.is_met(self, summary: Summary) -> Bool {
  match self {
    :track(name) => summary.vocabulary.tracks.has(name)
    :album(name) => summary.vocabulary.albums.has(name)
    :territory(name) => summary.vocabulary.territories.has(name)
    :format(name) => summary.vocabulary.formats.has(name)
    :day_from(day) => summary.last_day >= day
    :day_through(day) => summary.first_day <= day
  }
}

// The search starts from the kind that the rate last lacked, and goes round. So a rate soon comes
// to rest under a need that no segment meets, if it has one.
fn unmet_need(scope: Scope, summary: Summary, start: NeedKind) -> (NeedKind, Need)? {
  claim (result is none) == summary.may_overlap(scope)
  claim if result is some((kind, need)) {
    need_of(scope, kind) == need and not need.is_met(summary)
  }

  for step in 0..NeedKind.all.size {
    kind = NeedKind.all[(Int(start) + step) % NeedKind.all.size]
    if need_of(scope, kind) is some(need) and not need.is_met(summary) { return (kind, need) }
  }

  none
}

// Rates whose needs are all met, but never by one segment, don't come to rest. So tries are
// rationed: there's one for each need of each rate, and for each segment about as many as reading
// it would cost.
const tries_per_segment = 4096

// It knows the rates by their positions.
pub type Sieve {
  to_try: List<Int>,
  aside: Map<Need, List<Int>> = Map(),
  last_lacked: List<NeedKind>,  // It has one for each rate.
  tries_left: Size,
  // The previous segment's days. No rate is aside for a day that they meet.
  first_day: Day = 0,
  last_day: Day = 0,
}

// Whether each rate is to be tried, or is aside under something that it needs.
pub spec fn Sieve.tracks(self, rates: [Rate]) -> Bool {
  @last_lacked.size == rates.size and every at, rate in rates {
    @to_try.has(at)
      or (need_of(rate.scope, @last_lacked[at]) is some(need)
        and @is_aside(at, need)
        and @may_wait_for(need))
  }
}

spec fn Sieve.is_aside(self, at: Int, need: Need) -> Bool {
  @aside.get(need) is some(waiting) and waiting.has(at)
}

spec fn Sieve.may_wait_for(self, need: Need) -> Bool {
  match need {
    :day_from(day) => day > @last_day
    :day_through(day) => day < @first_day
    else => true
  }
}

pub fn Sieve.new(rates: [Rate]) -> Sieve {
  claim result.tracks(rates)

  Sieve {
    to_try: List.filled_by(rates.size, at => Int(at)),
    last_lacked: List.filled(rates.size, NeedKind.track),
    tries_left: NeedKind.all.size * rates.size,
  }
}

// If it runs out of tries, it says that they may.
pub fn Sieve.may_overlap(edit self, rates: [Rate], summary: Summary) -> Bool {
  proved require @tracks(rates)
  claim @tracks(rates)
  claim if rates.any(rate => summary.may_overlap(rate.scope)) { result }
  claim if result and @tries_left > 0 { rates.any(rate => summary.may_overlap(rate.scope)) }

  @wake(summary)
  @first_day = summary.first_day
  @last_day = summary.last_day
  @tries_left += tries_per_segment
  while @to_try.last() is some(at) {
    invariant @tracks(rates)
    invariant every other, rate in rates {
      @to_try.has(other) or not summary.may_overlap(rate.scope)
    }

    if @tries_left == 0 { return true }
    @tries_left -= 1
    (kind, need) = unmet_need(rates[at].scope, summary, @last_lacked[at]) else return true
    @last_lacked[at] = kind
    @aside.get_or_insert(need, []).push(at)
    _ = @to_try.pop()
  }

  false
}

fn Sieve.wake(edit self, summary: Summary) {
  claim @has_woken(old self, summary, [])
  claim every need: Need {
    if need.is_met(summary) and @may_wait_for(need) { not @aside.has(need) }
  }

  needs = @needs_to_check(summary)
  for done, need in needs {
    invariant @has_woken(old self, summary, needs[..done])

    if need.is_met(summary) and @aside.swap_remove(need) is some(woken) { @to_try.extend(woken) }
  }
}

// Whether no rate was lost since `before`, and none waits for one of `needs` that the segment
// meets.
spec fn Sieve.has_woken(self, before: Sieve, summary: Summary, needs: [Need]) -> Bool {
  (every at in before.to_try { @to_try.has(at) })
    and (every need in needs { not (need.is_met(summary) and @aside.has(need)) })
    and every need: Need {
      (before.aside.has(need) or not @aside.has(need)) and every at: Int {
        if before.is_aside(at, need) { @is_aside(at, need) or @to_try.has(at) }
      }
    }
}

// The needs that rates wait for, or else those that this segment may newly meet, if they're fewer.
fn Sieve.needs_to_check(self, summary: Summary) -> List<Need> {
  claim every need: Need {
    if @aside.has(need) and @may_wait_for(need) and need.is_met(summary) { result.has(need) }
  }

  names = summary.vocabulary
  later = max(summary.last_day - @last_day, 0)
  earlier = max(@first_day - summary.first_day, 0)
  name_count = names.tracks.size + names.albums.size + names.territories.size + names.formats.size
  if @aside.size <= name_count + later + earlier { return @aside.keys() }

  name_needs(names) + @day_needs(summary)
}

fn name_needs(names: Vocabulary) -> List<Need> {
  claim every name in names.tracks { result.has(:track(name)) }
  claim every name in names.albums { result.has(:album(name)) }
  claim every name in names.territories { result.has(:territory(name)) }
  claim every name in names.formats { result.has(:format(name)) }

  names.tracks.map(name => Need.track(name))
    + names.albums.map(name => Need.album(name))
    + names.territories.map(name => Need.territory(name))
    + names.formats.map(name => Need.format(name))
}

// For the days that this segment reaches, and the previous one didn't.
fn Sieve.day_needs(self, summary: Summary) -> List<Need> {
  claim every day in @last_day + 1..summary.last_day + 1 { result.has(:day_from(day)) }
  claim every day in summary.first_day..@first_day { result.has(:day_through(day)) }

  var needs = List<Need>()
  for day in @last_day + 1..summary.last_day + 1 { needs.push(:day_from(day)) }
  for day in summary.first_day..@first_day { needs.push(:day_through(day)) }
  needs
}
