// The days on which a seat is under maintenance.
import ./days { Day, Period }

// Contracts that touch or overlap are joined, so years of renewals take up one period.
pub type Coverage { pub readonly periods: List<Period> = [] }

pub fn Coverage.new() -> Coverage {
  claim result.periods.is_empty()

  Coverage {}
}

pub fn Coverage.covers(self, day: Int) -> Bool { @periods.any(period => period.has(day)) }

// Returns the last day that's covered, or none if no day ever was.
pub fn Coverage.last_day(self) -> Day? {
  claim if result is some(last) { @covers(last) }
  claim every day: Int {
    if @covers(day) { result is some(last) and day <= last }
  }

  @periods.map(period => period.last).max()
}

pub fn Coverage.add(edit self, added: Period) {
  claim every day: Int { @covers(day) == ((old self).covers(day) or added.has(day)) }

  if @periods.last() is some(latest) and latest.first <= added.first <= latest.last + 1 {
    @periods[@periods.size - 1] = Period { first: latest.first, last: max(latest.last, added.last) }
  } else {
    @periods.push(added)
  }
}

// Takes away `end` and every day after it.
pub fn Coverage.stop(edit self, end: Day) {
  claim every day: Int { @covers(day) == ((old self).covers(day) and day < end) }

  @periods = @periods
    .filter(period => period.first < end)
    .map(period => Period { first: period.first, last: min(period.last, end - 1) })
}

// Takes away every day that `other` doesn't cover.
pub fn Coverage.narrow_to(edit self, other: Coverage) {
  claim every day: Int {
    @covers(day) == ((old self).covers(day) and other.covers(day))
  }

  var common = List<Period>()
  for own in @periods {
    for period in other.periods {
      first = max(own.first, period.first)
      last = min(own.last, period.last)
      if first <= last { common.push(Period { first, last }) }
    }
  }

  @periods = common
}
