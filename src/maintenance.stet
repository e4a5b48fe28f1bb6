// What contracts, reinstatements and lapses do to a seat's coverage.
import ./catalog { Reinstatement }
import ./coverage { Coverage }
import ./days { Day, Period }

pub type Maintenance =
  | contract(until: Day)   // covers the days from its own
  | reinstate(until: Day)  // also pays for the gap since the coverage lapsed
  | lapse                  // its own day is the first that isn't covered

pub table MaintenanceProblem | message: Str {
  ends_before_start          | "would have a contract that ends before it starts"
  never_covered              | "was never under maintenance"
  not_lapsed                 | "is still under maintenance"
  not_offered                | "is of a product whose vendor doesn't offer reinstatement"
  too_late                   | "lapsed too long before to be reinstated"
}

// Returns the day that coverage ran out, if it has by `day`.
pub fn lapsed_on(coverage: Coverage, day: Day) -> Day? {
  claim (result is not none) == (coverage.last_day() is some(end) and end < day)
  claim if result is some(lapse) {
    coverage.covers(lapse - 1) and every later: Int { later < lapse or not coverage.covers(later) }
  }

  last = try coverage.last_day()
  if last < day { last + 1 } else { none }
}

// Whether the vendor's terms let a customer pay on `day` for a gap that began on `lapse`.
pub spec fn reaches_back(terms: Reinstatement, day: Int, lapse: Int) -> Bool {
  terms is :any_time or (terms is :within(window) and day - lapse <= window)
}

// Returns the last day on which coverage that ran out on `lapse` can be reinstated.
pub fn reinstatement_deadline(terms: Reinstatement, lapse: Day) -> Day? {
  claim every day: Day {
    (result is some(last) and day <= last) == reaches_back(terms, day, lapse)
  }

  match terms {
    :not_offered => none
    :within(window) => Day.of(lapse + window) else days.all_time.last
    :any_time => days.all_time.last
  }
}

// Whether this can happen on `day` to seats that have this coverage.
pub spec fn is_allowed(
  coverage: Coverage,
  event: Maintenance,
  day: Day,
  terms: Reinstatement,
) -> Bool {
  match event {
    :contract(until) => day <= until
    :reinstate(until) => day <= until
      and (every period in coverage.periods { period.last < day })
      and any period in coverage.periods { reaches_back(terms, day, period.last + 1) }
    :lapse => coverage.periods.size > 0
  }
}

// Whether the term of an event on `day` spans the day `other`, for seats that had this coverage.
pub spec fn spans(coverage: Coverage, event: Maintenance, day: Day, other: Int) -> Bool {
  match event {
    :contract(until) => day <= other <= until
    :reinstate(until) => other <= until and every period in coverage.periods { period.last < other }
    :lapse => false
  }
}

// Whether `after` has just the days that the event spans, and those of `before` that it leaves.
pub spec fn leads_to(before: Coverage, event: Maintenance, day: Day, after: Coverage) -> Bool {
  every other: Int {
    after.covers(other)
      == (spans(before, event, day, other)
        or (before.covers(other) and (event is not :lapse or other < day)))
  }
}

// Returns the coverage after something happens to it on `day`.
pub fn apply(coverage: Coverage, event: Maintenance, day: Day, terms: Reinstatement) -> Coverage {
  claim succeeds == is_allowed(coverage, event, day, terms)
  claim if succeeds { leads_to(coverage, event, day, result) }

  // Nothing takes away a past day, and so nothing takes away a version that was granted.
  claim if succeeds {
    every past: Int {
      if past < day and coverage.covers(past) { result.covers(past) }
    }
  }

  // A past day is only ever gained by a reinstatement that the vendor's terms reach back to.
  claim if succeeds {
    every past: Int {
      if past < day and result.covers(past) and not coverage.covers(past) {
        event is :reinstate(_)
          and (terms is :any_time or (terms is :within(window) and day - past <= window))
      }
    }
  }

  claim if event is :contract(until) { fails == (until < day) }

  var changed = copy coverage
  match event {
    :contract(until) => {
      if until < day { fail MaintenanceProblem.ends_before_start }
      changed.add(Period { first: day, last: until })
    }
    :reinstate(until) => {
      if until < day { fail MaintenanceProblem.ends_before_start }
      if coverage.last_day() is none { fail MaintenanceProblem.never_covered }
      lapse = lapsed_on(coverage, day) else fail MaintenanceProblem.not_lapsed
      deadline = reinstatement_deadline(terms, lapse) else fail MaintenanceProblem.not_offered
      if day > deadline { fail MaintenanceProblem.too_late }
      changed.add(Period { first: lapse, last: until })
    }
    :lapse => {
      if coverage.last_day() is none { fail MaintenanceProblem.never_covered }
      changed.stop(day)
    }
  }

  changed
}
