fn days_1_to_10() -> Coverage { apply(Coverage.new(), :contract(10), 1, :not_offered) }

test "coverage has lapsed from the day after its last" {
  expect lapsed_on(days_1_to_10(), 10) is none and lapsed_on(days_1_to_10(), 11) == 11
  expect lapsed_on(Coverage.new(), 11) is none
}

test "a gap can be paid for up to the window's last day" {
  expect apply(days_1_to_10(), :reinstate(99), 16, :within(5)).periods
    == [Period { first: 1, last: 99 }]
  expect apply(days_1_to_10(), :reinstate(99), 17, :within(5)) fails :too_late
}

test "a window that runs past the year 9999 stays open" {
  expect reinstatement_deadline(:within(1 << 40), 11) == days.all_time.last
}

test "only lapsed coverage can be reinstated, and only if the vendor offers it" {
  expect apply(days_1_to_10(), :reinstate(99), 10, :any_time) fails :not_lapsed
  expect apply(days_1_to_10(), :reinstate(99), 11, :not_offered) fails :not_offered
  expect apply(days_1_to_10(), :reinstate(11), 12, :any_time) fails :ends_before_start
  expect apply(
    Coverage.new(),
    each(Maintenance.reinstate(99), :lapse),
    11,
    :any_time,
  ) fails :never_covered
}
