import ./tally_helpers { tally_of }

test "a cohort tells the scatter within its items from the scatter between them" {
  var cohorts = Cohorts.new()
  cohorts.adjust(tally_of([1, 0, 1, 0, 0]), 1)
  cohorts.adjust(tally_of([0, 0, 0, 0, 2]), 1)
  cohort = cohorts.in_order()[0]
  expect cohort.average() == 2.5
  expect cohort.scatter_within() == 2.0 and cohort.scatter_between() == 4.5
}

test "one dissenting vote isn't lost among the most votes on the widest scale" {
  var counts = List.filled(2001, 0), cohorts = Cohorts.new()
  counts[1999] = 1
  counts[2000] = 999_999_999_999_999
  cohorts.adjust(tally_of(counts, worst: -1000), 1)
  cohort = cohorts.in_order()[0]
  expect cohort.scatter_within().is_near(1.0, 1e-12) and cohort.scatter_between() == 0.0
}
