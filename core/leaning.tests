import ./cohorts { Cohorts }
import ./tally_helpers { tally_of }

// A family whose groups and items are all but identical.
fn uniform_family(average: F64) -> FamilyPrior {
  FamilyPrior {
    average: score_at(average, Scale { worst: 0, best: 1 }),
    group_deviation: 0.0001,
    weight: 1_000_000,
    item_weight: 1_000_000,
    vote_deviation: 0.1,
    evidence: 1e9,
    groups: 5000,
  }
}

// The average of a group whose one item has these failures and passes.
fn average_in(family: FamilyPrior, counts: [Int]) -> F64 {
  var cohorts = Cohorts.new()
  tally = tally_of(counts, worst: 0)
  cohorts.adjust(tally, 1)
  F64(lean(cohorts.in_order(), family, tally.scale).average)
}

test "ten good votes that are far from the family may be luck" {
  (passes, average) = each((1, 0.01), (10, 0.01), (20, 0.505), (100, 0.901))
  expect average_in(uniform_family(0.01), [0, passes]).is_near(average, 0.001)
}

test "a good family hides only one bad vote" {
  (failures, average) = each((1, 0.99), (2, 0.495), (10, 0.099))
  expect average_in(uniform_family(0.99), [failures, 0]).is_near(average, 0.001)
}

test "a gap of four standard errors is closed, and one of eight by a quarter" {
  // The standard error is 0.01.
  (family, average) = each((0.539, 0.539), (0.461, 0.461), (0.58, 0.52), (0.42, 0.48))
  expect average_in(uniform_family(family), [1250, 1250]).is_near(average, 0.0002)
}
