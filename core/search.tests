expect 10.pow(highest_power) == max_weight

fn off_from(best: F64, weight: F64) -> F64 { (weight / best).ln().abs() }

test "the best weight is found anywhere in the range" {
  best = each(1.0, 10.0, 37.5, 1e15)
  expect (likeliest(weight => off_from(best, weight)).weight / best).is_near(1.0, 0.002)
}

test "the search finds a weight below one only if it's allowed to" {
  expect likeliest(weight => off_from(0.02, weight)).weight == 1.0
  found = likeliest(weight => off_from(0.02, weight), lowest_power: -3)
  expect (found.weight / 0.02).is_near(1.0, 0.002)
}
