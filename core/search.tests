expect 10.pow(highest_power) == max_weight

test "where every weight fits alike, the guess is the likeliest" {
  guess = each(1.0, 10.0, 37.5, 1e15)
  expect (likeliest(guess, _ => 0.0).weight / guess).is_near(1.0, 0.002)
}

test "a weight is below one only if that's allowed" {
  expect likeliest(0.02, _ => 0.0).weight == 1.0
  expect (likeliest(0.02, _ => 0.0, lowest_power: -3).weight / 0.02).is_near(1.0, 0.002)
}
