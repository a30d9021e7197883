fn after(guess: Minutes, times: [Duration]) -> Int {
  var errand = Errand("Passport", guess)
  for took in times { errand.learn(took) }
  errand.expected_seconds()
}

test "the guess stands until there are real times, and then fades" {
  expect after(10, []) == 600
  expect after(10, [4m]) == 420
  expect after(10, [4m, 4m, 4m]) == 240
}

test "only the last twelve times count" {
  expect after(10, List.filled(30, 20m) + List.filled(8, 4m)) > 240
  expect after(10, List.filled(30, 20m) + List.filled(9, 4m)) == 240
}

test "one odd customer, or a slip, changes nothing" {
  expect after(5, [5m, 5m, 3h]) == 300
  expect after(5, [16h, 0s, -1h]) == 300
}
