fn after(guess: Minutes, times: [Duration]) -> Int {
  var errand = Errand("Passport", guess)
  for took in times { errand.learn(took) }
  errand.expected_seconds()
}

test "the guess stands until there are real times, and then fades" {
  expect after(10, []) == 600
  expect after(10, [4m]) == 420
  expect after(10, [4m, 4m, 4m]) == 240
}

test "only the last twelve times count" {
  expect after(10, List.filled(30, 20m) + List.filled(8, 4m)) > 240
  expect after(10, List.filled(30, 20m) + List.filled(9, 4m)) == 240
}

test "one odd customer, or a slip, changes nothing" {
  expect after(5, [5m, 5m, 3h]) == 300
  expect after(5, [16h, 0s, -1h]) == 300
}

// The harm, whatever the rule: it takes more than one report to put an errand's time far out.
test "no one finish more than doubles what both the manager and the recent times expect" (
  saved: Errand,
  seconds: List<ServiceSeconds>,
) {
  for start in [saved, Errand("Passport", saved.minutes)] {
    var errand = copy start
    for took in seconds {
      before = max(errand.minutes * 60, errand.expected_seconds())
      errand.learn(1s * took)
      expect errand.expected_seconds() <= 2 * before
    }
  }
}

test "a service counts as at most three times the guess, or the expected time if that's longer" {
  expect after(10, [30m]) == 1200 and after(10, [4h]) == 1200
  expect after(10, [30m - 2s]) == 1199
  expect after(10, [2m, 1h]) == (600 + 120 + 1800) / 3
  expect after(10, [30m, 2h]) == (600 + 1800 + 3600) / 3
  expect after(10, [4h + 1s]) == 600
}
