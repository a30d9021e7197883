// Plays each day on to its end, with everyone doing as expected, to see that the estimates come
// true.
import ../forecast { Prospect }
import ./generators { busy_steps, forgetful_steps, recall_steps, rush_steps, Steps }
import ./model { Day, day_after, Job, Serving, Step }

fn check_forecast(take before: Day) {
  var day = before, actual = Map<Int, Prospect>(), places = Map<Job, Int>()
  start = day.now
  told = forecast.prospects(day.state, start)
  expect told.keys().sorted() == day.line.map(each => each.number).sorted()

  // Those who are late aren't expected. Of the counters, those with the fewest errands ask first.
  day.bookings.retain(each => each.at > start)
  day.held_until = Map()
  windows = day.working_windows()

  // A forgotten service ends when it's expected to, unless its counter has stalled.
  for window in windows {
    person = copy (day.serving.get(window) else continue).person
    day.serving[window] = Serving { person, until: day.free_at(window) }
  }

  while day.now <= start + 24h
      and actual.size < told.count((_, each) => each.wait_seconds is not none) {
    while day.bookings.find_where(each => each.at == day.now) is some(i) {
      day.arrive(day.bookings.remove(i))
    }

    for window in windows {
      if day.is_resting(window) { continue }
      person = day.call(window) else continue
      if not told.has(person.number) { continue }
      places.increment(person.job)
      actual[person.number] = Prospect {
        place: places[person.job],
        wait_seconds: (day.now - start).seconds(),
      }
    }

    day.tick()
  }

  for number, prospect in told {
    expect actual.get(number) == if prospect.wait_seconds is none { none } else { some(prospect) }
  }

  // Nobody is left without an estimate while a working counter handles their errand.
  for person in day.line.filter(each => told.has(each.number)) {
    expect not windows.any(window => day.open[window].has(person.job))
  }
}

test "if everyone does as expected, every estimate and place comes true" (steps: Steps, seed: u32) {
  check_forecast(day_after(steps))
  check_forecast(day_after(steps + busy_steps(seed)))
}

test "in a rush of early holders, calls keep the rules and estimates come true" (seeds: [u32; 8]) {
  for seed in seeds { check_forecast(day_after(rush_steps(seed))) }
}

test "recalls keep the rules, and estimates come true after them" (seeds: [u32; 8]) {
  for seed in seeds { check_forecast(day_after(recall_steps(seed))) }
}

test "no call or estimate relies on a stalled counter" (seed: u32) {
  for later in [rush_steps(seed), recall_steps(seed), busy_steps(seed)] {
    check_forecast(day_after(forgetful_steps(seed) + later))
  }
}

test "a held counter is expected to call someone who comes back and just fits" {
  missed: List<Step> = [:close(:b), :walk_in(:short), :call(:a), :miss(:a)]
  day = day_after(missed + [:walk_in(:long), :book(:long, 4)])
  expect forecast.prospects(day.state, day.now)[1].wait_seconds == 120
  check_forecast(day)
}

test "a held counter is expected to call someone who comes back once it's no longer needed" {
  missed: List<Step> = [:walk_in(:long), :call(:a), :miss(:a)]
  day = day_after(missed + [:walk_in(:long), :book(:medium, 5), :check_in(0), :book(:long, 8)])
  expect forecast.prospects(day.state, day.now)[1].wait_seconds == 120
  check_forecast(day)
}
