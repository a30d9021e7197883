// Plays generated days, in which the model checks every answer. estimates.tests plays more of them.
import ./generators { busy_steps, Steps }
import ./model { day_after, Window }

test "every call keeps the rules" (steps: Steps, seed: u32) {
  _ = day_after(steps)
  _ = day_after(busy_steps(seed) + steps)
}

test "if nobody answers from now on, everyone in line gets a second call, and no more" (seed: u32) {
  var day = day_after(busy_steps(seed) + [:open(:a, :short, :long), :open(:b, :medium, :long)])
  var owed = Map.of(day.line, each => (each.number, 2 - each.calls))
  for _ in 0..120 {
    for window in Window.all {
      if day.serving.get(window)?.is_forgotten == true { day.miss(window) }
      while day.call(window) is some(person) {
        owed[person.number] -= 1
        day.take_step(:forget(window))  // If the miss is too soon, the clerk tries each minute.
        day.miss(window)
      }
    }

    day.tick()
  }

  for number, calls in owed {
    expect calls == 0 and day.state.ticket(number).status == :closed(:no_show)
  }
}
