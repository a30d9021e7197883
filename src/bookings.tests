import random
import time
import ./errand { Errand }
import ./hours { Hours, Shift, Week }
import ./state { hours_key }

test "a full day is refused before the hours are looked at" {
  var state = State {}
  booked = Appointment { errand: "short", at: Moment.from_seconds(1_800_000_000), name: "Lee" }
  state.errands.put("short", Errand("short", 2))
  state.hours.put(hours_key, Hours { zone: "UTC", week: Week {} })
  for i in 0..1000 { state.appointments.insert("{i}", booked) }
  expect book(edit state, "a", booked, booked.at) fails e and e.code == "day_full"
}

test "counting the bookings outside the hours agrees with looking at each one" (seed: u32) {
  var rng = random.new(seed), state = State {}
  start = Moment.from_seconds(1_806_019_200)  // 26 March 2027, just before the clocks change
  times = List.filled_by(rng.below(60), _ => start + 30m * rng.below([150, 15_000][rng.below(2)]))
  for i, at in times + [Moment.from_ms(time.max_millis)] {
    state.appointments.insert("{i}", Appointment { errand: "short", at, name: "Lee" })
  }

  (night, day) = (Shift { open: "00:00", close: "02:30" }, Shift { open: "09:00", close: "23:30" })
  calendar = Calendar(Hours {
    zone: ["Europe/Berlin", "America/Nuuk", "Pacific/Kiritimati"][rng.below(3)],
    week: Week { mon: day, fri: day, sat: day, sun: night },
  })

  now = start + 30m * rng.below(100)
  booked = state.appointments.all().values()
  expect count_outside(state, calendar, now)
    == booked.count(each => each.at > now and not calendar.is_open(each.at))
}
