import ./bookings { book }
import ./errand { Errand }
import ./hours { Hours, Week }
import ./state { hours_key }

const now = Moment.from_seconds(1_800_000_000)

// That many walk-ins are in line for a short errand.
fn center_with(walk_ins: Int) -> State {
  var state = State { last_number: walk_ins }
  state.errands.put("short", Errand("short", 2))
  for number in 1..=walk_ins {
    state.tickets.put(number, Ticket { id: "t{number}", errand: "short", issued_at: now })
  }

  state
}

test "check-in goes on when the line is closed to walk-ins, until it has 2,000" {
  var state = center_with(walk_ins: 1999)
  for id in ["a", "b"] {
    book(edit state, id, Appointment { errand: "short", at: now, name: "Lee" }, now)
  }

  expect walk_in(edit state, "w", "short", now) fails error.Error { status: 409, .. }
  expect check_in(edit state, "a", "ta", now) == (2000, Prospect { place: 1, wait_seconds: none })
  expect check_in(edit state, "b", "tb", now) fails error.Error { status: 409, .. }
}

test "a full line is refused before the hours are looked at" {
  var state = center_with(walk_ins: 1000)
  state.hours.put(hours_key, Hours { zone: "UTC", week: Week {} })
  expect walk_in(edit state, "w", "short", now, each(false, true)) fails e
    and e.code == "queue_full"
}
