// These tests break the rules in `State.rules` on purpose. The routes never do, so nothing else
// would notice if a rule were weakened or removed.
import ./ticket { Status }

const start = Moment.from_seconds(1_800_000_000)
const at_1 = Call { counter: "1", at: start }

// Ann has counter 1 open for stamps, and these tickets are numbered from 1.
fn center(tickets: [Ticket]) -> State {
  var state = State { last_number: tickets.size }
  state.counters.put("1", Counter { clerk: "ann", errands: ["stamp"] })
  for i, each in tickets { state.tickets.put(i + 1, each) }
  state
}

fn walk_in(id: Str, errand: Str = "stamp", status: Status = :waiting) -> Ticket {
  Ticket { id, errand, issued_at: start, status }
}

fn is_allowed(before: State, user_id: Str, make_edit: fn(edit State)) -> Bool {
  var after = copy before, tx = saved_state.fake_tx(user_id, start)
  make_edit(edit after)
  saved_state.run_rules(before, after, edit tx)
  tx.broken_rule is none
}

fn may_set(before: State, number: Int, status: Status) -> Bool {
  is_allowed(before, "ann", state => {
    expect state.tickets.update(number, each => {
      if each.status is :missed_once(at) and status is :second_call(_) { each.first_missed_at = at }
      each.status = status
    })
  })
}

test "only its clerk changes a counter" {
  expect is_allowed(center([]), "ann", state => state.counters.remove("1"))
  expect not is_allowed(center([]), "bo", state => state.counters.remove("1"))
}

test "tickets are numbered in order, and never removed" {
  before = center([walk_in("a")])
  expect not is_allowed(before, "ann", state => state.tickets.remove(1))
  expect not is_allowed(before, "ann", state => state.tickets.put(0, walk_in("b")))
  expect not is_allowed(before, "ann", state => { state.last_number = 0 })
}

test "a ticket isn't closed after one miss, or called a third time" {
  called = center([walk_in("a", status: :first_call(at_1))])
  expect may_set(called, 1, :missed_once(start))
  expect not may_set(called, 1, :closed(:no_show))
  expect not may_set(center([walk_in("a", status: :missed_once(start))]), 1, :closed(:no_show))
  expect not may_set(center([walk_in("a", status: :second_call(at_1))]), 1, :missed_once(start))
  expect not may_set(center([walk_in("a", status: :closed(:no_show))]), 1, :waiting)
}

test "a no-show has had two minutes since their first miss, unless the clock is set back further" {
  (ago, may_close) = each((2m, true), (2m - 1ms, false), (-2m, false), (-2m - 1ms, true))
  called = Ticket { ..walk_in("a", status: :second_call(at_1)), first_missed_at: start - ago }
  expect may_set(center([called]), 1, :closed(:no_show)) == may_close
  expect may_set(center([called]), 1, :closed(:served))
}

test "a second call saves the time of the first miss, which then stays" {
  saved = each(none, some(start - 1m), some(start - 2m))
  called = Ticket { ..walk_in("a", status: :second_call(at_1)), first_missed_at: saved }
  missed = center([walk_in("a", status: :missed_once(start - 1m))])
  expect is_allowed(missed, "ann", state => state.tickets.put(1, called)) == (saved == start - 1m)

  closed = walk_in("a", status: :closed(:no_show))
  expect is_allowed(center([called]), "ann", state => state.tickets.put(1, closed))
    == (saved is none)
}

test "no account gives up a customer's ticket" {
  before = center([walk_in("a", status: each(Status.waiting, :missed_once(start)))])
  left = walk_in("a", status: :closed(:left))
  expect is_allowed(before, "", state => state.tickets.put(1, left))
  expect not is_allowed(before, "ann", state => state.tickets.put(1, left))
}

test "only a ticket's status changes once its wait is saved" {
  before = center([walk_in("a", status: :first_call(at_1))])
  served = walk_in("a", status: :closed(:served))
  expect is_allowed(before, "ann", state => state.tickets.put(1, served))
  for changed in [
    Ticket { ..served, estimated_seconds: 1 },
    Ticket { ..served, waited_seconds: 1 },
    Ticket { ..served, id: "b" },
    Ticket { ..served, errand: "passport" },
    Ticket { ..served, appointment: start },
    Ticket { ..served, issued_at: start - 1s },
  ] {
    expect not is_allowed(before, "ann", state => state.tickets.put(1, changed))
  }
}

test "a call is saved with the time that it's made" {
  off_by = each(-1ms, 0s, 1ms)
  call = Call { counter: "1", at: start + off_by }
  expect may_set(center([walk_in("a")]), 1, :first_call(call)) == (off_by == 0s)
}

test "a call is to an open counter that handles the errand" {
  before = center([walk_in("a"), walk_in("b", "passport")])
  expect may_set(before, 1, :first_call(at_1))
  expect not may_set(before, 1, :first_call(Call { counter: "2", at: start }))
  expect not may_set(before, 2, :first_call(at_1))
}

test "walk-ins for an errand are first called in ticket order" {
  expect not may_set(center([walk_in("a"), walk_in("b")]), 2, :first_call(at_1))
  for first in [walk_in("a", "passport"), walk_in("a", status: :missed_once(start))] {
    expect may_set(center([first, walk_in("b")]), 2, :first_call(at_1))
  }
}

test "a due appointment goes ahead of any walk-in" {
  due = Ticket { ..walk_in("b"), appointment: start }
  expect not may_set(center([walk_in("a"), due]), 1, :first_call(at_1))
  expect not may_set(
    center([walk_in("a", status: :missed_once(start)), due]),
    1,
    :second_call(at_1),
  )
  expect may_set(
    center([walk_in("a"), Ticket { ..due, appointment: start + 1ms }]),
    1,
    :first_call(at_1),
  )
}

test "a counter doesn't close on a customer" {
  before = center([walk_in("a", status: :first_call(at_1))])
  expect not is_allowed(before, "ann", state => state.counters.remove("1"))
}

test "a change deletes at most 10,000 bookings" {
  var before = center([])
  for i in 0..=10_000 {
    before.appointments.insert("{i}", Appointment { errand: "stamp", at: start, name: "Lee" })
  }

  count = each(10_000, 10_001)
  may_delete = is_allowed(before, "ann", state => {
    for i in 0..count { state.appointments.remove("{i}") }
  })

  expect may_delete == (count == 10_000)
}

// `start` is 08:00 UTC on a Friday.
fn opening_at(open: hours.ClockTime) -> State {
  var state = center([])
  week = hours.Week { fri: hours.Shift { open, close: "17:00" } }
  state.hours.put(hours_key, Hours { zone: "UTC", week })
  state
}

fn may_issue(before: State, issued: Ticket) -> Bool {
  is_allowed(before, "ann", state => {
    state.last_number = 1
    state.tickets.insert(1, issued)
  })
}

test "no walk-in ticket is issued while we're closed" {
  expect may_issue(opening_at("08:00"), walk_in("a"))
  expect not may_issue(opening_at("08:01"), walk_in("a"))
  expect not may_issue(opening_at("08:01"), Ticket { ..walk_in("a"), issued_at: start + 1h })
  expect may_issue(opening_at("08:01"), Ticket { ..walk_in("a"), appointment: start })
}

test "no booking is made for a time when we're closed, but one that's there can be used" {
  var before = opening_at("09:00")
  early = Appointment { errand: "stamp", at: start, name: "Lee" }
  in_hours = Appointment { ..early, at: start + 1h }
  before.appointments.insert("early", early)
  before.appointments.insert("in hours", in_hours)
  expect is_allowed(before, "ann", state => state.appointments.put("new", in_hours))
  expect not is_allowed(before, "ann", state => state.appointments.put("new", early))
  expect not is_allowed(before, "ann", state => state.appointments.put("in hours", early))
  expect is_allowed(before, "ann", state => {
    state.appointments.put("early", Appointment { ..early, ticket: 1 })
  })
}

test "the end of a day may close that day's counters, and do nothing else to them" {
  midnight = start - 8h
  var before = opening_at("09:00")
  before.counters.put("2", Counter { clerk: "ann", errands: ["stamp"], opened_at: midnight })
  expect is_allowed(before, "", state => state.counters.remove("1"))
  expect not is_allowed(before, "", state => state.counters.remove("2"))
  expect not is_allowed(before, "bo", state => state.counters.remove("1"))
  expect not is_allowed(before, "", state => {
    state.counters.put("1", Counter { clerk: "bo", errands: ["stamp"] })
  })

  before.midnights_counted_to = midnight
  expect not is_allowed(before, "", state => state.counters.remove("1"))
  expect not is_allowed(center([]), "", state => state.counters.remove("1"))
}
