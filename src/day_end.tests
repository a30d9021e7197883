// A scene can't hold the end of a day back, so these try what happens just before it's made.
import time
import ./hours { Week }
import ./state { Counter }

fn utc(text: Str) -> Moment { time.parse("{text}:00Z") else panic("that's a time") }
fn hours_in(zone: Str) -> Hours { Hours { zone, week: Week {} } }

// Berlin's hours are set on Monday 1 March. There's a walk-in and a free counter for each time.
fn center(times: [Moment]) -> State {
  var state = State {}
  set_hours(edit state, hours_in("Europe/Berlin"), utc("2027-03-01T09:00"))
  for i, at in times {
    state.tickets.insert(i, Ticket { id: "{i}", errand: "stamp", issued_at: at })
    state.counters.insert("{i}", Counter { clerk: "ann", errands: ["stamp"], opened_at: at })
  }

  state
}

// Which of those tickets and counters are left once any end that's due has been made.
fn left_at(before: State, now: Moment) -> List<Int> {
  var state = copy before
  end_if_due(edit state, now)
  waiting = state.tickets.all_by(it => it.in_line).keys()
  expect state.counters.all().keys() == waiting.map(i => "{i}")
  waiting
}

test "a late end spares what has come since midnight" {
  midnight = utc("2027-03-01T23:00")
  state = center([midnight - 1ms, midnight, midnight + 1h])
  expect left_at(state, midnight - 1ms) == [0, 1, 2]
  expect left_at(state, midnight + each(0s, 8h, 24h - 1ms)) == [1, 2]
  expect left_at(state, midnight + 24h) == []
}

test "a day on which the clocks change ends at its own midnight" {
  (noon, midnight) =
    each(("2027-03-28T10:00", "2027-03-28T22:00"), ("2027-10-31T11:00", "2027-10-31T23:00"))
  expect left_at(center([utc(noon)]), utc(midnight) - 1ms) == [0]
  expect left_at(center([utc(noon)]), utc(midnight)) == []
}

test "new hours neither call off an end that's due, nor move its midnight" {
  var state = center([utc("2027-03-01T15:00"), utc("2027-03-01T23:30")])
  now = utc("2027-03-02T07:00")
  set_hours(edit state, hours_in(each("Europe/Berlin", "America/New_York", "Asia/Tokyo")), now)
  expect left_at(state, now) == [1]
}

test "a counter that was saved with no time is from an earlier day" {
  var state = center([])
  state.counters.insert("old", Counter { clerk: "ann", errands: ["stamp"] })
  expect left_at(state, utc("2027-03-01T23:00")) == []
}
