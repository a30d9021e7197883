// Ends each day at midnight in the center's zone.
import tasks
import server/rules
import ./counters
import ./hours { Hours }
import ./queue
import ./state { database, hours_key, State }
import ./ticket { Ticket }

// Midnights before now aren't counted in the new zone, but an end that's already due stays due.
pub fn set_hours(edit state: State, take hours: Hours, now: Moment) {
  claim identical(state.hours.row(hours_key), some(hours))

  // It ends no day, and brings on no end.
  claim identical(state.tickets, old state.tickets)
    and identical(state.counters, old state.counters)
    and identical(state.appointments, old state.appointments)
  claim if state.midnight_due(now) returns due { due == (old state).midnight_due(now) }

  state.owed_midnight = state.midnight_due(now)
  state.midnights_counted_to = now
  state.hours.put(hours_key, hours)
}

// Turns away those who are left over from before the midnight that's due, if one is, and closes
// that day's free counters.
pub fn end_if_due(edit state: State, now: Moment) {
  spec due = (old state).midnight_due(now)

  // Exactly these are turned away. So nobody loses a second call, or a ticket for the new day.
  claim every number: Int {
    if due is some(midnight)
        and (old state).tickets.row(number) is some(was)
        and was.status is :waiting
        and was.issued_at < midnight
        and not (was.appointment is some(at) and at >= midnight) {
      state.tickets.row(number) == Ticket { ..was, status: :closed(:turned_away) }
    } else {
      state.tickets.row(number) == (old state).tickets.row(number)
    }
  }

  claim every name: Text {
    if due is some(midnight)
        and (old state).counters.row(name) is some(was)
        and (old state).number_at(name) is none
        and not (was.opened_at is some(at) and at >= midnight) {
      state.counters.row(name) is none
    } else {
      state.counters.row(name) == (old state).counters.row(name)
    }
  }

  // No counter closes on a customer.
  claim every name: Text {
    every number: Int {
      if state.tickets.row(number)?.current_call() is some(call) and call.counter == name {
        state.counters.row(name) == (old state).counters.row(name)
      }
    }
  }

  claim identical(state.appointments, old state.appointments)
    and state.last_number == (old state).last_number
  claim state.midnight_due(now) is none

  if state.midnight_due(now) is some(midnight) {
    counters.close_free(edit state, counter => counter.is_from_before(midnight))
    _ = queue.turn_away(edit state, ticket => is_left_over(ticket, midnight))
  }

  state.owed_midnight = none
  state.midnights_counted_to = now
}

fn is_left_over(ticket: Ticket, midnight: Moment) -> Bool {
  ticket.issued_at < midnight and (ticket.appointment else ticket.issued_at) < midnight
}

// If the clock has been set back, there's no day to end, but its midnights have to count again.
fn needs_change(state: State, clock: Moment) -> Bool {
  state.midnight_due(clock) is not none or clock < state.midnights_counted_to
}

// Runs until the server stops. This isn't a job that's saved with its time, because one that a fast
// clock had scheduled would let every midnight pass until the real time caught up.
pub fn watch_clock() {
  loop {
    if needs_change(database.state(), Clock.now()) {
      database.change(rules.no_caller(), (state, tx) => end_if_due(edit state, tx.now))
    }

    if tasks.sleep(1s) is not :woke { return }
  }
}
