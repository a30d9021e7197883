// Whose turn it is, as SPEC.md and NOTES.md word it, for the claims on `calls.call_next` and
// `calls.recall`. Nothing here runs. It reads the stored rows, and not the Floor that the code
// chooses from.
import ./state { State }
import ./ticket { Call }

// Whether this counter handles the ticket's errand, and its holder is waiting for a first call, or
// has missed one and had their time to come back. A walk-in's time is also up if the clock has been
// set back to over two minutes before their miss.
pub spec fn is_ready(state: State, number: Int, counter: Str, now: Moment) -> Bool {
  state.tickets.row(number) is some(ticket)
    and handles(state, counter, ticket.errand)
    and match ticket.status {
      :waiting => true
      :missed_once(missed_at) => (ticket.appointment else (missed_at + 2m)) <= now
        or (ticket.appointment is none and missed_at > now + 2m)
      :first_call(_) | :second_call(_) | :closed(_) => false
    }
}

spec fn handles(state: State, counter: Str, errand: Str) -> Bool {
  state.counters.row(counter) is some(open) and open.errands.has(errand)
}

// Whether the ticket got this call: its first if it was waiting, and otherwise its second.
pub spec fn was_called(before: State, after: State, number: Int, call: Call) -> Bool {
  before.tickets.row(number) is some(was)
    and after.tickets.row(number) is some(ticket)
    and ticket.errand == was.errand
    and ticket.appointment == was.appointment
    and ticket.status == if was.status is :waiting { :first_call(call) } else { :second_call(call) }
}

// Whether ticket `number` is `mine`, or rightly goes before it. Due appointments come first, in
// order of time and then of number, and walk-ins come next, in order of number.
pub spec fn is_ahead(state: State, number: Int, mine: Int, now: Moment) -> Bool {
  state.tickets.row(number) is some(theirs)
    and state.tickets.row(mine) is some(ticket)
    and match (theirs.appointment, ticket.appointment) {
      (some(at), some(my_time)) => at <= now and (at, number) <= (my_time, mine)
      (some(at), none) => at <= now
      (none, none) => number <= mine
      (none, some(_)) => false
    }
}

// Whether the ticket's holder is early for their appointment, or is a walk-in who would still be at
// this counter when an appointment that it handles begins.
pub spec fn may_be_passed_over(state: State, number: Int, counter: Str, now: Moment) -> Bool {
  ticket = state.tickets.row(number) else return false
  if ticket.appointment is some(at) { return at > now }
  errand = state.errands.row(ticket.errand) else return false
  has_appointment(state, counter, now, now + Duration.from_seconds(errand.expected_seconds()))
}

// Whether an appointment that this counter handles begins before `end`, and its holder is in line
// or is still expected.
pub spec fn has_appointment(state: State, counter: Str, now: Moment, end: Moment) -> Bool {
  is_here = any number: Int {
    state.tickets.row(number) is some(ticket)
      and ticket.status is :waiting | :missed_once(_)
      and ticket.appointment is some(at)
      and at < end
      and handles(state, counter, ticket.errand)
  }

  is_here or any id: Text {
    state.appointments.row(id) is some(booked)
      and booked.ticket is none
      and now < booked.at < end
      and handles(state, counter, booked.errand)
  }
}

// Whether both tickets are walk-ins for the same errand.
pub spec fn are_alike(state: State, a: Int, b: Int) -> Bool {
  state.tickets.row(a) is some(first)
    and state.tickets.row(b) is some(second)
    and first.appointment is none
    and second.appointment is none
    and first.errand == second.errand
}

// Whether ticket `number` is still in line though `called` is a walk-in who should have come after
// it: it's a due appointment that this counter handles, or an earlier walk-in for the same errand
// who hasn't had a call.
pub spec fn is_overtaken(
  state: State,
  number: Int,
  called: Int,
  counter: Str,
  now: Moment,
) -> Bool {
  ticket = state.tickets.row(number) else return false
  walk_in = state.tickets.row(called) else return false
  walk_in.appointment is none and match ticket.appointment {
    some(at) => ticket.is_in_line() and at <= now and handles(state, counter, ticket.errand)
    none => ticket.status is :waiting and ticket.errand == walk_in.errand and number < called
  }
}

// Whether this counter is free, and the ticket is a walk-in's who has missed one call, for an
// errand that it handles.
pub spec fn is_recallable(state: State, number: Int, counter: Str) -> Bool {
  state.number_at(counter) is none
    and state.tickets.row(number) is some(ticket)
    and ticket.appointment is none
    and ticket.status is :missed_once(_)
    and handles(state, counter, ticket.errand)
}

// Whether someone whom this counter could serve has checked in, is in line, and their time has
// come.
pub spec fn is_anyone_due(state: State, counter: Str, now: Moment) -> Bool {
  any number: Int {
    state.tickets.row(number) is some(ticket)
      and ticket.status is :waiting | :missed_once(_)
      and ticket.appointment is some(at)
      and at <= now
      and handles(state, counter, ticket.errand)
  }
}
